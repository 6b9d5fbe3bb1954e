// Yards of every shape, with random sizes, for the slow model to check.
import random
import ../yard { Yard }
import ../yard_file

pub type Shape =
  | spur
  | converging
  | closed_loop
  | broken_loop
  | ladder
  | balloon
  | switch_in_siding
  | headshunt
  | tangle
  | two_crossings
  | alongside
  | loose_ends
  | barely_closed_loop

// `longest` is the length of the longer vehicle, and so the least radius.
type Dice { rng: random.Rng, longest: F64 = 0.0 }

fn Dice.between(edit self, low: F64, high: F64) -> F64 {
  (low + (high - low) * @rng.float()).round_to(1)
}

fn Dice.either(edit self, a: Str, b: Str) -> Text {
  if @rng.chance(0.5) { a } else { b }
}

fn Dice.vehicle(edit self) -> Text {
  length = @between(8.0, 24.0)
  @longest = max(@longest, length)
  "length {length} width {@between(2.6, 3.5)} bogies {@between(length * 0.4, length * 0.9)}"
}

// Half are very tight, since that's where overhang matters most.
fn Dice.radius(edit self) -> F64 {
  @between(@longest, if @rng.chance(0.5) { 40.0 } else { 160.0 })
}

fn Dice.bend(edit self, low: F64, high: F64) -> Text {
  "radius {@radius()} angle {@between(low, high)}"
}

fn Dice.straight(edit self, low: F64, high: F64) -> Text { "straight {@between(low, high)}" }

fn Dice.side(edit self) -> Text { @either("left", "right") }

fn Dice.direction(edit self) -> Text { @either("facing", "trailing") }

fn Dice.end(edit self) -> Text { @either("buffer", "") }

fn Dice.origin(edit self) -> Text {
  "at {@between(-900.0, 900.0)} {@between(-900.0, 900.0)} heading {@between(-180.0, 180.0)}"
}

fn Dice.spur(edit self) -> Text {
  """
    track Main {@origin()}
      {@straight(40.0, 80.0)}
      switch S {@direction()} left {@bend(5.0, 30.0)}
      {@straight(40.0, 80.0)}
      {@end()}
    siding Spur from S locomotives 1
      {@straight(1.0, 40.0)}
      curve {@side()} {@bend(5.0, 30.0)}
      {@straight(30.0, 60.0)}
      {@end()}
    """
}

// The siding leaves the main line, runs beside it, and then both curve toward each other until they
// cross. So one limit is set by a switch, and the other by two curves.
fn Dice.converging(edit self) -> Text {
  radius = @between(40.0, 160.0)
  degrees = @between(14.0, 20.0)
  """
    track Main {@origin()}
      straight 30
      switch S facing left radius {radius} angle {degrees}
      straight 150
      curve left radius {radius} angle 60
    siding Spur from S locomotives 1
      straight 16
      curve right radius {radius} angle {degrees}
      straight 105
      curve right radius {radius} angle 60
    """
}

// A broken loop's last curve isn't the one that it needs.
fn Dice.passing_loop(edit self, is_broken: Bool) -> Text {
  radius = @radius()
  bend = "radius {radius} angle {@between(10.0, 20.0)}"
  spread = @straight(15.0, 35.0)
  """
    track Main {@origin()}
      switch W facing left {bend}
      {@straight(0.7 * radius + 80.0, 0.7 * radius + 140.0)}
      switch E trailing left {bend}
    siding Loop from W locomotives 1
      {spread}
      curve right {bend}
      straight adjustable
      curve right {if is_broken { @bend(10.0, 20.0) } else { bend }}
      {spread}
      join E
    """
}

// The last straight takes the loop 4 mm to the side of its switch, and the last curve leaves it
// askew. The join is near the far limit, so a vehicle there may have a bogie on each side of it.
fn Dice.barely_closed_loop(edit self) -> Text {
  radius = @between(100.0, 160.0)
  degrees = (1.0 - @between(3.0, 5.0) / radius).acos().to_degrees().round_to(1)
  bend = "radius {radius} angle {degrees}"
  askew = @between(-9.0, 9.0).round() / 1000.0
  extra = 0.004 / degrees.to_radians().sin() - radius * askew.to_radians()
  """
    track Main {@origin()}
      switch W facing left {bend}
      {@straight(130.0, 170.0)}
      switch E trailing left {bend}
    siding Loop from W locomotives 1
      straight 1
      curve right {bend}
      straight adjustable
      curve right radius {radius} angle {(degrees + askew).to_fixed(3)}
      straight {(1.0 + extra).to_fixed(3)}
      join E
    """
}

fn Dice.ladder(edit self) -> Text {
  radius = @radius()
  bend = "radius {radius} angle {@between(14.0, 20.0)}"
  spread = @straight(14.0, 20.0)
  """
    track Main {@origin()}
      switch W1 facing left {bend}
      {@straight(1.4 * radius + 90.0, 1.4 * radius + 140.0)}
      switch E1 trailing left {bend}
    siding Outer from W1 locomotives 1
      {spread}
      switch W2 facing right {bend}
      {spread}
      curve right {bend}
      straight adjustable
      curve right {bend}
      {spread}
      switch E2 trailing right {bend}
      {spread}
      join E1
    siding Inner from W2 locomotives 1
      straight adjustable
      join E2
    """
}

// The first straight ends where a circle of the switch's radius touches both of its tangents.
fn Dice.balloon(edit self) -> Text {
  radius = @between(@longest, 50.0)
  degrees = @between(30.0, 45.0)
  slope = (degrees / 2.0).to_radians().tan()
  """
    siding Balloon {@origin()} locomotives 1
      {@straight(1.0, 60.0)}
      switch B facing left radius {radius} angle {degrees}
      straight {(radius / slope - radius * slope).to_fixed(3)}
      curve left radius {radius} angle {180.0 + degrees}
      straight adjustable
      join B
    """
}

// There's a curve just behind the toe, so a vehicle that takes the switch has its far bogie on it.
fn Dice.switch_in_siding(edit self) -> Text {
  var pieces: List<Text> = [
    @straight(40.0, 90.0),
    "curve {@side()} {@bend(20.0, 60.0)}",
    @straight(0.5, 4.0),
  ]
  direction = @direction()
  pieces.extend(["switch S {direction} left {@bend(10.0, 30.0)}", @straight(40.0, 90.0)])
  if direction == "trailing" { pieces.reverse() }
  """
    siding Long {@origin()} locomotives 1
      {pieces.join("\n")}
      {@end()}
    track Spur from S
      {@straight(10.0, 40.0)}
      {@end()}
    """
}

// The main line ends soon after its switch, and a siding passes close behind that end.
fn Dice.headshunt(edit self) -> Text {
  beyond_toe = @between(0.5, 20.0)
  behind = 17.5 + beyond_toe + @between(1.0, 5.0)
  """
    track Main at 0 0 heading 0
      switch S trailing left radius 100 angle 10
      straight {beyond_toe}
      {@either("buffer", @end())}
    track Spur from S
      straight 30
    siding Behind at {behind.to_fixed(1)} -60 heading 90 locomotives 0
      straight 100
    """
}

// Sidings that branch and wander at random, and cross each other wherever they happen to.
fn Dice.tangle(edit self) -> Text {
  var lines = List<Text>(), starts: List<Text> = [@origin()], switches = 0
  while starts.pop() is some(start) {
    lines.push("siding T{lines.size} {start} locomotives 0")
    for _ in 0..@rng.between(2, 6) {
      roll = @rng.below(4)
      if roll == 0 and switches < 3 {
        switches += 1
        lines.push("switch S{switches} {@direction()} {@side()} {@bend(5.0, 45.0)}")
        starts.push("from S{switches}")
      } else if roll == 1 {
        lines.push("curve {@side()} radius {@between(@longest, 40.0)} angle {@between(5.0, 200.0)}")
      } else {
        lines.push(@straight(0.5, if roll == 2 { 6.0 } else { 60.0 }))
      }
    }

    lines.push(@end())
  }

  lines.join("\n")
}

// The only clear track is between the crossings, and it may hold one vehicle but not the other.
fn Dice.two_crossings(edit self) -> Text {
  first = @between(2.0, 8.0)
  second = first + @between(12.0, 32.0)
  """
    track West at {first} -30 heading 90
      straight 60
    track East at {second.to_fixed(1)} -30 heading 90
      straight 60
    siding Between at 0 0 heading 0 locomotives 0
      straight {(second + @between(2.0, 8.0)).to_fixed(1)}
    """
}

// The siding curves around another track, which may leave room for one vehicle but not the other.
fn Dice.alongside(edit self) -> Text {
  inner = @between(@longest, 60.0)
  outer = (inner + @between(4.0, 6.0)).to_fixed(1)
  """
    track Across at {@between(0.0, 9.0)} -{outer} heading -90
      straight 30
    track Inner at 0 -{inner} heading 0
      curve left radius {inner} angle 90
    siding Outer at 0 -{outer} heading 0 locomotives 0
      curve left radius {outer} angle 90
    """
}

// The main line is only a switch, and a siding crosses its path about 100 m beyond each end.
fn Dice.loose_ends(edit self) -> Text {
  """
    track Main at 0 0 heading 0
      switch S {@direction()} left radius 60 angle {@between(4.0, 12.0)}
      {@end()}
    {@either("siding Spur from S locomotives 0", "track Spur from S")}
      {@straight(10.0, 80.0)}
      {@end()}
    siding West at {@between(-130.0, -95.0)} -40 heading 90 locomotives 0
      straight 80
    siding East at {@between(105.0, 140.0)} -40 heading 90 locomotives 0
      straight 80
    """
}

pub fn any_yard(shape: Shape, seed: Int) -> Yard {
  var dice = Dice { rng: random.stream(seed, Int(shape)) }
  settings = """
    clearance {dice.between(0.1, 0.9)}
    end-margin {dice.between(0.0, 5.0)}
    car {dice.vehicle()}
    locomotive {dice.vehicle()}
    """
  tracks = match shape {
    :spur => dice.spur()
    :converging => dice.converging()
    :closed_loop => dice.passing_loop(is_broken: false)
    :broken_loop => dice.passing_loop(is_broken: true)
    :ladder => dice.ladder()
    :balloon => dice.balloon()
    :switch_in_siding => dice.switch_in_siding()
    :headshunt => dice.headshunt()
    :tangle => dice.tangle()
    :two_crossings => dice.two_crossings()
    :alongside => dice.alongside()
    :loose_ends => dice.loose_ends()
    :barely_closed_loop => dice.barely_closed_loop()
  }

  mirrored = tracks.replace("left", "?").replace("right", "left").replace("?", "right")
  yard_file.parse("{settings}\n{dice.either(tracks, mirrored)}")
}
