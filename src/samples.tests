// Yards and vehicles that several modules' tests share.
import ./fleet { Fleet, Vehicle }
import ./yard { Yard }
import ./yard_file

// These are four lines, so a sample's tracks begin on line 5.
pub const settings = """
  clearance 0.5
  end-margin 3
  car length 11 width 3.3 bogies 7
  locomotive length 22 width 3.1 bogies 14
  """

// The vehicles that `settings` lists.
pub const sample_fleet = Fleet {
  car: Vehicle { length: 11, width: 3.3, bogie_spacing: 7 },
  locomotive: Vehicle { length: 22, width: 3.1, bogie_spacing: 14 },
}

// Figures that aren't round, for use in place of `settings`.
pub const iron_ore_settings = """
  clearance 0.6
  end-margin 5
  car length 10.9 width 3.3 bogies 7
  locomotive length 22.6 width 3.1 bogies 14.2
  """

pub fn yard_of(tracks: Str) -> Yard { yard_file.parse("{settings}\n{tracks}") }

pub const crossing_loop: Str = embed "../examples/crossing-loop.yard"
pub const mulga_flat: Str = embed "../examples/mulga-flat.yard"
pub const loadout: Str = embed "../examples/loadout.yard"

// Mulga Flat without its trains.
pub const mulga_flat_tracks: Text = mulga_flat.cut_text("\ntrain ").0

// Each end of the loop is an S of two equal arcs, which moves it 6.08 m to the side.
pub const passing_loop = """
  track Main at 0 0 heading 0
    straight 50
    switch W facing left radius 200 angle 10
    straight 400
    switch E trailing left radius 200 angle 10
    straight 50
  siding Loop from W locomotives 2
    curve right radius 200 angle 10
    straight adjustable
    curve right radius 200 angle 10
    join E
  """

// A siding that goes around and comes back into its own switch.
pub const balloon = """
  siding Balloon at 0 0 heading 0 locomotives 1
    straight 80
    switch B facing left radius 100 angle 30
    straight 346.41
    curve left radius 100 angle 210
    straight adjustable
    join B
  """

// Two tracks miss their switches, and two sidings are too short for their trains.
pub const faulty = """
  siding Empty at 0 200 heading 0 locomotives 0
    straight 116
  siding Sound at 0 150 heading 0 locomotives 1
    straight 116
    buffer
  siding Short at 0 100 heading 0 locomotives 2
    straight 40
  siding Tiny at 0 50 heading 0 locomotives 0
    straight 16
  track Main at 0 0 heading 0
    switch A trailing left radius 100 angle 10
    straight 100
    switch B trailing left radius 100 angle 10
  track Over at -9.715 3.256 heading -10
    straight 12
    join A
  track Under at 107.783 3.256 heading -10
    straight 9
    join B
  train Good on Sound locomotives 1 cars 8
  train Long on Short locomotives 2 cars 0
  train Lost on Tiny locomotives 0 cars 1
  """

// Passing loops of under a meter, one after another, so that one vehicle stands over all of them.
pub fn tiny_loops(count: Size) -> Text {
  bend = "radius 22 angle 0.5"
  var main = "track Main at 0 0 heading 0\n", loops = ""
  for index in 0..count {
    main.add("switch W{index} facing left {bend}\nstraight 0.4\n")
    main.add("switch E{index} trailing left {bend}\n")
    loops.add("track L{index} from W{index}\ncurve right {bend}\nstraight adjustable\n")
    loops.add("curve right {bend}\njoin E{index}\n")
  }

  main + loops
}

// The siding is 517.498 m long, and the toe of its switch is at 300 m.
pub const with_spur = """
  siding Long at 0 0 heading 0 locomotives 0
    straight 300
    switch S facing right radius 100 angle 10
    straight 200
  siding Spur from S locomotives 0
    straight 100
  """
