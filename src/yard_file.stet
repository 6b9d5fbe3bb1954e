// Reads a yard file. README.md describes the format.
import vectors { vec2 }
import ./fleet { Count, Dimension, Fleet, Vehicle }
import ./geometry { Pose }
import ./permits { Permits }
import ./statement { Mistake, Statement }
import ./trains { Train }
import ./units { Meters, figure }
import ./yard { Bend, Direction, End, Piece, Role, Side, Start, Switch, Track, Yard }

// These are beyond any real yard, and keep the rounding of floats far below a millimeter.
const max_length: Meters = 100_000
const max_coordinate: Meters = 10_000_000

// What has been read so far. It keeps line numbers for the mistakes that only show at the end.
type Draft {
  title: Text? = none,
  clearance: Meters? = none,
  end_margin: Meters? = none,
  car: Vehicle? = none,
  locomotive: Vehicle? = none,
  tracks: List<Track> = [],
  trains: Map<Text, List<Train>> = Map(),
  permits: Permits = Permits(),
  switch_lines: Map<Text, Int> = Map(),
  connected_switches: Set<Text> = Set(),
  unjoined_adjustable_line: Int? = none,
}

// In the yard that this returns, exactly one track starts or ends at each switch, and names it
// after it's listed. A track has at most one adjustable straight, and then ends in a join.
pub fn parse(text: Str) -> Yard {
  var draft = Draft {}
  for index, content in text.trim_prefix("\u{feff}").lines() {
    var line = Statement(index + 1, content)
    if line.is_done() { continue }
    draft.read_line(edit line)
    line.finish()
  }

  draft.finish()
}

fn Draft.read_line(edit self, edit line: Statement) {
  keyword = line.word("a keyword")
  match keyword {
    "yard" => set_once(edit @title, line.rest("a title"), line)
    "clearance" => set_once(edit @clearance, line.meters(0.001, 10), line)
    "end-margin" => set_once(edit @end_margin, line.meters(0, max_length), line)
    "car" => set_once(edit @car, read_vehicle(edit line), line)
    "locomotive" => set_once(edit @locomotive, read_vehicle(edit line), line)
    "track" | "siding" => @begin_track(edit line, is_siding: keyword == "siding")
    "straight" => @add_piece(@read_straight(edit line), line)
    "curve" => @add_piece(:curve(@read_bend(edit line, 0.001, 360.0)), line)
    "switch" => @add_piece(:switch(@read_switch(edit line)), line)
    "buffer" => @end_track(:buffer, line)
    "join" => @end_track(:join(@connect_switch(edit line)), line)
    "train" => @add_train(edit line)
    "allow" => @add_permit(edit line)
    else => fail line.mistake("a line can't begin with '{keyword}'")
  }
}

fn set_once<T>(edit setting: T?, take value: T, line: Statement) {
  if setting is not none { fail line.mistake("this was already given above") }
  setting = value
}

fn read_dimension(edit line: Statement, label: Str, high: Meters) -> Dimension {
  line.keyword(label)
  line.meters(1, high)
}

fn read_vehicle(edit line: Statement) -> Vehicle {
  length = read_dimension(edit line, "length", 100)
  width = read_dimension(edit line, "width", length)
  Vehicle { length, width, bogie_spacing: read_dimension(edit line, "bogies", length) }
}

fn read_count(edit line: Statement, label: Str) -> Count {
  line.keyword(label)
  line.value("a whole number from 0 to 100000", word => Count.of(try word.to_int()))
}

fn Draft.begin_track(edit self, edit line: Statement, is_siding: Bool) {
  @check_adjustable_is_joined()
  name = line.word("a name")
  if @tracks.any(track => track.name == name) {
    fail line.mistake("there's already a track named {name}")
  }

  start = @read_start(edit line)
  role: Role = if is_siding { :siding(read_count(edit line, "locomotives")) } else { :running }
  @tracks.push(Track { name, role, start })
}

fn Draft.read_start(edit self, edit line: Statement) -> Start {
  if line.accept("from") { return :from(@connect_switch(edit line)) }
  if not line.accept("at") { fail line.expected("'from' or 'at'") }
  x = line.meters(-max_coordinate, max_coordinate)
  y = line.meters(-max_coordinate, max_coordinate)
  line.keyword("heading")
  :at(Pose { point: vec2(F64(x), F64(y)), heading: line.angle(-360.0, 360.0) })
}

fn Draft.read_straight(edit self, edit line: Statement) -> Piece {
  if not line.accept("adjustable") { return :straight(line.meters(0.001, max_length)) }
  if @unjoined_adjustable_line is not none {
    fail line.mistake("a track can have only one adjustable straight")
  }

  @unjoined_adjustable_line = line.line_number
  :adjustable
}

// No radius may be less than a vehicle's length, which the model of overhang relies on.
fn Draft.read_bend(self, edit line: Statement, min_degrees: F64, max_degrees: F64) -> Bend {
  vehicles = @vehicles()
  side = line.value("'left' or 'right'", word => Side.from_name(word))
  line.keyword("radius")
  radius = line.meters(max(vehicles.car.length, vehicles.locomotive.length), max_length)
  line.keyword("angle")
  Bend { side, radius, angle: line.angle(min_degrees, max_degrees) }
}

fn Draft.read_switch(edit self, edit line: Statement) -> Switch {
  name = line.word("a name")
  if @switch_lines.has(name) { fail line.mistake("there's already a switch named {name}") }
  @switch_lines[name] = line.line_number
  direction = line.value("'facing' or 'trailing'", word => Direction.from_name(word))
  Switch { name, direction, branch: @read_bend(edit line, 0.5, 45.0) }
}

fn Draft.connect_switch(edit self, edit line: Statement) -> Text {
  name = line.word("a switch's name")
  if not @switch_lines.has(name) { fail line.mistake("no switch named {name} is listed above") }
  if @connected_switches.has(name) {
    fail line.mistake("switch {name} already has a track on its branch")
  }

  @connected_switches.add(name)
  name
}

fn Draft.open_track_index(self, line: Statement) -> Int {
  if not (@tracks.last() is some(track) and track.end is :open) {
    fail line.mistake("begin a track or a siding before this line")
  }

  @tracks.size - 1
}

fn Draft.add_piece(edit self, take piece: Piece, line: Statement) {
  @tracks[@open_track_index(line)].pieces.push(piece)
}

fn Draft.end_track(edit self, take end: End, line: Statement) {
  if end is :join(name) and @unjoined_adjustable_line is some(adjustable_line) {
    if adjustable_line < @switch_lines[name] {
      fail line.mistake("the adjustable straight is before switch {name}, so it would move it too")
    }

    @unjoined_adjustable_line = none
  }

  @tracks[@open_track_index(line)].end = end
}

fn Draft.check_adjustable_is_joined(self) {
  if @unjoined_adjustable_line is some(line_number) {
    fail Mistake {
      line_number,
      message: "a track with an adjustable straight has to end in a join",
    }
  }
}

fn Draft.read_siding_name(self, edit line: Statement) -> Text {
  name = line.word("a siding's name")
  if not @tracks.any(track => track.name == name and track.role is :siding(_)) {
    fail line.mistake("no siding named {name} is listed above")
  }

  name
}

fn Draft.add_train(edit self, edit line: Statement) {
  name = line.word("a name")
  line.keyword("on")
  siding = @read_siding_name(edit line)
  locomotives = read_count(edit line, "locomotives")
  cars = read_count(edit line, "cars")
  if locomotives + cars == 0 { fail line.mistake("a train needs a locomotive or a car") }
  at = if line.accept("at") { some(line.meters(0, max_coordinate)) } else { none }

  // Of the trains that are there, only the first can be without an `at`.
  edit listed = @trains.get_or_insert(siding, [])
  if listed.first() is some(first) and (first.at is none or at is none) {
    fail line.mistake("to share {siding}, each train needs an 'at'")
  }

  listed.push(Train { name, locomotives, cars, at })
}

fn Draft.add_permit(edit self, edit line: Statement) {
  siding = @read_siding_name(edit line)
  line.keyword("to")
  line.keyword("block")
  name = line.word("a track's name")
  if not @tracks.any(track => track.name == name) {
    fail line.mistake("no track named {name} is listed above")
  }

  @permits.grant(siding, name) catch refusal {
    fail line.mistake(match refusal {
      :itself => "{siding} can't block itself"
      :repeated => "{siding} is already allowed to block {name}"
      :mutual => "{name} is allowed to block {siding}, and two sidings can't block each other"
    })
  }
}

fn missing(keyword: Str) -> Mistake {
  Mistake { line_number: none, message: "the '{keyword}' line is missing from above the tracks" }
}

fn Draft.vehicles(self) -> Fleet {
  car = @car else fail missing("car")
  locomotive = @locomotive else fail missing("locomotive")
  Fleet { car, locomotive }
}

fn Draft.finish(self) -> Yard {
  @check_adjustable_is_joined()

  // Where a branch goes decides what it fouls, so no limit near an unconnected one could be
  // trusted.
  for name, line_number in @switch_lines {
    if not @connected_switches.has(name) {
      fail Mistake { line_number, message: "no track starts from switch {name}, or joins it" }
    }
  }

  if @tracks.first_where(track => track.start is :at(_) and track.pieces.is_empty()) is some(bare) {
    fail Mistake { line_number: none, message: "{bare.name} has no pieces" }
  }

  if @tracks.is_empty() {
    fail Mistake { line_number: none, message: "the yard has no tracks" }
  }

  clearance = @clearance else fail missing("clearance")
  end_margin = @end_margin else fail missing("end-margin")
  Yard {
    title: @title else "Yard",
    clearance,
    end_margin,
    fleet: @vehicles(),
    tracks: @tracks,
    trains: @trains,
    permits: @permits,
  }
}
