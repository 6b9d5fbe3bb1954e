// Finds where a parked vehicle would be too close to one that passes on another track.
//
// Nothing is sampled, so no narrow foul can slip between samples. A range of positions is clear
// only if bounds on all that it covers are clear. Otherwise it's halved, and a range that's still
// in doubt when it's tiny counts as fouling.
import math { pi }
import ./fleet { Fleet, Vehicle }
import ./geometry { Chain }
import ./layout { Layout }
import ./limits { Foul }
import ./overhang { Sweep, position_from_bogie }
import ./rectangle { Rectangle }
import ./routes { Route }
import ./units { Meters, Span }

const resolution: Meters = 0.01

// Clearance is judged to the nearest millimeter, so tracks at exactly the least spacing are clear.
pub const rounding_allowance = 0.0005

// Between two positions that are this close, and foul the very same passing vehicle, all count as
// fouling. That saves searching the inside of a foul a centimeter at a time.
const bridged_distance: Meters = 1

// Passages are kept for later steps of the search in parts of up to this many meters.
const kept_length = 8.0

// The passing vehicle, on the line with that index, that a parked one comes too close to.
pub data Conflict { line: Size, parked: Rectangle, passing: Rectangle }

// The lines whose traffic a foul is of, as seen from one siding.
pub type Scope =
  | protected_lines       // all that the siding may not block, taken together
  | blockable_line(Size)  // one that it may block

// A foul, and the cause of each part of it, in order.
pub type Zone {
  pub readonly foul: Foul,
  pub readonly scope: Scope,
  vehicle: Vehicle,
  causes: List<Cause>,
}

// The passing vehicle that's fouled in the part that ends at `last`.
data Cause { last: Meters, line: Size, passing: Rectangle }

// `chain` is the line that the zone was found on.
pub fn Zone.conflict_at(self, chain: Chain, position: Meters) -> Conflict {
  require @foul.includes(position)

  cause = @causes[@causes.partition_point(cause => cause.last < position)]

  // A foul's place is only known to the search's resolution, so the outline covers that much.
  middle = F64(position) + F64(@vehicle.length) / 2.0
  parked = Sweep(chain, @vehicle, middle - F64(resolution), middle + F64(resolution)).bounds
  Conflict { line: cause.line, parked, passing: cause.passing }
}

// A vehicle that runs along part of a route. Positions are from the start of the route's line.
data Passage { route: Size, vehicle: Vehicle, from: F64, to: F64, sweep: Sweep }

// Every movement of every vehicle in the yard.
pub type Traffic { routes: List<Route>, passages: List<Passage> = [] }

// A vehicle is on a line while either bogie is on it or its run-on, but can't pass a buffer stop.
pub fn Traffic.new(layout: Layout, fleet: Fleet) -> Traffic {
  overrun = max(reach_from_bogie(fleet.car), reach_from_bogie(fleet.locomotive))
  var traffic = Traffic { routes: routes.all_routes(layout, overrun) }
  for index, route in traffic.routes {
    line = layout.lines[route.line]
    start = route.offset - line.run_on.before
    end = route.offset + line.chain.length() + line.run_on.after
    for vehicle in [fleet.car, fleet.locomotive] {
      enters = position_from_bogie(route.chain, vehicle, start, -1.0)
      leaves = position_from_bogie(route.chain, vehicle, end, 1.0)
      from = max(enters, route.buffer_behind + F64(vehicle.length) / 2.0)
      to = min(leaves, route.buffer_ahead - F64(vehicle.length) / 2.0)
      if from <= to {
        traffic.passages.push(
          traffic.passage(index, vehicle, from - route.offset, to - route.offset)
        )
      }
    }
  }

  traffic
}

// Returns how far a vehicle's far end or far bogie can be from its near bogie, by rail. On the
// tightest curve, the bogies are 5% further apart by rail than their spacing.
fn reach_from_bogie(vehicle: Vehicle) -> F64 {
  1.05 * F64(vehicle.bogie_spacing + vehicle.length) / 2.0
}

fn Traffic.passage(self, index: Size, vehicle: Vehicle, from: F64, to: F64) -> Passage {
  route = @routes[index]
  sweep = Sweep(route.chain, vehicle, route.offset + from, route.offset + to)
  Passage { route: index, vehicle, from, to, sweep }
}

fn Traffic.midway(self, whole: Passage) -> Passage {
  middle = (whole.from + whole.to) / 2.0
  @passage(whole.route, whole.vehicle, middle, middle)
}

fn Traffic.halves(self, whole: Passage) -> [Passage; 2] {
  middle = (whole.from + whole.to) / 2.0
  [first, second] = whole.sweep.halves(@routes[whole.route].chain, whole.vehicle)
  [Passage { ..whole, to: middle, sweep: first }, Passage { ..whole, from: middle, sweep: second }]
}

// Returns the zones where this vehicle would foul if it stood on the line, in the order that they
// end. Each line in `may_block` has zones of its own, which may overlap any others.
pub fn Traffic.fouling_zones(
  self,
  layout: Layout,
  line: Size,
  vehicle: Vehicle,
  clearance: Meters,
  may_block: [Size] = [],
) -> List<Zone> {
  claim every zone in result {
    if zone.scope is :blockable_line(other) { may_block.has(other) }
  }

  chain = layout.lines[line].chain
  search = Search {
    traffic: self,
    line,
    may_block: Set.of(may_block),
    chain,
    vehicle,
    clearance: F64(clearance) - rounding_allowance,
    half_circle: pi / chain.unevenness(0.0, chain.length()).max_curvature,
  }

  var zones = ZonesByScope()
  positions = Span { start: 0, end: layout.lines[line].length() - vehicle.length }
  if positions.end >= 0 { search.scan(positions, search.groups(), edit zones) }
  zones.values().flat_map(found => found).sorted_by(zone => zone.foul.last)
}

// The traffic in one scope. A foul of one group mustn't hide a foul of another, so each has its own
// zones, but they share one search along the siding.
data Group { scope: Scope, passages: List<Passage> }

type ZonesByScope = Map<Scope, List<Zone>>

type Search {
  traffic: read Traffic,
  line: Size,
  may_block: Set<Size>,
  chain: read Chain,
  vehicle: Vehicle,
  clearance: F64,

  // A balloon loop is its own next track. A line can't come back beside itself in less than this
  // distance, so a vehicle that's nearer by rail is only ahead or behind.
  half_circle: F64,
}

fn Search.scope_of(self, passage: Passage) -> Scope {
  line = @traffic.routes[passage.route].line
  if @may_block.has(line) { :blockable_line(line) } else { :protected_lines }
}

fn Search.groups(self) -> List<Group> {
  @traffic.passages
    .group_by(passage => @scope_of(passage))
    .map((scope, passages) => Group { scope, passages })
}

// Whether only the zones of lines that may be blocked are marked as blockable.
spec fn Search.has_true_scopes(self, by_scope: ZonesByScope) -> Bool {
  every _, zones in by_scope {
    every zone in zones {
      if zone.scope is :blockable_line(line) { @may_block.has(line) }
    }
  }
}

fn Search.scan(self, positions: Span, groups: [Group], edit zones: ZonesByScope) {
  claim if @has_true_scopes(old zones) { @has_true_scopes(zones) }

  parked = @park(positions)
  var in_doubt = List<Group>()
  for group in groups {
    match @examine(positions, parked, group) {
      :clear => {}
      :fouled(passage) => @add_zone(edit zones, positions, passage)
      :in_doubt(nearby) => in_doubt.push(Group { scope: group.scope, passages: nearby })
    }
  }

  if in_doubt.is_empty() { return }
  middle = positions.start + positions.length().div(2, :down)
  @scan(Span { start: positions.start, end: middle }, in_doubt, edit zones)
  @scan(Span { start: middle, end: positions.end }, in_doubt, edit zones)
}

// What's known about one group, for a range of positions.
type Finding =
  | clear
  | fouled(Passage)                  // All of the range counts as fouling this.
  | in_doubt(nearby: List<Passage>)  // Its halves have to be tried against these.

// Any number of blockable lines can be fouled at once, and a guess settles those about three times
// as fast. A protected line is never guessed, since a close-up shows the vehicle that's found.
fn Search.examine(self, positions: Span, parked: Parked, group: Group) -> Finding {
  match group.scope {
    :protected_lines => @look_closely(positions, parked, group.passages)
    :blockable_line(_) =>
      @guess(positions, group.passages) else @look_closely(positions, parked, group.passages)
  }
}

fn Search.look_closely(self, positions: Span, parked: Parked, passages: [Passage]) -> Finding {
  detail = F64(positions.length())
  var nearby = List<Passage>()
  for passage in passages {
    @keep_nearby(parked, passage, max(detail, kept_length), edit nearby)
  }

  suspect = @find_conflict(parked, nearby, detail) else return :clear
  if positions.length() <= resolution { return :fouled(suspect) }
  if @ends_to_bridge(positions) is some(ends) and @fouled_from_both(ends, nearby) is some(fouled) {
    return :fouled(fouled)
  }

  :in_doubt(nearby)
}

// Tries to bridge the range with just the vehicle that's midway along each passage.
fn Search.guess(self, positions: Span, passages: [Passage]) -> Finding? {
  ends = try @ends_to_bridge(positions)
  for passage in passages {
    if @fouled_from_both(ends, [@traffic.midway(passage)]) is some(fouled) {
      return :fouled(fouled)
    }
  }

  none
}

// The parked vehicle, anywhere in a range. As in a Passage, the positions are of its middle.
data Parked { from: F64, to: F64, sweep: Sweep }

// As in a Foul, `positions` are those of the vehicle's nearer end.
fn Search.park(self, positions: Span) -> Parked {
  from = F64(positions.start) + F64(@vehicle.length) / 2.0
  to = from + F64(positions.length())
  Parked { from, to, sweep: Sweep(@chain, @vehicle, from, to) }
}

fn Search.may_conflict(self, parked: Parked, passage: Passage) -> Bool {
  is_same_track = @traffic.routes[passage.route].line == @line
    and max(passage.to - parked.from, parked.to - passage.from) < @half_circle
  not is_same_track and parked.sweep.may_be_closer_than(@clearance, passage.sweep)
}

fn Search.keep_nearby(
  self,
  parked: Parked,
  passage: Passage,
  detail: F64,
  edit nearby: List<Passage>,
) {
  if not @may_conflict(parked, passage) { return }
  if passage.to - passage.from <= detail { return nearby.push(passage) }
  for half in @traffic.halves(passage) { @keep_nearby(parked, half, detail, edit nearby) }
}

// Returns a part that can't be ruled out by cutting the passages into parts of `detail` meters.
fn Search.find_conflict(self, parked: Parked, passages: [Passage], detail: F64) -> Passage? {
  for passage in passages {
    if not @may_conflict(parked, passage) { continue }
    if passage.to - passage.from <= max(detail, F64(resolution)) { return passage }
    if @find_conflict(parked, @traffic.halves(passage), detail) is some(found) { return found }
  }

  none
}

// Returns the vehicle at each end of the range, or none if that's too long to bridge.
fn Search.ends_to_bridge(self, positions: Span) -> [Parked; 2]? {
  if positions.length() > bridged_distance { return none }
  first = @park(Span { start: positions.start, end: positions.start })
  last = @park(Span { start: positions.end, end: positions.end })
  [first, last]
}

fn Search.fouled_from_both(self, ends: [Parked; 2], passages: [Passage]) -> Passage? {
  [first, last] = ends
  for (one, other) in [(last, first), (first, last)] {
    fouled = try @find_conflict(one, passages, 0.0)
    if @may_conflict(other, fouled) { return fouled }
  }

  none
}

fn Search.add_zone(self, edit by_scope: ZonesByScope, positions: Span, fouled: Passage) {
  claim if @has_true_scopes(old by_scope) { @has_true_scopes(by_scope) }

  line = @traffic.routes[fouled.route].line
  scope = @scope_of(fouled)
  edit zones = by_scope.get_or_insert(scope, [])
  cause = Cause { last: positions.end, line, passing: fouled.sweep.bounds }
  if edit zones.last() is some(zone) and zone.foul.last == positions.start {
    zone.foul.last = positions.end
    zone.causes.push(cause)
    return
  }

  foul = Foul { first: positions.start, last: positions.end, vehicle_length: @vehicle.length }
  zones.push(Zone { foul, scope, vehicle: @vehicle, causes: [cause] })
}
