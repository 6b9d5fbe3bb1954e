import ./samples { balloon, passing_loop, tiny_loops, yard_of }

fn routes_of(tracks: Str) -> List<Route> {
  all_routes(layout.lay_out(yard_of(tracks).tracks), 15.0)
}

test "a loop's route begins and ends on the main line" {
  [_, route] = routes_of(passing_loop) else panic("each line has one route")
  before = route.chain.pose_at(route.offset - 15.0).point
  after = route.chain.pose_at(route.offset + 470.698 + 15.0).point
  expect before.x.is_near(35.0, 0.001) and before.y.is_near(0.0, 0.001)
  expect after.x.is_near(534.991, 0.001) and after.y.is_near(0.0, 0.001)
}

test "a route has no jump and no reversal" {
  for route in routes_of(each(passing_loop, balloon)) {
    found = route.chain.unevenness(0.0, route.chain.length())
    expect found.position_miss < 0.002 and found.heading_miss < 1e-9
  }
}

test "where two switches stand toe to toe, a vehicle can come from either side of the other" {
  routes = routes_of("""
    track Main at 0 0 heading 0
      switch A trailing right radius 100 angle 20
      straight 2
      switch B facing left radius 100 angle 20
    track South from A
    track North from B
    """)
  origins = routes.filter(route => route.line == 2).map(route => route.chain.pose_at(0.0).point)
  expect origins.map(point => point.y.round_to(2)).sorted_by(y => y) == [-6.03, 0.0]
}

test "a line that joins a switch leads on by either side of the next" {
  routes = routes_of("""
    track Main at 0 0 heading 0
      switch A trailing left radius 100 angle 10
      straight 2
      switch B facing left radius 100 angle 20
    track North from B
    track Lead at -9.715 3.256 heading -10
      straight 10
      join A
    """)
  ends =
    routes.filter(route => route.line == 2).map(route => route.chain.pose_at(route.chain.length()))
  expect ends.map(pose => pose.point.y.round_to(2)).sorted_by(y => y) == [0.0, 6.03]
}

test "five switches under one vehicle are followed every way, and six are refused" {
  expect routes_of(tiny_loops(6)).count(route => route.line == 1) == 32
  expect routes_of(tiny_loops(each(7, 200))) fails Mistake { .. }
}

test "a fan of 256 roads, with short switches and no track between them, isn't refused" {
  bend = "left radius 50 angle 1:8"
  var lines: List<Text> = ["track T1 at 0 0 heading 0", "switch Lead trailing {bend}"]
  for road in 1..=256 {
    if road > 1 { lines.push("track T{road} from S{road - 1}") }
    var switch = 2 * road - 1
    while switch < 256 {
      lines.push("switch S{switch} facing {bend}")
      switch *= 2
    }
  }

  expect routes_of("{lines.join("\n")}\ntrack In from Lead").count(route => route.line == 256) == 8
}
