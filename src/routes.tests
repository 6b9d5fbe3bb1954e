import ./samples { balloon, passing_loop, yard_of }

fn routes_of(tracks: Str) -> List<Route> {
  all_routes(layout.lay_out(yard_of(tracks).tracks), 15.0)
}

test "a loop's route begins and ends on the main line" {
  [_, route] = routes_of(passing_loop) else panic("each line has one route")
  before = route.chain.pose_at(route.offset - 15.0).point
  after = route.chain.pose_at(route.offset + 470.698 + 15.0).point
  expect before.x.is_near(35.0, 0.001) and before.y.is_near(0.0, 0.001)
  expect after.x.is_near(534.991, 0.001) and after.y.is_near(0.0, 0.001)
}

test "a route has no jump and no reversal" {
  for route in routes_of(each(passing_loop, balloon)) {
    found = route.chain.unevenness(0.0, route.chain.length())
    expect found.step < 0.002 and found.kink < 1e-9
  }
}

test "where two switches stand toe to toe, a vehicle can come from either side of the other" {
  routes = routes_of("""
    track Main at 0 0 heading 0
      switch A trailing right radius 100 angle 20
      straight 2
      switch B facing left radius 100 angle 20
    track South from A
    track North from B
    """)
  origins = routes.filter(route => route.line == 2).map(route => route.chain.pose_at(0.0).point)
  expect origins.map(point => point.y.round_to(2)).sorted_by(y => y) == [-6.03, 0.0]
}

test "a line that joins a switch leads on by either side of the next" {
  routes = routes_of("""
    track Main at 0 0 heading 0
      switch A trailing left radius 100 angle 10
      straight 2
      switch B facing left radius 100 angle 20
    track North from B
    track Lead at -9.715 3.256 heading -10
      straight 10
      join A
    """)
  ends =
    routes.filter(route => route.line == 2).map(route => route.chain.pose_at(route.chain.length()))
  expect ends.map(pose => pose.point.y.round_to(2)).sorted_by(y => y) == [0.0, 6.03]
}
