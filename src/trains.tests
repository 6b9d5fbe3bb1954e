import vectors { vec2 }
import ./geometry { Chain, Pose, Segment }
import ./samples { sample_fleet }

// The train is 154 m long.
fn verdict(at: Meters?, limits: Span?) -> Verdict {
  stand(Train { name: "Ore", locomotives: 2, cars: 10, at }, sample_fleet, limits, []).verdict
}

test "a train may touch both limits, but not pass one by a millimeter" {
  expect verdict(none, Span { start: 40, end: 194 }) == :fits(0)
  expect verdict(none, Span { start: 40.001, end: 194 }) == :too_long(0.001)
}

test "a train that's short enough still has to stand between the limits" {
  limits = Span { start: 40, end: 200 }
  expect verdict(40, limits) == :fits(6) and verdict(46, limits) == :fits(6)
  expect verdict(39.999, limits) == :misplaced(0.001)
  expect verdict(48, limits) == :misplaced(2)
}

expect verdict(none, none) == :nowhere_to_stand

// Each cut is so many cars at a place, on a straight with limits at 3 and 497 m.
fn shared_verdicts(cuts: [(Count, Meters)]) -> List<Verdict> {
  chain = Chain([Segment { start: Pose { point: vec2(0.0, 0.0), heading: 0.0 }, length: 500.0 }])
  alone = List.filled_by(cuts.size, index => {
    (cars, at) = cuts[index]
    stand(
      Train { name: "T{index}", locomotives: 0, cars, at },
      sample_fleet,
      Span { start: 3, end: 497 },
      [],
    )
  })

  share(alone, 494, Spacing { chain, vehicles: sample_fleet, clearance: 0.5 })
    .map(standing => standing.verdict)
}

test "trains that leave just the clearance share what's to spare, and any closer neither fits" {
  expect shared_verdicts([(10, 100), (2, 210.5)]) == [:fits(362), :fits(362)]
  at: Meters = each(210.499, 210, 150, 100, 77.501)
  expect shared_verdicts([(10, 100), (2, at)]) == [:too_close("T1"), :too_close("T0")]
}

test "a long train is too close to each that's inside it, and none of them takes up room" {
  expect shared_verdicts([(1, 200), (4, 400), (1, 50), (30, 10)])
    == [:too_close("T3"), :fits(450), :too_close("T3"), :too_close("T0")]
}

test "a train that's too long or past a limit keeps its verdict, and no train fits too close to it" {
  expect shared_verdicts([(4, 2), (4, 20), (45, 3)])
    == [:misplaced(1), :too_close("T0"), :too_long(1)]
  expect shared_verdicts([(4, 2), (4, 46.499)]) == [:misplaced(1), :too_close("T0")]
  expect shared_verdicts([(4, 2), (4, 46.5)]) == [:misplaced(1), :fits(450)]
}
