const origin = Pose { point: vec2(0.0, 0.0), heading: 0.0 }

fn Pose.is_at(self, x: F64, y: F64, degrees: F64) -> Bool {
  (@point - vec2(x, y)).length() < 1e-9
    and normal_angle(@heading - degrees.to_radians()).abs() < 1e-9
}

test "a quarter circle ends one radius ahead and one to the side" {
  side = each(1.0, -1.0)
  arc = Segment { start: origin, length: 50.0 * pi, curvature: side / 100.0 }
  expect arc.end().is_at(100.0, side * 100.0, side * 90.0)
  expect arc.reversed().end().is_at(0.0, 0.0, 180.0)
}

test "a chain is measured through its segments in turn" {
  straight = Segment { start: origin, length: 30.0 }
  chain = Chain([straight, Segment { start: straight.end(), length: 100.0 * pi, curvature: 0.01 }])
  expect chain.pose_at(-5.0).is_at(-5.0, 0.0, 0.0)
  expect chain.pose_at(30.0).is_at(30.0, 0.0, 0.0)
  expect chain.pose_at(30.0 + 50.0 * pi).is_at(130.0, 100.0, 90.0)
  expect chain.pose_at(chain.length()).is_at(30.0, 200.0, 180.0)
}

test "a part of a chain is cut at both ends" {
  straight = Segment { start: origin, length: 30.0 }
  arc = Segment { start: straight.end(), length: 50.0, curvature: 0.01 }
  expect Chain([straight, arc]).part(10.0, 35.0)
    == [Segment { start: straight.pose_at(10.0), length: 20.0 }, Segment { ..arc, length: 5.0 }]
}
