fn plank(x: F64, y: F64, degrees: F64) -> Rectangle {
  axis = vec2(degrees.to_radians().cos(), degrees.to_radians().sin())
  Rectangle { center: vec2(x, y), axis, half_size: vec2(5.0, 1.0) }
}

test "the distance is measured between the nearest sides or corners" {
  (other, distance) = each(
    (plank(3.0, 2.5, 0.0), 0.5),
    (plank(13.0, 6.0, 180.0), 5.0),
    (plank(0.0, -8.0, 90.0), 2.0),
    (plank(0.0, 10.0, 45.0), 9.0 - 6.0 * F64(0.5).sqrt()),
  )
  base = plank(0.0, 0.0, 0.0)
  (a, b) = each((base, other), (other, base))
  expect a.is_closer_than(distance + 1e-9, b) and not a.is_closer_than(distance - 1e-9, b)
}

test "rectangles that cross are close, though no corner is" {
  expect plank(0.0, 0.0, 0.0).is_closer_than(0.001, plank(0.0, 0.0, 90.0))
}

test "the rectangle around another's corners is that rectangle" {
  tilted = plank(7.0, -2.0, 30.0)
  found = Rectangle.around(tilted.corners(), tilted.axis)
  expect (found.center - tilted.center).length() < 1e-9
  expect (found.half_size - tilted.half_size).length() < 1e-9
}
