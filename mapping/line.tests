import ../geometry { unit_vector }

test "the line through a flat cross runs along its long arm, at any angle" (degrees: u8) {
  along = unit_vector(F64(degrees).to_radians())
  across = Point { x: -along.y, y: along.x }
  center = Point { x: 3.0, y: -2.0 }
  var fit = LineFit.new()
  for side in [1.0, -1.0] {
    fit.add(center.plus(along.times(0.2 * side)), 3.0)
    fit.add(center.plus(across.times(0.1 * side)), 1.0)
  }

  line = fit.line() else panic("the cross has a long arm")
  expect line.center.minus(center).length() < 1e-9 and line.normal.dot(across).abs() > 1.0 - 1e-9
  expect line.variance_along.is_near(0.03, 1e-9) and line.variance_across.is_near(0.0025, 1e-9)
}

test "no line fits one point, or none" {
  var fit = LineFit.new()
  for _ in 0..each(0, 1, 3) { fit.add(Point { x: 0.3, y: 0.7 }, 2.0) }
  expect fit.line() is none
}
