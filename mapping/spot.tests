import ../geometry { unit_vector }

// Each x is a scan that hits the cell, and each dot is one that sees through it.
fn ground_after(scans: Str) -> Ground {
  var spot = Spot {}
  for scan in scans.bytes {
    if scan == 'x' { spot.add_hit() } else { spot.add_miss() }
  }

  spot.ground
}

test ground_after {
  "."                             => :unknown
  ".."                            => :open
  "xx"                            => :unknown
  "xxx"                           => :blocked
  "xxx.........."                 => :blocked
  "xxx..........."                => :open
  ".".repeat(99) + "xxxxxx"       => :open
  ".".repeat(99) + "xxxxxxx"      => :blocked
  "x".repeat(99) + ".".repeat(19) => :blocked
  "x".repeat(99) + ".".repeat(20) => :open
}

test "the surface is at the mean of the beams' ends, and faces the sensor" {
  var spot = Spot {}
  for x in [0.05, -0.05, 0.03] {
    spot.add_surface_point(Point { x, y: -0.02 }, Point { x: 1.0, y: 0.0 })
  }

  expect spot.surface_point(Cell { x: 10, y: 0 }).minus(Point { x: 1.01, y: -0.02 }).length() < 1e-4
  expect spot.faces(Point { x: -1.0, y: 0.0 }) and not spot.faces(Point { x: 1.0, y: 0.0 })
}

test "a robot can be parked by a wall for longer than hits can be counted" {
  var spot = Spot {}
  for _ in 0..70_000 {
    spot.add_surface_point(Point { x: 0.01, y: 0.0 }, Point { x: 1.0, y: 0.0 })
  }

  expect spot.surface_point(Cell { x: 0, y: 0 }).x.is_near(0.01, 1e-4)
}

test "a wall that's first seen at a graze still faces the floor, and not what's behind it" {
  var spot = Spot {}
  for angle in [0.05, 0.3, 1.0, 1.6] {
    spot.add_surface_point(Point { x: 0.0, y: 0.0 }, unit_vector(angle))
  }

  // A normal that's measured from a scan is a little off.
  front = unit_vector(-1.57 + each(-0.3, 0.3))
  expect spot.faces(front) and not spot.faces(front.times(-1.0))
}
