import ../floor { Block, Sensor, plain_aisle, room }

// Maps the floor from the origin, and returns where a scan from `truth` is then aligned.
fn aligned_pose(floor: [Block], truth: Pose, expected: Pose, spread: F64) -> Pose {
  var sensor = Sensor {}
  grid = sensor.map_of(floor)
  guess = Guess { pose: expected, position_spread: spread, heading_spread: spread }
  align(grid, View.new(sensor.beams(floor, truth)), guess, expected).pose
}

test "a room's walls correct a guess to within a centimeter" {
  truth = Pose { x: 0.4, y: -0.3, heading: each(0.0, 3.14) }
  wrong = Pose {
    x: truth.x + each(-0.15, 0.15),
    y: -0.2,
    heading: truth.heading + each(-0.06, 0.06),
  }

  error = truth.motion_to(aligned_pose([room], truth, wrong, 0.1))
  expect error.distance() < 0.01 and error.turn.abs() < 0.003
}

test "a plain aisle corrects the guess across it, and not along it" {
  pose = aligned_pose([plain_aisle], Pose { x: 0.3 }, Pose { x: 0.5, y: 0.1 }, 0.03)
  expect pose.x.is_near(0.5, 0.01) and pose.y.is_near(0.0, 0.01)
}

test "the back of a thin wall isn't pulled onto its front" {
  partition = Block { left: 1.0, bottom: -2.0, right: 1.12, top: 2.0 }
  expect aligned_pose([partition], Pose { x: 2.0 }, Pose { x: 2.0 }, 0.03).x.is_near(2.0, 1e-9)
}

// Returns the misfit of a patch at x, on a map that has seen a wall at each of `walls` in turn.
fn misfit_at(x: F64, walls: [F64]) -> F64 {
  var grid = Grid.new(), sensor = Sensor {}
  for left in walls {
    wall = Block { left, bottom: -2.0, right: left + 0.1, top: 2.0 }
    for _ in 0..6 { grid.draw(Pose {}, sensor.beams([wall], Pose {})) }
  }

  misfit_of(grid, Patch { center: Point { x, y: 0.0 }, normal: Point { x: -1.0, y: 0.0 } })
}

test "a patch fits one wall or unseen floor, but not open floor or a wall that's drawn twice" {
  expect misfit_at(2.0, [2.0]) < 0.01 and misfit_at(2.0, []) == 0.0
  expect misfit_at(each(0.5, 1.7, 2.4), [2.0]) == 1.0
  expect misfit_at(1.6, [2.0, 1.6]) == 1.0
}
