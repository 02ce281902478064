import ../floor { Block, Sensor, room }

fn map_of(floor: [Block], edit sensor: Sensor) -> Grid {
  var grid = Grid.new()
  for _ in 0..5 { grid.draw(Pose {}, sensor.beams(floor, Pose {})) }
  grid
}

// In centimeters, and hundredths of a radian.
type Shift = Int where -70 <= it <= 70
type Turn = Int where -80 <= it <= 80

test "any shove of up to a meter and 0.8 radians is found in a room" (
  x: Shift,
  y: Shift,
  turn: Turn,
) {
  set_time_limit(120s)
  truth = Pose { x: F64(x) / 100.0, y: F64(y) / 100.0, heading: F64(turn) / 100.0 }
  var sensor = Sensor {}
  grid = map_of([room], edit sensor)
  error = truth.motion_to(likeliest_pose(grid, View.new(sensor.beams([room], truth)), Pose {}))
  expect error.distance() < 0.07 and error.turn.abs() < 0.03
}

test "in a plain aisle, it finds the heading and doesn't make up a move along it" {
  aisle = Block { left: -50.0, bottom: -0.93, right: 50.0, top: 0.88 }
  truth = Pose { y: 0.3, heading: each(0.6, -0.6) }
  var sensor = Sensor {}
  grid = map_of([aisle], edit sensor)
  error = truth.motion_to(likeliest_pose(grid, View.new(sensor.beams([aisle], truth)), Pose {}))
  expect error.distance() < 0.07 and error.turn.abs() < 0.03
}
