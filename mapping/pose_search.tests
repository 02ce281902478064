import ../floor { Sensor, plain_aisle, room }

// In centimeters, and hundredths of a radian.
type Shift = Int where -70 <= it <= 70
type Turn = Int where -80 <= it <= 80

test "any shove of up to a meter and 0.8 radians is found in a room" (
  x: Shift,
  y: Shift,
  turn: Turn,
) {
  set_time_limit(120s)
  truth = Pose { x: F64(x) / 100.0, y: F64(y) / 100.0, heading: F64(turn) / 100.0 }
  var sensor = Sensor {}
  grid = sensor.map_of([room])
  error = truth.motion_to(likeliest_pose(grid, View.new(sensor.beams([room], truth)), Pose {}))
  expect error.distance() < 0.07 and error.turn.abs() < 0.03
}

test "in a plain aisle, it finds the heading and doesn't make up a move along it" {
  truth = Pose { y: 0.3, heading: each(0.6, -0.6) }
  var sensor = Sensor {}
  grid = sensor.map_of([plain_aisle])
  error =
    truth.motion_to(likeliest_pose(grid, View.new(sensor.beams([plain_aisle], truth)), Pose {}))
  expect error.distance() < 0.07 and error.turn.abs() < 0.03
}
