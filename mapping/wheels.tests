// Drives in steps of 10 cm by the wheels, of which the robot covers `grip`.
fn WheelScale.drive(edit self, meters: Int, grip: F64) {
  for _ in 0..10 * meters { @learn(0.1 * @share, 0.1 * grip) }
}

test "it follows a floor that becomes slippery, but not wheels that spin" {
  var scale = WheelScale.new()
  scale.drive(500, 1.0)
  scale.drive(150, 0.9)
  expect scale.share.is_near(0.9, 0.005)
  scale.drive(20, 0.0)
  expect scale.share.is_near(0.9, 0.005)
}
