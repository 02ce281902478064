import ../floor { Block, Sensor, plain_aisle, room }
import ../geometry { Cell }

fn ScanOdometer.look(edit self, floor: [Block], truth: Pose, wheels: Motion) -> F64? {
  var sensor = Sensor {}
  beams = sensor.beams(floor, truth)
  @measure_turn(beams, View.new(beams), wheels)
}

test "it measures a turn that the wheels got wrong" {
  var odometer = ScanOdometer.new()
  for _ in 0..3 { _ = odometer.look([room], Pose {}, Motion {}) }
  measured = odometer.look([room], Pose { heading: 0.35 }, Motion { turn: 0.4 })
  expect measured is some(turn) and turn.is_near(0.35, 0.002)
}

test "it gives no turn to or from a scan that saw nothing" {
  var odometer = ScanOdometer.new()
  for _ in 0..3 { _ = odometer.look([room], Pose {}, Motion {}) }
  expect odometer.look([], Pose {}, Motion {}) is none
  expect odometer.look([room], Pose {}, Motion {}) is none
  expect odometer.look([room], Pose {}, Motion {}) is not none
}

test "it forgets where it has been, and goes on measuring as it does" {
  var odometer = ScanOdometer.new()
  for _ in 0..3 { _ = odometer.look([plain_aisle], Pose {}, Motion {}) }
  for step in 1..=70 {
    measured = odometer.look([plain_aisle], Pose { x: 0.25 * F64(step) }, Motion { forward: 0.25 })
    expect measured is some(turn) and turn.abs() < 0.002
  }

  expect odometer.grid.spot(Cell { x: 0, y: 0 }).ground == :unknown
}
