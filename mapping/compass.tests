import ../floor { Block, Sensor, room }
import ../geometry { Cell }

fn Compass.look(edit self, floor: [Block], truth: Pose, wheels: Motion) -> F64? {
  var sensor = Sensor {}
  beams = sensor.beams(floor, truth)
  @measure_turn(beams, View.new(beams), wheels)
}

test "it measures a turn that the wheels got wrong" {
  var compass = Compass.new()
  for _ in 0..3 { _ = compass.look([room], Pose {}, Motion {}) }
  measured = compass.look([room], Pose { heading: 0.35 }, Motion { turn: 0.4 })
  expect measured is some(turn) and turn.is_near(0.35, 0.002)
}

test "it gives no turn to or from a scan that saw nothing" {
  var compass = Compass.new()
  for _ in 0..3 { _ = compass.look([room], Pose {}, Motion {}) }
  expect compass.look([], Pose {}, Motion {}) is none
  expect compass.look([room], Pose {}, Motion {}) is none
  expect compass.look([room], Pose {}, Motion {}) is not none
}

test "it forgets where it has been, and goes on measuring as it does" {
  aisle = Block { left: -50.0, bottom: -0.93, right: 50.0, top: 0.88 }
  var compass = Compass.new()
  for _ in 0..3 { _ = compass.look([aisle], Pose {}, Motion {}) }
  for step in 1..=70 {
    measured = compass.look([aisle], Pose { x: 0.25 * F64(step) }, Motion { forward: 0.25 })
    expect measured is some(turn) and turn.abs() < 0.002
  }

  expect compass.grid.spot(Cell { x: 0, y: 0 }).ground == :unknown
}
