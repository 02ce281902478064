import ../floor { Block, Sensor, room }

test "each particle gets its share of copies, to within one" (
  first: u8,
  rest: List<u8>,
  phase: u8,
) {
  weights = [F64(first) + 1.0] + rest.map(weight => F64(weight))
  parents = resample(weights, F64(phase) / 256.0)
  expect parents.size == weights.size
  for index, weight in weights {
    share = weight / weights.sum() * F64(weights.size)
    expect (F64(parents.count(parent => parent == index)) - share).abs() < 1.0 + 1e-9
  }
}

test "the heaviest particle leads, and replaces those that are far lighter" {
  var filter = Filter.new(4, 1)
  filter.particles[2].pose.x = 7.0
  filter.particles[2].log_weight = 30.0
  filter.choose_survivors()
  expect filter.particles.all(particle => particle.pose.x == 7.0)
}

fn settled_filter(edit sensor: Sensor) -> Filter {
  var filter = Filter.new(4, 1)
  for _ in 0..4 { filter.update(sensor.beams([room], Pose {}), Motion {}) }
  filter
}

test "the scan wins when the wheels are wrong" {
  (wheels, truth) = each(
    (Motion { forward: 0.2 }, Pose { x: 0.18, heading: 0.02 }),
    (Motion { forward: 0.8 }, Pose { x: 0.05, heading: -0.15 }),
    (Motion { turn: 0.9 }, Pose { heading: 0.3 }),
    (Motion {}, Pose { y: 0.2, heading: 0.1 }),
  )
  var sensor = Sensor {}
  var filter = settled_filter(edit sensor)
  filter.update(sensor.beams([room], truth), wheels)
  error = truth.motion_to(filter.leader().pose)
  expect error.distance() < 0.02 and error.turn.abs() < 0.015
}

test "a worker who walks down a plain aisle doesn't drag the robot along" {
  aisle = Block { left: -50.0, bottom: -0.93, right: 50.0, top: 0.88 }
  var filter = Filter.new(4, 1), sensor = Sensor {}
  for step in 0..30 {
    x = 1.0 + 0.05 * F64(step)
    worker = Block { left: x, bottom: -0.25, right: x + 0.3, top: 0.25 }
    filter.update(sensor.beams([aisle, worker], Pose {}), Motion {})
  }

  expect filter.leader().pose.position().length() < 0.05
}

test "it learns that the wheels lose a tenth of the way" {
  var sensor = Sensor {}
  var filter = settled_filter(edit sensor), x = 0.0
  for step in 0..96 {
    forward = if step % 16 < 8 { 0.25 } else { -0.25 }
    x += 0.9 * forward
    filter.update(sensor.beams([room], Pose { x }), Motion { forward })
  }

  expect filter.wheel_scale.is_near(0.9, 0.015)
}
