import ../floor { Block, Goods, Sensor, plain_aisle, room, stocked_shelf }

// Returns the standard deviation.
fn spread_of(numbers: [F64]) -> F64 {
  mean = numbers.sum() / F64(numbers.size)
  (numbers.sum(number => (number - mean).powi(2)) / F64(numbers.size)).sqrt()
}

test "particles spread out along a plain aisle, where the wheels may be wrong, and not across it" {
  var filter = Filter.new(20, each(1, 2)), sensor = Sensor {}
  for _ in 0..4 {
    filter.update(sensor.beams([plain_aisle], Pose {}), Motion {})
  }

  for step in 1..=40 {
    filter.update(sensor.beams([plain_aisle], Pose { x: 0.15 * F64(step) }), Motion {
      forward: 0.15,
    })
  }

  // Each of the 40 steps is in doubt by 1.7 cm, which makes 11 cm in all.
  expect 0.05 < spread_of(filter.particles.map(particle => particle.pose.x)) < 0.2
  expect spread_of(filter.particles.map(particle => particle.pose.y)) < 0.02
}

fn settled_filter(edit sensor: Sensor) -> Filter {
  var filter = Filter.new(4, 1)
  for _ in 0..4 { filter.update(sensor.beams([room], Pose {}), Motion {}) }
  filter
}

test "the scan wins when the wheels are wrong" {
  (wheels, truth) = each(
    (Motion { forward: 0.2 }, Pose { x: 0.18, heading: 0.02 }),
    (Motion { forward: 0.8 }, Pose { x: 0.05, heading: -0.15 }),
    (Motion { turn: 0.9 }, Pose { heading: 0.3 }),
    (Motion {}, Pose { y: 0.2, heading: 0.1 }),
  )
  var sensor = Sensor {}
  var filter = settled_filter(edit sensor)
  filter.update(sensor.beams([room], truth), wheels)
  error = truth.motion_to(filter.leader().pose)
  expect error.distance() < 0.02 and error.turn.abs() < 0.015
}

test "a worker who walks down a plain aisle doesn't drag the robot along" {
  var filter = Filter.new(4, 1), sensor = Sensor {}
  for step in 0..30 {
    x = 1.0 + 0.05 * F64(step)
    worker = Block { left: x, bottom: -0.25, right: x + 0.3, top: 0.25 }
    filter.update(sensor.beams([plain_aisle, worker], Pose {}), Motion {})
  }

  expect filter.leader().pose.position().length() < 0.05
}

test "it learns that the wheels lose a tenth of the way" {
  var sensor = Sensor {}
  var filter = settled_filter(edit sensor), x = 0.0
  for step in 0..96 {
    forward = if step % 16 < 8 { 0.25 } else { -0.25 }
    x += 0.9 * forward
    filter.update(sensor.beams([room], Pose { x }), Motion { forward })
  }

  expect filter.wheel_scale.applied_to(Motion { forward: 1.0 }).forward.is_near(0.9, 0.015)
}

// A plain aisle whose only landmark is the end that the robot starts by.
const dead_end = Block { left: -1.02, bottom: -0.93, right: 90.0, top: 0.88 }

// Drives up and down near the aisle's end for 24 m, and then 45 m away from it. Returns how far
// along the aisle the estimate is then out. The robot covers `grip` of what its wheels report, and
// slides a further `slides[step]` meters on some steps by the end.
fn drift_from_dead_end(grip: F64, slides: Map<Int, F64>, seed: u64) -> F64 {
  var sensor = Sensor { max_range: 8.0, noise: 0.02, rng: random.new(seed) }
  var filter = Filter.new(1, seed), truth = Pose {}

  // This sets the walls at an angle to the map's cells.
  filter.update([], Motion { turn: 1.6 * sensor.rng.float() })
  for _ in 0..8 { filter.update(sensor.beams([dead_end], truth), Motion {}) }
  start = filter.leader().pose
  for step in 0..460 {
    forward = if step < 160 and step % 40 >= 20 { -0.15 } else { 0.15 }
    truth.x += grip * forward + (slides.get(step) else 0.0)
    filter.update(sensor.beams([dead_end], truth), Motion { forward })
  }

  start.motion_to(filter.leader().pose).forward - truth.x
}

test "wheels that are exact aren't made worse by a plain aisle" {
  expect drift_from_dead_end(1.0, Map(), each(1, 2, 3)).abs() < 0.15
}

test "one slide isn't held against the wheels all down the next plain aisle" {
  expect drift_from_dead_end(1.0, Map.of_pairs([(170, each(-0.12, 0.12))]), 1).abs() < 0.15
}

// A wall that's 30 cm out is out of place. Each run is too long to try hundreds of.
test "a plain aisle comes out the right length, whatever the wheels' grip and earlier slides" {
  seed = u64(each(1..=10))
  var rng = random.new(seed), slides = Map<Int, F64>()
  for _ in 0..rng.below(6) { slides[rng.below(180)] = 0.3 * rng.float() - 0.15 }
  expect drift_from_dead_end(0.9 + 0.15 * rng.float(), slides, seed).abs() < 0.3
}

// Drives 12 m down a stocked aisle, and returns how the estimate then differs from the truth. With
// one particle, nothing can make up for a lean in aligning scans.
fn drift_down_aisle(left: Goods, right: Goods, is_clockwise: Bool, seed: u64) -> Motion {
  floor = stocked_shelf(0.9, left) + stocked_shelf(-2.0, right)
  var sensor = Sensor { max_range: 8.0, noise: 0.02, rng: random.new(seed) }
  var filter = Filter.new(1, seed), truth = Pose {}

  // This sets the shelves at an angle to the map's cells.
  filter.update([], Motion { turn: 1.6 * sensor.rng.float() })
  var start = Pose {}
  for step in -8..=80 {
    forward = if step > 0 { 0.15 } else { 0.0 }
    truth.x += forward
    var beams = sensor.beams(floor, truth)
    if is_clockwise { beams.reverse() }
    filter.update(beams, Motion { forward })

    // The first scans' noise turns the whole map a little, which isn't a bend, so it waits for
    // them.
    if step == 0 { start = filter.leader().pose }
  }

  truth.motion_to(Pose {}.after(start.motion_to(filter.leader().pose)))
}

// A bend of 0.005 radians puts a wall that's 40 m on out by 20 cm, which is when it starts to be
// drawn as a second line.
fn is_true_to_the_aisle(drift: Motion) -> Bool {
  drift.turn.abs() < 0.005 and drift.left.abs() < 0.06 and drift.forward.abs() < 0.15
}

test "a straight aisle is mapped straight, whatever its goods and whichever way the sensor sweeps" (
  left: Goods,
  right: Goods,
  is_clockwise: Bool,
  seed: u64,
) {
  set_time_limit(120s)
  expect is_true_to_the_aisle(drift_down_aisle(left, right, is_clockwise, seed))
}

test "goods that rise in steps, or go in and out, don't bend an aisle" {
  (left, right): (Goods, Goods) = each(
    ([0, 2, 6, 14, 8, 5, 5, 8, 14, 6, 2], [0, 2, 6, 14, 8, 5, 5, 8, 14, 6, 2]),
    ([0, 5, 10, 15], [15, 10, 5, 0]),
    ([0, 5, 10, 15], [0]),
    ([0, 15], [0, 15]),
  )
  expect is_true_to_the_aisle(drift_down_aisle(left, right, each(false, true), 1))
}

test "a scan odometer that's a little off for one scan doesn't lose the robot" {
  hall = Block { left: -5.02, bottom: -4.53, right: 5.01, top: 4.48 }
  var filter = Filter.new(2, 1), sensor = Sensor { max_range: 8.0, noise: 0.02 }
  for _ in 0..6 { filter.update(sensor.beams([hall], Pose {}), Motion {}) }

  // Only the scan odometer sees this turn, so it will report a turn back.
  turned = sensor.beams([hall], Pose { heading: 0.022 })
  _ = filter.odometer.measure_turn(turned, View.new(turned), Motion { turn: 0.022 })
  filter.update(sensor.beams([hall], Pose {}), Motion {})
  expect not filter.is_lost()
}
