import random
import ../floor { Block, Sensor, stocked_aisle }
import ./filter { Filter }
import ./scan_odometer { ScanOdometer }

// In centimeters a scan.
type Pace = Int where -30 <= it <= 30

fn is_followed_or_lost(real: Pace, reported: Pace, is_later_night: Bool, seed: u64) -> Bool {
  floor = stocked_aisle(seed)
  var sensor = Sensor { max_range: 8.0, noise: 0.02, rng: random.new(seed) }
  var filter = Filter.new(1, seed), truth = Pose { x: 6.0, heading: 6.3 * sensor.rng.float() }
  for step in 0..8 {
    if is_later_night and step == 4 { filter.place(filter.leader().grid, filter.leader().pose) }
    filter.update(sensor.beams(floor, truth), Motion {})
  }

  start = truth
  for _ in 0..20 {
    wheels = truth.motion_to(Pose { ..truth, x: truth.x + F64(reported) / 100.0 })
    truth.x += F64(real) / 100.0
    filter.update(sensor.beams(floor, truth), wheels)
    error = Pose {}.after(start.motion_to(truth)).motion_to(filter.leader().pose)
    if not filter.is_lost() and error.distance() >= 0.5 { return false }
  }

  true
}

test "among goods, the robot is followed or lost, whatever its wheels say" (
  real: Pace,
  reported: Pace,
  is_later_night: Bool,
  seed: u64,
) {
  set_time_limit(120s)
  expect is_followed_or_lost(real, reported, is_later_night, seed)
}

test "so is one that creeps, or whose wheels spin just after a placing" {
  expect is_followed_or_lost(3, 0, false, 0) and is_followed_or_lost(-3, 0, false, 0)
  expect is_followed_or_lost(0, 4, false, 0)
  expect is_followed_or_lost(-1, 23, true, 5742423312942732628)
}

test "two pallets that are pushed down a plain aisle together aren't taken for a slide" {
  aisle = Block { left: -50.0, bottom: -0.71, right: 50.0, top: 1.66 }
  var odometer = ScanOdometer.new(), sensor = Sensor { noise: 0.02 }
  for step in -16..20 {
    pallets = [-3.0, 1.0].map(start => {
      left = start + 0.05 * F64(max(step, 0))
      Block { left, bottom: 0.6, right: left + 1.2, top: 1.4 }
    })

    beams = sensor.beams(pallets + [aisle], Pose {})
    expect odometer.find_slide(View.new(beams), Motion {}) is none
    _ = odometer.measure_turn(beams, View.new(beams), Motion {})
  }
}
