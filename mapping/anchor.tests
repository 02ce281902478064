import random
import ../floor { Block, Sensor, stocked_aisle }
import ./filter { Filter }

// Drives 10 m along the x axis, with wheels that cover `grip` of what they report. Returns how far
// out the estimate is at the end.
fn Filter.drive_down(edit self, floor: [Block], grip: F64, seed: u64) -> F64 {
  var sensor = Sensor { max_range: 4.0, noise: 0.02, rng: random.new(seed) }, truth = Pose {}
  for step in -4..=66 {
    forward = if step > 0 { 0.15 } else { 0.0 }
    truth.x += forward
    @update(sensor.beams(floor, truth), Motion { forward: forward / grip })
    expect not @is_lost()
  }

  truth.motion_to(@leader().pose).distance()
}

test "on a later night, new goods don't drag the robot along an aisle" {
  seed = u64(each(1..=4))
  var filter = Filter.new(1, seed)
  _ = filter.drive_down(stocked_aisle(seed), 1.0, seed)
  filter.place(filter.leader().grid, Pose {})
  expect filter.drive_down(stocked_aisle(10 + seed), 1.0, 10 + seed) < 0.15
}

test "on a later night, the end of a plain aisle or of a shelf takes out the wheels' drift" {
  aisle = Block { left: -50.0, bottom: -0.93, right: 50.0, top: 2.0 }
  landmark = Block { left: 12.0, bottom: each(-0.93, 0.9), right: 20.0, top: 2.0 }
  var filter = Filter.new(1, 1)
  _ = filter.drive_down([aisle, landmark], 1.0, 1)
  filter.place(filter.leader().grid, Pose {})
  expect filter.drive_down([aisle, landmark], 0.98, 2) < 0.08
}

// How far the kept map's second part is to the left of its first, in centimeters.
type SeamWidth = Int where -30 <= it <= 30

// How far ahead of the robot that part begins, in meters. It's out of sight at first.
type SeamPlace = Int where 5 <= it <= 8

fn turn_across_seam(width: SeamWidth, place: SeamPlace, seed: u64) -> F64 {
  aisle = Block { left: -1.0, bottom: -0.93, right: 50.0, top: 0.88 }
  var kept = Grid.new(), sensor = Sensor { max_range: 2.0 }
  for x in 0..=14 {
    if (x - place).abs() < 2 { continue }
    believed = Pose { x: F64(x), y: if x > place { F64(width) / 100.0 } else { 0.0 } }
    for _ in 0..3 {
      kept.draw(believed, sensor.beams([aisle], Pose { x: F64(x) }))
    }
  }

  var filter = Filter.new(1, seed)
  filter.place(kept, Pose {})
  _ = filter.drive_down([aisle], 1.0, seed)
  filter.leader().pose.heading.abs()
}

test "on a later night, a seam in the kept map doesn't turn the robot" (
  width: SeamWidth,
  place: SeamPlace,
  seed: u64,
) {
  set_time_limit(120s)
  expect turn_across_seam(width, place, seed) < 0.005
}

test "a seam that's too wide for the recent map to follow doesn't lose the robot" {
  expect turn_across_seam(-20, 5, 3) < 0.005
}
