// Searches for the robot when it may be further off than aligning a scan can correct, as it is
// after a shove or a placing.

import ../geometry { Pose }
import ./alignment { Guess, align, fitted_by_hits }
import ./clash { clash_of }
import ./grid { Grid }
import ./patch { View }

// The largest jump that's looked for, in meters and radians. Aisles are much alike, so further
// than this, a pose that fits is too likely to be the wrong one.
pub const longest_jump = 1.2
const widest_jump = 0.9

// How many meters of clash a jump has to explain for each meter that it moves the robot. Without
// this, noise would choose a place along a plain aisle.
pub const clash_per_meter = 1.0

// Returns the pose near `expected` from which the scan contradicts the map least.
pub fn likeliest_pose(grid: Grid, view: View, expected: Pose) -> Pose {
  loose = Guess { pose: expected, position_spread: 0.3, heading_spread: 0.5 }
  var best = Best { expected, pose: expected }

  // Patches find the heading from well off, so a few positions will do for that.
  for turn in -5..=5 {
    turned = Pose { ..expected, heading: expected.heading + 0.15 * F64(turn) }
    for start in poses_around(turned, 1, 0.4) {
      best.offer(grid, view, align(grid, view, loose, start).pose)
    }
  }

  // Goods only match from close by. Where a lap closes, the map disagrees with itself and patches
  // settle between its two parts, so hits get a try without them.
  for start in poses_around(Pose { ..expected, heading: best.pose.heading }, 5, 0.2) {
    best.offer(grid, view, align(grid, view, loose, start).pose)
    best.offer(grid, view, fitted_by_hits(grid, view, loose, start))
  }

  best.offer(grid, view, fitted_by_hits(grid, view, loose, expected))
  best.pose
}

// Returns a square of poses, with `count` to each side of the center.
pub fn poses_around(center: Pose, count: Int, spacing: F64) -> List<Pose> {
  var poses = List<Pose>()
  for y in -count..=count {
    for x in -count..=count {
      poses.push(Pose { ..center, x: center.x + spacing * F64(x), y: center.y + spacing * F64(y) })
    }
  }

  poses
}

type Best { expected: Pose, pose: Pose, cost: F64 = F64.infinity() }

fn Best.offer(edit self, grid: Grid, view: View, pose: Pose) {
  jump = @expected.motion_to(pose)
  if jump.distance() > longest_jump or jump.turn.abs() > widest_jump { return }

  cost = clash_of(grid, view, pose).total() + clash_per_meter * jump.distance()
  if cost < @cost { self = Best { ..self, pose, cost } }
}
