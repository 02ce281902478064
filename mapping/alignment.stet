// Finds the pose from which a scan's patches best lie on a map's surfaces.

import ../geometry { Pose, cell_size, normalized, unit_vector }
import ./gaussian { Gaussian }
import ./grid { Grid }
import ./patch { Patch }
import ./spot { Spot }

// Where the robot is expected to be, with standard deviations in meters and radians.
pub data Guess { pose: Pose, position_spread: F64, heading_spread: F64 }

// The misfit is about how many patches contradict the map. A surface that's new to it doesn't, or
// the robot would be held back at the edge of what it has seen.
pub data Alignment { pose: Pose, misfit: F64 }

// The standard deviation of a patch's distance from its surface at the true pose, in meters.
const patch_noise = 0.015

// Improves on `start` by a few Gauss-Newton steps, each of which looks less far for surfaces.
pub fn align(grid: Grid, patches: [Patch], guess: Guess, start: Pose) -> Alignment {
  var pose = start
  for reach in [3, 2, 1, 1] { pose = improved_pose(grid, patches, guess, pose, reach) }
  facing = unit_vector(pose.heading)
  Alignment {
    pose,
    misfit: patches.sum(patch => misfit_of(grid, patch.placed(pose.position(), facing))),
  }
}

// Pulls each patch toward the surface that's within `reach` cells of it.
fn improved_pose(grid: Grid, patches: [Patch], guess: Guess, pose: Pose, reach: Int) -> Pose {
  to_guess = [
    guess.pose.x - pose.x,
    guess.pose.y - pose.y,
    normalized(guess.pose.heading - pose.heading),
  ]
  var correction =
    Gaussian.new(to_guess, [guess.position_spread, guess.position_spread, guess.heading_spread])
  facing = unit_vector(pose.heading)
  tolerance = F64(reach) * cell_size / 2.0
  for seen in patches {
    patch = seen.placed(pose.position(), facing)
    gap = gap_to_surface(grid, patch, reach) else continue

    // A patch that's far from its surface may be a worker, so it counts for less.
    variance = patch_noise.powi(2) * (1.0 + (gap / tolerance).powi(2))
    leverage = patch.center.minus(pose.position()).cross(patch.normal)
    correction.observe([patch.normal.x, patch.normal.y, leverage], gap, 1.0 / variance)
  }

  [x, y, turn] = correction.mean()
  Pose { x: pose.x + x, y: pose.y + y, heading: normalized(pose.heading + turn) }
}

// Returns how far in front of the patch the map's surface is. Noise spreads a wall's hits over the
// cells on both sides of it, so they're all averaged.
fn gap_to_surface(grid: Grid, patch: Patch, reach: Int) -> F64? {
  var total = 0.0, hits = 0.0, has_surface = false
  for_hits_in_line(grid, patch, reach, (spot, gap) => {
    total += F64(spot.hits) * gap
    hits += F64(spot.hits)
    has_surface = has_surface or spot.has_surface()
  })

  if has_surface { total / hits } else { none }
}

// A surface within this many cells of a patch is taken for the same wall.
const same_wall_reach = 8

// A gap of this many meters is a complete misfit.
const misfit_gap = 0.15

// Returns from 0 to 1. The furthest surface decides, so a map that has drawn a wall twice goes on
// paying for it, whichever of the two the patch lies on.
fn misfit_of(grid: Grid, patch: Patch) -> F64 {
  var widest_gap: F64? = none
  for_hits_in_line(grid, patch, same_wall_reach, (spot, gap) => {
    if spot.has_surface() { widest_gap = max(widest_gap else 0.0, gap.abs()) }
  })

  if widest_gap is some(gap) { return min(gap / misfit_gap, 1.0).powi(3) }
  behind = patch.center.minus(patch.normal.times(cell_size))
  if grid.spot(behind.cell()).ground == :open { 1.0 } else { 0.0 }
}

// Visits the cells in front of the patch and behind it that have been hit from its side, and says
// how far in front of it those hits were.
inline fn for_hits_in_line(grid: Grid, patch: Patch, reach: Int, visit: fn(Spot, F64)) {
  for step in -reach..=reach {
    cell = patch.center.plus(patch.normal.times(F64(step) * cell_size)).cell()
    spot = grid.spot(cell)
    if spot.hits > 0 and spot.faces(patch.normal) {
      visit(spot, patch.normal.dot(cell.center().plus(spot.surface_offset()).minus(patch.center)))
    }
  }
}
