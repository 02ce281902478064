// Finds the pose from which a scan's patches best lie on a map's surfaces.

import random { Rng }
import ../geometry { Point, Pose, cell_size, normalized, unit_vector }
import ./gaussian { Gaussian, Vector }
import ./grid { Grid }
import ./patch { Patch }

// Where the robot is expected to be, with standard deviations in meters and radians.
pub data Guess { pose: Pose, position_spread: F64, heading_spread: F64 }

pub type Alignment {
  // The last pose that was tried, and how far from it the robot probably is.
  tried: Pose,
  correction: Gaussian,
  // About how many patches agree with the map.
  pub readonly score: F64,
}

pub fn Alignment.best_pose(self) -> Pose { shifted(@tried, @correction.mean()) }

// Returns a pose at random, which strays furthest in a direction that the scan says little about.
pub fn Alignment.sample_pose(self, edit rng: Rng) -> Pose {
  shifted(@tried, @correction.sample(edit rng))
}

fn shifted(pose: Pose, change: Vector) -> Pose {
  Pose {
    x: pose.x + change[0],
    y: pose.y + change[1],
    heading: normalized(pose.heading + change[2]),
  }
}

// The standard deviation of a patch's distance from its surface at the true pose, in meters.
const patch_noise = 0.025

// Improves on `start` by a few Gauss-Newton steps, each of which looks less far for surfaces.
pub fn align(grid: Grid, patches: [Patch], guess: Guess, start: Pose) -> Alignment {
  var alignment = measure(grid, patches, guess, start, 3)
  for reach in [2, 1, 1] {
    alignment = measure(grid, patches, guess, alignment.best_pose(), reach)
  }

  alignment
}

// Compares each patch with the surface that's within `reach` cells of it.
fn measure(grid: Grid, patches: [Patch], guess: Guess, pose: Pose, reach: Int) -> Alignment {
  to_guess = [
    guess.pose.x - pose.x,
    guess.pose.y - pose.y,
    normalized(guess.pose.heading - pose.heading),
  ]
  var correction =
    Gaussian.new(to_guess, [guess.position_spread, guess.position_spread, guess.heading_spread])
  var score = 0.0
  facing = unit_vector(pose.heading)
  tolerance = F64(reach) * cell_size / 2.0
  for patch in patches {
    arm = patch.center.turned(facing)
    normal = patch.normal.turned(facing)
    center = pose.position().plus(arm)
    gap = gap_to_surface(grid, center, normal, reach) else {
      if is_new_surface(grid, center, normal) { score += usual_closeness }
      continue
    }

    // A patch that's far from its surface may be a worker, so it counts for less.
    closeness = 1.0 / (1.0 + (gap / tolerance).powi(2))
    correction.observe(
      [normal.x, normal.y, arm.cross(normal)],
      gap,
      closeness / (patch_noise * patch_noise),
    )
    score += closeness
  }

  Alignment { tried: pose, correction, score }
}

// A new surface scores about as well as one that matches. Otherwise the best pose would be the one
// that sees the least that's new, and the robot would be held back at the edge of its map.
const usual_closeness = 0.9

// Returns true unless the map has open floor at `point`, or has that surface a little way off.
fn is_new_surface(grid: Grid, point: Point, normal: Point) -> Bool {
  behind = point.minus(normal.times(cell_size))
  grid.spot(behind.cell()).ground != :open and gap_to_surface(grid, point, normal, 8) is none
}

// Returns how far along `normal` the surface is from `point`, if there's one that faces that way.
fn gap_to_surface(grid: Grid, point: Point, normal: Point, reach: Int) -> F64? {
  var total = 0.0, hits = 0.0, has_surface = false
  for step in -reach..=reach {
    cell = point.plus(normal.times(F64(step) * cell_size)).cell()
    spot = grid.spot(cell)
    if spot.hits == 0 or not spot.faces(normal) { continue }

    // Noise spreads a wall's hits over the cells on both sides of it, so they're all averaged.
    total += F64(spot.hits) * normal.dot(cell.center().plus(spot.surface_offset()).minus(point))
    hits += F64(spot.hits)
    has_surface = has_surface or spot.has_surface()
  }

  if has_surface { total / hits } else { none }
}
