// Finds the pose from which a scan best lies on a map's surfaces.

import ../geometry { Cell, Point, Pose, cell_size, normalized, unit_vector }
import ./gaussian { Gaussian }
import ./grid { Grid }
import ./line { Line, LineFit }
import ./patch { Patch, View }
import ./spot { Spot }

// Where the robot is expected to be, with standard deviations in meters and radians.
pub data Guess { pose: Pose, position_spread: F64, heading_spread: F64 }

// The misfit is about how many patches contradict the map. A surface that's new to it doesn't, or
// the robot would be held back at the edge of what it has seen.
pub data Alignment { pose: Pose, heading_spread: F64, misfit: F64 }

// Improves on `start` by a few Gauss-Newton steps, each of which looks less far for surfaces.
//
// Patches bring the pose within a few centimeters, but mustn't have the last word. One that spans a
// step in the goods is tilted and off the surface, and those errors don't cancel, so the map would
// bend a little with every scan.
pub fn align(grid: Grid, view: View, guess: Guess, start: Pose) -> Alignment {
  var pose = start
  for reach in [3, 2, 1] {
    fit_patches(edit pose, grid, view.patches, guess, reach, reach)
  }

  heading_spread = fit_hits(edit pose, grid, view, guess)
  facing = unit_vector(pose.heading)
  Alignment {
    pose,
    heading_spread,
    misfit: view.patches.sum(patch => misfit_of(grid, patch.placed(pose.position(), facing))),
  }
}

// Takes one step toward the surfaces that are within `reach` cells of the patches. Those that are
// beyond `slack` cells count for little.
pub fn fit_patches(
  edit pose: Pose,
  grid: Grid,
  patches: [Patch],
  guess: Guess,
  reach: Int,
  slack: Int,
) {
  _ = improve(edit pose, patches, guess, patch => pull_on_patch(grid, patch, reach, slack))
}

// Improves a pose that's already within a few centimeters, and returns its heading's spread.
pub fn fit_hits(edit pose: Pose, grid: Grid, view: View, guess: Guess) -> F64 {
  var heading_spread = guess.heading_spread
  for _ in 0..2 {
    sensor = pose.position()
    heading_spread = improve(edit pose, view.hits, guess, hit => pull_on_hit(grid, sensor, hit))
  }

  heading_spread
}

// Aligns a scan by its hits alone, for when its patches would lead it astray.
pub fn fitted_by_hits(grid: Grid, view: View, guess: Guess, start: Pose) -> Pose {
  var pose = start
  for _ in 0..2 { _ = fit_hits(edit pose, grid, view, guess) }
  pose
}

// In meters. Goods or an aisle's end leave less doubt than this. Noise makes a plain wall seem
// rough, but still leaves 3 cm or more.
const most_distance_doubt = 0.02

// Returns true if the scan alone shows how far forward the robot is, when it's aligned at `pose`.
pub fn shows_distance(grid: Grid, view: View, pose: Pose) -> Bool {
  anywhere = Guess { pose, position_spread: 1.0, heading_spread: 1.0 }
  correction =
    correction_for(pose, view.hits, anywhere, hit => pull_on_hit(grid, pose.position(), hit))
  facing = unit_vector(pose.heading)
  correction.spread_along([facing.x, facing.y, 0.0]) < most_distance_doubt
}

// Says that a patch or a hit belongs `gap` meters along `normal`, and how unsure that is.
type Pull { normal: Point, gap: F64, variance: F64 }

// Takes one step, and returns the standard deviation of the heading after it.
inline fn improve(
  edit pose: Pose,
  patches: [Patch],
  guess: Guess,
  pull_on: fn(Patch) -> Pull?,
) -> F64 {
  correction = correction_for(pose, patches, guess, pull_on)
  [x, y, turn] = correction.mean()
  pose = Pose { x: pose.x + x, y: pose.y + y, heading: normalized(pose.heading + turn) }
  correction.spread_along([0.0, 0.0, 1.0])
}

// Returns what the guess and the pulls say about how the pose should change.
inline fn correction_for(
  pose: Pose,
  patches: [Patch],
  guess: Guess,
  pull_on: fn(Patch) -> Pull?,
) -> Gaussian {
  to_guess = [
    guess.pose.x - pose.x,
    guess.pose.y - pose.y,
    normalized(guess.pose.heading - pose.heading),
  ]
  var correction =
    Gaussian.new(to_guess, [guess.position_spread, guess.position_spread, guess.heading_spread])
  facing = unit_vector(pose.heading)
  for seen in patches {
    patch = seen.placed(pose.position(), facing)
    Pull { normal, gap, variance } = pull_on(patch) else continue
    leverage = patch.center.minus(pose.position()).cross(normal)
    correction.observe([normal.x, normal.y, leverage], gap, 1.0 / variance)
  }

  correction
}

// What's far from its surface may be a worker, so its variance is multiplied by this.
fn doubt(gap: F64, reach: Int) -> F64 { 1.0 + (gap / (F64(reach) * cell_size / 2.0)).powi(2) }

// The standard deviations of a patch's and a hit's distance from a flat surface at the true pose,
// in meters.
const patch_noise = 0.015
const hit_noise = 0.02

// Pulls a patch toward the surface that's within `reach` cells of it.
fn pull_on_patch(grid: Grid, patch: Patch, reach: Int, slack: Int) -> Pull? {
  gap = try gap_to_surface(grid, patch, reach)
  Pull { normal: patch.normal, gap, variance: patch_noise.powi(2) * doubt(gap, slack) }
}

// A cell counts for less the further it is from a hit, and for nothing at this many meters.
const hit_radius = 0.14

// A line whose cells spread less than this many meters along it could point anywhere.
const least_spread = 0.02

// Cells that stray from their line are at a corner, where the line is a poor guide. Their variance
// counts this many times.
const corner_penalty = 3.0

// Near hits crowd into a few cells and share those cells' errors. So a hit's weight grows with its
// range, and is 1 at this many meters.
const usual_range = 2.0

// Pulls a hit toward the line that the map's surface follows in the cells around it.
fn pull_on_hit(grid: Grid, sensor: Point, hit: Patch) -> Pull? {
  line = try surface_near(grid, hit, hit_radius)
  gap = line.normal.dot(line.center)
  variance = hit_noise.powi(2) + corner_penalty * line.variance_across
  weight = hit.center.minus(sensor).length() / usual_range
  Pull { normal: line.normal, gap, variance: variance * doubt(gap, 1) / weight }
}

// Returns that line, with its center measured from the hit.
pub inline fn surface_near(grid: Grid, hit: Patch, radius: F64) -> Line? {
  home = hit.center.cell()
  var fit = LineFit.new(), has_surface = false
  for y in home.y - 1..=home.y + 1 {
    for x in home.x - 1..=home.x + 1 {
      cell = Cell { x, y }
      spot = grid.spot(cell)
      if spot.hits == 0 or not spot.faces(hit.normal) { continue }

      offset = spot.surface_point(cell).minus(hit.center)
      nearness = max(1.0 - offset.dot(offset) / radius.powi(2), 0.0)
      fit.add(offset, F64(spot.hits) * nearness.powi(2))
      has_surface = has_surface or spot.has_surface()
    }
  }

  line = try fit.line()
  if not has_surface or line.variance_along < least_spread.powi(2) { none } else { line }
}

// Returns about the square of how many standard deviations a hit is from the surface by it.
pub fn misfit_of_hit(grid: Grid, hit: Patch) -> F64? {
  line = try surface_near(grid, hit, hit_radius)
  gap = line.normal.dot(line.center)
  (gap / hit_noise).powi(2) / doubt(gap, 1)
}

// Returns how far in front of the patch the map's surface is. Noise spreads a wall's hits over the
// cells on both sides of it, so they're all averaged.
pub fn gap_to_surface(grid: Grid, patch: Patch, reach: Int) -> F64? {
  var total = 0.0, hits = 0.0, has_surface = false
  for_hits_in_line(grid, patch, reach, (spot, gap) => {
    total += F64(spot.hits) * gap
    hits += F64(spot.hits)
    has_surface = has_surface or spot.has_surface()
  })

  if has_surface { total / hits } else { none }
}

// A surface within this many cells of a patch is taken for the same wall.
pub const same_wall_reach = 8

// A gap of this many meters is a complete misfit.
const misfit_gap = 0.15

// Returns from 0 to 1. The furthest surface decides, so a map that has drawn a wall twice goes on
// paying for it, whichever of the two the patch lies on.
fn misfit_of(grid: Grid, patch: Patch) -> F64 {
  var widest_gap: F64? = none
  for_hits_in_line(grid, patch, same_wall_reach, (spot, gap) => {
    if spot.has_surface() { widest_gap = max(widest_gap else 0.0, gap.abs()) }
  })

  if widest_gap is some(gap) { return min(gap / misfit_gap, 1.0).powi(3) }
  behind = patch.center.minus(patch.normal.times(cell_size))
  if grid.spot(behind.cell()).ground == :open { 1.0 } else { 0.0 }
}

// Visits the cells in front of the patch and behind it that have been hit from its side, and says
// how far in front of it those hits were.
inline fn for_hits_in_line(grid: Grid, patch: Patch, reach: Int, visit: fn(Spot, F64)) {
  for step in -reach..=reach {
    cell = patch.center.plus(patch.normal.times(F64(step) * cell_size)).cell()
    spot = grid.spot(cell)
    if spot.hits > 0 and spot.faces(patch.normal) {
      visit(spot, patch.normal.dot(spot.surface_point(cell).minus(patch.center)))
    }
  }
}
