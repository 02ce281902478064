// Finds how far along a stocked aisle the robot really is, when its wheels spin or it's pushed.
//
// Patches and clash hardly change in the first few decimeters. Single hits do, but pull too weakly
// to overrule the wheels, and each scan that's drawn out of place blurs the goods that they go by.

import ../geometry { Motion, Point, Pose, unit_vector }
import ./alignment { Guess, fitted_by_hits, misfit_of_hit, shows_distance }
import ./grid { Grid }
import ./patch { View, fit_normals }
import ./pose_search { longest_jump }

// Places are tried this many meters apart, with this many to each side.
const spacing = 0.15
const place_count = 8

// Aligning scans takes out less than this many meters by itself.
const shortest_slide = 0.04

// How much misfit a slide has to explain, and how much of that apart from two things that may be
// moving. In a plain aisle, chance gives up to about 9 of that, on a map of a single scan.
const least_gain = 25.0
const least_scattered_gain = 11.0

// Without this, noise would choose a place once the robot had slid into a plain aisle.
const gain_per_meter = 20.0

// Returns a pose along the aisle from `expected`, if the scan's hits fit clearly better from there.
// If the robot is already sliding, it's enough that they show where it is.
pub fn slid_pose(grid: Grid, view: View, expected: Pose, is_sliding: Bool) -> Pose? {
  aisle = try aisle_in(view)
  misfits = misfits_from(grid, view, expected)
  var slid = best_along(grid, view, aisle, expected, misfits)

  // Where the goods didn't match, aligning may have turned the scan, and spoiled the first search.
  has_moved = expected.motion_to(slid).distance() >= shortest_slide
  if has_moved { slid = best_along(grid, view, aisle, slid, misfits) }
  if expected.motion_to(slid).distance() > longest_jump { return none }
  if is_sliding and shows_distance(grid, view, slid) { return slid }
  if not has_moved { return none }

  gains = gains_at(grid, view, slid, misfits)
  is_clear = gains.sum() > least_gain and scattered_gain(view, gains) > least_scattered_gain
  if is_clear { slid } else { none }
}

// Returns the pose along the aisle from `start` that does the most to lessen `misfits`.
fn best_along(grid: Grid, view: View, aisle: Point, start: Pose, misfits: [F64?]) -> Pose {
  places = List.filled_by(2 * place_count + 1, index => {
    shift = aisle.times(spacing * F64(index - place_count))
    start.after(Motion { forward: shift.x, left: shift.y })
  })

  best = places.max_by(place => {
    gains_at(grid, view, place, misfits).sum() - gain_per_meter * start.motion_to(place).distance()
  }) else panic("there's a place")

  loose = Guess { pose: best, position_spread: spacing, heading_spread: 0.05 }
  fitted_by_hits(grid, view, loose, best)
}

// More patches than this across the way are a room's wall, which overrules the wheels by itself.
const most_patches_across = 12

// Returns the direction that the aisle runs in, as the robot sees it, if it's in one.
fn aisle_in(view: View) -> Point? {
  aisle = (try fit_normals(view.hits)).normal
  across_count = view.patches.count(patch => patch.normal.dot(aisle).abs() > 0.9)
  if across_count <= most_patches_across { aisle } else { none }
}

fn misfits_from(grid: Grid, view: View, pose: Pose) -> List<F64?> {
  (sensor, facing) = (pose.position(), unit_vector(pose.heading))
  view.hits.map(hit => misfit_of_hit(grid, hit.placed(sensor, facing)))
}

// Returns how much less each hit's misfit is from `pose`. Only one that's by a surface both times
// counts, or the edge of the map would push or pull the robot.
fn gains_at(grid: Grid, view: View, pose: Pose, misfits: [F64?]) -> List<F64> {
  others = misfits_from(grid, view, pose)
  List.filled_by(misfits.size, index => {
    if (misfits[index], others[index]) is (some(before), some(after)) {
      before - after
    } else {
      0.0
    }
  })
}

// What moves with a pallet or a worker is all within this many meters of one of its hits.
const thing_radius = 0.7

// Returns the gain that's left without the two such things that would have the most.
fn scattered_gain(view: View, take gains: List<F64>) -> F64 {
  var middles = List<Point>()
  for hit in view.hits {
    if middles.last() is some(last) and hit.center.minus(last).length() < spacing { continue }
    middles.push(hit.center)
  }

  for _ in 0..2 {
    best = middles.max_by(middle => hits_around(view, middle).sum(index => gains[index])) else break
    for index in hits_around(view, best) { gains[index] = 0.0 }
  }

  gains.sum()
}

fn hits_around(view: View, middle: Point) -> List<Size> {
  var indexes = List<Size>()
  for index, hit in view.hits {
    if hit.center.minus(middle).length() <= thing_radius { indexes.push(index) }
  }

  indexes
}
