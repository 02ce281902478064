// Finds the pose of a robot that has been put down by eye, on a map that may be out of date.

import ../geometry { Pose }
import ./clash { Clash, clash_of, rough_clash_of }
import ./grid { Grid }
import ./outline { Outline }
import ./patch { View }
import ./pose_search { likeliest_pose, poses_around }
import ./scan { Beam }

// How far from where it was placed the robot is looked for, in meters and radians.
const widest_miss = 0.6
const widest_turn = 0.6

// How far from each heading that's tried the walls may turn the robot, as a standard deviation.
const heading_spread = 0.2

// How many meters of surface a pose has to explain for each meter that it is from where the robot
// was placed. Without this, chance would choose a place along an aisle.
const cost_per_meter = 3.0

// Returns the pose near `placed` from which the scan bears the map out, if there is one.
pub fn find_placed(grid: Grid, beams: [Beam], placed: Pose) -> Pose? {
  claim if result is some(pose) { is_borne_out(grid, beams, pose) }

  (view, outline) = (View.new(beams), Outline.new(beams))
  var best: Pose? = none, least_cost = F64.infinity()
  for turn in -3..=3 {
    turned = Pose { ..placed, heading: placed.heading + 0.15 * F64(turn) }
    for start in poses_around(turned, 1, 0.25) {
      pose = settled(grid, outline, start)
      if not is_near(placed, pose) { continue }

      clash = rough_clash_of(grid, view, pose)
      cost = clash.total() + clash.unmapped + cost_per_meter * placed.motion_to(pose).distance()
      if cost < least_cost {
        best = pose
        least_cost = cost
      }
    }
  }

  rough = settled(grid, outline, try best)
  if not is_near(placed, rough) or not bears_out(rough_clash_of(grid, view, rough)) { return none }

  // Far down an aisle, only the goods can say how far along the robot is. If they've been
  // restocked, some place still fits them best by chance, but not much better than the rest.
  // The search leans toward where it starts, so it's run twice.
  by_goods = likeliest_pose(grid, view, likeliest_pose(grid, view, rough))
  is_better = is_near(placed, by_goods)
    and 4.0 * clash_of_goods(grid, view, by_goods) + 0.2 < clash_of_goods(grid, view, rough)
    and bears_out(rough_clash_of(grid, view, by_goods))
  if is_better { by_goods } else { rough }
}

fn is_near(placed: Pose, pose: Pose) -> Bool {
  miss = placed.motion_to(pose)
  miss.distance() <= widest_miss and miss.turn.abs() <= widest_turn
}

// Returns the meters of clash that restocking could account for.
fn clash_of_goods(grid: Grid, view: View, pose: Pose) -> F64 {
  max(clash_of(grid, view, pose).total() - rough_clash_of(grid, view, pose).total(), 0.0)
}

fn settled(grid: Grid, outline: Outline, start: Pose) -> Pose {
  var pose = start
  for _ in 0..3 { pose = outline.lined_up(grid, pose, heading_spread) }
  pose
}

// These are in meters of surface. A glimpse of one wall is less than the first. A pallet is up to
// 1.5 m across, and the second leaves room for a worker too.
const least_agreed = 3.0
const widest_change = 2.0

pub spec fn is_borne_out(grid: Grid, beams: [Beam], pose: Pose) -> Bool {
  bears_out(rough_clash_of(grid, View.new(beams), pose))
}

// A corner is like any other corner, so it isn't enough that part of the scan fits.
fn bears_out(clash: Clash) -> Bool {
  clash.agreed >= max(least_agreed, clash.total() + clash.unmapped)
    and max(clash.nearer, clash.further) <= widest_change
}
