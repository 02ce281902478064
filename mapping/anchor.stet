// Holds the robot to the map as it was when the robot was placed. Nothing is drawn on this copy, so
// a night's drift can't take it along.

import ../geometry { Motion, Point, Pose }
import ./alignment { shows_distance }
import ./grid { Grid }
import ./outline { Outline }
import ./particle { Particle, Step, weight_after }
import ./patch { View }
import ./scan { Beam }

pub type Anchor {
  grid: Grid,
  // How many meters the robot has lately driven by its wheels alone. Each meter for which scans
  // show the distance takes one off.
  unsure_distance: F64 = 0.0,
  // How many meters it has driven since it was placed.
  driven: F64 = 0.0,
}

pub fn Anchor.new(grid: Grid) -> Anchor { Anchor { grid } }

// Moves each particle's step to where the earlier map's faces put it. Along a plain aisle the
// particles spread out, and those that don't find the next landmark where it was pay for that.
pub fn Anchor.hold(
  edit self,
  edit particles: [Particle],
  edit steps: [Step],
  leader_index: Size,
  beams: [Beam],
  view: View,
  wheels: Motion,
) {
  is_sure =
    shows_distance(particles[leader_index].guide(), view, steps[leader_index].alignment.pose)
  outline = @outline_of(beams, wheels.distance(), is_sure)
  for index, edit step in steps {
    held = @held(outline, step.alignment.pose)
    if tears(view, step.alignment.pose.motion_to(held)) {
      particles[index].start_recent(held, beams)
    }

    step.alignment.pose = held
    step.cost += weight_after(wheels) * outline.misfit(@grid, held)
  }
}

// In meters. The first is about twice as far as a landmark stays in view.
const most_unsure_distance = 16.0
const least_unsure_distance = 2.0

// Returns the faces to hold the robot by, after a step of `distance` meters. `is_sure` says that
// the scan showed that distance.
//
// A short face may be a pallet's, and be matched with another, or with the goods beside it. Among
// goods, the robot follows its own motion better than that. But down a plain aisle, the end of a
// shelf may be all that there is to go by.
fn Anchor.outline_of(edit self, beams: [Beam], distance: F64, is_sure: Bool) -> Outline {
  @driven += distance
  change = if is_sure { -distance } else { distance }
  @unsure_distance = (@unsure_distance + change).clamp(0.0, most_unsure_distance)

  outline = Outline.new(beams)
  if @unsure_distance < least_unsure_distance { outline.without_short_faces() } else { outline }
}

// New goods turn an outline a little, so it may only turn the robot gradually. These are in
// radians. The first mends the heading that a single scan found. After that the robot is held more
// firmly, since a seam in the earlier map would turn it, and each new aisle would be drawn askew.
const first_heading_spread = 0.0005
const later_heading_spread = 0.00003

// In meters.
const settling_distance = 1.0

// Returns the pose near `pose` that the earlier map's faces agree with.
fn Anchor.held(self, outline: Outline, pose: Pose) -> Pose {
  spread = if @driven < settling_distance { first_heading_spread } else { later_heading_spread }
  outline.lined_up(@grid, pose, spread)
}

// The recent map can follow the earlier one across a seam at up to this many meters from it.
const widest_stretch = 0.08

// Returns true if a shift takes most of the scan off the recent map. That would come to have its
// walls twice, and then turn the robot or lose it.
fn tears(view: View, shift: Motion) -> Bool {
  offset = Point { x: shift.forward, y: shift.left }
  torn_count = view.patches.count(patch => patch.normal.dot(offset).abs() > widest_stretch)
  2 * torn_count > view.patches.size
}
