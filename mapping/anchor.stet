// Holds the robot to the map as it was when the robot was placed. Nothing is drawn on this copy, so
// a night's drift can't take it along.

import ../geometry { Pose }
import ./grid { Grid }
import ./outline { Outline }
import ./scan { Beam }

pub type Anchor {
  pub readonly grid: Grid,
  // How many meters the robot has lately driven by its wheels alone. Each meter for which scans
  // show the distance takes one off.
  unsure_distance: F64 = 0.0,
  // How many meters it has driven since it was placed.
  driven: F64 = 0.0,
}

pub fn Anchor.new(grid: Grid) -> Anchor { Anchor { grid } }

// In meters. The first is about twice as far as a landmark stays in view.
const most_unsure_distance = 16.0
const least_unsure_distance = 2.0

// Returns the faces to hold the robot by, after a step of `distance` meters.
//
// A short face may be a pallet's, and be matched with another, or with the goods beside it. Among
// goods, the robot follows its own motion better than that. But down a plain aisle, the end of a
// shelf may be all that there is to go by.
pub fn Anchor.outline_of(edit self, beams: [Beam], distance: F64, shows_distance: Bool) -> Outline {
  @driven += distance
  change = if shows_distance { -distance } else { distance }
  @unsure_distance = (@unsure_distance + change).clamp(0.0, most_unsure_distance)

  outline = Outline.new(beams)
  if @unsure_distance < least_unsure_distance { outline.without_short_faces() } else { outline }
}

// New goods turn an outline a little, so it may only turn the robot gradually. These are in
// radians. The first mends the heading that a single scan found. After that the robot is held more
// firmly, since a seam in the earlier map would turn it, and each new aisle would be drawn askew.
const first_heading_spread = 0.0005
const later_heading_spread = 0.00003

// In meters.
const settling_distance = 1.0

// Returns the pose near `pose` that the earlier map's faces agree with.
pub fn Anchor.held(self, outline: Outline, pose: Pose) -> Pose {
  spread = if @driven < settling_distance { first_heading_spread } else { later_heading_spread }
  outline.lined_up(@grid, pose, spread)
}
