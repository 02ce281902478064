// Holds the robot to the map as it was when the robot was placed. Nothing is drawn on this copy, so
// a night's drift can't take it along.

import ../geometry { Pose }
import ./grid { Grid }
import ./outline { Outline }
import ./scan { Beam }

pub type Anchor {
  pub readonly grid: Grid,
  // How many meters the robot has lately driven by its wheels alone. Each meter for which scans
  // show the distance takes one off.
  unsure_distance: F64 = 0.0,
}

pub fn Anchor.new(grid: Grid) -> Anchor { Anchor { grid } }

// In meters. The first is about twice as far as a landmark stays in view.
const most_unsure_distance = 16.0
const least_unsure_distance = 2.0

// Returns the faces to hold the robot by, after a step of `distance` meters.
//
// A short face may be a pallet's, and be matched with another, or with the goods beside it. Among
// goods, the robot follows its own motion better than that. But down a plain aisle, the end of a
// shelf may be all that there is to go by.
pub fn Anchor.outline_of(edit self, beams: [Beam], distance: F64, shows_distance: Bool) -> Outline {
  change = if shows_distance { -distance } else { distance }
  @unsure_distance = (@unsure_distance + change).clamp(0.0, most_unsure_distance)

  outline = Outline.new(beams)
  if @unsure_distance < least_unsure_distance { outline.without_short_faces() } else { outline }
}

// New goods turn an outline a little, so it may only turn the robot gradually. This is in radians.
const heading_spread = 0.0005

// Returns the pose near `pose` that the earlier map's faces agree with.
pub fn Anchor.held(self, outline: Outline, pose: Pose) -> Pose {
  outline.lined_up(@grid, pose, heading_spread)
}
