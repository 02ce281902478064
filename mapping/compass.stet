// Measures how far the robot has turned, on a map of only the last few meters that it has driven.
//
// Where a lap closes, the two ends of a particle's map are a little apart, and a scan fits both
// best if it's turned by a hundredth of a radian. An aisle that's entered from there would be drawn
// at that angle, and end half a meter out. A map that forgets has no such seam.

import ../geometry { Motion, Pose, normalized }
import ./alignment { align }
import ./grid { Grid }
import ./move { Move }
import ./patch { View }
import ./scan { Beam }

pub type Compass {
  pose: Pose = Pose {},
  // This has the scans of the stretch that's being driven, and of the one before.
  grid: Grid = Grid.new(),
  // This has only those of the stretch that's being driven, which is `driven` meters long so far.
  next_grid: Grid = Grid.new(),
  driven: F64 = 0.0,
  // This is true if the latest scan showed which way the robot faced.
  has_heading: Bool = false,
}

pub fn Compass.new() -> Compass { Compass {} }

// In meters.
const stretch_length = 8.0

// A scan shows the heading if it leaves less doubt than this, in radians.
const most_doubt = 0.004

// Returns the turn since the last scan, or none if either scan had too little to go by.
pub fn Compass.measure_turn(edit self, beams: [Beam], view: View, motion: Motion) -> F64? {
  var guess = Move.new(motion).guess_from(@pose)

  // Wheels that stand still are sure of the heading too, but only the scan should count.
  guess.heading_spread += 2.0 * most_doubt
  alignment = align(@grid, view, guess, guess.pose)
  before = replace(edit @pose, alignment.pose)
  had_heading = replace(edit @has_heading, alignment.heading_spread < most_doubt)
  @remember(beams, motion.distance())
  if had_heading and @has_heading { normalized(@pose.heading - before.heading) } else { none }
}

fn Compass.remember(edit self, beams: [Beam], distance: F64) {
  @grid.draw(@pose, beams)
  @next_grid.draw(@pose, beams)
  @driven += distance
  if @driven >= stretch_length {
    @grid = replace(edit @next_grid, Grid.new())
    @driven = 0.0
  }
}
