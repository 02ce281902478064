// Measures how far the robot has turned or slid, on a map of only the last few meters that it has
// driven.
//
// Where a lap closes, the two ends of a particle's map are a little apart, and a scan fits both
// best if it's turned by a hundredth of a radian. An aisle that's entered from there would be drawn
// at that angle, and end half a meter out. A map that forgets has no such seam.

import ../geometry { Motion, Point, Pose, normalized }
import ./alignment { Alignment, align }
import ./grid { Grid }
import ./move { Move }
import ./patch { View }
import ./scan { Beam }
import ./slide { slid_pose }

pub type ScanOdometer {
  pose: Pose = Pose {},
  // This has the scans of the stretch that's being driven, and of the one before.
  grid: Grid = Grid.new(),
  // This has only those of the stretch that's being driven, which is `driven` meters long so far.
  next_grid: Grid = Grid.new(),
  driven: F64 = 0.0,
  // This is true if the latest scan showed which way the robot faced.
  has_heading: Bool = false,
  // The oldest comes first.
  snapshots: Deque<Snapshot> = Deque(),
  // How far the robot has lately slid from one scan to the next, as a fading mean.
  slide_pace: Point = Point { x: 0.0, y: 0.0 },
}

// The map just after a scan from `pose`.
type Snapshot { pose: Pose, grid: Grid }

pub fn ScanOdometer.new() -> ScanOdometer { ScanOdometer {} }

// In meters.
const stretch_length = 8.0

// A scan shows the heading if it leaves less doubt than this, in radians.
const most_doubt = 0.004

// Returns the turn since the last scan, or none if either scan had too little to go by.
pub fn ScanOdometer.measure_turn(edit self, beams: [Beam], view: View, motion: Motion) -> F64? {
  alignment = @align_after(view, motion)
  before = replace(edit @pose, alignment.pose)
  had_heading = replace(edit @has_heading, alignment.heading_spread < most_doubt)
  @remember(beams, motion.distance())
  if had_heading and @has_heading { normalized(@pose.heading - before.heading) } else { none }
}

// The wheels are believed again once they've lately been off by less than this many meters a scan.
const slowest_slide = 0.004

// Returns how the robot really moved, if goods show that the wheels are wrong. On a particle's
// map, a seam would look like that too.
pub fn ScanOdometer.find_slide(edit self, view: View, wheels: Motion) -> Motion? {
  is_sliding = @slide_pace.length() > slowest_slide
  slid = slid_pose((try @snapshots.first()).grid, view, @align_after(view, wheels).pose, is_sliding)
  expected = @pose.after(wheels)
  slide = (slid else expected).position().minus(expected.position())
  @slide_pace = @slide_pace.times(0.9).plus(slide.times(0.1))
  slid.map(pose => @pose.motion_to(pose))
}

fn ScanOdometer.align_after(self, view: View, motion: Motion) -> Alignment {
  var guess = Move.new(motion).guess_from(@pose)

  // Wheels that stand still are sure of the heading too, but only the scan should count.
  guess.heading_spread += 2.0 * most_doubt
  align(@grid, view, guess, guess.pose)
}

fn ScanOdometer.remember(edit self, beams: [Beam], distance: F64) {
  @grid.draw(@pose, beams)
  @next_grid.draw(@pose, beams)
  @take_snapshot()
  @driven += distance
  if @driven >= stretch_length {
    @grid = replace(edit @next_grid, Grid.new())
    @driven = 0.0
  }
}

// A slow slide blurs the map as it goes, so it's looked for on the map of this many scans ago. But
// goods only show well from close by, so that's from no more than this many meters away.
const most_snapshots = 16
const furthest_snapshot = 0.8

fn ScanOdometer.take_snapshot(edit self) {
  @snapshots.retain(earlier => earlier.pose.motion_to(@pose).distance() <= furthest_snapshot)
  if @snapshots.size == most_snapshots { _ = @snapshots.pop_front() }
  @snapshots.push_back(Snapshot { pose: @pose, grid: @grid })
}
