// Measures how much of a scan contradicts a map, hit by hit. That's fine enough to tell one stretch
// of a stocked aisle from another, which patches can't.

import ../geometry { Point, Pose, cell_size, unit_vector }
import ./alignment { surface_near }
import ./grid { Grid }
import ./patch { Patch, View }

// How many meters of surface were seen nearer than the map has it, and how many further. Something
// that arrives only adds to the first, and something that leaves to the second.
pub data Clash { nearer: F64 = 0.0, further: F64 = 0.0 }

pub fn Clash.total(self) -> F64 { @nearer + @further }

// Returns what's left after allowing for the usual amount, and half as much again.
pub fn Clash.above(self, usual: Clash) -> Clash {
  Clash {
    nearer: max(@nearer - 1.5 * usual.nearer, 0.0),
    further: max(@further - 1.5 * usual.further, 0.0),
  }
}

// Far hits are less sure, so none counts for more than one at this many meters.
const surest_range = 4.0

pub fn clash_of(grid: Grid, view: View, pose: Pose) -> Clash {
  facing = unit_vector(pose.heading)
  var clash = Clash {}
  for hit in view.hits {
    width = min(hit.center.length(), surest_range) * view.beam_angle
    match side_of(grid, pose.position(), hit.placed(pose.position(), facing)) {
      :nearer => clash.nearer += width
      :further => clash.further += width
      :neither => {}
    }
  }

  clash
}

// A hit is neither if it's on a surface, or on floor that's new to the map.
type Side = nearer | further | neither

// How far from a flat surface noise can put a hit, in meters.
const widest_gap = 0.05

// The map's surface is looked for within this many meters of a hit.
const surface_radius = 0.17

fn side_of(grid: Grid, sensor: Point, hit: Patch) -> Side {
  if surface_near(grid, hit, surface_radius) is some(line) {
    gap = line.normal.dot(line.center)
    if gap * gap <= widest_gap.powi(2) + 4.0 * line.variance_across { return :neither }
    return if gap * line.normal.dot(hit.normal) > 0.0 { :further } else { :nearer }
  }

  spot = grid.spot(hit.center.cell())
  if spot.has_surface() { return :neither }
  if grid.hides(hit, sensor) { return :further }

  // Beams that graze a wall can open its cells before any hits them, but not the cells behind it.
  behind = hit.center.minus(hit.normal.times(cell_size))
  if spot.ground == :open and grid.spot(behind.cell()).ground == :open { :nearer } else { :neither }
}
