// Finds the short, flat stretches of surface in a scan. Aligning these, and not single hits,
// averages out the sensor's noise, and lets a plain shelf say nothing about how far along it the
// robot is.

import ../geometry { Point, unit_vector }
import ./scan { Beam }

// The normal is one unit long, and points to the sensor's side of the surface.
pub data Patch { center: Point, normal: Point }

// Returns where the patch is on the floor, if the robot is at `position` and faces along `facing`.
pub fn Patch.placed(self, position: Point, facing: Point) -> Patch {
  Patch { center: position.plus(@center.turned(facing)), normal: @normal.turned(facing) }
}

// Lengths are in meters.
const least_length = 0.3
const least_hits = 4
const widest_gap = 0.4
const most_roughness = 0.035

pub fn find_patches(beams: [Beam]) -> List<Patch> {
  var patches = List<Patch>(), run = List<Point>()
  for beam in beams {
    if not beam.is_hit { continue }
    hit = beam.end()
    if run.last() is some(last) and hit.minus(last).length() > widest_gap { run.clear() }
    run.push(hit)
    if run.size >= least_hits and hit.minus(run[0]).length() >= least_length {
      if fit_patch(run) is some(patch) { patches.push(patch) }
      run.clear()
    }
  }

  patches
}

// Fits a line by least squares, and returns none if the hits aren't close to it.
fn fit_patch(hits: [Point]) -> Patch? {
  count = F64(hits.size)
  center = Point { x: hits.sum(hit => hit.x), y: hits.sum(hit => hit.y) }.times(1.0 / count)
  var xx = 0.0, xy = 0.0, yy = 0.0
  for hit in hits {
    Point { x, y } = hit.minus(center)
    (xx, xy, yy) = (xx + x * x, xy + x * y, yy + y * y)
  }

  along = unit_vector((2.0 * xy).atan2(xx - yy) / 2.0)
  roughness = (hits.sum(hit => along.cross(hit.minus(center)).powi(2)) / count).sqrt()
  if roughness > most_roughness { return none }

  normal = Point { x: -along.y, y: along.x }
  Patch { center, normal: if normal.dot(center) < 0.0 { normal } else { normal.times(-1.0) } }
}
