// Finds the short, flat stretches of surface in a scan. Aligning these, and not single hits,
// averages out the sensor's noise, and lets a plain shelf say nothing about how far along it the
// robot is.

import ../geometry { Point }
import ./line { LineFit }
import ./scan { Beam }

// The normal is one unit long, and points to the sensor's side of the surface.
pub data Patch { center: Point, normal: Point }

// Returns where the patch is on the floor, if the robot is at `position` and faces along `facing`.
pub fn Patch.placed(self, position: Point, facing: Point) -> Patch {
  Patch { center: position.plus(@center.turned(facing)), normal: @normal.turned(facing) }
}

// Lengths are in meters.
const least_length = 0.3
const least_hits = 4
const widest_gap = 0.4
const most_roughness = 0.035

pub fn find_patches(beams: [Beam]) -> List<Patch> {
  var patches = List<Patch>(), run = List<Point>()
  for beam in beams {
    if not beam.is_hit { continue }
    hit = beam.end()
    if run.last() is some(last) and hit.minus(last).length() > widest_gap { run.clear() }
    run.push(hit)
    if run.size >= least_hits and hit.minus(run[0]).length() >= least_length {
      if fit_patch(run) is some(patch) { patches.push(patch) }
      run.clear()
    }
  }

  patches
}

// Returns none if the hits aren't close to a line.
fn fit_patch(hits: [Point]) -> Patch? {
  var fit = LineFit.new()
  for hit in hits { fit.add(hit, 1.0) }
  line = try fit.line()
  if line.variance_across > most_roughness.powi(2) { return none }
  facing_sensor(line.center, line.normal)
}

fn facing_sensor(center: Point, normal: Point) -> Patch {
  Patch { center, normal: if normal.dot(center) < 0.0 { normal } else { normal.times(-1.0) } }
}
