// Finds the surfaces in a scan, in two forms. Patches are short, flat stretches, whose normals are
// good enough to look along for a wall that's some way off. Single hits follow a surface of any
// shape, such as a shelf with goods on it.

import ../geometry { Point }
import ./line { Line, LineFit }
import ./scan { Beam }

// The normal is one unit long, and points to the sensor's side of the surface.
pub data Patch { center: Point, normal: Point }

// Returns where the patch is on the floor, if the robot is at `position` and faces along `facing`.
pub fn Patch.placed(self, position: Point, facing: Point) -> Patch {
  Patch { center: position.plus(@center.turned(facing)), normal: @normal.turned(facing) }
}

// Fits a line to the patches' normals, taken both ways. Its own normal is the direction that most
// of their surfaces run in, and its variance across is the share of them that face that way
// instead.
pub fn fit_normals(patches: [Patch]) -> Line? {
  var fit = LineFit.new()
  for patch in patches {
    for side in [-1.0, 1.0] { fit.add(patch.normal.times(side), 1.0) }
  }

  fit.line()
}

pub data View {
  patches: List<Patch>,
  // A hit's normal is rough, and only says which side of the surface the sensor is on.
  hits: List<Patch>,
  // The beams that met nothing within the sensor's range.
  clear_beams: List<Beam>,
  // About how many radians it is from one beam to the next.
  beam_angle: F64,
}

pub fn View.new(beams: [Beam]) -> View {
  ends = beams.filter(beam => beam.is_hit).map(beam => beam.end())
  span = max(ends.size / spans_per_scan, least_span)
  View {
    patches: runs_of(ends, widest_patch_gap).flat_map(run => patches_along(run)),
    hits: runs_of(ends, widest_hit_gap).flat_map(run => hits_along(run, span)),
    clear_beams: beams.filter(beam => not beam.is_hit),
    beam_angle: least_angle_between(beams),
  }
}

// Beams that had no reading are missing, so some neighbors are further apart.
fn least_angle_between(beams: [Beam]) -> F64 {
  var least = 1.0
  for i in 1..beams.size {
    least = min(least, beams[i].direction.minus(beams[i - 1].direction).length())
  }

  least
}

// Cuts a row of hits wherever two neighbors are more than `widest_gap` apart.
pub fn runs_of(hits: [Point], widest_gap: F64) -> List<[Point]> {
  var runs = List<[Point]>(), start = 0
  for stop in 1..=hits.size {
    if stop == hits.size or hits[stop].minus(hits[stop - 1]).length() > widest_gap {
      runs.push(hits[start..stop])
      start = stop
    }
  }

  runs
}

// Lengths are in meters.
const least_length = 0.3
const least_patch_hits = 4
const widest_patch_gap = 0.4
const most_roughness = 0.035

// Hits far down an aisle are well apart, but they say the most about the heading.
pub const widest_hit_gap = 1.0

// A hit's normal comes from those that are a span before and after it. That's a few degrees,
// however dense the beams are.
const spans_per_scan = 120
const least_span = 3

fn patches_along(run: [Point]) -> List<Patch> {
  var patches = List<Patch>(), start = 0
  for index, hit in run {
    if index + 1 - start >= least_patch_hits and hit.minus(run[start]).length() >= least_length {
      if fit_patch(run[start..index + 1]) is some(patch) { patches.push(patch) }
      start = index + 1
    }
  }

  patches
}

fn hits_along(run: [Point], span: Size) -> List<Patch> {
  var hits = List<Patch>()
  for index, hit in run {
    along = run[min(index + span, run.size - 1)].minus(run[max(index - span, 0)])
    if along.length() == 0.0 { continue }
    hits.push(facing_sensor(hit, Point { x: -along.y, y: along.x }.times(1.0 / along.length())))
  }

  hits
}

// Returns none if the hits aren't close to a line.
fn fit_patch(hits: [Point]) -> Patch? {
  var fit = LineFit.new()
  for hit in hits { fit.add(hit, 1.0) }
  line = try fit.line()
  if line.variance_across > most_roughness.powi(2) { return none }
  facing_sensor(line.center, line.normal)
}

pub fn facing_sensor(center: Point, normal: Point) -> Patch {
  Patch { center, normal: if normal.dot(center) < 0.0 { normal } else { normal.times(-1.0) } }
}
