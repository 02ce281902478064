// Lines a scan up with a map whose goods may since have been restocked.
//
// Matched hit by hit, tonight's goods would catch on last night's and drag the robot along the
// aisle. So a shelf is taken as one straight face, which says how far off it is and nothing else.

import ../geometry { Point, Pose, unit_vector }
import ./alignment { Guess, fit_patches, gap_to_surface, same_wall_reach }
import ./grid { Grid }
import ./line { LineFit }
import ./patch { Patch, facing_sensor, fit_normals, runs_of, widest_hit_gap }
import ./scan { Beam }

// Patches along a scan's faces. Each has the normal of its whole face.
pub type Outline {
  patches: List<Patch> = [],
  // Those that are on a face which is too long to be a pallet's.
  on_long_faces: List<Patch> = [],
}

// In meters. Goods are set back by up to 15 cm, and there's noise besides.
pub const most_relief = 0.2

// A shorter face than this may be just a step or two in the goods.
const shortest_face = 0.6
const shortest_long_face = 1.5
const patch_length = 0.3

// With fewer hits than this, a face may be only the gap between one thing and what's behind it.
const least_face_hits = 5

pub fn Outline.new(beams: [Beam]) -> Outline {
  ends = beams.filter(beam => beam.is_hit).map(beam => beam.end())
  var outline = Outline {}, runs = runs_of(ends, widest_hit_gap)
  while runs.pop() is some(run) {
    if corner_in(run) is some(corner) {
      runs.push(run[..corner + 1])
      runs.push(run[corner..])
    } else {
      outline.add_face(run)
    }
  }

  outline
}

pub fn Outline.without_short_faces(self) -> Outline { Outline { ..self, patches: @on_long_faces } }

// Returns the hit that's furthest from the straight way between the run's ends, if goods can't
// account for that.
fn corner_in(run: [Point]) -> Size? {
  (first, last) = (run[0], run[run.size - 1])
  corner = try run.find_max_by(hit => distance_from_segment(hit, first, last))
  if distance_from_segment(run[corner], first, last) > most_relief { corner } else { none }
}

fn distance_from_segment(point: Point, start: Point, end: Point) -> F64 {
  (along, offset) = (end.minus(start), point.minus(start))
  if offset.dot(along) <= 0.0 { return offset.length() }
  if offset.dot(along) >= along.dot(along) { return point.minus(end).length() }
  offset.cross(along).abs() / along.length()
}

fn Outline.add_face(edit self, hits: [Point]) {
  length = hits[hits.size - 1].minus(hits[0]).length()
  if length < shortest_face or hits.size < least_face_hits { return }

  // Near hits crowd together, so each counts for the width of its beam.
  var fit = LineFit.new()
  for hit in hits { fit.add(hit, hit.length()) }
  line = fit.line() else return
  normal = facing_sensor(line.center, line.normal).normal
  patches = centers_along(hits[1..hits.size - 1]).map(center => Patch { center, normal })
  @patches.extend(patches)
  if length >= shortest_long_face { @on_long_faces.extend(patches) }
}

// Returns the mean of each patch's hits. Far down an aisle, that's a single hit.
fn centers_along(hits: [Point]) -> List<Point> {
  var centers = List<Point>(), start = 0, sum = Point { x: 0.0, y: 0.0 }
  for index, hit in hits {
    sum = sum.plus(hit)
    if hits.get(index + 1) is some(next) and next.minus(hits[start]).length() < patch_length {
      continue
    }

    centers.push(sum.times(1.0 / F64(index + 1 - start)))
    start = index + 1
    sum = Point { x: 0.0, y: 0.0 }
  }

  centers
}

// How firmly a pose is held where the faces say little, in meters. It's small beside how far a wall
// can move the pose, since patches are weighed as if they were on flat walls.
const position_spread = 0.02

// In cells. The near reach allows for new goods, and the far one for drift too.
const near_reach = 2
const far_reach = 5

// Returns the pose near `start` from which the outline lies on the map's surfaces. Only long faces
// are looked for from afar, so that a pallet isn't taken for one that stood near there before.
pub fn Outline.lined_up(self, grid: Grid, start: Pose, heading_spread: F64) -> Pose {
  guess = Guess { pose: start, position_spread, heading_spread }
  var pose = start
  for _ in 0..2 {
    fit_patches(edit pose, grid, @on_long_faces, guess, far_reach, near_reach)
  }

  for _ in 0..2 {
    fit_patches(edit pose, grid, @patches, guess, near_reach, near_reach)
  }

  // Faces that are a little askew would otherwise nudge the robot along the aisle at every scan.
  aisle = (@aisle() else return pose).turned(unit_vector(pose.heading))
  nudge = aisle.times(aisle.dot(pose.position().minus(start.position())))
  Pose { ..pose, x: pose.x - nudge.x, y: pose.y - nudge.y }
}

// Returns the direction that all the faces run in, if they do.
fn Outline.aisle(self) -> Point? {
  line = try fit_normals(@patches)
  if line.variance_across * F64(@patches.size) < 1.0 { line.normal } else { none }
}

// Returns how many patches are off the map's surfaces, but near enough to one to be the same wall.
pub fn Outline.misfit(self, grid: Grid, pose: Pose) -> F64 {
  facing = unit_vector(pose.heading)
  F64(@patches.count(seen => {
    patch = seen.placed(pose.position(), facing)
    gap_to_surface(grid, patch, near_reach) is none
      and gap_to_surface(grid, patch, same_wall_reach) is not none
  }))
}
