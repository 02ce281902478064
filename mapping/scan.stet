// A range scan as the firmware hands it over, and the beams that the library works with.

import math { tau }
import ../geometry { Point, Pose, unit_vector }

// The largest `max_range` that a scan may have, in meters. It bounds the work for one beam.
export const longest_range: F64 = 50.0

// One sweep of a range sensor at the robot's center.
pub data Scan {
  // The first beam's direction, in radians counterclockwise from straight ahead.
  first_angle: F64,
  // The angle from each beam to the next, which is negative for a clockwise sweep.
  angle_step: F64,
  // How far the sensor can see, in meters.
  max_range: F64,
  // What each beam measured, in meters. `max_range` or more says that the way is clear that far.
  // NaN, zero or less says that the beam measured nothing. The scan is blind if it has no beams,
  // or under a tenth of them measured something.
  ranges: [F64],
}

// A beam that measured something. Its direction is one unit long, and is as the robot sees it.
pub data Beam { direction: Point, length: F64, is_hit: Bool }

pub fn Beam.end(self) -> Point { @direction.times(@length) }

// Returns the beam as it lies on the floor, if the robot faces along `facing`.
pub fn Beam.turned(self, facing: Point) -> Beam {
  Beam { ..self, direction: @direction.turned(facing) }
}

// Returns where on the floor the beam ends, if the robot is at `pose`.
pub fn Beam.end_from(self, pose: Pose) -> Point {
  pose.position().plus(@end().turned(unit_vector(pose.heading)))
}

// The beam at `index` measured a distance to something.
pub spec fn Scan.is_hit(self, index: Size) -> Bool {
  index < @ranges.size and 0.0 < @ranges[index] < @max_range
}

// Returns true if it has no beams, or under a tenth of them have a reading.
pub fn Scan.is_blind(self) -> Bool {
  @ranges.is_empty() or 10 * @ranges.count(range => range > 0.0) < @ranges.size
}

pub spec fn Scan.hit_at(self, index: Size) -> Beam {
  direction = unit_vector(@first_angle + F64(index) * @angle_step)
  Beam { direction, length: @ranges.get(index) else 0.0, is_hit: true }
}

// Returns none if an angle or `max_range` is out of range.
pub fn Scan.beams(self) -> List<Beam>? {
  // No hit is dropped, shortened or turned.
  claim if result is some(beams) {
    every index in 0..@ranges.size {
      if @is_hit(index) {
        any beam in beams { identical(beam, @hit_at(index)) }
      }
    }
  }

  has_valid_angles = @first_angle.abs() <= tau and 0.0 < @angle_step.abs() <= tau
  if not has_valid_angles or not 0.0 < @max_range <= longest_range { return none }

  var beams = List<Beam>()
  for index, range in @ranges {
    if range.is_nan() or range <= 0.0 { continue }
    direction = unit_vector(@first_angle + F64(index) * @angle_step)
    beams.push(Beam { direction, length: min(range, @max_range), is_hit: range < @max_range })
  }

  beams
}
