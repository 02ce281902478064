// Simulated floors, for the other tests.

import math { pi, tau }
import random
import ./geometry { Point, Pose, unit_vector }
import ./mapping/grid { Grid }
import ./mapping/scan { Beam, Scan }

// A rectangle, in meters. A beam stops at its outline, so it can be a room as well as a shelf.
pub data Block { left: F64, bottom: F64, right: F64, top: F64 }

pub const room = Block { left: -2.02, bottom: -1.53, right: 3.01, top: 2.48 }

// Its ends are out of any test sensor's range.
pub const plain_aisle = Block { left: -50.0, bottom: -0.93, right: 50.0, top: 0.88 }

pub data Sensor {
  beam_count: Size = 180,
  max_range: F64 = 6.0,
  noise: F64 = 0.01,
  rng: random.Rng = random.new(1),
}

pub fn Sensor.ranges(edit self, floor: [Block], pose: Pose) -> List<F64> {
  List.filled_by(@beam_count, index => {
    direction = unit_vector(pose.heading - pi + tau * F64(index) / F64(@beam_count))
    var nearest = F64.infinity()
    for block in floor {
      nearest = min(nearest, block.distance_along(pose.position(), direction))
    }

    nearest + @noise * @rng.normal()
  })
}

pub fn Sensor.scan_of(self, ranges: [F64]) -> Scan {
  Scan { first_angle: -pi, angle_step: tau / F64(@beam_count), max_range: @max_range, ranges }
}

pub fn Sensor.beams(edit self, floor: [Block], pose: Pose) -> List<Beam> {
  ranges = @ranges(floor, pose)
  @scan_of(ranges).beams() else panic("the sensor's settings are valid")
}

// Returns a map with one scan from each pose.
pub fn Sensor.map_of(edit self, floor: [Block], poses: [Pose] = [Pose {}; 5]) -> Grid {
  var grid = Grid.new()
  for pose in poses { grid.draw(pose, @beams(floor, pose)) }
  grid
}

// Returns the map that a noisy sensor makes, as it spins past the origin along x in steps of
// `pace`.
pub fn map_in_passing(floor: [Block], pace: F64) -> Grid {
  var sensor = Sensor { noise: 0.02 }
  steps = List.filled_by(13, index => F64(index - 6))
  sensor.map_of(floor, steps.map(step => Pose { x: pace * step, heading: step }))
}

fn Block.distance_along(self, origin: Point, direction: Point) -> F64 {
  (x1, x2) = ((@left - origin.x) / direction.x, (@right - origin.x) / direction.x)
  (y1, y2) = ((@bottom - origin.y) / direction.y, (@top - origin.y) / direction.y)
  enters = max(min(x1, x2), min(y1, y2))
  leaves = min(max(x1, x2), max(y1, y2))
  if enters > leaves or leaves < 0.0 {
    F64.infinity()
  } else if enters > 0.0 {
    enters
  } else {
    leaves
  }
}

// How far the goods on half a meter of shelf are set back, in centimeters.
pub type Setback = Int where 0 <= it <= 15

// The setbacks along a shelf, which repeat.
pub type Goods = List<Setback> where 1 <= it.size <= 48

// Returns a shelf that runs along x, from -8 to 20 m, with goods on both faces.
pub fn stocked_shelf(bottom: F64, goods: Goods) -> List<Block> {
  List.filled_by(56, index => {
    left = 0.5 * F64(index) - 8.0
    setback = F64(goods[index % goods.size]) / 100.0
    Block { left, bottom: bottom + setback, right: left + 0.5, top: bottom + 1.05 - setback }
  })
}

// Returns an aisle 2.5 m wide along the x axis, with goods that the seed draws at random.
pub fn stocked_aisle(seed: u64) -> List<Block> {
  var rng = random.new(seed)
  [-2.3, 1.25].flat_map(bottom => stocked_shelf(bottom, List.filled_by(48, _ => rng.below(16))))
}
