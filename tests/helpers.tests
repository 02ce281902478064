// What the tests of the whole library share.

import ../floor { Block, Sensor }
import ../geometry { Motion, Point, Pose }
import ../mapping/scan { Scan }
import ../scrubmap { Mapper, Settings, pose_of }

pub const settings = Settings { body_radius_mm: 300, particle_count: 3, seed: 1 }
pub const nan = F64.nan()
pub const no_readings = Scan { first_angle: 0.0, angle_step: 0.1, max_range: 6.0, ranges: [] }
pub const dock = Point { x: 0.0, y: 0.0 }

pub const closet = Block { left: -0.9, bottom: -0.8, right: 1.7, top: 1.2 }

// It's closed behind the robot, and a worker is enough to close it ahead.
pub const narrow_aisle = Block { left: -1.0, bottom: -0.6, right: 50.0, top: 0.6 }

// Scans the floor while turning on the spot.
pub fn look(edit mapper: Mapper, floor: [Block], times: Int) {
  var sensor = Sensor {}
  for _ in 0..times {
    ranges = sensor.ranges(floor, Pose { heading: pose_of(mapper).heading + 0.01 })
    _ = mapper.update(sensor.scan_of(ranges), Motion { turn: 0.01 }) catch _ {
      panic("the scan is valid")
    }
  }
}

// Returns where each route ends, with the best first.
pub fn goals_of(mapper: Mapper) -> List<Point> {
  :explore(routes) = mapper.plan() else return []
  routes.map(route => route.cells[route.cells.size - 1].center())
}
