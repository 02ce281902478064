// A simulated robot with perfect wheels, which goes where the library says, for the other tests.

import ../floor { Block, Sensor }
import ../geometry { Cell, Ground, Motion, Point, Pose }
import ../planning/chart { Footprint }
import ../scrubmap { Mapper, Settings, chart_of }

const body_radius_mm = 200
const footprint = Footprint.new(body_radius_mm)

pub data Rover { mapper: Mapper, truth: Pose, estimate: Pose = Pose {}, sensor: Sensor = Sensor {} }

pub fn Rover.new(truth: Pose) -> Rover {
  mapper = Mapper.new(Settings { body_radius_mm, particle_count: 1, seed: 1 }) catch _ {
    panic("the settings are valid")
  }

  Rover { mapper, truth }
}

fn Rover.step(edit self, floor: [Block], motion: Motion) {
  @truth = @truth.after(motion)
  ranges = @sensor.ranges(floor, @truth)
  estimate = @mapper.update(@sensor.scan_of(ranges), motion) catch _ { panic("the scan is valid") }
  @estimate = estimate.pose
}

pub fn Rover.turn(edit self, floor: [Block], times: Int) {
  for _ in 0..times { @step(floor, Motion { turn: 0.3 }) }
}

// Follows up to 100 plans, until the map is finished or the robot has got as far as wanted.
pub fn Rover.explore(edit self, floor: [Block], is_enough: fn(Rover) -> Bool) {
  for _ in 0..100 {
    if is_enough(self) { return }
    match @mapper.plan() {
      :finished(_) => return
      :explore([route, ..]) if route.cells.size > 1 => @drive(floor, route.cells)
      :cramped => @edge_away(floor)
      else => @turn(floor, 4)
    }
  }
}

// Follows up to 60 answers toward a point on the floor, and returns true if the robot arrived.
pub fn Rover.go_to(edit self, floor: [Block], x: F64, y: F64) -> Bool {
  position = @estimate.after(@truth.motion_to(Pose { x, y })).position()
  for _ in 0..60 {
    match @mapper.route_to(position, 0.3) catch _ { panic("the position is valid") } {
      :arrived => return true
      :no_route => return false
      :route(cells) => @drive(floor, cells.first_items(4))
      :cramped => @edge_away(floor)
      :wait | :lost => @turn(floor, 1)
    }
  }

  false
}

// Drives up to a meter of a route.
fn Rover.drive(edit self, floor: [Block], cells: [Cell]) {
  for stretch in cells[1..].first_items(9).chunks(3) {
    Point { x, y } = stretch[stretch.size - 1].center()
    @step(floor, @estimate.motion_to(Pose { x, y, heading: @estimate.heading + 0.1 }))
  }
}

fn Rover.edge_away(edit self, floor: [Block]) {
  (chart, here) = (chart_of(@mapper), @estimate.position().cell())
  roomy = here.square_around(2).filter(cell => chart.room_at(cell, footprint) == :open)
  @drive(floor, [here, roomy.min_by(cell => cell.squared_distance(here)) else here])
}

// Returns what the map says about a point on the floor.
pub fn Rover.ground_at(self, x: F64, y: F64) -> Ground {
  @mapper.ground(@estimate.after(@truth.motion_to(Pose { x, y })).position().cell())
}

// Returns where on the floor a cell of the map is.
pub fn Rover.position_of(self, cell: Cell) -> Point {
  Point { x, y } = cell.center()
  @truth.after(@estimate.motion_to(Pose { x, y })).position()
}
