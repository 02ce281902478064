// A robot explores two rooms, through a doorway that may be closed or tight.

import random
import ../floor { Block, Sensor }
import ../geometry { Point, Pose }
import ../scrubmap { ended_looks_of }
import ./rover { Rover }

// A floor of 6 by 4 m, with a doorway in a wall at x = 3.
fn two_rooms(doorway_y: F64, width: F64 = 1.0) -> List<Block> {
  [
    Block { left: 0.0, bottom: 0.0, right: 6.0, top: 4.0 },
    Block { left: 3.0, bottom: 0.0, right: 3.15, top: doorway_y - width / 2.0 },
    Block { left: 3.0, bottom: doorway_y + width / 2.0, right: 3.15, top: 4.0 },
  ]
}

// Returns something that stands in that doorway, or at a width of 1 m, seals it.
fn in_doorway(doorway_y: F64, width: F64) -> Block {
  Block { left: 2.95, bottom: doorway_y - width / 2.0, right: 3.2, top: doorway_y + width / 2.0 }
}

// Not all of these places can be seen from the near room.
fn has_mapped_the_far_room(rover: Rover) -> Bool {
  [0.5, 2.0, 3.5].all(y => rover.ground_at(3.6, y) == :open)
}

// From none of a range to all of it.
type Percent = Int where 0 <= it <= 100

fn between(low: F64, high: F64, percent: Percent) -> F64 {
  low + (high - low) * F64(percent) / 100.0
}

// Where the doorway is, how much of it is closed, and the robot's first x, y and heading.
type Scene { place: Percent, width: Percent, start: (Percent, Percent, Percent) }

fn Scene.open_floor(self) -> List<Block> { two_rooms(between(1.0, 3.0, @place)) }

fn Scene.closed_floor(self) -> List<Block> {
  @open_floor() + [in_doorway(between(1.0, 3.0, @place), between(0.3, 1.0, @width))]
}

// Returns a robot that has seen through the doorway, and then seen it close.
fn Scene.rover(self) -> Rover {
  var rover = Rover.new(Pose {
    x: between(0.6, 1.8, @start.0),
    y: between(1.5, 2.5, @start.1),
    heading: between(-3.0, 3.0, @start.2),
  })

  rover.turn(@open_floor(), 4)
  rover.turn(@closed_floor(), 12)
  rover
}

test "no room that was seen into is lost to something that has left its doorway" (scene: Scene) {
  set_time_limit(300s)
  var rover = scene.rover()
  rover.explore(scene.open_floor(), has_mapped_the_far_room)
  expect has_mapped_the_far_room(rover)
}

test "whatever stays in a doorway gets one look from close by, and the room is listed" (
  scene: Scene,
) {
  set_time_limit(300s)
  var rover = scene.rover()
  rover.explore(scene.closed_floor(), _ => false)
  plan = rover.mapper.plan()

  // An edge beside a plain wall can take any number of scans to settle (README.md).
  if plan is :explore([route, ..]) and route.edge_width > 0.0 and route.cells.size == 1 { return }

  :finished(patches) = plan else panic("the map isn't finished")
  expect not patches.is_empty() and patches.all(patch => rover.position_of(patch.cell).x > 3.15)

  doorway = Point { x: 3.0, y: between(1.0, 3.0, scene.place) }
  expect ended_looks_of(rover.mapper) is [place]
    and rover.position_of(place).minus(doorway).length() < 2.0
}

// In centimeters. The body is 40 wide.
type DoorwayWidth = Int where 50 <= it <= 90

test "a robot that's sent through a doorway gets back through it, and a wide one lets it in" (
  width: DoorwayWidth,
  place: Percent,
  heading: Percent,
  seed: u64,
) {
  set_time_limit(300s)
  y = between(1.8, 2.2, place)
  floor = two_rooms(y, F64(width) / 100.0)
  var rover = Rover.new(Pose { x: 1.5, y: 2.0, heading: between(-3.0, 3.0, heading) })
  rover.sensor = Sensor { noise: 0.02, rng: random.new(seed) }
  rover.turn(floor, 8)
  expect rover.go_to(floor, 4.0, y) or width < 85

  rover.turn(floor, 20)
  expect rover.go_to(floor, 1.5, 2.0)
}
