import /floor { Block, Sensor, room }

test "scans show the floor, the wall and nothing behind it" {
  var grid = Grid.new()
  grid.look([room], Pose { x: 0.5, y: 0.3, heading: 2.0 }, 3)
  expect grid.ground_at(0.5, 0.3) == :open and grid.ground_at(-1.9, 0.3) == :open
  expect grid.ground_at(-2.0, 0.3) == :blocked
  expect grid.ground_at(-2.1, 0.3) == :unknown and grid.ground_at(-99.0, 0.3) == :unknown
}

test "beams that meet nothing clear the floor and leave no wall" {
  var grid = Grid.new()
  grid.look([], Pose {}, 3)
  expect grid.ground_at(5.9, 0.0) == :open and grid.ground_at(6.0, 0.0) == :unknown
}

fn worker_at(y: F64) -> Block {
  Block { left: 1.0, bottom: y - 0.2, right: 1.4, top: y + 0.2 }
}

test "a worker who walks past never shows on known floor" {
  var grid = Grid.new()
  grid.look([room], Pose {}, 12)
  for step in -10..=10 {
    grid.look([room, worker_at(0.1 * F64(step))], Pose {}, 1)
    expect grid.ground_at(1.0, 0.0) == :open
  }
}

test "a worker who stands still shows, and fades after leaving" {
  var grid = Grid.new()
  grid.look([room, worker_at(0.0)], Pose {}, 30)
  expect grid.ground_at(1.0, 0.0) == :blocked
  grid.look([room], Pose {}, 20)
  expect grid.ground_at(1.0, 0.0) == :open
}

// Turns between scans, so that the beams fall in new places.
fn Grid.look_around(edit self, floor: [Block], position: Point, times: Int) {
  var sensor = Sensor { noise: 0.02 }
  for turn in 0..times {
    pose = Pose { x: position.x, y: position.y, heading: F64(turn) }
    @draw(pose, sensor.beams(floor, pose))
  }
}

// Each is in centimeters.
type Distance = Int where 50 <= it <= 500
type Backdrop = Int where 30 <= it <= 200

test "whatever has gone fades, however far off it was, and the wall behind it stays" (
  distance: Distance,
  backdrop: Backdrop,
) {
  set_time_limit(120s)
  front = F64(distance) / 100.0
  left = front + F64(backdrop) / 100.0
  wall = Block { left, bottom: -9.0, right: left + 1.0, top: 9.0 }
  crate = Block { left: front, bottom: -0.25, right: left, top: 0.25 }
  var grid = Grid.new()
  grid.look_around([wall, crate], Point { x: 0.0, y: 0.0 }, 20)
  grid.look_around([wall], Point { x: 0.0, y: 0.0 }, 100)
  for y in [-0.2, -0.1, 0.0, 0.1, 0.2] {
    expect [front - 0.04, front + 0.04].all(x => grid.ground_at(x, y) == :open)
    expect left > 5.9 or [left - 0.04, left + 0.04].any(x => grid.ground_at(x, y) == :blocked)
  }
}

test "beams that graze a wall don't wear it away" {
  wall = Block { left: -9.0, bottom: 0.33, right: 9.0, top: 1.0 }
  var grid = Grid.new()
  grid.look([wall], Pose { x: 4.0 }, 3)
  grid.look([wall], Pose {}, 30)
  for x in 32..=48 { expect grid.spot(Cell { x, y: 3 }).ground == :blocked }
}

type Standoff = Int where 30 <= it <= 300

test "a wall stays on the map, from wherever it's then seen" (along: Distance, out: Standoff) {
  set_time_limit(120s)
  wall = Block { left: -9.0, bottom: 0.02, right: 9.0, top: 1.0 }
  var grid = Grid.new()
  grid.look_around([wall], Point { x: 0.0, y: -1.0 }, 10)
  grid.look_around([wall], Point { x: F64(along) / 100.0, y: -F64(out) / 100.0 }, 40)
  for x in -10..=10 { expect grid.spot(Cell { x, y: 0 }).ground == :blocked }
}
