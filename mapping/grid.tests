import ../floor { Block, Sensor, room }
import ../geometry { Ground }

fn Grid.look(edit self, floor: [Block], pose: Pose, times: Int) {
  var sensor = Sensor {}
  for _ in 0..times { @draw(pose, sensor.beams(floor, pose)) }
}

fn Grid.ground_at(self, x: F64, y: F64) -> Ground { @spot(Point { x, y }.cell()).ground }

test "scans show the floor, the wall and nothing behind it" {
  var grid = Grid.new()
  grid.look([room], Pose { x: 0.5, y: 0.3, heading: 2.0 }, 3)
  expect grid.ground_at(0.5, 0.3) == :open and grid.ground_at(-1.9, 0.3) == :open
  expect grid.ground_at(-2.0, 0.3) == :blocked
  expect grid.ground_at(-2.1, 0.3) == :unknown and grid.ground_at(-99.0, 0.3) == :unknown
}

test "beams that meet nothing clear the floor and leave no wall" {
  var grid = Grid.new()
  grid.look([], Pose {}, 3)
  expect grid.ground_at(5.9, 0.0) == :open and grid.ground_at(6.0, 0.0) == :unknown
}

test "drawing on a copy leaves the original alone" {
  var original = Grid.new()
  original.look([room], Pose {}, 1)
  var other = copy original
  other.look([room], Pose {}, 2)
  expect original.ground_at(1.0, 0.0) == :unknown and other.ground_at(1.0, 0.0) == :open
}

fn worker_at(y: F64) -> Block {
  Block { left: 1.0, bottom: y - 0.2, right: 1.4, top: y + 0.2 }
}

test "a worker who walks past never shows on known floor" {
  var grid = Grid.new()
  grid.look([room], Pose {}, 12)
  for step in -10..=10 {
    grid.look([room, worker_at(0.1 * F64(step))], Pose {}, 1)
    expect grid.ground_at(1.0, 0.0) == :open
  }
}

test "a worker who stands still shows, and fades after leaving" {
  var grid = Grid.new()
  grid.look([room, worker_at(0.0)], Pose {}, 30)
  expect grid.ground_at(1.0, 0.0) == :blocked
  grid.look([room], Pose {}, 20)
  expect grid.ground_at(1.0, 0.0) == :open
}

// Turns between scans, so that the beams fall in new places.
fn Grid.look_around(edit self, floor: [Block], position: Point, times: Int) {
  var sensor = Sensor { noise: 0.02 }
  for turn in 0..times {
    pose = Pose { x: position.x, y: position.y, heading: F64(turn) }
    @draw(pose, sensor.beams(floor, pose))
  }
}

// Each is in centimeters.
type Distance = Int where 50 <= it <= 500
type Backdrop = Int where 30 <= it <= 200

test "whatever has gone fades, however far off it was, and the wall behind it stays" (
  distance: Distance,
  backdrop: Backdrop,
) {
  set_time_limit(120s)
  front = F64(distance) / 100.0
  left = front + F64(backdrop) / 100.0
  wall = Block { left, bottom: -9.0, right: left + 1.0, top: 9.0 }
  crate = Block { left: front, bottom: -0.25, right: left, top: 0.25 }
  var grid = Grid.new()
  grid.look_around([wall, crate], Point { x: 0.0, y: 0.0 }, 20)
  grid.look_around([wall], Point { x: 0.0, y: 0.0 }, 100)
  for y in [-0.2, -0.1, 0.0, 0.1, 0.2] {
    expect [front - 0.04, front + 0.04].all(x => grid.ground_at(x, y) == :open)
    expect left > 5.9 or [left - 0.04, left + 0.04].any(x => grid.ground_at(x, y) == :blocked)
  }
}

test "beams that graze a wall don't wear it away" {
  wall = Block { left: -9.0, bottom: 0.33, right: 9.0, top: 1.0 }
  var grid = Grid.new()
  grid.look([wall], Pose { x: 4.0 }, 3)
  grid.look([wall], Pose {}, 30)
  for x in 32..=48 { expect grid.spot(Cell { x, y: 3 }).ground == :blocked }
}

type Standoff = Int where 30 <= it <= 300

test "a wall stays on the map, from wherever it's then seen" (along: Distance, out: Standoff) {
  set_time_limit(120s)
  wall = Block { left: -9.0, bottom: 0.02, right: 9.0, top: 1.0 }
  var grid = Grid.new()
  grid.look_around([wall], Point { x: 0.0, y: -1.0 }, 10)
  grid.look_around([wall], Point { x: F64(along) / 100.0, y: -F64(out) / 100.0 }, 40)
  for x in -10..=10 { expect grid.spot(Cell { x, y: 0 }).ground == :blocked }
}

// Counts the blocked cells on a line across a wall that runs along x.
fn Grid.thickness_at(self, x: Int) -> Int {
  List.filled_by(19, row => @spot(Cell { x, y: row - 9 })).count(spot => spot.ground == :blocked)
}

// Draws a later night's scans, and forgets the faces that they replace.
fn Grid.look_again(edit self, floor: [Block], pose: Pose) {
  var recent = Grid.new(), sensor = Sensor {}
  for _ in 0..30 {
    beams = sensor.beams(floor, pose)
    @draw(pose, beams)
    recent.draw(pose, beams)
    @forget_old_faces(recent, View.new(beams), pose)
  }
}

test "a face that has moved a little, either way, replaces the old one" {
  (before, after) = each((0.0, 0.1), (0.0, 0.2), (0.1, 0.0))
  var grid = Grid.new()
  grid.look([Block { left: -9.0, bottom: before, right: 9.0, top: 1.0 }], Pose { y: -1.0 }, 30)
  grid.look_again([Block { left: -9.0, bottom: after, right: 9.0, top: 1.0 }], Pose { y: -1.0 })
  for x in -5..=5 {
    expect grid.thickness_at(x) == 1 and grid.ground_at(0.1 * F64(x), after) == :blocked
  }
}

test "an old face is forgotten, though the new one has shut an open cell in with it" {
  var grid = Grid.new()
  grid.look([Block { left: -9.0, bottom: 0.1, right: 9.0, top: 1.0 }], Pose { y: -1.0 }, 30)
  for _ in 0..20 {
    grid.edit_spot(Cell { x: 0, y: 2 }, (edit spot) => spot.add_miss())
  }

  grid.look_again([Block { left: -9.0, bottom: 0.0, right: 9.0, top: 1.0 }], Pose { y: -1.0 })
  for x in -5..=5 { expect grid.thickness_at(x) == 1 }
}

test "the far face of a thin wall isn't forgotten" {
  wall = Block { left: -9.0, bottom: 0.0, right: 9.0, top: each(0.1, 0.2) }
  var grid = Grid.new()
  grid.look([wall], Pose { y: 1.0 }, 30)
  grid.look_again([wall], Pose { y: -1.0 })
  for x in -5..=5 { expect grid.ground_at(0.1 * F64(x), wall.top) == :blocked }
}

test "a ray visits the cells that it crosses, and no others" (x: i8, y: i8, angle: u8, length: u8) {
  origin = Point { x: F64(x) / 100.0, y: F64(y) / 100.0 }
  ray = Beam { direction: unit_vector(F64(angle)), length: F64(length) / 100.0, is_hit: true }
  var cells = List<Cell>()
  for_cells_before_end(origin, ray, cell => cells.push(cell))
  cells.push(origin.plus(ray.end()).cell())

  expect cells[0] == origin.cell()
  for i in 1..cells.size {
    expect (cells[i].x - cells[i - 1].x).abs() + (cells[i].y - cells[i - 1].y).abs() == 1
  }

  half_width = cell_size / 2.0 * (ray.direction.x.abs() + ray.direction.y.abs())
  expect cells.all(
    cell => ray.direction.cross(cell.center().minus(origin)).abs() <= half_width + 1e-9
  )
}
