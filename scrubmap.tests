import crc
import ./floor { Block, Sensor, room }

const settings = Settings { body_radius_mm: 300, particle_count: 3, seed: 1 }
const nan = F64.nan()
const no_readings = Scan { first_angle: 0.0, angle_step: 0.1, max_range: 6.0, ranges: [] }

// These show the tests in tests/ what the firmware can't see.
pub fn chart_of(mapper: Mapper) -> Chart { mapper.chart() }
pub fn ended_looks_of(mapper: Mapper) -> List<Cell> { mapper.looks.done }

test "settings that are out of range are refused" {
  expect Mapper.new(Settings { ..settings, body_radius_mm: each(0, 2001) }) fails :body_radius
  expect Mapper.new(Settings {
    ..settings,
    particle_count: each(-1, 0, 1001),
  }) fails :particle_count
}

test "a new map knows nothing" (cell: Cell) {
  mapper = Mapper.new(settings)
  expect mapper.ground(cell) == :unknown and mapper.blocked_chance(cell) == 0.5
}

// Scans the floor while turning on the spot.
fn Mapper.look(edit self, floor: [Block], times: Int) {
  var sensor = Sensor {}
  for _ in 0..times {
    ranges = sensor.ranges(floor, Pose { heading: @filter.leader().pose.heading + 0.01 })
    _ = @update(sensor.scan_of(ranges), Motion { turn: 0.01 }) catch _ {
      panic("the scan is valid")
    }
  }
}

test "a wall is likely blocked, and the floor isn't" {
  var mapper = Mapper.new(settings)
  mapper.look([room], 12)
  expect mapper.blocked_chance(Cell { x: 30, y: 0 }) > 0.95
  expect mapper.blocked_chance(Cell { x: 15, y: 0 }) < 0.05
}

test "impossible input is refused, with the reason" {
  var mapper = Mapper.new(settings)
  expect mapper.update(Scan { ..no_readings, max_range: nan }, Motion {}) fails :bad_scan
  expect mapper.update(no_readings, Motion { turn: each(nan, F64.infinity()) }) fails :bad_motion
  expect mapper.update(no_readings, Motion { left: each(-200.1, 1e308) }) fails :too_far
}

test "no numbers make it panic" (ranges: List<F64>, angles: (F64, F64), moves: List<Motion>) {
  var mapper = Mapper.new(settings)
  scan = Scan { first_angle: angles.0, angle_step: angles.1, max_range: 6.0, ranges }
  for motion in moves {
    _ = mapper.update(scan, motion) catch _ {}
    estimate = mapper.update(Scan { ..no_readings, ranges }, motion) catch _ { continue }
    expect cell_at(estimate.pose.position()) is not none and estimate.pose.heading.abs() < 3.15
  }
}

test "a room that's all in view is finished, but not before it's been seen" {
  var mapper = Mapper.new(settings)
  expect mapper.plan() == :cramped
  mapper.look([room], 12)
  expect mapper.plan() == :finished([])
}

test "a worker who steps into the only way on stops the robot at once, until they leave" {
  aisle = Block { left: -1.0, bottom: -0.6, right: 50.0, top: 0.6 }
  worker = Block { left: 1.0, bottom: -0.2, right: 1.3, top: 0.2 }
  var mapper = Mapper.new(settings)
  mapper.look([aisle], 12)
  expect mapper.plan() is :explore(_)
  mapper.look([aisle, worker], 1)
  expect mapper.plan() == :wait
  mapper.look([aisle], 1)
  expect mapper.plan() is :explore(_)
}

test "a worker who's meters off stops the robot too, whichever way it faces" {
  aisle = Block { left: -1.0, bottom: -0.6, right: 50.0, top: 0.6 }
  var mapper = Mapper.new(settings), sensor = Sensor {}
  mapper.look([aisle], 12)

  move = Motion { forward: 0.5, left: -0.07, turn: each(0.0, 1.0, -2.5) }
  truth = Pose { heading: 0.12 }.after(move)
  left = each(2.2, 4.0)
  ranges = sensor.ranges([aisle, Block { left, bottom: -0.2, right: left + 0.3, top: 0.2 }], truth)
  _ = mapper.update(sensor.scan_of(ranges), move)
  expect mapper.plan() == :wait
}

test "a worker who has left the end of an aisle doesn't keep it closed" {
  floor = [
    Block { left: -1.0, bottom: -9.0, right: 5.72, top: 9.0 },
    Block { left: -1.0, bottom: 0.52, right: 4.8, top: 9.0 },
    Block { left: -1.0, bottom: -9.0, right: 4.8, top: -0.52 },
  ]

  var mapper = Mapper.new(Settings { ..settings, body_radius_mm: 200, particle_count: 1 })
  mapper.look(floor + [Block { left: 4.9, bottom: -0.4, right: 5.2, top: 0.4 }], 60)
  mapper.look(floor, 150)
  expect mapper.goals().any(goal => goal.x > 4.9)
}

// Returns where each route ends, with the best first.
fn Mapper.goals(self) -> List<Point> {
  :explore(routes) = @plan() else return []
  routes.map(route => route.cells[route.cells.size - 1].center())
}

test "an edge that gives no readings, like glass, drops behind another but isn't forgotten" {
  var mapper = Mapper.new(settings)
  _ = mapper.update(no_readings, Motion { forward: 3.0, left: -7.0, turn: each(0.0, 2.0) })
  mapper.look([Block { left: -50.0, bottom: -0.6, right: 50.0, top: 0.6 }], 12)
  glass = mapper.goals()[0]

  here = mapper.update(no_readings, Motion {}).pose
  _ = mapper.update(no_readings, here.motion_to(Pose { x: glass.x, y: glass.y }))
  expect mapper.goals()[0] == glass

  // This shows nothing beyond the robot's own cell, but isn't blind.
  glimpse = Scan { ..no_readings, max_range: 0.01, ranges: [1.0] }
  for _ in 0..60 { _ = mapper.update(glimpse, Motion {}) }
  expect mapper.goals()[1..].has(glass)
}

const closet = Block { left: -0.9, bottom: -0.8, right: 1.7, top: 1.2 }

test "a robot that's carried off is sent nowhere and spoils nothing, until it's put back" {
  var mapper = Mapper.new(settings)
  mapper.look([room], 12)
  before = mapper.chart()
  mapper.look([closet], 12)
  expect mapper.plan() == :lost and mapper.chart() == before
  mapper.look([room], 1)
  expect mapper.plan() == :finished([])
}

test "a robot that's carried from a corner to a small room is lost, though two walls fit" {
  hall = Block { left: -1.2, bottom: -1.4, right: 20.0, top: 20.0 }
  var mapper = Mapper.new(settings)
  mapper.look([hall], 12)
  before = mapper.chart()
  mapper.look([Block { ..hall, right: 1.8, top: 1.6 }], 12)
  expect mapper.plan() == :lost and mapper.chart() == before
}

test "a robot that's carried to open floor is lost, and doesn't wipe out the room" {
  var mapper = Mapper.new(settings)
  mapper.look([room], 12)
  before = mapper.chart()
  mapper.look([], 25)
  expect mapper.plan() is :lost
  expect mapper.chart() == before
}

test "a robot that's carried to a larger room is lost, whichever of its walls are out of range" {
  larger = Block {
    left: room.left - each(1.5, 20.0),
    bottom: room.bottom - each(1.5, 20.0),
    right: room.right + each(1.5, 20.0),
    top: room.top + each(1.5, 20.0),
  }

  var mapper = Mapper.new(settings)
  mapper.look([room], 4)
  mapper.look([larger], 2)
  expect mapper.plan() is :lost
}

test "a scan with no readings doesn't find a robot that's lost" {
  var mapper = Mapper.new(settings)
  mapper.look([room], 12)
  mapper.look([closet], 1)
  expect mapper.update(no_readings, Motion {}).is_lost
  expect mapper.plan() is :lost
}

test "a robot that's lost isn't found by a glimpse, whatever hides the rest" {
  var mapper = Mapper.new(Settings { ..settings, particle_count: 1 }), sensor = Sensor {}
  mapper.look([room], 4)
  mapper.look([closet], 1)

  // A beam can get no reading, meet nothing, or hit a hand that's over the sensor.
  hidden = each(nan, F64.infinity(), 0.03)
  (first, count) = (each(0, 45, 80, 120), each(0, 10, 30, 50))
  var ranges = sensor.ranges([closet], Pose {})
  for index, edit range in ranges {
    if not first <= index < first + count { range = hidden }
  }

  expect mapper.update(sensor.scan_of(ranges), Motion {}).is_lost
}

test "a robot that's put back is found, though a few of its beams get no reading" {
  var mapper = Mapper.new(settings), sensor = Sensor {}
  mapper.look([room], 4)
  mapper.look([closet], 1)

  var ranges = sensor.ranges([room], Pose { heading: 0.05 })
  first = each(0, 45, 80, 120)
  for index in first..first + 30 { ranges[index] = nan }
  expect not mapper.update(sensor.scan_of(ranges), Motion {}).is_lost
}

// The test sensor has 180 beams, so a scan with up to this many readings is blind.
type Few = Int where 0 <= it <= 17

type Sweep = whole | a_tenth | under_a_tenth(Few) | no_beams | refused
type Sweeps = List<Sweep> where it.size <= 32

test "the robot is lost from its third blind scan in a row, until readings return" (
  sweeps: Sweeps,
  is_mapped: Bool,
  is_open_floor: Bool,
  is_scattered: Bool,
) {
  set_time_limit(120s)
  floor: List<Block> = if is_open_floor { [] } else { [room] }
  var mapper = Mapper.new(Settings { ..settings, particle_count: 1 }), sensor = Sensor {}
  if is_mapped { mapper.look(floor, 4) }

  truth = mapper.filter.leader().pose
  var blind_count = 0
  for sweep in sweeps {
    reading_count = match sweep {
      :whole | :refused => 180
      :a_tenth => 18
      :under_a_tenth(few) => few
      :no_beams => 0
    }

    var ranges = sensor.ranges(floor, truth)
    for index, edit range in ranges {
      if (if is_scattered { index * 71 % 180 } else { index }) >= reading_count { range = nan }
    }

    if sweep == :no_beams { ranges.clear() }
    if sweep == :refused {
      expect mapper.update(sensor.scan_of(ranges), Motion { turn: nan }) fails :bad_motion
      expect mapper.update(no_readings, Motion { forward: 300.0 }) fails :too_far
    } else {
      blind_count = if reading_count < 18 { blind_count + 1 } else { 0 }
      expect mapper.update(sensor.scan_of(ranges), Motion {}).is_lost == (blind_count >= 3)
    }

    expect (mapper.route_to(dock, 0.3) == :lost) == (blind_count >= 3)
  }
}

test "a robot that's carried off while it's blind stays lost when readings return" {
  var mapper = Mapper.new(settings)
  mapper.look([room], 12)
  before = mapper.chart()
  for _ in 0..each(1, 5) { _ = mapper.update(no_readings, Motion {}) }
  mapper.look([closet], 1)
  expect mapper.plan() == :lost and mapper.chart() == before
  mapper.look([room], 1)
  expect mapper.plan() == :finished([])
}

test "a place that's impossible is refused, and changes nothing" {
  var mapper = Mapper.new(settings)
  mapper.look([room], 12)
  bad = each(nan, F64.infinity())
  expect mapper.place(
    each(Pose { x: bad }, Pose { y: bad }, Pose { heading: bad })
  ) fails :not_finite
  expect mapper.place(each(Pose { x: 201.0 }, Pose { y: -200.1 })) fails :too_far
  expect mapper.plan() == :finished([])
}

test "no place makes it panic" (place: Pose, ranges: List<F64>) {
  var mapper = Mapper.new(settings)
  mapper.look([room], 1)
  mapper.place(place) catch _ { return }
  estimate = mapper.update(Scan { ..no_readings, ranges }, Motion {})
  expect cell_at(estimate.pose.position()) is not none and estimate.pose.heading.abs() < 3.15
}

test "a robot that's placed is lost until a scan bears the map out, and moves from that place" {
  var mapper = Mapper.new(settings), sensor = Sensor {}
  mapper.look([room], 12)
  if each(false, true) { mapper.look([closet], 1) }
  before = mapper.save()

  mapper.place(Pose { x: 1.2, y: 0.2, heading: 2.0 + 3.0 * tau })
  expect mapper.plan() == :lost
  expect mapper.update(no_readings, Motion {}).is_lost
  for floor in [List<Block>(), [closet]] {
    elsewhere = sensor.ranges(floor, Pose {})
    expect mapper.update(sensor.scan_of(elsewhere), Motion {}).is_lost
  }

  expect mapper.plan() == :lost and mapper.save() == before

  move = Motion { forward: 1.0, turn: 1.0 }
  truth = Pose { x: 1.0, heading: 1.8 }.after(move)
  ranges = sensor.ranges([room], truth)
  estimate = mapper.update(sensor.scan_of(ranges), move)
  error = truth.motion_to(estimate.pose)
  expect not estimate.is_lost and error.distance() < 0.05 and error.turn.abs() < 0.02
  expect mapper.plan() == :finished([])
}

test "however soon after finding its pose a robot is carried off, it's lost until it's put back" {
  var mapper = Mapper.new(Settings { ..settings, particle_count: 1 })
  mapper.look([room], 4)
  if each(false, true) {
    mapper.place(Pose {})
  } else {
    mapper = Mapper.load(settings, mapper.save())
  }

  mapper.look([room], each(1..=3))
  for _ in 0..each(0, 4) { _ = mapper.update(no_readings, Motion {}) }

  // The last of these has the room's own corner.
  hall = Block { left: -3.5, bottom: -3.0, right: 4.5, top: 4.0 }
  elsewhere: List<Block> = each([], [closet], [hall], [Block { ..room, right: 1.0, top: 1.0 }])
  before = mapper.save()
  mapper.look(elsewhere, 2)
  expect mapper.route_to(dock, 0.3) == :lost and mapper.save() == before
  mapper.look([room], 1)
  expect mapper.route_to(dock, 0.3) == :arrived
}

test "a map is saved at any time, and loads as it was with other settings" {
  var mapper = Mapper.new(settings)
  mapper.look([room], each(0, 1, 12))
  if each(false, true) { mapper.look([closet], 1) }

  stored = mapper.save()
  loaded = Mapper.load(Settings { body_radius_mm: 450, particle_count: 5, seed: 9 }, stored)
  expect loaded.filter.leader().grid == mapper.filter.leader().grid and loaded.save() == stored
  expect loaded.plan() == :lost
}

test "a load says whether it's the bytes or the settings that are wrong" {
  stored = Mapper.new(settings).save()
  expect Mapper.load(settings, stored[1..]) fails :damaged
  expect Mapper.load(Settings { ..settings, body_radius_mm: 0 }, stored) fails :bad_settings(
    :body_radius
  )

  // The format's number follows the signature.
  var later = copy stored[..stored.size - 4]
  later[8] += 1
  later.put_le32(crc.crc32(0, later))
  expect Mapper.load(settings, later) fails :later_format
}

test "bad settings are reported before bad bytes" {
  expect Mapper.load(Settings { ..settings, body_radius_mm: 0 }, []) fails :bad_settings(
    :body_radius
  )
  expect Mapper.load(Settings { ..settings, particle_count: 0 }, []) fails :bad_settings(
    :particle_count
  )
  expect Mapper.load(Settings { ..settings, particle_count: 30 }, []) fails :damaged
}

test "a map that's been changed, and given a new checksum, is refused or can be used" (
  changes: List<(u16, u8)>,
) {
  set_time_limit(120s)
  var mapper = Mapper.new(Settings { ..settings, particle_count: 1 })
  mapper.look([closet], 3)
  var stored = mapper.save()
  stored.truncate(stored.size - 4)
  for (at, byte) in changes.first_items(3) { stored[Int(at) % stored.size] = byte }
  stored.put_le32(crc.crc32(0, stored))

  var loaded = Mapper.load(settings, stored) catch _ { return }
  loaded.look([closet], 2)
  _ = loaded.plan()
  _ = loaded.route_to(Point { x: 1.0, y: 0.5 }, 0.3)
}

test "no numbers make it panic on a later night" (ranges: List<F64>, moves: List<Motion>) {
  set_time_limit(120s)
  var mapper = Mapper.new(Settings { ..settings, particle_count: 1 })
  mapper.look([closet], 3)
  var loaded = Mapper.load(settings, mapper.save())
  loaded.look([closet], 1)
  expect loaded.plan() != :lost
  for motion in [Motion {}] + moves {
    _ = loaded.update(Scan { ..no_readings, ranges }, motion) catch _ {}
  }

  expect Mapper.load(settings, loaded.save()).save() == loaded.save()
}

test "a new night begins at the first one's start, with its floor and without its visits" {
  var mapper = Mapper.new(settings)
  mapper.look([room], 12)
  _ = mapper.update(no_readings, Motion { forward: 2.0, turn: 1.0 })

  var loaded = Mapper.load(settings, mapper.save())
  expect loaded.visits.count_at(Cell { x: 0, y: 0 }) == 0
  loaded.look([room], 1)
  expect loaded.plan() == :finished([]) and loaded.cell() == Cell { x: 0, y: 0 }
}

const dock = Point { x: 0.0, y: 0.0 }

test "a position or a slack that's impossible is refused, even while the robot is lost" {
  var mapper = Mapper.new(settings)
  if each(false, true) { mapper.place(Pose {}) }
  for bad in [nan, F64.infinity(), -F64.infinity()] {
    expect mapper.route_to(Point { x: bad, y: 0.0 }, 0.3) fails :not_finite
    expect mapper.route_to(Point { x: 0.0, y: bad }, 0.3) fails :not_finite
    expect mapper.route_to(dock, bad) fails :not_finite
  }

  expect mapper.route_to(Point { x: 200.1, y: 0.0 }, 0.3) fails :too_far
  expect mapper.route_to(Point { x: 0.0, y: -200.1 }, 2.1) fails :too_far
  expect mapper.route_to(dock, each(-0.1, 2.1)) fails :bad_slack
}

test "a position at the limit isn't refused, and has no route" {
  var mapper = Mapper.new(settings)
  mapper.look(each(List<Block>(), [room]), 4)
  expect mapper.route_to(Point { x: 200.0, y: each(0.0, -200.0) }, 2.0) == :no_route
}

test "a route can be asked for before the first scan" (position: Point, slack: F64) {
  mapper = Mapper.new(settings)
  expect mapper.route_to(dock, 0.0) == :arrived
  answer = mapper.route_to(position, slack) catch _ { return }
  expect answer is :arrived | :cramped
}

test "a route to an edge is the one that exploring takes, and waits for a worker too" {
  aisle = Block { left: -1.0, bottom: -0.5, right: 50.0, top: 1.1 }
  var mapper = Mapper.new(settings)
  mapper.look([aisle], 12)
  goal = mapper.goals()[0]
  expect mapper.plan() is :explore([best, ..]) and mapper.route_to(goal, 0.0) == :route(best.cells)

  mapper.look([aisle, Block { left: 1.0, bottom: 0.1, right: 1.3, top: 0.5 }], 1)
  expect mapper.route_to(goal, 0.3) == :wait
  mapper.look([aisle], 1)
  expect mapper.route_to(goal, 0.3) is :route(_)
}

test "something that stays in the way doesn't keep the robot waiting" {
  aisle = Block { left: -1.0, bottom: -0.6, right: 50.0, top: 0.6 }
  spill = Point { x: 3.0, y: 0.0 }
  var mapper = Mapper.new(settings)
  mapper.look([aisle], 12)
  mapper.look([aisle, Block { left: 1.0, bottom: -0.2, right: 1.3, top: 0.2 }], 7)
  expect mapper.route_to(spill, 0.3) == :no_route
  mapper.look([aisle], 20)
  expect mapper.route_to(spill, 0.3) is :route(_)
}

test "a robot that's lost, placed or just loaded gets no route, and hasn't arrived" {
  spill = Point { x: 2.0, y: 1.0 }
  var mapper = Mapper.new(settings)
  mapper.look([room], 12)
  match each(0..3) {
    0 => mapper.look([closet], 1)
    1 => mapper.place(Pose {})
    else => mapper = Mapper.load(settings, mapper.save())
  }

  expect mapper.route_to(dock, 0.3) == :lost and mapper.route_to(spill, 0.3) == :lost
  mapper.look([room], 1)
  expect mapper.route_to(dock, 0.3) == :arrived and mapper.route_to(spill, 0.3) is :route(_)
}
