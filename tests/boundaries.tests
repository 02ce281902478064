// The answers on each side of a limit, for a robot that stands in a room with an exact sensor.

import ../floor { Block, Sensor }
import ../geometry { Motion, Point, Pose }
import ../scrubmap { Estimate, Mapper, Settings }

const room = Block { left: -2.0, bottom: -1.5, right: 4.0, top: 2.5 }
const box = Block { left: 1.0, bottom: -0.5, right: 1.3, top: 0.5 }
const front_of_box = Point { x: 1.0, y: 0.0 }

// Gives a scan of 360 exact beams, in which only those from `first` to `last` have a reading.
fn Mapper.scan(edit self, floor: [Block], first: Int = 0, last: Int = 359) -> Estimate {
  var sensor = Sensor { beam_count: 360, max_range: 8.0, noise: 0.0 }
  var ranges = sensor.ranges(floor, Pose {})
  for index, edit range in ranges {
    if not first <= index <= last { range = F64.nan() }
  }

  @update(sensor.scan_of(ranges), Motion {})
}

fn mapper_of_room() -> Mapper {
  var mapper = Mapper.new(Settings { body_radius_mm: 300, particle_count: 30, seed: 1 })
  for _ in 0..12 { _ = mapper.scan([room]) }
  mapper
}

test "1.7 m of one wall doesn't bear a placing out, and a whole scan does" {
  var mapper = mapper_of_room()
  before = mapper.save()
  mapper.place(Pose {})
  for _ in 0..5 {
    expect mapper.scan([room], 60, 120).is_lost and mapper.save() == before
  }

  expect not mapper.scan([room]).is_lost and mapper.plan() == :finished([])
}

test "routes avoid what a blind scan hits, but not even the first of a row is drawn" {
  var mapper = mapper_of_room()
  before = mapper.save()
  expect mapper.route_to(front_of_box, 0.0) is :route(_)
  for count in 1..=10 {
    _ = mapper.scan([room, box], 163, 197)
    expect mapper.route_to(front_of_box, 0.0) == if count <= 2 { :wait } else { :lost }
    expect mapper.save() == before
  }

  _ = mapper.scan([room])
  expect mapper.route_to(front_of_box, 0.0) is :route(_)
}

test "a scan with readings on just a tenth of its beams isn't blind, and is drawn" {
  var mapper = mapper_of_room()
  expect mapper.route_to(front_of_box, 0.0) is :route(_)
  for count in 1..=10 {
    expect not mapper.scan([room, box], 163, 198).is_lost
    expect mapper.route_to(front_of_box, 0.0) == if count <= 6 { :wait } else { :no_route }
  }
}

test "a number that isn't finite is reported before one that's too far, and the limit is allowed" {
  var mapper = mapper_of_room()
  expect mapper.route_to(Point { x: 200.1, y: 0.0 }, F64.nan()) fails :not_finite
  expect mapper.place(Pose { x: 201.0, heading: F64.nan() }) fails :not_finite
  expect mapper.plan() == :finished([])
  mapper.place(Pose { x: 200.0, y: -200.0 })
  expect mapper.plan() == :lost
}
