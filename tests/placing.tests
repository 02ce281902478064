// A robot that's told where it has been put.

import math { tau }
import ../floor { Block, Sensor, room }
import ../geometry { Motion, Pose }
import ../mapping/scan { Scan }
import ../scrubmap { Mapper, Settings, cell_at }
import ./helpers { closet, dock, look, nan, no_readings, settings }

test "a place that's impossible is refused, and changes nothing" {
  var mapper = Mapper.new(settings)
  look(edit mapper, [room], 12)
  bad = each(nan, F64.infinity())
  expect mapper.place(
    each(Pose { x: bad }, Pose { y: bad }, Pose { heading: bad })
  ) fails :not_finite
  expect mapper.place(each(Pose { x: 201.0 }, Pose { y: -200.1 })) fails :too_far
  expect mapper.plan() == :finished([])
}

test "no place makes it panic" (place: Pose, ranges: List<F64>) {
  var mapper = Mapper.new(settings)
  look(edit mapper, [room], 1)
  mapper.place(place) catch _ { return }
  estimate = mapper.update(Scan { ..no_readings, ranges }, Motion {})
  expect cell_at(estimate.pose.position()) is not none and estimate.pose.heading.abs() < 3.15
}

test "a robot that's placed is lost until a scan bears the map out, and moves from that place" {
  var mapper = Mapper.new(settings), sensor = Sensor {}
  look(edit mapper, [room], 12)
  if each(false, true) { look(edit mapper, [closet], 1) }
  before = mapper.save()

  mapper.place(Pose { x: 1.2, y: 0.2, heading: 2.0 + 3.0 * tau })
  expect mapper.plan() == :lost
  expect mapper.update(no_readings, Motion {}).is_lost
  for floor in [List<Block>(), [closet]] {
    elsewhere = sensor.ranges(floor, Pose {})
    expect mapper.update(sensor.scan_of(elsewhere), Motion {}).is_lost
  }

  expect mapper.plan() == :lost and mapper.save() == before

  move = Motion { forward: 1.0, turn: 1.0 }
  truth = Pose { x: 1.0, heading: 1.8 }.after(move)
  ranges = sensor.ranges([room], truth)
  estimate = mapper.update(sensor.scan_of(ranges), move)
  error = truth.motion_to(estimate.pose)
  expect not estimate.is_lost and error.distance() < 0.05 and error.turn.abs() < 0.02
  expect mapper.plan() == :finished([])
}

test "however soon after finding its pose a robot is carried off, it's lost until it's put back" {
  var mapper = Mapper.new(Settings { ..settings, particle_count: 1 })
  look(edit mapper, [room], 4)
  if each(false, true) {
    mapper.place(Pose {})
  } else {
    mapper = Mapper.load(settings, mapper.save())
  }

  look(edit mapper, [room], each(1..=3))
  for _ in 0..each(0, 4) { _ = mapper.update(no_readings, Motion {}) }

  // The last of these has the room's own corner.
  hall = Block { left: -3.5, bottom: -3.0, right: 4.5, top: 4.0 }
  elsewhere: List<Block> = each([], [closet], [hall], [Block { ..room, right: 1.0, top: 1.0 }])
  before = mapper.save()
  look(edit mapper, elsewhere, 2)
  expect mapper.route_to(dock, 0.3) == :lost and mapper.save() == before
  look(edit mapper, [room], 1)
  expect mapper.route_to(dock, 0.3) == :arrived
}
