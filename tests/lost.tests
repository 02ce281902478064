// A robot that's carried off, and what it takes to find it again.

import ../floor { Block, Sensor, room }
import ../geometry { Motion, Pose }
import ../scrubmap { Mapper, Settings, chart_of }
import ./helpers { closet, look, nan, no_readings, settings }

test "a robot that's carried off is sent nowhere and spoils nothing, until it's put back" {
  var mapper = Mapper.new(settings)
  look(edit mapper, [room], 12)
  before = chart_of(mapper)
  look(edit mapper, [closet], 12)
  expect mapper.plan() == :lost and chart_of(mapper) == before
  look(edit mapper, [room], 1)
  expect mapper.plan() == :finished([])
}

test "a robot that's carried from a corner to a small room is lost, though two walls fit" {
  hall = Block { left: -1.2, bottom: -1.4, right: 20.0, top: 20.0 }
  var mapper = Mapper.new(settings)
  look(edit mapper, [hall], 12)
  before = chart_of(mapper)
  look(edit mapper, [Block { ..hall, right: 1.8, top: 1.6 }], 12)
  expect mapper.plan() == :lost and chart_of(mapper) == before
}

test "a robot that's carried to open floor is lost, and doesn't wipe out the room" {
  var mapper = Mapper.new(settings)
  look(edit mapper, [room], 12)
  before = chart_of(mapper)
  look(edit mapper, [], 25)
  expect mapper.plan() is :lost
  expect chart_of(mapper) == before
}

test "a robot that's carried to a larger room is lost, whichever of its walls are out of range" {
  larger = Block {
    left: room.left - each(1.5, 20.0),
    bottom: room.bottom - each(1.5, 20.0),
    right: room.right + each(1.5, 20.0),
    top: room.top + each(1.5, 20.0),
  }

  var mapper = Mapper.new(settings)
  look(edit mapper, [room], 4)
  look(edit mapper, [larger], 2)
  expect mapper.plan() is :lost
}

test "a scan with no readings doesn't find a robot that's lost" {
  var mapper = Mapper.new(settings)
  look(edit mapper, [room], 12)
  look(edit mapper, [closet], 1)
  expect mapper.update(no_readings, Motion {}).is_lost
  expect mapper.plan() is :lost
}

test "a robot that's lost isn't found by a glimpse, whatever hides the rest" {
  var mapper = Mapper.new(Settings { ..settings, particle_count: 1 }), sensor = Sensor {}
  look(edit mapper, [room], 4)
  look(edit mapper, [closet], 1)

  // A beam can get no reading, meet nothing, or hit a hand that's over the sensor.
  hidden = each(nan, F64.infinity(), 0.03)
  (first, count) = (each(0, 45, 80, 120), each(0, 10, 30, 50))
  var ranges = sensor.ranges([closet], Pose {})
  for index, edit range in ranges {
    if not first <= index < first + count { range = hidden }
  }

  expect mapper.update(sensor.scan_of(ranges), Motion {}).is_lost
}

test "a robot that's put back is found, though a few of its beams get no reading" {
  var mapper = Mapper.new(settings), sensor = Sensor {}
  look(edit mapper, [room], 4)
  look(edit mapper, [closet], 1)

  var ranges = sensor.ranges([room], Pose { heading: 0.05 })
  first = each(0, 45, 80, 120)
  for index in first..first + 30 { ranges[index] = nan }
  expect not mapper.update(sensor.scan_of(ranges), Motion {}).is_lost
}
