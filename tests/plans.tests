// Where the robot is sent to explore, and when it has to wait.

import ../floor { Block, Sensor, room }
import ../geometry { Motion, Pose }
import ../mapping/scan { Scan }
import ../scrubmap { Mapper, Settings }
import ./helpers { goals_of, look, narrow_aisle, no_readings, settings }

test "a room that's all in view is finished, but not before it's been seen" {
  var mapper = Mapper.new(settings)
  expect mapper.plan() == :cramped
  look(edit mapper, [room], 12)
  expect mapper.plan() == :finished([])
}

test "a worker who steps into the only way on stops the robot at once, until they leave" {
  worker = Block { left: 1.0, bottom: -0.2, right: 1.3, top: 0.2 }
  var mapper = Mapper.new(settings)
  look(edit mapper, [narrow_aisle], 12)
  expect mapper.plan() is :explore(_)
  look(edit mapper, [narrow_aisle, worker], 1)
  expect mapper.plan() == :wait
  look(edit mapper, [narrow_aisle], 1)
  expect mapper.plan() is :explore(_)
}

test "a worker who's meters off stops the robot too, whichever way it faces" {
  var mapper = Mapper.new(settings), sensor = Sensor {}
  look(edit mapper, [narrow_aisle], 12)

  move = Motion { forward: 0.5, left: -0.07, turn: each(0.0, 1.0, -2.5) }
  truth = Pose { heading: 0.12 }.after(move)
  left = each(2.2, 4.0)
  ranges =
    sensor.ranges([narrow_aisle, Block { left, bottom: -0.2, right: left + 0.3, top: 0.2 }], truth)
  _ = mapper.update(sensor.scan_of(ranges), move)
  expect mapper.plan() == :wait
}

test "a worker who has left the end of an aisle doesn't keep it closed" {
  floor = [
    Block { left: -1.0, bottom: -9.0, right: 5.72, top: 9.0 },
    Block { left: -1.0, bottom: 0.52, right: 4.8, top: 9.0 },
    Block { left: -1.0, bottom: -9.0, right: 4.8, top: -0.52 },
  ]

  var mapper = Mapper.new(Settings { ..settings, body_radius_mm: 200, particle_count: 1 })
  look(edit mapper, floor + [Block { left: 4.9, bottom: -0.4, right: 5.2, top: 0.4 }], 60)
  look(edit mapper, floor, 150)
  expect goals_of(mapper).any(goal => goal.x > 4.9)
}

test "an edge that gives no readings, like glass, drops behind another but isn't forgotten" {
  var mapper = Mapper.new(settings)
  _ = mapper.update(no_readings, Motion { forward: 3.0, left: -7.0, turn: each(0.0, 2.0) })
  look(edit mapper, [Block { left: -50.0, bottom: -0.6, right: 50.0, top: 0.6 }], 12)
  glass = goals_of(mapper)[0]

  here = mapper.update(no_readings, Motion {}).pose
  _ = mapper.update(no_readings, here.motion_to(Pose { x: glass.x, y: glass.y }))
  expect goals_of(mapper)[0] == glass

  // This shows nothing beyond the robot's own cell, but isn't blind.
  glimpse = Scan { ..no_readings, max_range: 0.01, ranges: [1.0] }
  for _ in 0..60 { _ = mapper.update(glimpse, Motion {}) }
  expect goals_of(mapper)[1..].has(glass)
}
