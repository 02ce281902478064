// Asking for a route to a position.

import ../floor { Block, room }
import ../geometry { Point, Pose }
import ../scrubmap { Mapper }
import ./helpers { closet, dock, goals_of, look, nan, narrow_aisle, settings }

test "a position or a slack that's impossible is refused, even while the robot is lost" {
  var mapper = Mapper.new(settings)
  if each(false, true) { mapper.place(Pose {}) }
  for bad in [nan, F64.infinity(), -F64.infinity()] {
    expect mapper.route_to(Point { x: bad, y: 0.0 }, 0.3) fails :not_finite
    expect mapper.route_to(Point { x: 0.0, y: bad }, 0.3) fails :not_finite
    expect mapper.route_to(dock, bad) fails :not_finite
  }

  expect mapper.route_to(Point { x: 200.1, y: 0.0 }, 0.3) fails :too_far
  expect mapper.route_to(Point { x: 0.0, y: -200.1 }, 2.1) fails :too_far
  expect mapper.route_to(dock, each(-0.1, 2.1)) fails :bad_slack
}

test "a position at the limit isn't refused, and has no route" {
  var mapper = Mapper.new(settings)
  look(edit mapper, each(List<Block>(), [room]), 4)
  expect mapper.route_to(Point { x: 200.0, y: each(0.0, -200.0) }, 2.0) == :no_route
}

test "a route can be asked for before the first scan" (position: Point, slack: F64) {
  mapper = Mapper.new(settings)
  expect mapper.route_to(dock, 0.0) == :arrived
  answer = mapper.route_to(position, slack) catch _ { return }
  expect answer is :arrived | :cramped
}

test "a route to an edge is the one that exploring takes, and waits for a worker too" {
  aisle = Block { left: -1.0, bottom: -0.5, right: 50.0, top: 1.1 }
  var mapper = Mapper.new(settings)
  look(edit mapper, [aisle], 12)
  goal = goals_of(mapper)[0]
  expect mapper.plan() is :explore([best, ..]) and mapper.route_to(goal, 0.0) == :route(best.cells)

  look(edit mapper, [aisle, Block { left: 1.0, bottom: 0.1, right: 1.3, top: 0.5 }], 1)
  expect mapper.route_to(goal, 0.3) == :wait
  look(edit mapper, [aisle], 1)
  expect mapper.route_to(goal, 0.3) is :route(_)
}

test "something that stays in the way doesn't keep the robot waiting" {
  spill = Point { x: 3.0, y: 0.0 }
  var mapper = Mapper.new(settings)
  look(edit mapper, [narrow_aisle], 12)
  look(edit mapper, [narrow_aisle, Block { left: 1.0, bottom: -0.2, right: 1.3, top: 0.2 }], 7)
  expect mapper.route_to(spill, 0.3) == :no_route
  look(edit mapper, [narrow_aisle], 20)
  expect mapper.route_to(spill, 0.3) is :route(_)
}

test "a robot that's lost, placed or just loaded gets no route, and hasn't arrived" {
  spill = Point { x: 2.0, y: 1.0 }
  var mapper = Mapper.new(settings)
  look(edit mapper, [room], 12)
  match each(0..3) {
    0 => look(edit mapper, [closet], 1)
    1 => mapper.place(Pose {})
    else => mapper = Mapper.load(settings, mapper.save())
  }

  expect mapper.route_to(dock, 0.3) == :lost and mapper.route_to(spill, 0.3) == :lost
  look(edit mapper, [room], 1)
  expect mapper.route_to(dock, 0.3) == :arrived and mapper.route_to(spill, 0.3) is :route(_)
}
