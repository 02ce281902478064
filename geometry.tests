import math { pi }

test "a move is measured from the way the robot faces" {
  end = Pose { x: 1.0, y: 2.0, heading: pi / 2.0 }.after(Motion {
    forward: 3.0,
    left: 1.0,
    turn: pi,
  })

  expect end.position().minus(Point { x: 0.0, y: 5.0 }).length() < 1e-9
  expect end.heading.is_near(-pi / 2.0, 1e-9)
}

test "the motion between two poses leads from one to the other" (a: [i8; 3], b: [i8; 3]) {
  start = Pose { x: F64(a[0]), y: F64(a[1]), heading: F64(a[2]) }
  end = Pose { x: F64(b[0]), y: F64(b[1]), heading: F64(b[2]) }
  reached = start.after(start.motion_to(end))
  expect reached.position().minus(end.position()).length() < 1e-9
  expect normalized(reached.heading - end.heading).abs() < 1e-9
}

test "a point is in the cell whose center is nearest" {
  expect Point { x: 0.04, y: -0.04 }.cell() == Cell { x: 0, y: 0 }
  expect Point { x: 0.06, y: -0.06 }.cell() == Cell { x: 1, y: -1 }
  expect Cell { x: -37, y: 12 }.center().cell() == Cell { x: -37, y: 12 }
}

test "a union covers both areas and no more" {
  union = Area.around(Cell { x: 0, y: 0 }, 1).union(Area.around(Cell { x: 5, y: -3 }, 0))
  expect union == Area { left: -1, bottom: -3, width: 7, height: 5 }
  expect union.has(Cell { x: 5, y: 1 }) and not union.has(Cell { x: 6, y: 1 })
}
