// What the planner's claims mean. None of this is built, and it calls none of the planner's code.

import ../geometry { Cell }
import ./chart { Chart }

// Returns the millimeters between the nearest sides of two columns, or two rows, that are `offset`
// apart.
pub spec fn millimeters_between(offset: Int) -> Int {
  if offset > 0 { (offset - 1) * 100 } else if offset < 0 { (-offset - 1) * 100 } else { 0 }
}

// A body whose center is somewhere in one cell can overlap the cell at (dx, dy) from it.
pub spec fn can_overlap(radius: Int, dx: Int, dy: Int) -> Bool {
  across = millimeters_between(dx)
  up = millimeters_between(dy)
  across * across + up * up < radius * radius
}

// The body is on known open floor, wherever in `center` its center is.
pub spec fn fits(chart: Chart, radius: Int, center: Cell) -> Bool {
  every cell: Cell {
    if can_overlap(radius, cell.x - center.x, cell.y - center.y) { chart.ground(cell) == :open }
  }
}

// The body would fit if all the unknown floor turned out to be open.
pub spec fn might_fit(chart: Chart, radius: Int, center: Cell) -> Bool {
  every cell: Cell {
    if can_overlap(radius, cell.x - center.x, cell.y - center.y) { chart.ground(cell) != :blocked }
  }
}

// The harm that `fits` has to rule out, in millimeters: that some point of the body is on a cell
// that isn't open. A cell reaches 50 mm to each side of its center.
pub proof fn no_part_of_the_body_leaves_open_floor(
  chart: Chart,
  radius: Int,
  center: Cell,
  robot: (Int, Int),
  under: Cell,
  point: (Int, Int),
) {
  require fits(chart, radius, center)
  require -50 <= robot.0 - center.x * 100 <= 50, -50 <= robot.1 - center.y * 100 <= 50
  require -50 <= point.0 - under.x * 100 <= 50, -50 <= point.1 - under.y * 100 <= 50
  require (point.0 - robot.0) * (point.0 - robot.0) + (point.1 - robot.1) * (point.1 - robot.1)
    < radius * radius
  claim chart.ground(under) == :open

  at_least_the_gap(under.x - center.x, point.0 - robot.0)
  at_least_the_gap(under.y - center.y, point.1 - robot.1)
}

proof fn at_least_the_gap(offset: Int, millimeters: Int) {
  require -100 <= millimeters - offset * 100 <= 100
  claim millimeters_between(offset) * millimeters_between(offset) <= millimeters * millimeters
}
