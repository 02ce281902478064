// What the planner's claims mean. None of this is built, and it calls none of the planner's code.

import ../geometry { Cell, Point }
import ./chart { Chart }

// Returns the millimeters between the nearest sides of two columns, or two rows, that are `offset`
// apart.
pub spec fn millimeters_between(offset: Int) -> Int {
  if offset > 0 { (offset - 1) * 100 } else if offset < 0 { (-offset - 1) * 100 } else { 0 }
}

// A body whose center is somewhere in one cell can overlap the cell at (dx, dy) from it.
pub spec fn can_overlap(radius: Int, dx: Int, dy: Int) -> Bool {
  across = millimeters_between(dx)
  up = millimeters_between(dy)
  across * across + up * up < radius * radius
}

// The body is on known open floor, wherever in `center` its center is, and that isn't barred.
pub spec fn fits(chart: Chart, radius: Int, center: Cell) -> Bool {
  not chart.barred.has(center) and every cell: Cell {
    if can_overlap(radius, cell.x - center.x, cell.y - center.y) { chart.ground(cell) == :open }
  }
}

// The body would fit if all the unknown floor turned out to be open.
pub spec fn might_fit(chart: Chart, radius: Int, center: Cell) -> Bool {
  not chart.barred.has(center) and every cell: Cell {
    if can_overlap(radius, cell.x - center.x, cell.y - center.y) { chart.ground(cell) != :blocked }
  }
}

// The harm that `fits` has to rule out, in millimeters: that some point of the body is on a cell
// that isn't open. A cell reaches 50 mm to each side of its center.
pub proof fn no_part_of_the_body_leaves_open_floor(
  chart: Chart,
  radius: Int,
  center: Cell,
  robot: (Int, Int),
  under: Cell,
  point: (Int, Int),
) {
  require fits(chart, radius, center)
  require -50 <= robot.0 - center.x * 100 <= 50, -50 <= robot.1 - center.y * 100 <= 50
  require -50 <= point.0 - under.x * 100 <= 50, -50 <= point.1 - under.y * 100 <= 50
  require (point.0 - robot.0) * (point.0 - robot.0) + (point.1 - robot.1) * (point.1 - robot.1)
    < radius * radius
  claim chart.ground(under) == :open

  at_least_the_gap(under.x - center.x, point.0 - robot.0)
  at_least_the_gap(under.y - center.y, point.1 - robot.1)
}

proof fn at_least_the_gap(offset: Int, millimeters: Int) {
  require -100 <= millimeters - offset * 100 <= 100
  claim millimeters_between(offset) * millimeters_between(offset) <= millimeters * millimeters
}

pub spec fn touches(a: Cell, b: Cell) -> Bool { -1 <= a.x - b.x <= 1 and -1 <= a.y - b.y <= 1 }

// The cells lead from `start`, with no jumps.
pub spec fn is_walk(cells: [Cell], start: Cell) -> Bool {
  cells.size > 0
    and cells[0] == start
    and every i in 1..cells.size { touches(cells[i - 1], cells[i]) }
}

// Only unknown floor stops the robot from taking some step from here.
pub spec fn is_at_edge(chart: Chart, radius: Int, cell: Cell) -> Bool {
  any next: Cell {
    touches(cell, next) and might_fit(chart, radius, next) and not fits(chart, radius, next)
  }
}

// A route that the robot may be sent on: from where it is, on open floor all the way, and clear of
// each cell in `in_view`.
pub spec fn is_safe_route(
  cells: [Cell],
  chart: Chart,
  in_view: [Cell],
  radius: Int,
  start: Cell,
) -> Bool {
  is_walk(cells, start) and every cell in cells {
    fits(chart, radius, cell) and is_clear_of(in_view, radius, cell)
  }
}

// A route for exploring also ends at an edge, unless there's none left.
pub spec fn is_good_route(
  cells: [Cell],
  chart: Chart,
  in_view: [Cell],
  radius: Int,
  start: Cell,
) -> Bool {
  is_safe_route(cells, chart, in_view, radius, start)
    and (is_at_edge(chart, radius, cells[cells.size - 1])
      or is_fully_explored(chart, radius, start))
}

pub spec fn is_clear_of(cells: [Cell], radius: Int, center: Cell) -> Bool {
  every cell in cells {
    not can_overlap(radius, cell.x - center.x, cell.y - center.y)
  }
}

pub spec fn is_within_2_m(a: Cell, b: Cell) -> Bool {
  (a.x - b.x) * (a.x - b.x) + (a.y - b.y) * (a.y - b.y) <= 20 * 20
}

// Whatever the unknown floor is like, there's no way to drive the robot onto any of it.
pub spec fn is_fully_explored(chart: Chart, radius: Int, start: Cell) -> Bool {
  every walk: Walk {
    if is_walk(walk.cells, start) and every cell in walk.cells { might_fit(chart, radius, cell) } {
      every cell in walk.cells { fits(chart, radius, cell) }
    }
  }
}

// The robot can be driven from `start` to `end`, on known open floor all the way.
pub spec fn can_reach(chart: Chart, radius: Int, start: Cell, end: Cell) -> Bool {
  claim if result { fits(chart, radius, start) and fits(chart, radius, end) }

  any walk: Walk {
    is_walk(walk.cells, start)
      and walk.cells[walk.cells.size - 1] == end
      and every cell in walk.cells { fits(chart, radius, cell) }
  }
}

// The cell holds the position, or its center is within the slack of it, give or take a nanometer.
pub spec fn is_near_enough(position: Point, slack: F64, cell: Cell) -> Bool {
  dx = F64(cell.x) * 0.1 - position.x
  dy = F64(cell.y) * 0.1 - position.y
  cell == position.cell() or (dx * dx + dy * dy).sqrt() <= slack + 1e-9
}

pub spec fn can_get_near(
  chart: Chart,
  radius: Int,
  start: Cell,
  position: Point,
  slack: F64,
) -> Bool {
  any end: Cell {
    is_near_enough(position, slack, end) and can_reach(chart, radius, start, end)
  }
}

// The cells' centers are further apart than the body's radius and half a meter.
pub spec fn is_out_of_range(radius: Int, a: Cell, b: Cell) -> Bool {
  ((a.x - b.x) * (a.x - b.x) + (a.y - b.y) * (a.y - b.y)) * 10_000 > (radius + 500) * (radius + 500)
}

// The cell is open, and however the robot is driven, it stays out of range.
pub spec fn is_cut_off(chart: Chart, radius: Int, start: Cell, cell: Cell) -> Bool {
  chart.ground(cell) == :open and every walk: Walk {
    if is_walk(walk.cells, start) and every passed in walk.cells { fits(chart, radius, passed) } {
      every passed in walk.cells { is_out_of_range(radius, cell, passed) }
    }
  }
}

// Unlike a list in the code, this can be of any length.
pub spec data Walk { cells: List<Cell> }

pub proof fn reaches_end_of(chart: Chart, radius: Int, start: Cell, walk: Walk) {
  require is_walk(walk.cells, start), every cell in walk.cells { fits(chart, radius, cell) }
  claim can_reach(chart, radius, start, walk.cells[walk.cells.size - 1])
}

pub proof fn reaches_next(chart: Chart, radius: Int, start: Cell, cell: Cell, next: Cell) {
  require can_reach(chart, radius, start, cell), touches(cell, next), fits(chart, radius, next)
  claim can_reach(chart, radius, start, next)

  prove every walk: Walk {
    if is_walk(walk.cells, start)
        and walk.cells[walk.cells.size - 1] == cell
        and every passed in walk.cells { fits(chart, radius, passed) } {
      can_reach(chart, radius, start, next)
    }
  } by {
    reaches_end_of(chart, radius, start, Walk { cells: walk.cells + [next] })
  }
}

pub proof fn explored_from_next(chart: Chart, radius: Int, cell: Cell, next: Cell) {
  require is_fully_explored(chart, radius, cell), fits(chart, radius, cell), touches(cell, next)
  claim is_fully_explored(chart, radius, next)

  prove every walk: Walk {
    if is_walk(walk.cells, next)
        and every passed in walk.cells { might_fit(chart, radius, passed) } {
      every passed in walk.cells { fits(chart, radius, passed) }
    }
  } by {
    stays_on_open_floor(chart, radius, cell, Walk { cells: [cell] + walk.cells })
  }
}

pub proof fn explored_is_not_at_edge(chart: Chart, radius: Int, cell: Cell) {
  require is_fully_explored(chart, radius, cell), fits(chart, radius, cell)
  claim not is_at_edge(chart, radius, cell)

  prove every next: Cell {
    if touches(cell, next) and might_fit(chart, radius, next) { fits(chart, radius, next) }
  } by {
    stays_on_open_floor(chart, radius, cell, Walk { cells: [cell, next] })
  }
}

proof fn stays_on_open_floor(chart: Chart, radius: Int, start: Cell, walk: Walk) {
  require is_fully_explored(chart, radius, start), is_walk(walk.cells, start)
  require every cell in walk.cells { might_fit(chart, radius, cell) }
  claim every cell in walk.cells { fits(chart, radius, cell) }
}

// What the search finds with `in_view` blocked is true of the chart without it too.
pub proof fn blocking_only_narrows(
  chart: Chart,
  obstructed: Chart,
  in_view: [Cell],
  radius: Int,
  start: Cell,
) {
  require every cell: Cell {
    obstructed.ground(cell) == chart.ground(cell) or obstructed.ground(cell) == :blocked
  }

  require identical(obstructed.barred, chart.barred)
  require every cell in in_view { obstructed.ground(cell) != :open }
  claim every cell: Cell {
    if fits(obstructed, radius, cell) {
      fits(chart, radius, cell) and is_clear_of(in_view, radius, cell)
    }
  }

  claim every cell: Cell {
    if is_at_edge(obstructed, radius, cell) { is_at_edge(chart, radius, cell) }
  }

  claim every cell: Cell {
    if can_reach(obstructed, radius, start, cell) { can_reach(chart, radius, start, cell) }
  }

  claim if is_fully_explored(chart, radius, start) { is_fully_explored(obstructed, radius, start) }

  prove every cell: Cell {
    if might_fit(obstructed, radius, cell) {
      might_fit(chart, radius, cell) and fits(chart, radius, cell) == fits(obstructed, radius, cell)
    }
  }
}
