// Keeps the robot out of tight gaps, apart from those that are its way home.

import ../geometry { Cell, Point }
import ./chart { Chart, Footprint }
import ./gaps { tight_gaps }
import ./rules { Walk, can_reach, fits, is_near_enough, is_walk }
import ./search { search }
import ./target { Target, max_slack }
import ./tolls { tolls_for }

// A gap is barred for this many meters to each side, so that a robot that overshoots isn't through
// it.
const bar_reach = 0.25

// Bars each tight gap, unless the robot at `start` needs it to get home. `surface_of` says where
// the surface is that has blocked a cell.
pub fn bar_tight_gaps(
  edit chart: Chart,
  footprint: Footprint,
  start: Cell,
  surface_of: fn(Cell) -> Point,
) {
  spec radius = footprint.radius

  claim identical(chart.grounds, old chart.grounds)

  // The robot can get as near to the dock as it could before.
  claim every end: Cell {
    if is_by_dock(end) and can_reach(old chart, radius, start, end) {
      any other: Cell {
        from_dock(other) <= from_dock(end) and can_reach(chart, radius, start, other)
      }
    }
  }

  gaps = tight_gaps(chart, footprint, surface_of)
  if gaps.is_empty() { return }

  var barred = Set.of(gaps.flat_map(gap => gap.cells_within(bar_reach)))
  route = way_home(chart, footprint, start, barred)
  open_way(edit barred, route)
  chart.barred = barred
  prove if fits(old chart, radius, start) {
    can_reach(chart, radius, start, route[route.size - 1])
  } by {
    rules.reaches_end_of(chart, radius, start, Walk { cells: route })
  }
}

// The robot may not fit where it first stood, so the way home ends as near to that as it can.
const dock = Target { position: Point { x: 0.0, y: 0.0 }, slack: max_slack }

spec fn is_by_dock(cell: Cell) -> Bool { is_near_enough(dock.position, dock.slack, cell) }

// Returns the square of the distance, in cells.
fn from_dock(cell: Cell) -> Int { cell.squared_distance(Cell { x: 0, y: 0 }) }

// Returns a route that goes a long way round the barred cells if it can. If there's no way home at
// all, it has only the robot's own cell.
fn way_home(chart: Chart, footprint: Footprint, start: Cell, barred: Set<Cell>) -> List<Cell> {
  spec radius = footprint.radius

  claim is_walk(result, start)
  claim if fits(chart, radius, start) {
    every cell in result { fits(chart, radius, cell) }
  }

  claim every cell: Cell {
    if is_by_dock(cell) and can_reach(chart, radius, start, cell) {
      from_dock(result[result.size - 1]) <= from_dock(cell)
    }
  }

  var tolls = tolls_for(chart, footprint.radius)
  for cell in barred {
    if tolls.area.has(cell) { tolls.at(cell) = u8.max_value() }
  }

  found = search(chart, footprint, tolls, start) else return [start]
  ends = dock.cells().filter(cell => found.cost_to(cell) is not none)
  end = ends.min_by(cell => from_dock(cell)) else return [start]
  found.route_to(end)
}

// Opens each gap that the route comes to, or ends in. Where it only leaves one that the robot has
// strayed into, the rest of that gap stays barred.
fn open_way(edit barred: Set<Cell>, route: [Cell]) {
  claim every cell in route { not barred.has(cell) }

  exit = route.find_where(cell => not barred.has(cell)) else (route.size - 1)
  var front = copy route[exit..]
  while front.pop() is some(cell) {
    if barred.swap_remove(cell) { front.extend(cell.square_around(1)) }
  }

  for cell in route { _ = barred.swap_remove(cell) }
}
