// Finds the cheapest route to a position, or says why there's none.

import ../geometry { Cell }
import ./chart { Chart, Footprint }
import ./flood { has_way }
import ./rules { blocking_only_narrows, can_get_near, fits, is_near_enough, is_safe_route }
import ./search { Search, search }
import ./target { Target }
import ./tolls { tolls_for }

pub type Directions =
  // The robot's cell is near enough.
  | arrived
  // The cheapest route to a cell that's near enough. The first is the cell that the robot is in,
  // and each touches the one before. The body fits while its center is anywhere in any of them.
  | route(List<Cell>)
  // The map has a way, but something that was just seen closes it. Turn and scan again, and it will
  // move on or become part of the map.
  | wait
  // The robot is too close to something, or hasn't yet seen the floor all around it. Scan again,
  // turn on the spot or edge away.
  | cramped
  // The robot may not be where it seems to be. Turn on the spot and scan again. If that goes on,
  // place it.
  | lost
  // No known open floor that's wide enough leads near enough. Follow the plan until it's finished
  // and ask again, before giving up or allowing more slack.
  | no_route

// `in_view` has the cells where the latest scan hit something. A route avoids them, whatever the
// chart says, but someone who's passing doesn't make the robot give up.
pub fn directions(
  chart: Chart,
  in_view: [Cell],
  footprint: Footprint,
  start: Cell,
  target: Target,
) -> Directions {
  spec radius = footprint.radius
  spec position = target.position
  spec slack = target.slack

  claim if result is :route(cells) {
    is_safe_route(cells, chart, in_view, radius, start)
      and is_near_enough(position, slack, cells[cells.size - 1])
  }

  claim if is_near_enough(position, slack, start) {
    result is :arrived
  } else if not fits(chart, radius, start) {
    result is :cramped
  } else if not can_get_near(chart, radius, start, position, slack) {
    result is :no_route
  } else if not can_get_near(chart.with_blocked(in_view), radius, start, position, slack) {
    result is :wait
  } else {
    result is :route(_)
  }

  if target.is_near(start) { return :arrived }
  if chart.room_at(start, footprint) != :open { return :cramped }
  if not has_room_near(chart, footprint, target) { return :no_route }

  obstructed = chart.with_blocked(in_view)
  proof blocking_only_narrows(chart, obstructed, in_view, radius, start)
  reach = search(obstructed, footprint, tolls_for(obstructed, footprint.radius), start)
  if reach is some(found) and cheapest_end(found, target) is some(end) {
    return :route(found.route_to(end))
  }

  if has_way(chart, footprint, start, target, reach) { :wait } else { :no_route }
}

fn has_room_near(chart: Chart, footprint: Footprint, target: Target) -> Bool {
  claim result or every cell: Cell {
    if is_near_enough(target.position, target.slack, cell) {
      not fits(chart, footprint.radius, cell)
    }
  }

  target.cells().any(cell => chart.room_at(cell, footprint) == :open)
}

fn cheapest_end(found: Search, target: Target) -> Cell? {
  claim if result is some(end) {
    found.reaches(end) and is_near_enough(target.position, target.slack, end)
  } else {
    every cell: Cell {
      not (found.reaches(cell) and is_near_enough(target.position, target.slack, cell))
    }
  }

  ends = target.cells().filter_map(cell => found.cost_to(cell).map(cost => (cost, cell)))
  ends.min_by(end => end.0).map(end => end.1)
}
