// Finds the cheapest route to a position, or says why there's none.

import ../geometry { Cell }
import ./chart { Chart, Footprint }
import ./flood { has_way }
import ./search { Search, search }
import ./target { Target }
import ./tolls { tolls_for }

pub type Directions =
  // The robot's cell is near enough.
  | arrived
  // The cheapest route to a cell that's near enough. The first is the cell that the robot is in,
  // and each touches the one before. The body fits while its center is anywhere in any of them.
  | route(List<Cell>)
  // The map has a way, but something that was just seen closes it. Scan again, and it will move on
  // or become part of the map.
  | wait
  // The robot is too close to something, or hasn't yet seen the floor all around it. Scan again,
  // turn on the spot or edge away.
  | cramped
  // The robot may not be where it seems to be. Turn on the spot and scan again. If that goes on,
  // place it.
  | lost
  // No known open floor that's wide enough leads near enough. Give up, allow more slack, or if the
  // map isn't finished, explore.
  | no_route

// `in_view` has the cells where the latest scan hit something. A route avoids them, whatever the
// chart says, but someone who's passing doesn't make the robot give up.
pub fn directions(
  chart: Chart,
  in_view: [Cell],
  footprint: Footprint,
  start: Cell,
  target: Target,
) -> Directions {
  if target.is_near(start) { return :arrived }
  if chart.room_at(start, footprint) != :open { return :cramped }
  if target.cells().all(cell => chart.room_at(cell, footprint) != :open) { return :no_route }

  obstructed = chart.with_blocked(in_view)
  reach = search(obstructed, footprint, tolls_for(obstructed, footprint.radius), start)
  if reach is some(found) and cheapest_end(found, target) is some(end) {
    return :route(found.route_to(end))
  }

  if has_way(chart, footprint, start, target, reach) { :wait } else { :no_route }
}

fn cheapest_end(found: Search, target: Target) -> Cell? {
  ends = target.cells().filter_map(cell => found.cost_to(cell).map(cost => (cost, cell)))
  ends.min_by(end => end.0).map(end => end.1)
}
