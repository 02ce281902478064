// Decides what the robot should do next.

import ../geometry { Cell, cell_size }
import ./chart { Chart, Footprint }
import ./ranking { Visits, rank }
import ./search { Search, search }
import ./tolls { tolls_for }

// The most routes that a plan has.
export const max_routes: Int = 5

pub data Route {
  // The first is the cell that the robot is in, and each touches the one before. The body fits
  // while its center is anywhere in any of them. At the last, face the unknown floor and scan.
  cells: List<Cell>,
  // About how wide the unexplored edge is, in meters.
  edge_width: F64,
}

pub type Plan =
  // Routes to the edges that are most worth visiting, with the best first. There's at least one.
  | explore(List<Route>)
  // No unexplored edge that the robot can reach remains.
  | finished
  // Something that was just seen is in the way of every edge. Scan again, and it will move on or
  // become part of the map.
  | wait
  // The robot is too close to something, or hasn't yet seen the floor all around it. Scan again,
  // turn on the spot or edge away.
  | cramped
  // The latest scan doesn't fit the map, so the robot may not be where it seems to be. Turn on the
  // spot and scan again. If it has been carried off, put it back or start a new map.
  | lost

// `in_view` has the cells where the latest scan hit something. Routes avoid them, whatever the
// chart says, but someone who's passing doesn't make the map finished.
pub fn plan(
  chart: Chart,
  in_view: [Cell],
  footprint: Footprint,
  start: Cell,
  visits: Visits,
) -> Plan {
  obstructed = chart.with_blocked(in_view)
  tolls = tolls_for(obstructed, footprint.radius)
  if search(obstructed, footprint, tolls, start) is some(found) and not found.edges.is_empty() {
    return :explore(best_routes(found, visits))
  }

  unobstructed = search(chart, footprint, tolls, start) else return :cramped
  if unobstructed.edges.is_empty() { :finished } else { :wait }
}

fn best_routes(found: Search, visits: Visits) -> List<Route> {
  rank(found.edges, visits).first_items(max_routes).map(destination => Route {
    cells: found.route_to(destination.edge),
    edge_width: F64(destination.size) * cell_size,
  })
}
