// Decides what the robot should do next.

import ../geometry { Cell, cell_size }
import ./chart { Chart, Footprint }
import ./cut_off { CutOffPatch }
import ./looks { Looks }
import ./ranking { Visits, rank }
import ./rules {
  blocking_only_narrows, fits, is_at_edge, is_fully_explored, is_good_route, is_within_2_m,
}
import ./search { Search, search }
import ./survey { survey }
import ./tolls { roomy_margin, tolls_for }

// The most routes that a plan has.
export const max_routes: Int = 5

pub data Route {
  // The first is the cell that the robot is in, and each touches the one before. The body fits
  // while its center is anywhere in any of them. At the last, face the unknown floor and scan, or
  // for a second look, turn on the spot and scan.
  cells: List<Cell>,
  // About how wide the unexplored edge is, in meters. It's 0 for a second look.
  edge_width: F64,
}

pub type Plan =
  // Routes to the edges that are most worth visiting, with the best first. There's at least one.
  // Once no edge remains, it's a route for a second look at whatever cuts some floor off.
  | explore(List<Route>)
  // No unexplored edge that the robot can reach remains, and each way that's closed has had its
  // second look. It lists the floor that's still cut off, with the largest patch first.
  | finished(List<CutOffPatch>)
  // Something that was just seen is in the way of every route. Turn and scan again, and it will
  // move on or become part of the map.
  | wait
  // The robot is too close to something, or hasn't yet seen the floor all around it. Scan again,
  // turn on the spot or edge away.
  | cramped
  // The latest scan doesn't fit the map, the last three were blind, or none has borne out where the
  // robot was placed, so it may not be where it seems to be. Turn on the spot and scan again. If
  // that goes on, see to the sensor or place it.
  | lost

// `in_view` has the cells where the latest scan hit something. Routes avoid them, whatever the
// chart says, but someone who's passing doesn't make the map finished.
pub fn plan(
  chart: Chart,
  in_view: [Cell],
  footprint: Footprint,
  start: Cell,
  visits: Visits,
  looks: Looks,
) -> Plan {
  spec radius = footprint.radius
  spec surveyed = survey(chart, footprint, start, looks.trail)

  claim if result is :explore(routes) {
    1 <= routes.size <= max_routes
      and every route in routes { is_good_route(route.cells, chart, in_view, radius, start) }
  }

  claim (result is :finished(_))
    == (fits(chart, radius, start)
      and is_fully_explored(chart, radius, start)
      and every way in surveyed.ways() { looks.has_covered(chart, way) })

  // Each patch that the survey finds is listed, and has a way, and each of its ways had a look.
  claim if result is :finished(listed) {
    surveyed is :explored(leftovers)
      and listed.size == leftovers.size
      and every index, leftover in leftovers {
        identical(listed[index], leftover.patch)
          and not leftover.ways.is_empty()
          and every way in leftover.ways { looks.has_covered(chart, way) }
      }
  }

  // A route that doesn't end at an edge is for a look at a way that hasn't had one.
  claim if result is :explore(routes) {
    every route in routes {
      end = route.cells[route.cells.size - 1]
      is_at_edge(chart, radius, end) or any way in surveyed.ways() {
        is_within_2_m(end, way) and not looks.has_covered(chart, way)
      }
    }
  }

  claim (result is :cramped) == not fits(chart, radius, start)
  claim if result is :wait { not can_explore(chart.with_blocked(in_view), radius, start) }
  claim result is not :lost

  obstructed = chart.with_blocked(in_view)
  proof blocking_only_narrows(chart, obstructed, in_view, radius, start)
  tolls = tolls_for(obstructed, footprint.radius)
  if search(obstructed, footprint, tolls, start) is some(found) and not found.edges.is_empty() {
    return :explore(best_routes(found, visits))
  }

  left = survey(chart, footprint, start, looks.trail)
  :explored(leftovers) = left else return if left is :cramped { :cramped } else { :wait }
  ways = left.ways().filter(way => not looks.has_covered(chart, way))
  if ways.is_empty() { return :finished(leftovers.map(leftover => leftover.patch)) }

  roomy_tolls = tolls_for(obstructed, footprint.radius, roomy_margin)
  found = search(obstructed, footprint, roomy_tolls, start) else return :wait
  end = looks.viewpoint(chart, ways, found) else return :wait
  :explore([Route { cells: found.route_to(end), edge_width: 0.0 }])
}

spec fn can_explore(chart: Chart, radius: Int, start: Cell) -> Bool {
  fits(chart, radius, start) and not is_fully_explored(chart, radius, start)
}

fn best_routes(found: Search, visits: Visits) -> List<Route> {
  claim result.size <= max_routes and result.is_empty() == found.edges.is_empty()
  claim every route in result {
    rules.is_walk(route.cells, found.start)
      and every cell in route.cells { found.reaches(cell) }
      and any edge in found.edges { edge.cell == route.cells[route.cells.size - 1] }
  }

  rank(found.edges, visits).first_items(max_routes).map(destination => Route {
    cells: found.route_to(destination.edge.cell),
    edge_width: F64(destination.size) * cell_size,
  })
}
