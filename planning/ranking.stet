// Chooses the edges that are most worth visiting.

import ../geometry { Cell }
import ./search { Edge, straight_cost }

// How many scans the robot has taken in each square meter.
pub type Visits { counts: Map<Cell, Int> }

pub fn Visits.new() -> Visits { Visits { counts: Map() } }

pub fn Visits.add(edit self, cell: Cell) {
  claim every other: Cell {
    is_same_square = other.x.floor_div(10) == cell.x.floor_div(10)
      and other.y.floor_div(10) == cell.y.floor_div(10)
    @count_at(other) == (old self).count_at(other) + if is_same_square { 1 } else { 0 }
  }

  @counts.get_or_insert(square_of(cell), 0) += 1
}

pub fn Visits.count_at(self, cell: Cell) -> Int { @counts.get(square_of(cell)) else 0 }

fn square_of(cell: Cell) -> Cell { Cell { x: cell.x.floor_div(10), y: cell.y.floor_div(10) } }

// A stretch of edge, with its cheapest cell and its number of cells.
pub data Destination { edge: Edge, size: Int }

// One visit is expected to settle the edges within this many cells.
const destination_radius = 20

// Returns the best first. `edges` has the cheapest first.
pub fn rank(edges: [Edge], visits: Visits) -> List<Destination> {
  claim result.is_empty() == edges.is_empty()
  claim every destination in result { edges.has(destination.edge) }

  var destinations = List<Destination>()
  for edge in edges {
    near =
      destinations.find_where(other => edge.cell.is_within(destination_radius, other.edge.cell))
    if near is some(index) {
      destinations[index].size += 1
    } else {
      destinations.push(Destination { edge, size: 1 })
    }
  }

  destinations.sort_by(destination => -log_worth(destination, visits))
  destinations
}

// Stopping and turning cost about as much as driving this far, which is 2 m.
const fixed_cost = 20 * straight_cost

// A destination's worth halves each time that the robot takes this many scans there and it's still
// an edge. So one that can't be settled, such as glass that gives no reading, doesn't hold up the
// rest.
const scans_to_halve = 10.0

// Distance counts for more than size, since a small edge that's passed over means a long way back.
fn log_worth(destination: Destination, visits: Visits) -> F64 {
  worth = F64(destination.size).cbrt() / F64(destination.edge.cost + fixed_cost)
  worth.log2() - F64(visits.count_at(destination.edge.cell)) / scans_to_halve
}
