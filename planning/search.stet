// Finds every cell that the robot can drive to, the cheapest way there, and which of them are at
// the edge of what's known.

import ../geometry { Cell, Ground }
import ../raster { Raster }
import ./chart { Chart, Footprint }

// The costs of a step to a cell with no toll, to one side and diagonally.
pub const straight_cost = 10
const diagonal_cost = 14

// The first three say that the search hasn't looked at the cell, or why the body doesn't fit there.
type State = untried | blocked | unknown | queued | settled

// A cell that's queued or settled is reached from the one at (back_x, back_y) from it.
type Node { state: State = :untried, back_x: i8 = 0, back_y: i8 = 0, cost: u32 = 0 }

type Entry { cost: Int, cell: Cell }

fn is_cheaper(a: Entry, b: Entry) -> Bool { a.cost < b.cost }

// A cell that the robot can reach, from which one more step would put part of it on unknown floor,
// and none of it on anything blocked.
pub data Edge { cell: Cell, cost: Int }

pub type Search {
  pub readonly start: Cell,
  // The cheapest comes first.
  pub readonly edges: List<Edge>,
  nodes: Raster<Node>,
}

// Runs Dijkstra's algorithm, in which a step onto a cell costs `1 + toll` times the usual. Returns
// none if the body doesn't fit at the start.
pub fn search(chart: Chart, footprint: Footprint, tolls: Raster<u8>, start: Cell) -> Search? {
  if chart.room_at(start, footprint) != :open { return none }

  var nodes = Raster.filled(chart.grounds.area, Node {})
  var edges = List<Edge>()
  var queue = Heap<Entry>()
  nodes.at(start) = Node { state: :queued }
  queue.push(Entry { cost: 0, cell: start }, is_cheaper)
  while queue.pop(is_cheaper) is some(entry) {
    Entry { cost, cell } = entry
    if nodes.at(cell).state != :queued { continue }
    nodes.at(cell).state = :settled

    var is_edge = false
    for dy in -1..2 {
      for dx in -1..2 {
        next = Cell { x: cell.x + dx, y: cell.y + dy }
        length = if dx == 0 or dy == 0 { straight_cost } else { diagonal_cost }
        next_cost = cost + length * (1 + Int(tolls.at(next)))
        node = nodes.at(next)
        state = if node.state == :untried {
          first_state(chart.room_at(next, footprint))
        } else {
          node.state
        }

        is_edge = is_edge or state == :unknown
        if node.state == :untried or (state == :queued and next_cost < node.cost) {
          nodes.at(next) = Node { state, back_x: i8(-dx), back_y: i8(-dy), cost: u32(next_cost) }
          if state == :queued {
            queue.push(Entry { cost: next_cost, cell: next }, is_cheaper)
          }
        }
      }
    }

    if is_edge { edges.push(Edge { cell, cost }) }
  }

  Search { start, edges, nodes }
}

table first_state(room: Ground) -> State {
  :open    => :queued
  :blocked => :blocked
  :unknown => :unknown
}

// Returns the cells from the start to one of the edges.
pub fn Search.route_to(self, edge: Edge) -> List<Cell> {
  var route: List<Cell> = [edge.cell], cell = edge.cell
  while cell != @start {
    node = @nodes.at(cell)
    cell = Cell { x: cell.x + node.back_x, y: cell.y + node.back_y }
    route.push(cell)
  }

  route.reverse()
  route
}
