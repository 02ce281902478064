// Finds every cell that the robot can drive to, the cheapest way there, and which of them are at
// the edge of what's known.

import ../geometry { Cell, Ground }
import ../raster { Raster }
import ./chart { Chart, Footprint }
import ./rules { can_reach, fits, is_at_edge, is_fully_explored, is_walk, Walk, might_fit, touches }

part search_proof

// The costs of a step to a cell with no toll, to one side and diagonally.
pub const straight_cost = 10
const diagonal_cost = 14

// The first three say that the search hasn't looked at the cell, or why the body doesn't fit there.
type State = untried | blocked | unknown | queued | settled

// A cell that's queued or settled is reached from the one at (back_x, back_y) from it.
type Node { state: State = :untried, back_x: i8 = 0, back_y: i8 = 0, cost: u32 = 0 }

type Entry { cost: Int, cell: Cell }

fn is_cheaper(a: Entry, b: Entry) -> Bool { a.cost < b.cost }

// A cell that the robot can reach, from which one more step would put part of it on unknown floor,
// and none of it on anything blocked.
pub data Edge { cell: Cell, cost: Int }

pub type Search {
  pub readonly start: Cell,
  // The cheapest comes first.
  pub readonly edges: List<Edge>,
  nodes: Raster<Node>,
}
  claim leads_back(@nodes, @start)
  claim every edge in @edges { @reaches(edge.cell) }

pub spec fn Search.reaches(self, cell: Cell) -> Bool { is_reached(@nodes, cell) }

// Returns what the cheapest route to a cell costs, or none if the robot can't reach it.
pub fn Search.cost_to(self, cell: Cell) -> Int? {
  claim (result is not none) == @reaches(cell)

  node = node_at(@nodes, cell)
  if node.state is :queued | :settled { Int(node.cost) } else { none }
}

// Runs Dijkstra's algorithm, in which a step onto a cell costs `1 + toll` times the usual. Returns
// none if the body doesn't fit at the start.
pub fn search(chart: Chart, footprint: Footprint, tolls: Raster<u8>, start: Cell) -> Search? {
  spec radius = footprint.radius

  claim (result is not none) == fits(chart, radius, start)
  claim if result is some(found) {
    found.start == start
      and every cell: Cell {
        if found.reaches(cell) { fits(chart, radius, cell) }
      }
      and every edge in found.edges { is_at_edge(chart, radius, edge.cell) }
      and found.edges.is_empty() == is_fully_explored(chart, radius, start)
  }

  // It has found everywhere that the robot can go, and nowhere else.
  claim if result is some(found) {
    every cell: Cell { found.reaches(cell) == can_reach(chart, radius, start, cell) }
  }

  claim if result is some(found) {
    every walk: Walk {
      if is_walk(walk.cells, start) and every cell in walk.cells { fits(chart, radius, cell) } {
        every cell in walk.cells { found.reaches(cell) }
      }
    }
  }

  if chart.room_at(start, footprint) != :open { return none }

  proof rules.reaches_end_of(chart, radius, start, Walk { cells: [start] })
  var nodes = Raster.filled(chart.grounds.area, Node {})
  var edges = List<Edge>()
  var queue = Heap<Entry>()
  set_node(edit nodes, start, Node { state: :queued })
  enqueue(edit queue, Entry { cost: 0, cell: start })
  while not queue.is_empty() {
    invariant is_sound(nodes, chart, radius, start)
      and leads_back(nodes, start)
      and is_reached(nodes, start)
    invariant is_all_queued(nodes, queue.items())

    invariant every cell: Cell {
      if state_at(nodes, cell) == :settled and edges.is_empty() { is_enclosed(nodes, cell) }
    }

    invariant every cell: Cell {
      if state_at(nodes, cell) == :settled { has_tried_around(nodes, cell) }
    }

    invariant every edge in edges {
      is_reached(nodes, edge.cell) and is_at_edge(chart, radius, edge.cell)
    }

    entry = take_cheapest(edit queue)
    if node_at(nodes, entry.cell).state != :queued { continue }
    if settle(edit nodes, edit queue, chart, footprint, tolls, entry, proof_only(start)) {
      edges.push(Edge { cell: entry.cell, cost: entry.cost })
    }
  }

  proof nothing_is_missed(nodes, chart, radius, start)
  prove if edges.is_empty() { is_fully_explored(chart, radius, start) } by {
    no_way_out(nodes, chart, radius, start)
  }

  prove if not edges.is_empty() and is_fully_explored(chart, radius, start) { false } by {
    rules.explored_is_not_at_edge(chart, radius, edges[0].cell)
  }

  Search { start, edges, nodes }
}

fn take_cheapest(edit queue: Heap<Entry>) -> Entry {
  claim every cell: Cell {
    if is_waiting((old queue).items(), cell) {
      cell == result.cell or is_waiting(queue.items(), cell)
    }
  }

  queue.pop(is_cheaper) else panic("the queue isn't empty")
}

fn enqueue(edit queue: Heap<Entry>, entry: Entry) {
  claim is_waiting(queue.items(), entry.cell)
  claim every cell: Cell {
    if is_waiting((old queue).items(), cell) { is_waiting(queue.items(), cell) }
  }

  queue.push(entry, is_cheaper)
}

// Tries each step from a queued cell, and returns true if that cell is at an edge.
fn settle(
  edit nodes: Raster<Node>,
  edit queue: Heap<Entry>,
  chart: Chart,
  footprint: Footprint,
  tolls: Raster<u8>,
  from: Entry,
  start: ProofOnly<Cell>,
) -> Bool {
  spec radius = footprint.radius

  proved require is_sound(nodes, chart, radius, start),
    leads_back(nodes, start),
    state_at(nodes, from.cell) == :queued
  proved require every cell: Cell {
    if state_at(nodes, cell) == :queued and cell != from.cell { is_waiting(queue.items(), cell) }
  }

  claim is_sound(nodes, chart, radius, start), leads_back(nodes, start)
  claim is_all_queued(nodes, queue.items())

  claim is_settled_from(old nodes, nodes, from.cell), has_tried_around(nodes, from.cell)
  claim if result { is_at_edge(chart, radius, from.cell) } else { is_enclosed(nodes, from.cell) }

  set_node(edit nodes, from.cell, Node { ..node_at(nodes, from.cell), state: :settled })
  var is_edge = false
  for index in 0..9 {
    invariant is_all_queued(nodes, queue.items()) and is_settled_from(old nodes, nodes, from.cell)
    invariant if is_edge { is_at_edge(chart, radius, from.cell) }
    invariant every next: Cell {
      if touches(from.cell, next)
          and (next.y - from.cell.y + 1) * 3 + next.x - from.cell.x + 1 < index {
        state_at(nodes, next) != :untried and (is_edge or state_at(nodes, next) != :unknown)
      }
    }

    next = Cell { x: from.cell.x + index % 3 - 1, y: from.cell.y + index / 3 - 1 }
    length = if next.x == from.cell.x or next.y == from.cell.y {
      straight_cost
    } else {
      diagonal_cost
    }

    step = Entry { cost: from.cost + length * (1 + Int(tolls.at(next))), cell: next }
    try_step(edit nodes, edit queue, chart, footprint, from.cell, step, start)
    if node_at(nodes, next).state == :unknown { is_edge = true }
  }

  is_edge
}

// Looks at a cell if it's untried, and queues it if this is the cheapest way there so far.
fn try_step(
  edit nodes: Raster<Node>,
  edit queue: Heap<Entry>,
  chart: Chart,
  footprint: Footprint,
  from: Cell,
  to: Entry,
  start: ProofOnly<Cell>,
) {
  proved require is_sound(nodes, chart, footprint.radius, start), leads_back(nodes, start)
  proved require is_all_queued(nodes, queue.items()),
    is_reached(nodes, from),
    touches(from, to.cell)
  claim is_sound(nodes, chart, footprint.radius, start), leads_back(nodes, start)
  claim is_all_queued(nodes, queue.items()), state_at(nodes, to.cell) != :untried
  claim every cell: Cell { is_kept(state_at(old nodes, cell), state_at(nodes, cell)) }

  prove if is_fully_explored(chart, footprint.radius, start) {
    is_fully_explored(chart, footprint.radius, to.cell)
  } by {
    rules.explored_from_next(chart, footprint.radius, from, to.cell)
  }

  prove if fits(chart, footprint.radius, to.cell) {
    can_reach(chart, footprint.radius, start, to.cell)
  } by {
    rules.reaches_next(chart, footprint.radius, start, from, to.cell)
  }

  node = node_at(nodes, to.cell)
  if node.state != :untried and not (node.state == :queued and to.cost < node.cost) { return }

  state = if node.state == :untried {
    first_state(chart.room_at(to.cell, footprint))
  } else {
    node.state
  }

  (back_x, back_y) = (i8(from.x - to.cell.x), i8(from.y - to.cell.y))
  set_node(edit nodes, to.cell, Node { state, back_x, back_y, cost: u32(to.cost) })
  if state == :queued { enqueue(edit queue, to) }
}

fn node_at(nodes: Raster<Node>, cell: Cell) -> Node { nodes.get(cell) else Node {} }

fn set_node(edit nodes: Raster<Node>, cell: Cell, node: Node) {
  claim every other: Cell {
    node_at(nodes, other) == if other == cell { node } else { node_at(old nodes, other) }
  }

  nodes.at(cell) = node
}

table first_state(room: Ground) -> State {
  :open    => :queued
  :blocked => :blocked
  :unknown => :unknown
}

// Returns the cells from the start to one that the robot can reach.
pub fn Search.route_to(self, end: Cell) -> List<Cell> {
  proved require @reaches(end)
  claim is_walk(result, @start) and result[result.size - 1] == end
  claim every cell in result { @reaches(cell) }

  var route: List<Cell> = [end], cell = end
  while cell != @start {
    invariant is_walk(route, end) and route[route.size - 1] == cell
    invariant every passed in route { @reaches(passed) }

    node = node_at(@nodes, cell)
    cell = Cell { x: cell.x + node.back_x, y: cell.y + node.back_y }
    route.push(cell)
  }

  route.reverse()
  route
}
