// What the search keeps true as it runs, and why that means that it misses no edge.

part of search

spec fn state_at(nodes: Raster<Node>, cell: Cell) -> State { node_at(nodes, cell).state }

spec fn is_reached(nodes: Raster<Node>, cell: Cell) -> Bool {
  state_at(nodes, cell) is :queued | :settled
}

spec fn is_waiting(entries: [Entry], cell: Cell) -> Bool {
  any entry in entries { entry.cell == cell }
}

spec fn is_all_queued(nodes: Raster<Node>, entries: [Entry]) -> Bool {
  every cell: Cell {
    if state_at(nodes, cell) == :queued { is_waiting(entries, cell) }
  }
}

// Each state is true of the chart.
spec fn is_sound(nodes: Raster<Node>, chart: Chart, radius: Int, start: Cell) -> Bool {
  every cell: Cell {
    match state_at(nodes, cell) {
      :untried => true
      :blocked => not might_fit(chart, radius, cell)
      :unknown => might_fit(chart, radius, cell) and not fits(chart, radius, cell)
      :queued | :settled => fits(chart, radius, cell)
        and can_reach(chart, radius, start, cell)
        and if is_fully_explored(chart, radius, start) { is_fully_explored(chart, radius, cell) }
    }
  }
}

// Each cell that's reached, apart from the start, points back to a neighbor that's reached.
spec fn leads_back(nodes: Raster<Node>, start: Cell) -> Bool {
  every cell: Cell {
    node = node_at(nodes, cell)
    if is_reached(nodes, cell) and cell != start {
      any back: Cell {
        back.x == cell.x + node.back_x
          and back.y == cell.y + node.back_y
          and touches(cell, back)
          and is_reached(nodes, back)
      }
    }
  }
}

// Each step from the cell is to one that's reached, or that's blocked.
spec fn is_enclosed(nodes: Raster<Node>, cell: Cell) -> Bool {
  every next: Cell {
    if touches(cell, next) { state_at(nodes, next) is :queued | :settled | :blocked }
  }
}

spec fn has_tried_around(nodes: Raster<Node>, cell: Cell) -> Bool {
  every next: Cell {
    if touches(cell, next) { state_at(nodes, next) != :untried }
  }
}

// An untried cell may be looked at, and no other changes its state.
spec fn is_kept(before: State, after: State) -> Bool {
  if before == :untried { after != :settled } else { after == before }
}

// One more cell is settled, and the rest are kept.
spec fn is_settled_from(before: Raster<Node>, after: Raster<Node>, settled: Cell) -> Bool {
  state_at(after, settled) == :settled and every cell: Cell {
    cell == settled or is_kept(state_at(before, cell), state_at(after, cell))
  }
}

spec fn holds_every_walk(nodes: Raster<Node>, chart: Chart, radius: Int, start: Cell) -> Bool {
  every walk: Walk {
    if is_walk(walk.cells, start) and every cell in walk.cells { fits(chart, radius, cell) } {
      every cell in walk.cells { is_reached(nodes, cell) }
    }
  }
}

// If each step from each cell that's reached has been tried, no walk on open floor leaves them.
proof fn nothing_is_missed(nodes: Raster<Node>, chart: Chart, radius: Int, start: Cell) {
  require is_sound(nodes, chart, radius, start), is_reached(nodes, start)
  require every cell: Cell {
    if is_reached(nodes, cell) { has_tried_around(nodes, cell) }
  }

  claim holds_every_walk(nodes, chart, radius, start)

  prove every walk: Walk {
    if is_walk(walk.cells, start) and every cell in walk.cells { fits(chart, radius, cell) } {
      every i in 0..walk.cells.size { is_reached(nodes, walk.cells[i]) }
    }
  }
}

// If every cell that's reached is enclosed, a walk can't leave them without meeting an obstacle.
proof fn no_way_out(nodes: Raster<Node>, chart: Chart, radius: Int, start: Cell) {
  require is_sound(nodes, chart, radius, start), is_reached(nodes, start)
  require every cell: Cell {
    if is_reached(nodes, cell) { is_enclosed(nodes, cell) }
  }

  claim is_fully_explored(chart, radius, start)

  prove every walk: Walk {
    if is_walk(walk.cells, start) and every cell in walk.cells { might_fit(chart, radius, cell) } {
      every i in 0..walk.cells.size { is_reached(nodes, walk.cells[i]) }
    }
  }
}
