// The terms in the flood's invariants, and why it misses no way.

part of flood

// The flood has no need to look at the cell again.
spec fn is_seen(start: Cell, narrower: Search?, is_tried: Raster<Bool>, cell: Cell) -> Bool {
  cell == start
    or (narrower is some(found) and found.reaches(cell))
    or (is_tried.get(cell) else false)
}

spec fn is_beside(front: [Cell], cell: Cell) -> Bool {
  any from in front { touches(from, cell) }
}

// A diagonal step out of reach passes a corner, and either that or the step's start is on the rim.
proof fn rim_is_beside(found: Search, rim: [Cell], cell: Cell, next: Cell) {
  require found.reaches(cell), touches(cell, next), not found.reaches(next)
  require every other: Cell {
    if is_on_rim(found, other) { rim.has(other) }
  }

  claim is_beside(rim, next)

  corner = Cell { x: next.x, y: cell.y }
  prove if found.reaches(corner) { is_on_rim(found, corner) } else { is_on_rim(found, cell) }
}

// If each step from each cell that's been seen is to another, no walk on open floor leaves them.
proof fn holds_all_in_reach(
  chart: Chart,
  radius: Int,
  start: Cell,
  narrower: Search?,
  is_tried: Raster<Bool>,
) {
  require every cell: Cell, next: Cell {
    if is_seen(start, narrower, is_tried, cell)
        and fits(chart, radius, cell)
        and touches(cell, next) {
      is_seen(start, narrower, is_tried, next)
    }
  }

  claim every cell: Cell {
    if can_reach(chart, radius, start, cell) { is_seen(start, narrower, is_tried, cell) }
  }

  prove every walk: Walk {
    if is_walk(walk.cells, start) and every cell in walk.cells { fits(chart, radius, cell) } {
      every i in 0..walk.cells.size { is_seen(start, narrower, is_tried, walk.cells[i]) }
    }
  }
}
