// Finds the floor that the robot has seen, but can't get near.

import ../geometry { Cell, cell_millimeters }
import ../raster { Raster }
import ./chart { Chart, Radius }
import ./rules { is_out_of_range }
import ./search { Search }

// Open floor that's more than the body's radius and half a meter from anywhere the robot can reach.
pub data CutOffPatch {
  // In square meters. It only counts the floor that was seen, so the room may be much larger.
  area: F64,
  // The cell of the patch that's nearest to its middle.
  cell: Cell,
}

// The cells of a patch. It can be most of the store, so they're kept as runs along its rows.
pub type Region { runs: List<Run> }
type Run { y: Int, left: Int, size: Int } where size > 0

pub spec fn Region.has(self, cell: Cell) -> Bool {
  any run in @runs { run.has(cell) }
}

spec fn Run.has(self, cell: Cell) -> Bool { cell.y == @y and @left <= cell.x < @left + @size }

const margin_millimeters = 500
const cells_per_square_meter = (1000 / cell_millimeters).pow(2)

// Returns each patch of half a square meter or more, with the largest first.
pub fn patches(chart: Chart, reach: Search, radius: Radius) -> List<Region> {
  proved require every cell: Cell {
    if reach.reaches(cell) { chart.grounds.area.has(cell) }
  }

  claim every patch in result {
    every cell: Cell {
      if patch.has(cell) { is_beyond(chart, reach, radius, cell) }
    }
  }

  var is_left = cut_off_cells(chart, reach, radius), patches = List<Region>()
  area = is_left.area
  for y in area.bottom..area.bottom + area.height {
    for x in area.left..area.left + area.width {
      invariant every cell: Cell {
        if is_marked(is_left, cell) or any patch in patches { patch.has(cell) } {
          is_beyond(chart, reach, radius, cell)
        }
      }

      if not is_marked(is_left, Cell { x, y }) { continue }
      patch = take_patch(edit is_left, Cell { x, y })
      if 2 * patch.size() >= cells_per_square_meter { patches.push(patch) }
    }
  }

  patches.sort_by(patch => -patch.size())
  patches
}

// The cell is open, and out of range of everywhere that the search reached.
pub spec fn is_beyond(chart: Chart, reach: Search, radius: Int, cell: Cell) -> Bool {
  chart.ground(cell) == :open and every other: Cell {
    if reach.reaches(other) { is_out_of_range(radius, cell, other) }
  }
}

fn cut_off_cells(chart: Chart, reach: Search, radius: Radius) -> Raster<Bool> {
  proved require every cell: Cell {
    if reach.reaches(cell) { chart.grounds.area.has(cell) }
  }

  claim every cell: Cell {
    if is_marked(result, cell) { is_beyond(chart, reach, radius, cell) }
  }

  area = chart.grounds.area
  var is_cut_off =
    Raster.filled_by(area, cell => chart.ground(cell) == :open and reach.cost_to(cell) is none)

  rim = rim_of(chart, reach)
  for index, center in rim {
    invariant every cell: Cell {
      if is_marked(is_cut_off, cell) {
        chart.ground(cell) == :open
          and not reach.reaches(cell)
          and every other in rim[..index] { is_out_of_range(radius, cell, other) }
      }
    }

    clear_range(edit is_cut_off, center, radius)
  }

  prove every cell: Cell, other: Cell {
    if is_marked(is_cut_off, cell) and reach.reaches(other) { is_out_of_range(radius, cell, other) }
  } by {
    rim_is_nearest(reach, radius, cell, other)
  }

  is_cut_off
}

pub spec fn is_on_rim(reach: Search, cell: Cell) -> Bool {
  reach.reaches(cell) and any side: Cell {
    (side.x - cell.x).abs() + (side.y - cell.y).abs() == 1 and not reach.reaches(side)
  }
}

// Stepping toward a cell that's out of reach comes to the rim, and gets no further from that cell.
proof fn rim_is_nearest(reach: Search, radius: Int, cell: Cell, from: Cell) {
  require reach.reaches(from), not reach.reaches(cell)
  require every other: Cell {
    if is_on_rim(reach, other) { is_out_of_range(radius, cell, other) }
  }

  claim is_out_of_range(radius, cell, from)
  decreases (cell.x - from.x).abs() + (cell.y - from.y).abs()

  next = if cell.x != from.x {
    Cell { ..from, x: if cell.x < from.x { from.x - 1 } else { from.x + 1 } }
  } else {
    Cell { ..from, y: if cell.y < from.y { from.y - 1 } else { from.y + 1 } }
  }

  if reach.reaches(next) { rim_is_nearest(reach, radius, cell, next) }
}

// Returns the cells that the robot can reach, and that have a side against one that it can't.
pub fn rim_of(chart: Chart, reach: Search) -> List<Cell> {
  claim every cell in result { reach.reaches(cell) }
  claim every cell: Cell {
    if chart.grounds.area.has(cell) and is_on_rim(reach, cell) { result.has(cell) }
  }

  area = chart.grounds.area
  var rim = List<Cell>()
  for y in area.bottom..area.bottom + area.height {
    for x in area.left..area.left + area.width {
      invariant every other: Cell {
        if area.has(other) and comes_before(other, x, y) and is_on_rim(reach, other) {
          rim.has(other)
        }
      }

      cell = Cell { x, y }
      if reach.cost_to(cell) is not none and cell.sides().any(side => reach.cost_to(side) is none) {
        rim.push(cell)
      }
    }
  }

  rim
}

// A loop over rows has passed the cell by the time that it's at (x, y).
spec fn comes_before(cell: Cell, x: Int, y: Int) -> Bool {
  cell.y < y or (cell.y == y and cell.x < x)
}

// Clears each cell that's within the body's radius and the margin of `center`.
fn clear_range(edit marks: Raster<Bool>, center: Cell, radius: Radius) {
  claim every cell: Cell {
    is_marked(marks, cell) == (is_marked(old marks, cell) and is_out_of_range(radius, cell, center))
  }

  millimeters = radius + margin_millimeters
  cells = millimeters / cell_millimeters
  prove every cell: Cell {
    if (cell.x - center.x).abs() > cells or (cell.y - center.y).abs() > cells {
      is_out_of_range(radius, cell, center)
    }
  } by {
    is_far_along_one_axis(radius, cell.x - center.x, cell.y - center.y)
  }

  for y in center.y - cells..center.y + cells + 1 {
    for x in center.x - cells..center.x + cells + 1 {
      invariant every cell: Cell {
        is_marked(marks, cell)
          == (is_marked(old marks, cell)
            and (not comes_before(cell, x, y) or is_out_of_range(radius, cell, center)))
      }

      cell = Cell { x, y }
      is_inside = cell.squared_distance(center) * cell_millimeters * cell_millimeters
        <= millimeters * millimeters
      if is_inside and marks.area.has(cell) { marks.at(cell) = false }
    }
  }
}

proof fn is_far_along_one_axis(radius: Int, dx: Int, dy: Int) {
  require radius > 0, 100 * dx.abs() > radius + 500 or 100 * dy.abs() > radius + 500
  claim (dx * dx + dy * dy) * 10_000 > (radius + 500) * (radius + 500)
}

// Returns the marked cells that are joined to `first` by sides or corners, and clears them.
fn take_patch(edit marks: Raster<Bool>, first: Cell) -> Region {
  proved require is_marked(marks, first)
  claim every cell: Cell {
    if result.has(cell) or is_marked(marks, cell) { is_marked(old marks, cell) }
  }

  var runs: List<Run> = [take_run(edit marks, first)], next = 0
  while next < runs.size {
    run = runs[next]
    next += 1
    for y in [run.y - 1, run.y + 1] {
      for x in run.left - 1..run.left + run.size + 1 {
        if is_marked(marks, Cell { x, y }) { runs.push(take_run(edit marks, Cell { x, y })) }
      }
    }
  }

  Region { runs }
}

fn take_run(edit marks: Raster<Bool>, cell: Cell) -> Run {
  proved require is_marked(marks, cell)
  claim every other: Cell {
    if result.has(other) or is_marked(marks, other) { is_marked(old marks, other) }
  }

  var left = cell.x, right = cell.x
  while is_marked(marks, Cell { ..cell, x: left - 1 }) { left -= 1 }
  while is_marked(marks, Cell { ..cell, x: right + 1 }) { right += 1 }
  for x in left..right + 1 { marks.at(Cell { ..cell, x }) = false }
  Run { y: cell.y, left, size: right + 1 - left }
}

inline fn is_marked(marks: Raster<Bool>, cell: Cell) -> Bool { marks.get(cell) else false }

fn Region.size(self) -> Int { @runs.sum(run => run.size) }

pub fn Region.for_cells(self, visit: fn(Cell)) {
  for run in @runs {
    for x in run.left..run.left + run.size { visit(Cell { x, y: run.y }) }
  }
}

pub fn Region.summary(self) -> CutOffPatch {
  claim @has(result.cell)

  middle = Cell {
    x: @runs.sum(run => run.size * (2 * run.left + run.size - 1) / 2) / @size(),
    y: @runs.sum(run => run.size * run.y) / @size(),
  }

  nearest =
    @runs.map(run => Cell { x: middle.x.clamp(run.left, run.left + run.size - 1), y: run.y })
  CutOffPatch {
    area: F64(@size()) / F64(cells_per_square_meter),
    cell: nearest.min_by(cell => cell.squared_distance(middle)) else panic("there's a run"),
  }
}
