// Finds the floor that the robot has seen, but can't get near.

import ../geometry { Cell, cell_millimeters }
import ../raster { Raster }
import ./chart { Chart, Radius }
import ./search { Search }

// Open floor that's more than the body's radius and half a meter from anywhere the robot can reach.
pub data CutOffPatch {
  // In square meters. It only counts the floor that was seen, so the room may be much larger.
  area: F64,
  // The cell of the patch that's nearest to its middle.
  cell: Cell,
}

// The cells of a patch. It can be most of the store, so they're kept as runs along its rows.
pub type Region { runs: List<Run> }
type Run { y: Int, left: Int, size: Int }

const margin_millimeters = 500
const cells_per_square_meter = (1000 / cell_millimeters).pow(2)

// Returns each patch of half a square meter or more, with the largest first.
pub fn patches(chart: Chart, reach: Search, radius: Radius) -> List<Region> {
  var is_left = cut_off_cells(chart, reach, radius), patches = List<Region>()
  area = is_left.area
  for y in area.bottom..area.bottom + area.height {
    for x in area.left..area.left + area.width {
      if not is_left.at(Cell { x, y }) { continue }
      patch = take_patch(edit is_left, Cell { x, y })
      if 2 * patch.size() >= cells_per_square_meter { patches.push(patch) }
    }
  }

  patches.sort_by(patch => -patch.size())
  patches
}

fn cut_off_cells(chart: Chart, reach: Search, radius: Radius) -> Raster<Bool> {
  area = chart.grounds.area
  var is_cut_off =
    Raster.filled_by(area, cell => chart.ground(cell) == :open and reach.cost_to(cell) is none)

  // Of the cells that the robot can reach, the nearest to any other is on the rim.
  for center in rim_of(chart, reach) {
    clear_disc(edit is_cut_off, center, radius + margin_millimeters)
  }

  is_cut_off
}

// Returns the cells that the robot can reach, and that have a side against one that it can't.
pub fn rim_of(chart: Chart, reach: Search) -> List<Cell> {
  area = chart.grounds.area
  var rim = List<Cell>()
  for y in area.bottom..area.bottom + area.height {
    for x in area.left..area.left + area.width {
      cell = Cell { x, y }
      if reach.cost_to(cell) is not none and cell.sides().any(side => reach.cost_to(side) is none) {
        rim.push(cell)
      }
    }
  }

  rim
}

fn clear_disc(edit marks: Raster<Bool>, center: Cell, millimeters: Size) {
  cells = millimeters / cell_millimeters
  for y in center.y - cells..center.y + cells + 1 {
    for x in center.x - cells..center.x + cells + 1 {
      cell = Cell { x, y }
      is_inside = cell.squared_distance(center) * cell_millimeters * cell_millimeters
        <= millimeters * millimeters
      if is_inside and marks.area.has(cell) { marks.at(cell) = false }
    }
  }
}

// Returns the marked cells that are joined to `first` by sides or corners, and clears them.
fn take_patch(edit marks: Raster<Bool>, first: Cell) -> Region {
  var runs: List<Run> = [take_run(edit marks, first)], next = 0
  while next < runs.size {
    run = runs[next]
    next += 1
    for y in [run.y - 1, run.y + 1] {
      for x in run.left - 1..run.left + run.size + 1 {
        if is_marked(marks, Cell { x, y }) { runs.push(take_run(edit marks, Cell { x, y })) }
      }
    }
  }

  Region { runs }
}

fn take_run(edit marks: Raster<Bool>, cell: Cell) -> Run {
  var left = cell.x, right = cell.x
  while is_marked(marks, Cell { ..cell, x: left - 1 }) { left -= 1 }
  while is_marked(marks, Cell { ..cell, x: right + 1 }) { right += 1 }
  for x in left..right + 1 { marks.at(Cell { ..cell, x }) = false }
  Run { y: cell.y, left, size: right + 1 - left }
}

inline fn is_marked(marks: Raster<Bool>, cell: Cell) -> Bool { marks.get(cell) else false }

fn Region.size(self) -> Int { @runs.sum(run => run.size) }

pub fn Region.for_cells(self, visit: fn(Cell)) {
  for run in @runs {
    for x in run.left..run.left + run.size { visit(Cell { x, y: run.y }) }
  }
}

pub fn Region.summary(self) -> CutOffPatch {
  middle = Cell {
    x: @runs.sum(run => run.size * (2 * run.left + run.size - 1) / 2) / @size(),
    y: @runs.sum(run => run.size * run.y) / @size(),
  }

  nearest =
    @runs.map(run => Cell { x: middle.x.clamp(run.left, run.left + run.size - 1), y: run.y })
  CutOffPatch {
    area: F64(@size()) / F64(cells_per_square_meter),
    cell: nearest.min_by(cell => cell.squared_distance(middle)) else panic("there's a run"),
  }
}
