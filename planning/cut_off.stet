// Finds the floor that the robot has seen, but can't get near.

import ../geometry { Cell, cell_millimeters }
import ../raster { Raster }
import ./chart { Chart, Radius }
import ./search { Search }

// Open floor that's more than the body's radius and half a meter from anywhere the robot can reach.
pub data CutOffPatch {
  // In square meters. It only counts the floor that was seen, so the room may be much larger.
  area: F64,
  // The cell of the patch that's nearest to its middle.
  cell: Cell,
}

const margin_millimeters = 500
const cells_per_square_meter = (1000 / cell_millimeters).pow(2)

// Returns the cells of each patch of half a square meter or more, with the largest first.
pub fn patches(chart: Chart, reach: Search, radius: Radius) -> List<List<Cell>> {
  var is_left = cut_off_cells(chart, reach, radius), patches = List<List<Cell>>()
  area = is_left.area
  for y in area.bottom..area.bottom + area.height {
    for x in area.left..area.left + area.width {
      if not is_left.at(Cell { x, y }) { continue }
      cells = take_patch(edit is_left, Cell { x, y })
      if 2 * cells.size >= cells_per_square_meter { patches.push(cells) }
    }
  }

  patches.sort_by(cells => -cells.size)
  patches
}

fn cut_off_cells(chart: Chart, reach: Search, radius: Radius) -> Raster<Bool> {
  area = chart.grounds.area
  var is_cut_off =
    Raster.filled_by(area, cell => chart.ground(cell) == :open and reach.cost_to(cell) is none)

  // Of the cells that the robot can reach, the nearest to any other is on the rim.
  for center in rim_of(chart, reach) {
    clear_disc(edit is_cut_off, center, radius + margin_millimeters)
  }

  is_cut_off
}

// Returns the cells that the robot can reach, and that have a side against one that it can't.
pub fn rim_of(chart: Chart, reach: Search) -> List<Cell> {
  area = chart.grounds.area
  var rim = List<Cell>()
  for y in area.bottom..area.bottom + area.height {
    for x in area.left..area.left + area.width {
      cell = Cell { x, y }
      if reach.cost_to(cell) is not none and cell.sides().any(side => reach.cost_to(side) is none) {
        rim.push(cell)
      }
    }
  }

  rim
}

fn clear_disc(edit marks: Raster<Bool>, center: Cell, millimeters: Size) {
  cells = millimeters / cell_millimeters
  for y in center.y - cells..center.y + cells + 1 {
    for x in center.x - cells..center.x + cells + 1 {
      cell = Cell { x, y }
      is_inside = cell.squared_distance(center) * cell_millimeters * cell_millimeters
        <= millimeters * millimeters
      if is_inside and marks.area.has(cell) { marks.at(cell) = false }
    }
  }
}

// Returns the marked cells that are joined to `first` by sides or corners, and clears them.
fn take_patch(edit marks: Raster<Bool>, first: Cell) -> List<Cell> {
  var cells: List<Cell> = [first], next = 0
  marks.at(first) = false
  while next < cells.size {
    for cell in cells[next].block() {
      if marks.area.has(cell) and replace(edit marks.at(cell), false) { cells.push(cell) }
    }

    next += 1
  }

  cells
}

pub fn summary_of(cells: [Cell]) -> CutOffPatch {
  require not cells.is_empty()

  middle = Cell {
    x: cells.sum(cell => cell.x) / cells.size,
    y: cells.sum(cell => cell.y) / cells.size,
  }

  CutOffPatch {
    area: F64(cells.size) / F64(cells_per_square_meter),
    cell: cells.min_by(cell => cell.squared_distance(middle)) else panic("there's a cell"),
  }
}
