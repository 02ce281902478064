// A position that the robot is to go to, and which cells are near enough to it.

import ../geometry { Cell, Point, max_distance }
import ./rules { is_near_enough }

// The most slack that a route can be asked for with, in meters.
export const max_slack: F64 = 2.0

// No cell that's near enough is more than this many from the one that holds the position.
const reach = 20

// Without this, rounding would put a center that's three cells away outside a slack of 0.3 m.
const nanometer = 1e-9

pub data Target { position: Point, slack: F64 }
  where position.x.abs() <= max_distance
    and position.y.abs() <= max_distance
    and 0.0 <= slack <= max_slack

pub fn Target.is_near(self, cell: Cell) -> Bool {
  claim result == is_near_enough(@position, @slack, cell)

  cell == @position.cell() or cell.center().minus(@position).length() <= @slack + nanometer
}

// Returns every cell that's near enough.
pub fn Target.cells(self) -> List<Cell> {
  claim every cell: Cell { result.has(cell) == is_near_enough(@position, @slack, cell) }

  middle = @position.cell()
  prove every cell: Cell {
    if is_near_enough(@position, @slack, cell) {
      (cell.x - middle.x).abs() <= reach and (cell.y - middle.y).abs() <= reach
    }
  } by {
    is_within_reach(self, middle, cell)
  }

  var cells = List<Cell>()
  for y in middle.y - reach..middle.y + reach + 1 {
    for x in middle.x - reach..middle.x + reach + 1 {
      invariant every cell: Cell {
        cells.has(cell)
          == (is_near_enough(@position, @slack, cell)
            and (cell.y < y or (cell.y == y and cell.x < x)))
      }

      if @is_near(Cell { x, y }) { cells.push(Cell { x, y }) }
    }
  }

  cells
}

proof fn is_within_reach(target: Target, middle: Cell, cell: Cell) {
  require middle == target.position.cell(), is_near_enough(target.position, target.slack, cell)
  claim (cell.x - middle.x).abs() <= reach and (cell.y - middle.y).abs() <= reach

  if cell != middle {
    dx = F64(cell.x) * 0.1 - target.position.x
    dy = F64(cell.y) * 0.1 - target.position.y
    prove (dx * dx + dy * dy).sqrt() <= 2.001
    prove dx.abs() <= 2.01 and dy.abs() <= 2.01
  }
}
