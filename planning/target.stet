// A position that the robot is to go to, and which cells are near enough to it.

import ../geometry { Cell, Point }

// The most slack that a route can be asked for with, in meters.
export const max_slack: F64 = 2.0

// No cell that's near enough is more than this many from the one that holds the position.
const reach = 20

// Without this, rounding would put a center that's three cells away outside a slack of 0.3 m.
const nanometer = 1e-9

pub data Target { position: Point, slack: F64 } where 0.0 <= slack <= max_slack

pub fn Target.is_near(self, cell: Cell) -> Bool {
  cell == @position.cell() or cell.center().minus(@position).length() <= @slack + nanometer
}

// Returns every cell that's near enough.
pub fn Target.cells(self) -> List<Cell> {
  middle = @position.cell()
  var cells = List<Cell>()
  for y in middle.y - reach..middle.y + reach + 1 {
    for x in middle.x - reach..middle.x + reach + 1 {
      if @is_near(Cell { x, y }) { cells.push(Cell { x, y }) }
    }
  }

  cells
}
