// Makes the cells near an obstacle cost more, so that routes keep to the middle of an aisle.

import ../geometry { Cell, cell_millimeters }
import ../raster { Raster }
import ./chart { Chart, Radius }

// How much room a route should leave beside the body where it can, in cells.
const comfortable_margin = 5

// With nothing left to explore, a route may as well keep to the roomier aisles.
pub const roomy_margin = 7

// Distances are in halves of a cell, which makes a diagonal step about three.
const straight_step = 2
const diagonal_step = 3

pub fn tolls_for(chart: Chart, radius: Radius, margin: Size = comfortable_margin) -> Raster<u8> {
  area = chart.grounds.area
  highest = u8((radius.ceil_div(cell_millimeters) + 1 + margin) * straight_step)
  var tolls =
    Raster.filled_by(area, cell => if chart.ground(cell) == :blocked { highest } else { u8(0) })

  // A toll falls off with distance. One sweep carries it up and right, and another down and left.
  for y in area.bottom..area.bottom + area.height {
    for x in area.left..area.left + area.width { spread_to(edit tolls, Cell { x, y }, -1) }
  }

  for y in reverse area.bottom..area.bottom + area.height {
    for x in reverse area.left..area.left + area.width { spread_to(edit tolls, Cell { x, y }, 1) }
  }

  tolls
}

// Raises a cell's toll to suit the four neighbors that the sweep has passed, which are toward
// `side`.
inline fn spread_to(edit tolls: Raster<u8>, cell: Cell, side: Int) {
  var toll = Int(tolls.at(cell))
  for (dx, dy) in [(side, 0), (-1, side), (0, side), (1, side)] {
    neighbor = tolls.get(Cell { x: cell.x + dx, y: cell.y + dy }) else continue
    toll = max(toll, Int(neighbor) - if dx == 0 or dy == 0 { straight_step } else { diagonal_step })
  }

  tolls.at(cell) = u8(toll)
}
