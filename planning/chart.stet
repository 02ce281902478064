// The map as the planner sees it, and where on it the robot's body fits.

import ../geometry { Cell, Ground, cell_millimeters }
import ../raster { Raster }

// The radius of a circle around the robot's center that holds all of it, in millimeters.
pub type Radius = Int where 1 <= it <= 2000

// Every cell outside the raster is unknown.
pub data Chart { grounds: Raster<Ground> }

pub fn Chart.ground(self, cell: Cell) -> Ground { @grounds.get(cell) else :unknown }

// Returns a copy in which none of `cells` is open.
pub fn Chart.with_blocked(self, cells: [Cell]) -> Chart {
  var grounds = copy @grounds
  for cell in cells {
    if grounds.area.has(cell) { grounds.at(cell) = :blocked }
  }

  Chart { grounds }
}

// The cells that the body can overlap while its center is anywhere in one cell.
pub type Footprint {
  pub readonly radius: Radius,
  // For each row, from the center's outward, how many cells it reaches to each side.
  half_widths: List<Int>,
}

pub fn Footprint.new(radius: Radius) -> Footprint {
  reach = radius.ceil_div(cell_millimeters)
  half_widths = List.filled_by(reach + 1, row => {
    var half_width = reach
    while gap(row).pow(2) + gap(half_width).pow(2) >= radius * radius { half_width -= 1 }
    half_width
  })

  Footprint { radius, half_widths }
}

// Returns the millimeters between the nearest sides of two cells that are `cells` apart.
fn gap(cells: Int) -> Int { max(cells - 1, 0) * cell_millimeters }

// Says whether the body fits at `center`. It's blocked if any cell under it is, open if they all
// are, and otherwise unknown.
pub fn Chart.room_at(self, center: Cell, footprint: Footprint) -> Ground {
  var room = Ground.open
  reach = footprint.half_widths.size - 1
  for dy in -reach..reach + 1 {
    half_width = footprint.half_widths[dy.abs()]
    for dx in -half_width..half_width + 1 {
      match @ground(Cell { x: center.x + dx, y: center.y + dy }) {
        :blocked => return :blocked
        :unknown => room = :unknown
        :open => {}
      }
    }
  }

  room
}
