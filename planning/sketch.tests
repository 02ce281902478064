// Charts that are drawn as text, for the other tests.

import ../geometry { Area, Cell, Ground }
import ../raster { Raster }
import ./chart { Chart }

// A # is blocked, a ? is unknown and anything else is open. The first line is y = 0.
pub fn sketch(picture: Str) -> Chart {
  rows = picture.lines()
  area = Area { left: 0, bottom: 0, width: rows[0].size, height: rows.size }
  Chart { grounds: Raster.filled_by(area, cell => ground_of(rows[cell.y][cell.x])) }
}

table ground_of(symbol: u8) -> Ground {
  '#'  => :blocked
  '?'  => :unknown
  else => :open
}
