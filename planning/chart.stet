// The map as the planner sees it, and where on it the robot's body fits.

import ../geometry { Cell, Ground, Point, cell_millimeters, cell_size }
import ../raster { Raster }
import ./rules { can_overlap, fits, might_fit }

// The radius of a circle around the robot's center that holds all of it, in millimeters.
pub type Radius = Int where 1 <= it <= 2000

// Every cell outside the raster is unknown.
pub data Chart {
  grounds: Raster<Ground>,
  // The body is taken not to fit with its center in these cells, which are in tight gaps.
  barred: Set<Cell> = Set(),
}

pub fn Chart.ground(self, cell: Cell) -> Ground { @grounds.get(cell) else :unknown }

// Returns a copy in which none of `cells` is open.
pub fn Chart.with_blocked(self, cells: [Cell]) -> Chart {
  claim every cell: Cell {
    result.ground(cell)
      == if cells.has(cell) and @grounds.area.has(cell) { :blocked } else { @ground(cell) }
  }

  claim identical(result.barred, @barred)

  var grounds = copy @grounds
  for cell in cells {
    if grounds.area.has(cell) { grounds.at(cell) = :blocked }
  }

  Chart { grounds, barred: @barred }
}

// The cells that the body can overlap while its center is anywhere in one cell.
pub type Footprint {
  pub readonly radius: Radius,
  // For each row, from the center's outward, how many cells it reaches to each side.
  half_widths: List<Int>,
}
  claim @half_widths.size == @radius.ceil_div(100) + 1
  claim every row, half_width in @half_widths { is_half_width(@radius, row, half_width) }

spec fn is_half_width(radius: Int, row: Int, half_width: Int) -> Bool {
  1 <= half_width <= 20
    and can_overlap(radius, half_width, row)
    and not can_overlap(radius, half_width + 1, row)
}

pub fn Footprint.new(radius: Radius) -> Footprint {
  claim result.radius == radius

  reach = radius.ceil_div(cell_millimeters)
  Footprint { radius, half_widths: List.filled_by(reach + 1, row => half_width_of(radius, row)) }
}

// Returns the meters between its furthest corners.
pub fn Footprint.diagonal(self) -> F64 {
  var longest = 0.0
  for row, half_width in @half_widths {
    longest = max(longest, F64(2 * row + 1).hypot(F64(2 * half_width + 1)))
  }

  longest * cell_size
}

// Returns how many meters it spans along a direction that's one unit long.
pub fn Footprint.span(self, direction: Point) -> F64 {
  var longest = 0.0
  for row, half_width in @half_widths {
    span = F64(2 * half_width + 1) * direction.x.abs() + F64(2 * row + 1) * direction.y.abs()
    longest = max(longest, span)
  }

  longest * cell_size
}

fn half_width_of(radius: Radius, row: Size) -> Int {
  require row <= radius.ceil_div(cell_millimeters)
  claim is_half_width(radius, row, result)

  var half_width = 1
  while gap(row) * gap(row) + gap(half_width + 1) * gap(half_width + 1) < radius * radius {
    invariant 1 <= half_width <= 20 and can_overlap(radius, half_width, row)

    half_width += 1
  }

  half_width
}

// Returns the millimeters between the nearest sides of two cells that are `cells` apart.
fn gap(cells: Int) -> Int { max(cells - 1, 0) * cell_millimeters }

// Says whether the body fits at `center`. It's blocked if that's barred or any cell under it is
// blocked, open if they're all open, and otherwise unknown.
pub fn Chart.room_at(self, center: Cell, footprint: Footprint) -> Ground {
  claim (result == :open) == fits(self, footprint.radius, center)
  claim (result != :blocked) == might_fit(self, footprint.radius, center)

  if @barred.has(center) { return :blocked }

  proof covers_exactly(footprint, center)
  var room = Ground.open
  reach = footprint.half_widths.size - 1
  for dy in -reach..reach + 1 {
    invariant room == :open or not fits(self, footprint.radius, center)

    half_width = footprint.half_widths[dy.abs()]
    for dx in -half_width..half_width + 1 {
      invariant room != :blocked
      invariant every cell: Cell {
        if (cell.y - center.y < dy or (cell.y - center.y == dy and cell.x - center.x < dx))
            and footprint.covers(cell.x - center.x, cell.y - center.y) {
          @ground(cell) == :open or @ground(cell) == room
        }
      }

      proof covers_offset(footprint, dx, dy)
      match @ground(Cell { x: center.x + dx, y: center.y + dy }) {
        :blocked => return :blocked
        :unknown => room = :unknown
        :open => {}
      }
    }
  }

  room
}

spec fn Footprint.covers(self, dx: Int, dy: Int) -> Bool {
  row = if dy < 0 { -dy } else { dy }
  row < @half_widths.size and -@half_widths[row] <= dx <= @half_widths[row]
}

proof fn covers_exactly(footprint: Footprint, center: Cell) {
  claim every cell: Cell {
    can_overlap(footprint.radius, cell.x - center.x, cell.y - center.y)
      == footprint.covers(cell.x - center.x, cell.y - center.y)
  } by {
    covers_offset(footprint, cell.x - center.x, cell.y - center.y)
  }
}

proof fn covers_offset(footprint: Footprint, dx: Int, dy: Int) {
  claim can_overlap(footprint.radius, dx, dy) == footprint.covers(dx, dy)

  row = if dy < 0 { -dy } else { dy }
  if row < footprint.half_widths.size {
    prove is_half_width(footprint.radius, row, footprint.half_widths[row])
  }
}
