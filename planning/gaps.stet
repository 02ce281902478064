// Finds the gaps that the robot only just fits through on the map.
//
// Which cells a door's frame blocks depends on noise, and on where it's seen from, so such a gap
// can close behind the robot. Where the frame's surfaces are hardly changes, so gaps are judged by
// that.

import ../geometry { Cell, Point, cell_millimeters, cell_size }
import ./chart { Chart, Footprint }

// In meters. No route can step over the cells that are this near a line.
const line_reach = 0.075

// The straight line between two surfaces, with no other inside the circle that has it as a
// diameter.
pub type Gap { from: Point, to: Point }

fn Gap.width(self) -> F64 { @to.minus(@from).length() }

fn Gap.middle(self) -> Point { @from.plus(@to).times(0.5) }

fn Gap.direction(self) -> Point { @to.minus(@from).times(1.0 / @width()) }

// Noise can block a cell that's up to half of this many meters beyond each side of a gap.
const noise_margin = 0.11

// Returns true if the body might not get through, were the sides to block other cells.
fn Gap.is_tight(self, footprint: Footprint) -> Bool {
  across = @direction()
  cell_span = cell_size * (across.x.abs() + across.y.abs())
  @width() < min(footprint.span(across) + cell_span + noise_margin, widest_tight_gap(footprint))
}

// On a slant, the cells' corners slip past each other, so rounding takes under 0.8 of a cell. Noise
// on top of that is rare, and allowing for it would keep a body of 0.6 m out of a doorway of 1.1 m.
fn widest_tight_gap(footprint: Footprint) -> F64 { footprint.diagonal() + 0.8 * cell_size }

// Returns the cells of a square that holds the circle that has the gap as its diameter.
fn Gap.surroundings(self) -> List<Cell> {
  @middle().cell().square_around(whole_cells(@width() / 2.0))
}

// Returns the cells between the two sides whose centers are within `reach` meters of the line.
pub fn Gap.cells_within(self, reach: F64) -> List<Cell> {
  across = @direction()
  @surroundings().filter(cell => {
    offset = cell.center().minus(@middle())
    across.dot(offset).abs() <= @width() / 2.0 and across.cross(offset).abs() <= reach
  })
}

// Returns the tight gaps that the body fits in now. `surface_of` says where the surface is that has
// blocked a cell.
pub fn tight_gaps(chart: Chart, footprint: Footprint, surface_of: fn(Cell) -> Point) -> List<Gap> {
  shortest = 2 * footprint.radius / cell_millimeters + 1
  longest = whole_cells(widest_tight_gap(footprint)) + 1
  var gaps = List<Gap>()
  for_blocked_pairs(chart, longest, (one, other) => {
    if not shortest * shortest <= one.squared_distance(other) <= longest * longest { return }
    middle = Cell { x: one.x + (other.x - one.x) / 2, y: one.y + (other.y - one.y) / 2 }
    if middle.sides().any(cell => chart.ground(cell) != :open) { return }

    gap = Gap { from: surface_of(one), to: surface_of(other) }
    is_tight = gap.is_tight(footprint)
      and gap.cells_within(line_reach).any(cell => chart.room_at(cell, footprint) == :open)
      and not is_corner(chart, gap, surface_of)
    if is_tight { gaps.push(gap) }
  })

  gaps
}

// Returns true if the line only cuts across a corner, or passes close by a shorter one.
fn is_corner(chart: Chart, gap: Gap, surface_of: fn(Cell) -> Point) -> Bool {
  gap.surroundings().any(cell => {
    if chart.ground(cell) != :blocked { return false }
    surface = surface_of(cell)
    gap.from.minus(surface).dot(gap.to.minus(surface)) < 0.0
  })
}

// Visits each pair of blocked cells that are within `reach` cells along both axes, once.
inline fn for_blocked_pairs(chart: Chart, reach: Int, visit: fn(Cell, Cell)) {
  area = chart.grounds.area
  rows = List.filled_by(area.height, index => blocked_in_row(chart, area.bottom + index))
  for index, row in rows {
    for others in rows[index..].first_items(reach + 1) {
      var first = 0
      for one in row {
        while first < others.size and others[first].x < one.x - reach { first += 1 }
        for other in others[first..] {
          if other.x > one.x + reach { break }
          if other.y > one.y or other.x > one.x { visit(one, other) }
        }
      }
    }
  }
}

fn blocked_in_row(chart: Chart, y: Int) -> List<Cell> {
  area = chart.grounds.area
  var cells = List<Cell>()
  for x in area.left..area.left + area.width {
    if chart.ground(Cell { x, y }) == :blocked { cells.push(Cell { x, y }) }
  }

  cells
}

fn whole_cells(meters: F64) -> Int {
  (meters / cell_size).ceil().to_int() else panic("a gap is a few meters at most")
}
