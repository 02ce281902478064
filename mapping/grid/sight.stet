// Lines of sight: the cells that a ray crosses, and the walls that are in its way.

part of grid

// Returns true if a beam from `sensor` would have to go right through a wall to reach the patch.
// The patch's own wall doesn't count, nor do goods that stand up to 15 cm in front of it.
pub fn Grid.hides(self, patch: Patch, sensor: Point) -> Bool {
  end = patch.center.minus(sensor)
  if end.length() < cell_size { return false }

  ray = Beam { direction: end.times(1.0 / end.length()), length: end.length(), is_hit: true }
  var is_hidden = false
  for_cells_before_end(sensor, ray, cell => {
    surface = @point_if_blocked(cell) else return
    if surface.minus(patch.center).dot(patch.normal) > 0.15 and @is_astride(cell, sensor, ray) {
      is_hidden = true
    }
  })

  is_hidden
}

// Beyond this share of its length, a ray may be grazing the wall that it's about to meet.
const ungrazed_share = 0.85

// Returns how far it is to the first wall that a ray goes right through, and well beyond.
pub fn Grid.wall_across(self, origin: Point, ray: Beam) -> F64? {
  var distance: F64? = none
  for_cells_before_end(origin, Beam { ..ray, length: ungrazed_share * ray.length }, cell => {
    if distance is none
        and @point_if_blocked(cell) is some(surface)
        and @is_astride(cell, origin, ray) {
      distance = surface.minus(origin).length()
    }
  })

  distance
}

// Returns true if there's wall on both sides of the ray at this cell. At a corner, a ray can cross
// a blocked cell and miss what's in it.
fn Grid.is_astride(self, cell: Cell, origin: Point, ray: Beam) -> Bool {
  var has_left = false, has_right = false
  for y in cell.y - 1..=cell.y + 1 {
    for x in cell.x - 1..=cell.x + 1 {
      surface = @point_if_blocked(Cell { x, y }) else continue
      if ray.direction.cross(surface.minus(origin)) > 0.0 {
        has_left = true
      } else {
        has_right = true
      }
    }
  }

  has_left and has_right
}

// Returns the cell's surface point, or none if the cell isn't blocked.
fn Grid.point_if_blocked(self, cell: Cell) -> Point? {
  spot = @spot(cell)
  if spot.ground == :blocked { spot.surface_point(cell) } else { none }
}

// Visits each cell that a ray crosses, in order, apart from the one that it ends in.
inline fn for_cells_before_end(origin: Point, ray: Beam, visit: fn(Cell)) {
  start = origin.cell()
  end = origin.plus(ray.end()).cell()
  offset = origin.minus(start.center())
  var across = Crossings.new(offset.x, ray.direction.x)
  var up = Crossings.new(offset.y, ray.direction.y)
  var cell = copy start
  while cell != end {
    visit(cell)

    // Rounding can't lead it past the end, since it stays in the end's row or column once it's
    // there.
    if cell.y == end.y or (cell.x != end.x and across.next < up.next) {
      cell.x += (end.x - start.x).sign()
      across.next += across.spacing
    } else {
      cell.y += (end.y - start.y).sign()
      up.next += up.spacing
    }
  }
}

// The distances along a ray at which it enters the next column, or the next row.
type Crossings { next: F64, spacing: F64 }

fn Crossings.new(offset: F64, slope: F64) -> Crossings {
  to_border = cell_size / 2.0 - offset * slope.sign()
  Crossings { next: to_border / slope.abs(), spacing: cell_size / slope.abs() }
}
