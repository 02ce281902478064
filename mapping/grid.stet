// A map that scans are drawn on. It grows as they reach further, and its copies share the tiles
// that they haven't changed, which is what lets every particle have its own.

import ../geometry { Area, Cell, Point, Pose, cell_size, unit_vector }
import ../raster { Raster }
import ./patch { Patch, View }
import ./scan { Beam }
import ./spot { Spot, unseen }

const tile_bits = 4
const tile_side = 1 << tile_bits
const tile_size = tile_side * tile_side

type Tile = [Spot; tile_size]

pub type Grid { tiles: Raster<Frozen<Tile>> }

pub fn Grid.new() -> Grid {
  Grid { tiles: Raster.filled(Area.around(Cell { x: 0, y: 0 }, 0), blank_tile()) }
}

fn blank_tile() -> Frozen<Tile> { Frozen.of([unseen; tile_size]) }

fn tile_of(cell: Cell) -> Cell { Cell { x: cell.x >> tile_bits, y: cell.y >> tile_bits } }

fn place_in_tile(cell: Cell) -> Int {
  (cell.y & (tile_side - 1)) * tile_side + (cell.x & (tile_side - 1))
}

// Returns an area outside which every cell is unknown.
pub fn Grid.area(self) -> Area {
  Area { left, bottom, width, height } = @tiles.area
  Area {
    left: left * tile_side,
    bottom: bottom * tile_side,
    width: width * tile_side,
    height: height * tile_side,
  }
}

pub inline fn Grid.spot(self, cell: Cell) -> Spot {
  tile = @tiles.get(tile_of(cell)) else return unseen
  tile.value[place_in_tile(cell)]
}

inline fn Grid.edit_spot(edit self, cell: Cell, change: nonblocking fn(edit Spot)) {
  @tiles.at(tile_of(cell)).edit_value((edit tile) => change(edit tile[place_in_tile(cell)]))
}

fn Grid.cover(edit self, area: Area) {
  first = tile_of(Cell { x: area.left, y: area.bottom })
  last = tile_of(Cell { x: area.left + area.width - 1, y: area.bottom + area.height - 1 })
  @tiles.cover(Area.around(first, 0).union(Area.around(last, 0)), blank_tile())
}

// A grid as it's saved. A tile that no scan has reached is none.
pub data PackedGrid { tiles: Raster<PackedTile?> }

// Most of a tile's cells are alike, so each kind is kept once, and a cell says which kind it is.
pub data PackedTile { kinds: List<Spot>, cells: List<u8> }
  where kinds.size <= tile_size and cells.size == tile_size and cells.all(kind => kind < kinds.size)

pub spec fn PackedGrid.spot(self, cell: Cell) -> Spot {
  if @tiles.area.has(tile_of(cell)) {
    spot_in(@tiles.at(tile_of(cell)), place_in_tile(cell))
  } else {
    unseen
  }
}

spec fn spot_in(tile: PackedTile?, place: Int) -> Spot {
  if tile is some(packed) and 0 <= place < tile_size {
    packed.kinds[packed.cells[place]]
  } else {
    unseen
  }
}

pub fn Grid.packed(self) -> PackedGrid {
  claim every cell: Cell { result.spot(cell) == @spot(cell) }

  PackedGrid { tiles: Raster.filled_by(@tiles.area, cell => packed_tile(@tiles.at(cell).value)) }
}

fn packed_tile(tile: Tile) -> PackedTile? {
  claim every place in 0..tile_size { spot_in(result, place) == tile[place] }

  if tile.all(spot => spot == unseen) { return none }

  var kinds = List<Spot>(), cells = List<u8>()
  for place, spot in tile {
    invariant cells.size == place and kinds.size <= place
    invariant every done in 0..place {
      cells[done] < kinds.size and kinds[cells[done]] == tile[done]
    }

    kind = kinds.find(spot) else kinds.size
    if kind == kinds.size { kinds.push(spot) }
    cells.push(u8(kind))
  }

  PackedTile { kinds, cells }
}

pub fn PackedGrid.unpacked(self) -> Grid {
  claim every cell: Cell { result.spot(cell) == @spot(cell) }

  blank = blank_tile()
  tiles = Raster.filled_by(@tiles.area, cell => match @tiles.at(cell) {
    some(tile) => Frozen.of(tile.unpacked())
    none => blank
  })

  Grid { tiles }
}

fn PackedTile.unpacked(self) -> Tile {
  claim every place in 0..tile_size { result[place] == @kinds[@cells[place]] }

  var tile = [unseen; tile_size]
  for place in 0..tile_size { tile[place] = @kinds[@cells[place]] }
  tile
}

// Returns true if it's all within `reach` cells of the origin, along each axis.
pub fn PackedGrid.is_within(self, reach: Size) -> Bool {
  Area { left, bottom, width, height } = @tiles.area
  [left, bottom, left + width, bottom + height].all(side => side.abs() * tile_side <= reach)
}

// Adds what a scan from `pose` saw.
pub fn Grid.draw(edit self, pose: Pose, beams: [Beam]) {
  origin = pose.position()
  facing = unit_vector(pose.heading)
  rays = beams.map(beam => beam.turned(facing))

  var area = Area.around(origin.cell(), 0)
  for ray in rays {
    area = area.union(Area.around(origin.plus(ray.end()).cell(), 0))
  }

  @cover(area)

  // A scan counts once for each cell, however many beams reach it, and hits come first.
  var is_counted = Raster.filled(area, false)
  for ray in rays {
    if not ray.is_hit { continue }
    end = origin.plus(ray.end())
    cell = end.cell()
    is_first = not replace(edit is_counted.at(cell), true)
    @edit_spot(cell, (edit spot) => {
      spot.add_surface_point(end.minus(cell.center()), ray.direction)
      if is_first { spot.add_hit() }
    })
  }

  for index in 0..rays.size { @draw_misses(origin, rays, index, edit is_counted) }
}

fn Grid.draw_misses(
  edit self,
  origin: Point,
  rays: [Beam],
  index: Size,
  edit is_counted: Raster<Bool>,
) {
  for_cells_before_end(origin, rays[index], cell => {
    if is_counted.at(cell) { return }
    spot = @spot(cell)
    surface = cell.center().plus(spot.surface_offset()).minus(origin)
    if spot.has_surface() and not pierces(rays, index, surface) { return }

    is_counted.at(cell) = true
    if not spot.is_clear() { @edit_spot(cell, (edit changed) => changed.add_miss()) }
  })
}

// A face is well seen from this near, in meters, once this many beams have ended in one cell of it.
const well_seen_range = 4.0
const well_seen_hits = 20

// Where a scan from `pose` is on a face that `recent` has seen well, this takes off what's left of
// older faces just in front of it or behind it. Those are too near it to fade, so a shelf would
// grow thicker each time that it was restocked.
pub fn Grid.forget_old_faces(edit self, recent: Grid, view: View, pose: Pose) {
  facing = unit_vector(pose.heading)
  for seen in view.hits {
    hit = seen.placed(pose.position(), facing)
    face = recent.spot(hit.center.cell())
    is_well_seen = face.ground == :blocked and face.hits >= well_seen_hits
    if not is_well_seen or seen.center.length() > well_seen_range { continue }

    for step in -4..=4 {
      cell = hit.center.plus(hit.normal.times(0.07 * F64(step))).cell()
      spot = @spot(cell)
      if not spot.has_surface() and spot.ground != :blocked { continue }

      lately = recent.spot(cell)
      is_old = if step > 0 {
        lately.is_clear()
      } else {
        lately.ground == :unknown and spot != lately and spot.faces(hit.normal) and @is_buried(cell)
      }

      if is_old {
        @edit_spot(cell, (edit changed) => { changed = lately })
      }
    }
  }
}

// Returns true if no open floor touches the cell. New goods can shut a few open cells in, and those
// aren't floor.
fn Grid.is_buried(self, cell: Cell) -> Bool {
  not around(cell).any(near => @is_open(near) and around(near).count(next => @is_open(next)) > 3)
}

fn Grid.is_open(self, cell: Cell) -> Bool { @spot(cell).ground == :open }

// Returns the cell, and the eight that touch it.
fn around(cell: Cell) -> [Cell; 9] {
  var cells = [cell; 9]
  for index in 0..9 {
    cells[index] = Cell { x: cell.x + index % 3 - 1, y: cell.y + index / 3 - 1 }
  }

  cells
}

// Returns true if a beam from `sensor` would have to go right through a wall to reach the patch.
// The patch's own wall doesn't count, nor do goods that stand up to 15 cm in front of it.
pub fn Grid.hides(self, patch: Patch, sensor: Point) -> Bool {
  end = patch.center.minus(sensor)
  if end.length() < cell_size { return false }

  ray = Beam { direction: end.times(1.0 / end.length()), length: end.length(), is_hit: true }
  var is_hidden = false
  for_cells_before_end(sensor, ray, cell => {
    surface = @wall_in(cell) else return
    if surface.minus(patch.center).dot(patch.normal) > 0.15 and @is_astride(cell, sensor, ray) {
      is_hidden = true
    }
  })

  is_hidden
}

// Returns how far it is to the first wall that a ray goes right through, and well beyond.
pub fn Grid.wall_across(self, origin: Point, ray: Beam) -> F64? {
  var distance: F64? = none
  for_cells_before_end(origin, Beam { ..ray, length: ungrazed_share * ray.length }, cell => {
    if distance is none and @wall_in(cell) is some(surface) and @is_astride(cell, origin, ray) {
      distance = surface.minus(origin).length()
    }
  })

  distance
}

// Returns where on the floor a blocked cell's surface is.
fn Grid.wall_in(self, cell: Cell) -> Point? {
  spot = @spot(cell)
  if spot.ground == :blocked { cell.center().plus(spot.surface_offset()) } else { none }
}

// Noise spills a surface's hits into cells whose own hits are up to this many meters from it.
const widest_spill = 0.07

// Returns where the surface is that has blocked a cell, which may be just outside the cell.
pub fn Grid.surface_in(self, cell: Cell) -> Point {
  own = cell.center().plus(@spot(cell).surface_offset())
  var total = Point { x: 0.0, y: 0.0 }, hits = 0.0
  for near in around(cell) {
    spot = @spot(near)
    offset = near.center().plus(spot.surface_offset()).minus(own)
    if offset.length() > widest_spill { continue }
    total = total.plus(offset.times(F64(spot.hits)))
    hits += F64(spot.hits)
  }

  if hits == 0.0 { own } else { own.plus(total.times(1.0 / hits)) }
}

// Returns true if there's wall on both sides of the ray at this cell. At a corner, a ray can cross
// a blocked cell and miss what's in it.
fn Grid.is_astride(self, cell: Cell, origin: Point, ray: Beam) -> Bool {
  var has_left = false, has_right = false
  for y in cell.y - 1..=cell.y + 1 {
    for x in cell.x - 1..=cell.x + 1 {
      surface = @wall_in(Cell { x, y }) else continue
      if ray.direction.cross(surface.minus(origin)) > 0.0 {
        has_left = true
      } else {
        has_right = true
      }
    }
  }

  has_left and has_right
}

// Beyond this share of its length, a ray may be grazing the wall that it's about to meet.
const ungrazed_share = 0.85

// A ray only counts against a surface that it goes right through, and well beyond. Otherwise rays
// that graze a wall on their way to a later part of it would wear it away. Near its end, it takes
// the rays on both sides to tell that from seeing through something that stood in front of a wall.
fn pierces(rays: [Beam], index: Size, surface: Point) -> Bool {
  ray = rays[index]
  if ray.direction.cross(surface).abs() > 0.025 { return false }

  ray.direction.dot(surface) <= ungrazed_share * ray.length
    or [-1, 1].all(side => sees_past(rays, index, side, surface))
}

// Returns true if the rays from `index` on, to one `side`, go 15 cm beyond the surface until one of
// them is 10 cm wide of it.
fn sees_past(rays: [Beam], index: Size, side: Int, surface: Point) -> Bool {
  least_length = surface.length() + 0.15
  var next: Int = index
  while rays.get(next) is some(ray) and ray.length >= least_length {
    if ray.direction.cross(surface).abs() >= 0.1 { return true }
    next += side
  }

  false
}

// Visits each cell that a ray crosses, in order, apart from the one that it ends in.
inline fn for_cells_before_end(origin: Point, ray: Beam, visit: fn(Cell)) {
  start = origin.cell()
  end = origin.plus(ray.end()).cell()
  offset = origin.minus(start.center())
  var across = Crossings.new(offset.x, ray.direction.x)
  var up = Crossings.new(offset.y, ray.direction.y)
  var cell = copy start
  while cell != end {
    visit(cell)

    // Rounding can't lead it past the end, since it stays in the end's row or column once it's
    // there.
    if cell.y == end.y or (cell.x != end.x and across.next < up.next) {
      cell.x += (end.x - start.x).sign()
      across.next += across.spacing
    } else {
      cell.y += (end.y - start.y).sign()
      up.next += up.spacing
    }
  }
}

// The distances along a ray at which it enters the next column, or the next row.
type Crossings { next: F64, spacing: F64 }

fn Crossings.new(offset: F64, slope: F64) -> Crossings {
  to_border = cell_size / 2.0 - offset * slope.sign()
  Crossings { next: to_border / slope.abs(), spacing: cell_size / slope.abs() }
}
