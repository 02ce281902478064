// A map that scans are drawn on. It grows as they reach further, and its copies share the tiles
// that they haven't changed, which is what lets every particle have its own.

import ../geometry { Area, Cell, Point, Pose, cell_size, unit_vector }
import ../raster { Raster }
import ./patch { Patch, View }
import ./scan { Beam }
import ./spot { Spot, unseen }

part grid/drawing, grid/old_faces, grid/packing, grid/sight

const tile_bits = 4
const tile_side = 1 << tile_bits
const tile_size = tile_side * tile_side

type Tile = [Spot; tile_size]

pub type Grid { tiles: Raster<Frozen<Tile>> }

pub fn Grid.new() -> Grid {
  Grid { tiles: Raster.filled(Area.around(Cell { x: 0, y: 0 }, 0), blank_tile()) }
}

fn blank_tile() -> Frozen<Tile> { Frozen.of([unseen; tile_size]) }

fn tile_of(cell: Cell) -> Cell { Cell { x: cell.x >> tile_bits, y: cell.y >> tile_bits } }

fn place_in_tile(cell: Cell) -> Int {
  (cell.y & (tile_side - 1)) * tile_side + (cell.x & (tile_side - 1))
}

// Returns an area outside which every cell is unknown.
pub fn Grid.area(self) -> Area {
  Area { left, bottom, width, height } = @tiles.area
  Area {
    left: left * tile_side,
    bottom: bottom * tile_side,
    width: width * tile_side,
    height: height * tile_side,
  }
}

pub inline fn Grid.spot(self, cell: Cell) -> Spot {
  tile = @tiles.get(tile_of(cell)) else return unseen
  tile.value[place_in_tile(cell)]
}

inline fn Grid.edit_spot(edit self, cell: Cell, change: nonblocking fn(edit Spot)) {
  @tiles.at(tile_of(cell)).edit_value((edit tile) => change(edit tile[place_in_tile(cell)]))
}

fn Grid.cover(edit self, area: Area) {
  first = tile_of(Cell { x: area.left, y: area.bottom })
  last = tile_of(Cell { x: area.left + area.width - 1, y: area.bottom + area.height - 1 })
  @tiles.cover(Area.around(first, 0).union(Area.around(last, 0)), blank_tile())
}

// Returns the cell, and the eight that touch it.
fn around(cell: Cell) -> [Cell; 9] {
  var cells = [cell; 9]
  for index in 0..9 {
    cells[index] = Cell { x: cell.x + index % 3 - 1, y: cell.y + index / 3 - 1 }
  }

  cells
}

// Noise spills a surface's hits into cells whose own hits are up to this many meters from it.
const widest_spill = 0.07

// Returns a cell's surface point, averaged with the hits that have spilled into its neighbors. That
// may be just outside the cell.
pub fn Grid.smoothed_surface(self, cell: Cell) -> Point {
  own = @spot(cell).surface_point(cell)
  var total = Point { x: 0.0, y: 0.0 }, hits = 0.0
  for near in around(cell) {
    spot = @spot(near)
    offset = spot.surface_point(near).minus(own)
    if offset.length() > widest_spill { continue }
    total = total.plus(offset.times(F64(spot.hits)))
    hits += F64(spot.hits)
  }

  if hits == 0.0 { own } else { own.plus(total.times(1.0 / hits)) }
}
