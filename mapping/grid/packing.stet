// The form that a grid is saved in.

part of grid

// A tile that no scan has reached is none.
pub data PackedGrid { tiles: Raster<PackedTile?> }

// Most of a tile's cells are alike, so each kind is kept once, and a cell says which kind it is.
pub data PackedTile { kinds: List<Spot>, cells: List<u8> }
  where kinds.size <= tile_size and cells.size == tile_size and cells.all(kind => kind < kinds.size)

pub spec fn PackedGrid.spot(self, cell: Cell) -> Spot {
  if @tiles.area.has(tile_of(cell)) {
    spot_in(@tiles.at(tile_of(cell)), place_in_tile(cell))
  } else {
    unseen
  }
}

spec fn spot_in(tile: PackedTile?, place: Int) -> Spot {
  if tile is some(packed) and 0 <= place < tile_size {
    packed.kinds[packed.cells[place]]
  } else {
    unseen
  }
}

pub fn Grid.packed(self) -> PackedGrid {
  claim every cell: Cell { result.spot(cell) == @spot(cell) }

  PackedGrid { tiles: Raster.filled_by(@tiles.area, cell => packed_tile(@tiles.at(cell).value)) }
}

fn packed_tile(tile: Tile) -> PackedTile? {
  claim every place in 0..tile_size { spot_in(result, place) == tile[place] }

  if tile.all(spot => spot == unseen) { return none }

  var kinds = List<Spot>(), cells = List<u8>()
  for place, spot in tile {
    invariant cells.size == place and kinds.size <= place
    invariant every done in 0..place {
      cells[done] < kinds.size and kinds[cells[done]] == tile[done]
    }

    kind = kinds.find(spot) else kinds.size
    if kind == kinds.size { kinds.push(spot) }
    cells.push(u8(kind))
  }

  PackedTile { kinds, cells }
}

pub fn PackedGrid.unpacked(self) -> Grid {
  claim every cell: Cell { result.spot(cell) == @spot(cell) }

  blank = blank_tile()
  tiles = Raster.filled_by(@tiles.area, cell => match @tiles.at(cell) {
    some(tile) => Frozen.of(tile.unpacked())
    none => blank
  })

  Grid { tiles }
}

fn PackedTile.unpacked(self) -> Tile {
  claim every place in 0..tile_size { result[place] == @kinds[@cells[place]] }

  var tile = [unseen; tile_size]
  for place in 0..tile_size { tile[place] = @kinds[@cells[place]] }
  tile
}

// Returns true if it's all within `reach` cells of the origin, along each axis.
pub fn PackedGrid.is_within(self, reach: Size) -> Bool {
  Area { left, bottom, width, height } = @tiles.area
  [left, bottom, left + width, bottom + height].all(side => side.abs() * tile_side <= reach)
}
