// A value for each cell of a rectangle.

import bytes { Bytes }
import ./geometry { Area, Cell }

pub type Raster<T: Copy + Owned> { pub readonly area: Area, items: List<T> }
  where items.size == area.width * area.height

pub Raster<T: Bytes<For> + Copy + Owned> is Bytes

pub fn Raster.filled(area: Area, item: T) -> Raster<T> {
  Raster { area, items: List.filled(area.width * area.height, item) }
}

pub fn Raster.filled_by(area: Area, item_at: fn(Cell) -> T) -> Raster<T> {
  claim result.area == area
  claim every cell: Cell {
    if area.has(cell) { identical(result.at(cell), item_at(cell)) }
  }

  items = List.filled_by(area.width * area.height, index => {
    item_at(Cell { x: area.left + index % area.width, y: area.bottom + index / area.width })
  })

  Raster { area, items }
}

pub fn Raster.at(self, cell: Cell) -> edit T {
  require @area.has(cell)

  @items[(cell.y - @area.bottom) * @area.width + (cell.x - @area.left)]
}

// Returns none for a cell that's outside the area.
pub fn Raster.get(self, cell: Cell) -> read T? {
  if @area.has(cell) { @at(cell) } else { none }
}

// Grows the raster until it covers `area` too, and gives each new cell `item`.
pub fn Raster.cover(edit self, area: Area, item: T) {
  union = @area.union(area)
  if union != @area { self = Raster.filled_by(union, cell => @get(cell) else item) }
}
