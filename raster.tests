const area = Area { left: -2, bottom: 5, width: 3, height: 2 }

test "each cell has its own item" {
  var raster = Raster.filled_by(area, cell => cell.x * 100 + cell.y)
  raster.at(Cell { x: 0, y: 5 }) = 1
  expect raster.items == [-195, -95, 1, -194, -94, 6]
  expect raster.get(Cell { x: -2, y: 6 }) == -194
  expect raster.get(Cell { x: 1, y: 5 }) is none
}

test "items stay in their cells when it grows" {
  var raster = Raster.filled(area, 7)
  raster.cover(Area.around(Cell { x: -3, y: 4 }, 0), 0)
  expect raster.area == Area { left: -3, bottom: 4, width: 4, height: 3 }
  expect raster.items == [0, 0, 0, 0, 0, 7, 7, 7, 0, 7, 7, 7]
}
