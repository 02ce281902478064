test "a ray visits the cells that it crosses, and no others" (x: i8, y: i8, angle: u8, length: u8) {
  origin = Point { x: F64(x) / 100.0, y: F64(y) / 100.0 }
  ray = Beam { direction: unit_vector(F64(angle)), length: F64(length) / 100.0, is_hit: true }
  var cells = List<Cell>()
  for_cells_before_end(origin, ray, cell => cells.push(cell))
  cells.push(origin.plus(ray.end()).cell())

  expect cells[0] == origin.cell()
  for i in 1..cells.size {
    expect (cells[i].x - cells[i - 1].x).abs() + (cells[i].y - cells[i - 1].y).abs() == 1
  }

  half_width = cell_size / 2.0 * (ray.direction.x.abs() + ray.direction.y.abs())
  expect cells.all(
    cell => ray.direction.cross(cell.center().minus(origin)).abs() <= half_width + 1e-9
  )
}
