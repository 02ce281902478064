// Returns an edge that runs up from (x, 0).
fn stretch(x: Int, size: Int, cost: Int) -> List<Edge> {
  List.filled_by(size, y => Edge { cell: Cell { x, y }, cost: cost + y })
}

fn order_of(edges: [Edge], visits: Visits = Visits.new()) -> List<(Int, Int)> {
  rank(edges, visits).map(destination => (destination.edge.cell.x, destination.size))
}

test "a wide edge beats a narrow one, unless it's much further" {
  expect order_of(stretch(0, 2, 500) + stretch(50, 15, 600)) == [(50, 15), (0, 2)]
  expect order_of(stretch(0, 2, 500) + stretch(50, 15, 3000)) == [(0, 2), (50, 15)]
}

test "an edge that the robot has stared at in vain goes last, but isn't dropped" {
  var visits = Visits.new()
  for _ in 0..100 { visits.add(Cell { x: 1, y: 1 }) }
  expect order_of(stretch(0, 15, 0) + stretch(50, 1, 9000), visits) == [(50, 1), (0, 15)]
}
