test "with no slack, only the cell that holds the position is near enough" {
  target = Target { position: Point { x: 1.24, y: -0.26 }, slack: 0.0 }
  expect target.cells() == [Cell { x: 12, y: -3 }]
}

test "a center that's exactly the slack away is near enough, and the next one isn't" {
  (x, count, side) = (each(0, 138, -2000), each(1..=20), each(-1, 1))
  cells = Target { position: Point { x: F64(x) / 10.0, y: 0.0 }, slack: F64(count) / 10.0 }.cells()
  expect cells.has(Cell { x: x + side * count, y: 0 })
  expect not cells.has(Cell { x: x + side * (count + 1), y: 0 })
}

type Millimeters = Int where -200_000 <= it <= 200_000
type SlackMillimeters = Int where 0 <= it <= 2000

test "the cells are those that whole millimeters give" (
  x: Millimeters,
  y: Millimeters,
  slack: SlackMillimeters,
) {
  position = Point { x: F64(x) / 1000.0, y: F64(y) / 1000.0 }
  around = List.filled_by(51 * 51, i => Cell { x: x / 100 + i % 51 - 25, y: y / 100 + i / 51 - 25 })
  expected = around.filter(cell => {
    cell == position.cell() or (100 * cell.x - x).pow(2) + (100 * cell.y - y).pow(2) <= slack.pow(2)
  })

  expect Target { position, slack: F64(slack) / 1000.0 }.cells() == expected
}
