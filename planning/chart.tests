import ./sketch { sketch }

test "a footprint is round, and grows as soon as the body could touch another cell" {
  expect Footprint.new(each(1, 100)).half_widths == [1, 1]
  expect Footprint.new(101).half_widths == [2, 2, 1]
  expect Footprint.new(300).half_widths == [3, 3, 3, 3]
  expect Footprint.new(500).half_widths == [5, 5, 5, 5, 4, 3]
}

test "the body fits only where every cell under it is open" {
  chart = sketch("""
    ....#.?..
    .........
    .........
    """)
  rooms = List.filled_by(9, x => chart.room_at(Cell { x, y: 1 }, Footprint.new(100)))
  expect rooms
    == [:unknown, :open, :open, :blocked, :blocked, :blocked, :unknown, :unknown, :unknown]
}
