import ./sketch { sketch }

// The body covers three cells by three. The room at the top is the robot's, and `wall` parts it
// from another.
fn ways_through(wall: Str, trail: [Cell] = []) -> List<List<Int>> {
  (side, floor) = ("#".repeat(32) + "\n", "#{".".repeat(30)}#\n")
  chart = sketch(side + floor.repeat(4) + wall + "\n" + floor.repeat(10) + side)
  :explored(leftovers) = survey(chart, Footprint.new(100), Cell { x: 2, y: 2 }, Set.of(trail))
    else panic("there's no edge")
  leftovers.map(leftover => leftover.ways.map(way => way.x).sorted())
}

test "the way to a patch is the gap that leads to it, though a wall is as near" {
  expect ways_through("#########################.######") == [[25]]
}

test "each gap is a way" {
  expect ways_through("####.####################.######") == [[4, 25]]
}

test "a doorway that the body fits through leaves nothing cut off" {
  expect ways_through("####.##################...######") == []
}

test "a patch that's sealed off has its way where the seal is thinnest" {
  expect ways_through("""
    ################################
    ??????????????????..????????????
    """)
    == [[18, 19]]
}

test "a door that the robot came through is the way, though the wall is thinner" {
  wall = "{"#".repeat(32)}\n#..........#######.............#"
  expect ways_through(wall, [Cell { x: 14, y: 4 }, Cell { x: 14, y: 7 }]) == [[13, 14, 15]]
}

test "a patch that's behind another has the same way" {
  floor = "#{".".repeat(30)}#\n"
  walls = "####.###########################\n{floor.repeat(8)}{"#".repeat(32)}"
  expect ways_through(walls) == [[4], [4]]
}

test "there's nothing to survey while an edge remains, or where the body doesn't fit" {
  chart = sketch("......\n".repeat(6))
  expect survey(chart, Footprint.new(100), Cell { x: 2, y: 2 }, Set()) == :unexplored
  expect survey(chart, Footprint.new(100), Cell { x: 0, y: 2 }, Set()) == :cramped
}
