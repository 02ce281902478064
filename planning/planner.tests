import ./sketch { sketch }

const corridor = """
  ###############
  #.............?
  #.............?
  #.............?
  ###############
  """

// The body covers three cells by three.
fn plan_for(picture: Str, in_view: [Cell] = [], start: Cell = Cell { x: 2, y: 2 }) -> Plan {
  plan(sketch(picture), in_view, Footprint.new(100), start, Visits.new(), Looks.new())
}

test "the robot is sent to the open end of a corridor" {
  cells = List.filled_by(11, i => Cell { x: 2 + i, y: 2 })
  expect plan_for(corridor) == :explore([Route { cells, edge_width: 0.1 }])
}

test "a closed corridor is finished" {
  expect plan_for(corridor.replace("?", "#")) == :finished([])
}

test "a worker in the way makes the robot wait, and doesn't finish the map" {
  expect plan_for(corridor, [Cell { x: each(3, 8), y: 1 }]) == :wait
}

test "a robot that's against the wall gets no route, and the map isn't finished" {
  expect plan_for(each(corridor, corridor.replace("?", "#")), start: Cell { x: 5, y: 1 })
    == :cramped
}

test "only the best few routes are offered" {
  open_floor = "{".".repeat(90)}\n".repeat(90)
  expect plan_for(open_floor) is :explore(routes) and routes.size == max_routes
}
