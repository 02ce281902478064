import ../geometry { Ground, Point }
import ./plain_search { cost_of, plain_costs }
import ./sketch { sketch }

// The body covers three cells by three, so it can't get into the room on the right.
const floor = """
  ###################
  #.............#...#
  #.................#
  #.............#...#
  ###################
  """

fn directions_to(
  x: F64,
  slack: F64 = 0.0,
  in_view: [Cell] = [],
  start: Cell = Cell { x: 2, y: 2 },
  picture: Str = floor,
) -> Directions {
  target = Target { position: Point { x, y: 0.2 }, slack }
  directions(sketch(picture), in_view, Footprint.new(100), start, target)
}

fn straight_to(x: Int) -> Directions { :route(List.filled_by(x - 1, i => Cell { x: 2 + i, y: 2 })) }

test "a route stops at the first cell that's near enough" {
  expect directions_to(1.04) == straight_to(10)
  expect directions_to(1.04, 0.3) == straight_to(8)
}

test "a robot that's near enough has arrived, even with no room" {
  expect directions_to(0.24) == :arrived
  expect directions_to(1.0, 0.8, [Cell { x: 3, y: 2 }]) == :arrived
  expect directions_to(0.2, 0.1, start: Cell { x: 2, y: 1 }) == :arrived
}

test "a robot that's against the wall is cramped" {
  expect directions_to(1.0, start: Cell { x: 2, y: 1 }) == :cramped
}

test "a position in a wall needs enough slack for the body" {
  expect directions_to(1.4, 0.1) == :no_route
  expect directions_to(1.4, 0.2) == straight_to(12)
}

test "a worker makes the robot wait, whether they're beside it, on the way or at the end" {
  expect directions_to(1.0, in_view: [Cell { x: each(3, 6, 11), y: 1 }]) == :wait
}

test "there's no route through a narrow gap or off the map, and no use waiting for a worker" {
  in_view: List<Cell> = each([], [Cell { x: 3, y: 1 }], [Cell { x: 6, y: 1 }])
  expect directions_to(each(1.6, 200.0), 0.1, in_view) == :no_route
}

test "there's no route across unknown floor" {
  expect directions_to(1.6, picture: floor.replace(".#.", ".?.")) == :no_route
  expect directions_to(1.6, picture: floor.replace(".#.", "...")) == straight_to(16)
}

type Place = Int where 0 <= it < 16
type Marks = List<(Place, Place, Ground)> where it.size <= 12
type Hits = List<(Place, Place)> where it.size <= 6
type Centimeters = Int where 0 <= it <= 160

test "the answer is the one that a plain search gives" (
  marks: Marks,
  hits: Hits,
  position: (Centimeters, Centimeters),
  slack: Centimeters,
) {
  var chart = sketch("{".".repeat(16)}\n".repeat(16))
  start = Cell { x: 1, y: 1 }
  for (x, y, ground) in marks {
    if x > 2 or y > 2 { chart.grounds.at(Cell { x, y }) = ground }
  }

  in_view = hits.map(((x, y)) => Cell { x, y })
  target = Target {
    position: Point { x: F64(position.0) / 100.0, y: F64(position.1) / 100.0 },
    slack: F64(slack) / each(100.0, 500.0),
  }

  obstructed = chart.with_blocked(in_view)
  tolls = tolls_for(obstructed, 100)
  is_touched = in_view.any(cell => cell.x <= 2 and cell.y <= 2)
  costs = if is_touched { Map<Cell, Int>() } else { plain_costs(obstructed, tolls, start) }
  least = costs.filter_map((cell, cost) => if target.is_near(cell) { cost } else { none }).min()

  answer = directions(chart, in_view, Footprint.new(100), start, target)
  if target.is_near(start) {
    expect answer == :arrived
  } else if least is some(cost) {
    :route(cells) = answer else panic("there's a route")
    expect cells[0] == start and cells.all(cell => costs.has(cell))
    expect cells.find_where(cell => target.is_near(cell)) == cells.size - 1
    expect cost_of(cells, tolls) == cost
  } else if plain_costs(chart, tolls, start).any((cell, _) => target.is_near(cell)) {
    expect answer == :wait
  } else {
    expect answer == :no_route
  }
}
