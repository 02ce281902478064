import ./plain_search { cost_of, plain_costs }
import ./sketch { sketch }
import ./tolls { tolls_for }

// The body covers three cells by three.
fn search_from(picture: Str, start: Cell) -> Search? {
  chart = sketch(picture)
  search(chart, Footprint.new(100), tolls_for(chart, 100), start)
}

const bend = """
  #########
  #.......#
  #.......#
  #.......#
  #####...#
  #####...#
  #####???#
  """

test "a route goes round a corner to the edge of what's known" {
  found = search_from(bend, Cell { x: 2, y: 2 }) else panic("there's room")
  expect found.edges.map(edge => edge.cell) == [Cell { x: 6, y: 4 }]
  expect found.route_to(found.edges[0].cell).map(cell => (cell.x, cell.y))
    == [(2, 2), (3, 2), (4, 2), (5, 2), (6, 3), (6, 4)]
}

test "there's no search from where the body doesn't fit" {
  expect search_from(bend, each(Cell { x: 1, y: 2 }, Cell { x: 6, y: 5 }, Cell { x: -40, y: 0 }))
    is none
}

test "unknown floor behind a gap that's too narrow isn't an edge" {
  picture = """
    #########
    #...#...?
    #.......?
    #.......?
    #########
    """
  expect search_from(picture, Cell { x: 2, y: 2 })?.edges == []
}

test "a route leaves the wall for the middle of an aisle" {
  wall = "#".repeat(40)
  picture = "{wall}\n" + "#{".".repeat(38)}?\n".repeat(11) + wall
  found = search_from(picture, Cell { x: 2, y: 2 }) else panic("there's room")
  expect found.route_to(found.edges[0].cell)[8..].all(cell => cell.y == 6)
}

type Place = Int where 0 <= it < 16

test "each route is the cheapest, and the search reaches what a plain one does" (
  marks: List<(Place, Place, Ground)>,
) {
  var chart = sketch("{".".repeat(16)}\n".repeat(16))
  start = Cell { x: 1, y: 1 }
  for (x, y, ground) in marks {
    if x > 2 or y > 2 { chart.grounds.at(Cell { x, y }) = ground }
  }

  tolls = tolls_for(chart, 100)
  found = search(chart, Footprint.new(100), tolls, start) else panic("the start is kept clear")
  costs = plain_costs(chart, tolls, start)
  for x in 0..16 {
    for y in 0..16 {
      expect (node_at(found.nodes, Cell { x, y }).state == :settled) == costs.has(Cell { x, y })
    }
  }

  expect found.edges.map(edge => edge.cost).is_sorted()
  for edge in found.edges {
    total = cost_of(found.route_to(edge.cell), tolls)
    expect edge.cost == total and costs.get(edge.cell) == total
  }
}
