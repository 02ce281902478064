import ./sketch { sketch }
import ./tolls { tolls_for }

// The body covers three cells by three.
fn search_from(picture: Str, start: Cell) -> Search? {
  chart = sketch(picture)
  search(chart, Footprint.new(100), tolls_for(chart, 100), start)
}

const bend = """
  #########
  #.......#
  #.......#
  #.......#
  #####...#
  #####...#
  #####???#
  """

test "a route goes round a corner to the edge of what's known" {
  found = search_from(bend, Cell { x: 2, y: 2 }) else panic("there's room")
  expect found.edges.map(edge => edge.cell) == [Cell { x: 6, y: 4 }]
  expect found.route_to(found.edges[0].cell).map(cell => (cell.x, cell.y))
    == [(2, 2), (3, 2), (4, 2), (5, 2), (6, 3), (6, 4)]
}

test "there's no search from where the body doesn't fit" {
  expect search_from(bend, each(Cell { x: 1, y: 2 }, Cell { x: 6, y: 5 }, Cell { x: -40, y: 0 }))
    is none
}

test "unknown floor behind a gap that's too narrow isn't an edge" {
  picture = """
    #########
    #...#...?
    #.......?
    #.......?
    #########
    """
  expect search_from(picture, Cell { x: 2, y: 2 })?.edges == []
}

test "a route leaves the wall for the middle of an aisle" {
  wall = "#".repeat(40)
  picture = "{wall}\n" + "#{".".repeat(38)}?\n".repeat(11) + wall
  found = search_from(picture, Cell { x: 2, y: 2 }) else panic("there's room")
  expect found.route_to(found.edges[0].cell)[8..].all(cell => cell.y == 6)
}

// The cheapest cost to each cell, by trying every step until nothing changes. The body covers three
// cells by three.
fn plain_costs(chart: Chart, tolls: Raster<u8>, start: Cell) -> Map<Cell, Int> {
  around = [(-1, -1), (0, -1), (1, -1), (-1, 0), (0, 0), (1, 0), (-1, 1), (0, 1), (1, 1)]
  var costs = Map.of_pairs([(start, 0)]), has_changed = true
  while replace(edit has_changed, false) {
    for cell, cost in copy costs {
      for (dx, dy) in around {
        next = Cell { x: cell.x + dx, y: cell.y + dy }
        if around.any(((x, y)) => chart.ground(Cell { x: next.x + x, y: next.y + y }) != :open) {
          continue
        }

        total = cost + (1 + Int(tolls.at(next))) * if dx != 0 and dy != 0 { 14 } else { 10 }
        if costs.get(next) is some(best) and best <= total { continue }
        costs[next] = total
        has_changed = true
      }
    }
  }

  costs
}

type Place = Int where 0 <= it < 16

test "each route is the cheapest, and the search reaches what a plain one does" (
  marks: List<(Place, Place, Ground)>,
) {
  var chart = sketch("{".".repeat(16)}\n".repeat(16))
  start = Cell { x: 1, y: 1 }
  for (x, y, ground) in marks {
    if x > 2 or y > 2 { chart.grounds.at(Cell { x, y }) = ground }
  }

  tolls = tolls_for(chart, 100)
  found = search(chart, Footprint.new(100), tolls, start) else panic("the start is kept clear")
  costs = plain_costs(chart, tolls, start)
  for x in 0..16 {
    for y in 0..16 {
      expect (node_at(found.nodes, Cell { x, y }).state == :settled) == costs.has(Cell { x, y })
    }
  }

  expect found.edges.map(edge => edge.cost).is_sorted()
  for edge in found.edges {
    route = found.route_to(edge.cell)
    var total = 0
    for i in 1..route.size {
      is_diagonal = route[i].x != route[i - 1].x and route[i].y != route[i - 1].y
      total += (1 + Int(tolls.at(route[i]))) * if is_diagonal { 14 } else { 10 }
    }

    expect edge.cost == total and costs.get(edge.cell) == total
  }
}
