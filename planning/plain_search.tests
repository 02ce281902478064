// A slow and obvious search, for the other tests to compare with.

import ../geometry { Cell }
import ../raster { Raster }
import ./chart { Chart }

// The cheapest cost to each cell, by trying every step until nothing changes. The body covers three
// cells by three.
pub fn plain_costs(chart: Chart, tolls: Raster<u8>, start: Cell) -> Map<Cell, Int> {
  around = [(-1, -1), (0, -1), (1, -1), (-1, 0), (0, 0), (1, 0), (-1, 1), (0, 1), (1, 1)]
  var costs = Map.of_pairs([(start, 0)]), has_changed = true
  while replace(edit has_changed, false) {
    for cell, cost in copy costs {
      for (dx, dy) in around {
        next = Cell { x: cell.x + dx, y: cell.y + dy }
        if around.any(((x, y)) => chart.ground(Cell { x: next.x + x, y: next.y + y }) != :open) {
          continue
        }

        total = cost + (1 + Int(tolls.at(next))) * if dx != 0 and dy != 0 { 14 } else { 10 }
        if costs.get(next) is some(best) and best <= total { continue }
        costs[next] = total
        has_changed = true
      }
    }
  }

  costs
}

pub fn cost_of(route: [Cell], tolls: Raster<u8>) -> Int {
  var total = 0
  for i in 1..route.size {
    is_diagonal = route[i].x != route[i - 1].x and route[i].y != route[i - 1].y
    total += (1 + Int(tolls.at(route[i]))) * if is_diagonal { 14 } else { 10 }
  }

  total
}
