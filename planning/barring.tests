import ../geometry { Area, Ground }
import ../raster { Raster }

// The body covers three cells by three, so a gap is tight if its sides are under about 0.51 m
// apart.
const footprint = Footprint.new(100)

// The dock is in a room that ends at a wall from x = `left` to `right`, with open cells at `ys`.
fn walled(left: Int, right: Int, ys: [Int]) -> Chart {
  Chart {
    grounds: Raster.filled_by(Area { left: -10, bottom: -10, width: 60, height: 21 }, cell => {
      is_outer = cell.x is -10 | 49 or cell.y.abs() == 10
      if is_outer or (left <= cell.x <= right and not ys.has(cell.y)) {
        Ground.blocked
      } else {
        :open
      }
    }),
  }
}

fn barred_from(plain: Chart, x: Int) -> Chart {
  var chart = plain
  bar_tight_gaps(edit chart, footprint, Cell { x, y: 0 }, cell => cell.center())
  chart
}

fn can_go(plain: Chart, from_x: Int, to_x: Int) -> Bool {
  start = Cell { x: from_x, y: 0 }
  chart = barred_from(plain, from_x)
  found = search(chart, footprint, tolls_for(chart, 100), start) else return false
  found.cost_to(Cell { x: to_x, y: 0 }) is not none
}

const tight = [-1, 0, 1]

test "corners and a roomy doorway aren't barred" {
  chart = walled(25, 25, [-2, -1, 0, 1, 2])
  expect barred_from(chart, 0).barred.is_empty()
}

test "a tight doorway or passage is only open toward the dock" {
  chart = walled(25, each(25, 35), tight)
  expect can_go(chart, 0, 20) and not can_go(chart, 0, 45)
  expect can_go(chart, 45, 0)
}

test "a robot that has strayed into a tight doorway can only go back" {
  chart = walled(25, 25, tight)
  x = each(23, 24, 25)
  expect can_go(chart, x, 0) and not can_go(chart, x, 45)
}

test "a dock that's in a tight bay can be left, and got back to" {
  chart = walled(-9, 5, tight)
  expect can_go(chart, each(0, 3, 6), 45) and can_go(chart, 45, 0)
}

test "the way home is by a roomy doorway, if there is one" {
  chart = walled(25, 25, [-1, 0, 1, 4, 5, 6, 7, 8])
  barred = barred_from(chart, 45).barred
  expect barred.has(Cell { x: 25, y: 0 }) and can_go(chart, 45, 0)
}
