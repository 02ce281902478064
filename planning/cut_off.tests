import ../geometry { Area, Ground }
import ./chart { Footprint }
import ./search { search }
import ./tolls { tolls_for }

// Rows and columns of cells, with both ends included.
data Box { left: Int, bottom: Int, right: Int, top: Int }

fn Box.has(self, cell: Cell) -> Bool { @left <= cell.x <= @right and @bottom <= cell.y <= @top }

const side = 40

// The robot is at (5, 5), in a room of 11 by 11 cells.
const home = Box { left: 0, bottom: 0, right: 10, top: 10 }

fn chart_of(floors: [Box]) -> Chart {
  Chart {
    grounds: Raster.filled_by(Area { left: -1, bottom: -1, width: side, height: side }, cell => {
      if home.has(cell) or floors.any(floor => floor.has(cell)) { Ground.open } else { :blocked }
    }),
  }
}

fn reach_on(chart: Chart, radius: Radius) -> Search {
  search(chart, Footprint.new(radius), tolls_for(chart, radius), Cell { x: 5, y: 5 })
    else panic("the body fits at home")
}

fn listed(floors: [Box], radius: Radius = 100) -> List<CutOffPatch> {
  chart = chart_of(floors)
  patches(chart, reach_on(chart, radius), radius).map(patch => patch.summary())
}

test "floor is cut off once it's more than the radius and half a meter from the robot's reach" {
  // The robot can reach as far as x = 9, which is 60 cm from x = 15.
  next_door = Box { left: 12, bottom: 1, right: 25, top: 9 }
  expect listed([next_door], 100)[0].area == 0.9
  expect listed([next_door], 99)[0].area == 0.99
}

test "a patch of under half a square meter doesn't count" {
  expect listed([Box { left: 20, bottom: 0, right: 26, top: 6 }]) == []
  expect listed([Box { left: 20, bottom: 0, right: 29, top: 4 }])
    == [CutOffPatch { area: 0.5, cell: Cell { x: 24, y: 2 } }]
}

test "cells that only touch at a corner are one patch" {
  first = Box { left: 20, bottom: 0, right: 24, top: 4 }
  expect listed([first, Box { left: 25, bottom: 5, right: 29, top: 9 }]).size == 1
  expect listed([first, Box { left: 26, bottom: 5, right: 30, top: 9 }]) == []
}

test "the cell that's listed is in its patch, though the patch's middle isn't" {
  arms = [
    Box { left: 20, bottom: 0, right: 21, top: 30 },
    Box { left: 0, bottom: 30, right: 21, top: 31 },
  ]

  expect listed(arms) is [patch] and arms.any(arm => arm.has(patch.cell))
}

// Finds the patches straight from their definition, by trying every pair of cells.
fn plain_patches(chart: Chart, reach: Search, radius: Int) -> List<Set<Cell>> {
  all = List.filled_by(side * side, index => Cell { x: index % side - 1, y: index / side - 1 })
  reached = all.filter(cell => reach.cost_to(cell) is not none)
  is_far = Set.of(
    all.filter(
      cell => chart.ground(cell) == :open and reached.all(other => {
        F64((100 * (cell.x - other.x)).pow(2) + (100 * (cell.y - other.y)).pow(2)).sqrt()
          > F64(radius + 500)
      })
    )
  )

  var groups = List<Set<Cell>>()
  for cell in is_far {
    around = List.filled_by(9, i => Cell { x: cell.x + i % 3 - 1, y: cell.y + i / 3 - 1 })
    var joined = Set.of([cell]), apart = List<Set<Cell>>()
    for group in take groups {
      if around.any(other => group.has(other)) { joined.add_all(group) } else { apart.push(group) }
    }

    groups = apart + [joined]
  }

  groups.filter(group => group.size >= 50)
}

fn Region.cells(self) -> List<Cell> {
  var cells = List<Cell>()
  @for_cells(cell => cells.push(cell))
  cells
}

type Place = Int where 0 <= it < 38
type Length = Int where 0 <= it < 16
type SmallRadius = Int where 1 <= it <= 500

test "the patches are those that a plain search finds, largest first" (
  boxes: [(Place, Place, Length, Length); 8],
  radius: SmallRadius,
) {
  chart = chart_of(boxes.map(((left, bottom, width, height)) => Box {
    left,
    bottom,
    right: left + width,
    top: bottom + height,
  }))

  reach = reach_on(chart, radius)
  found = patches(chart, reach, radius).map(patch => patch.cells())
  expected = plain_patches(chart, reach, radius)
  expect found.map(cells => cells.size) == expected.map(cells => cells.size).sorted().reversed()
  expect found.all(cells => expected.has(Set.of(cells)))
  for index, patch in patches(chart, reach, radius) {
    expect found[index].has(patch.summary().cell)
    expect patch.summary().area == F64(found[index].size) / 100.0
  }
}
