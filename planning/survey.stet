// Works out what's left once no edge remains: the floor that's cut off, and the ways to it.

import ../geometry { Cell }
import ../raster { Raster }
import ./chart { Chart, Footprint }
import ./cut_off { CutOffPatch, Region, rim_of }
import ./rules { fits, is_cut_off, is_fully_explored }
import ./search { Search, search }

pub type Survey =
  // The body doesn't fit where it is.
  | cramped
  // There's an edge that the robot can reach.
  | unexplored
  // The largest patch comes first.
  | explored(List<Leftover>)

// A way is given as the cell that the robot can reach, and where that way is closed to it.
pub data Leftover { patch: CutOffPatch, ways: List<Cell> }

// Returns the ways to all the patches. There are none until no edge remains.
pub fn Survey.ways(self) -> List<Cell> {
  claim if self is :explored(leftovers) {
    every leftover in leftovers {
      every way in leftover.ways { result.has(way) }
    }
  } else {
    result.is_empty()
  }

  claim if self is :explored([]) { result.is_empty() }

  :explored(leftovers) = self else return []
  leftovers.flat_map(leftover => leftover.ways)
}

// `trail` has the cells that the robot has scanned from.
pub fn survey(chart: Chart, footprint: Footprint, start: Cell, trail: Set<Cell>) -> Survey {
  spec radius = footprint.radius

  claim (result is :cramped) == not fits(chart, radius, start)
  claim (result is :explored(_))
    == (fits(chart, radius, start) and is_fully_explored(chart, radius, start))
  claim if result is :explored(leftovers) {
    every leftover in leftovers {
      not leftover.ways.is_empty() and is_cut_off(chart, radius, start, leftover.patch.cell)
    }
  }

  claim if result is :explored(leftovers) and not leftovers.is_empty() {
    any cell: Cell { is_cut_off(chart, radius, start, cell) }
  } by {
    prove result is :explored([first, ..]) and is_cut_off(chart, radius, start, first.patch.cell)
  }

  no_tolls = Raster.filled(chart.grounds.area, u8(0))
  reach = search(chart, footprint, no_tolls, start) else return :cramped
  if not reach.edges.is_empty() { return :unexplored }

  patches = cut_off.patches(chart, reach, footprint.radius)
  ways = ways_to(patches, chart, reach, trail)
  :explored(List.filled_by(patches.size, index => Leftover {
    patch: patches[index].summary(),
    ways: ways[index].keys(),
  }))
}

// A cell that the flood has come to, and the one in the robot's reach that it came from.
type Probe { cell: Cell, source: Cell }

// Returns the ways to each patch. What's nearest to a patch is often a plain wall, so this floods
// out from the robot's reach, through gaps of any width. Each source that it enters a patch from is
// a way. If some patch is sealed off, the flood goes one cell further through whatever isn't floor,
// and so on, which finds where the seal is thinnest.
fn ways_to(patches: [Region], chart: Chart, reach: Search, trail: Set<Cell>) -> List<Set<Cell>> {
  claim result.size == patches.size and every ways in result { not ways.is_empty() }

  if patches.is_empty() { return [] }

  var marks = marks_of(chart, reach, trail), patch_at = Raster.filled(chart.grounds.area, u32(0))
  for index, patch in patches {
    patch.for_cells(cell => {
      marks.at(cell) = :patch
      patch_at.at(cell) = u32(index)
    })
  }

  var ways = List.filled(patches.size, Set<Cell>())
  var front = Deque.of(rim_of(chart, reach).map(cell => Probe { cell, source: cell }))
  while ways.any(found => found.is_empty()) {
    if front.is_empty() { panic("the flood comes to every cell") }

    is_sought = ways.map(found => found.is_empty())
    var held_back = Deque<Probe>()
    while front.pop_front() is some(probe) {
      for cell in probe.cell.sides() {
        if not marks.area.has(cell) { continue }
        next = Probe { cell, source: probe.source }
        match replace(edit marks.at(cell), :flooded) {
          :flooded => {}
          :closed => held_back.push_back(next)
          // A patch can be most of the store, so it's only flooded if another is still to be found.
          :patch if is_sought[patch_at.at(cell)] => {
            ways[patch_at.at(cell)].add(probe.source)
            held_back.push_back(next)
          }
          :patch | :floor => front.push_back(next)
        }
      }
    }

    front = held_back
  }

  ways
}

type Mark = flooded | closed | floor | patch

// With both sides mapped, a door that has shut looks just like the wall that it's in. But where the
// robot has been is floor, whatever is on it now. Taking in the neighbors joins its steps up.
fn marks_of(chart: Chart, reach: Search, trail: Set<Cell>) -> Raster<Mark> {
  var marks = Raster.filled_by(chart.grounds.area, cell => {
    if chart.ground(cell) != :open { return Mark.closed }
    if reach.cost_to(cell) is none { :floor } else { :flooded }
  })

  for center in trail {
    for y in center.y - 1..=center.y + 1 {
      for x in center.x - 1..=center.x + 1 {
        if marks.get(Cell { x, y }) is some(:closed) { marks.at(Cell { x, y }) = :floor }
      }
    }
  }

  marks
}
