// Finds out whether the map has any way to a position, without working out what it costs.

import ../geometry { Cell }
import ../raster { Raster }
import ./chart { Chart, Footprint }
import ./cut_off { is_on_rim, rim_of }
import ./rules { Walk, can_get_near, can_reach, fits, is_near_enough, is_walk, touches }
import ./search { Search }
import ./target { Target }

part flood_proof

// Returns true if the body can get from `start` to a cell that's near enough. `narrower` is a
// search from there with more cells blocked, which reached none. A second search would take as long
// as a plan, so this goes on from that one's rim.
pub fn has_way(
  chart: Chart,
  footprint: Footprint,
  start: Cell,
  target: Target,
  narrower: Search?,
) -> Bool {
  spec radius = footprint.radius

  proved require fits(chart, radius, start),
    not is_near_enough(target.position, target.slack, start)
  proved require if narrower is some(found) {
    found.reaches(start) and every cell: Cell {
      if found.reaches(cell) {
        can_reach(chart, radius, start, cell)
          and not is_near_enough(target.position, target.slack, cell)
      }
    }
  }

  claim result == can_get_near(chart, radius, start, target.position, target.slack)

  proof rules.reaches_end_of(chart, radius, start, Walk { cells: [start] })
  var is_tried = Raster.filled(chart.grounds.area, false)
  var front: List<Cell> = if narrower is some(found) { rim_of(chart, found) } else { [start] }
  prove every cell: Cell, next: Cell {
    if narrower is some(found)
        and found.reaches(cell)
        and touches(cell, next)
        and not found.reaches(next) {
      is_beside(front, next)
    }
  } by {
    if narrower is some(searched) { rim_is_beside(searched, front, cell, next) }
  }

  while front.pop() is some(from) {
    invariant every cell in front { can_reach(chart, radius, start, cell) }
    invariant every cell: Cell {
      if is_seen(start, narrower, is_tried, cell) and fits(chart, radius, cell) {
        not is_near_enough(target.position, target.slack, cell)
      }
    }

    invariant every cell: Cell, next: Cell {
      if is_seen(start, narrower, is_tried, cell)
          and fits(chart, radius, cell)
          and touches(cell, next) {
        is_seen(start, narrower, is_tried, next) or is_beside(front, next)
      }
    }

    for y in from.y - 1..from.y + 2 {
      for x in from.x - 1..from.x + 2 {
        invariant every cell: Cell, next: Cell {
          if is_seen(start, narrower, is_tried, cell)
              and fits(chart, radius, cell)
              and touches(cell, next) {
            is_seen(start, narrower, is_tried, next)
              or is_beside(front, next)
              or (touches(from, next) and (next.y > y or (next.y == y and next.x >= x)))
          }
        }

        next = Cell { x, y }
        if narrower is some(found) and found.cost_to(next) is not none { continue }
        if replace(edit is_tried.at(next), true) { continue }
        if chart.room_at(next, footprint) != :open { continue }
        proof rules.reaches_next(chart, radius, start, from, next)
        if target.is_near(next) { return true }
        spec before = front
        front.push(next)
        prove every cell: Cell {
          if is_beside(before, cell) or touches(front[before.size], cell) { is_beside(front, cell) }
        }
      }
    }
  }

  proof holds_all_in_reach(chart, radius, start, narrower, is_tried)
  false
}
