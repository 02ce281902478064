// Finds out whether the map has any way to a position, without working out what it costs.

import ../geometry { Cell }
import ../raster { Raster }
import ./chart { Chart, Footprint }
import ./cut_off { rim_of }
import ./search { Search }
import ./target { Target }

// Returns true if the body can get from `start` to a cell that's near enough. `narrower` is a
// search from there with more cells blocked, which reached none. A second search would take as long
// as a plan, so this goes on from that one's rim.
pub fn has_way(
  chart: Chart,
  footprint: Footprint,
  start: Cell,
  target: Target,
  narrower: Search?,
) -> Bool {
  var is_tried = Raster.filled(chart.grounds.area, false)
  var front: List<Cell> = if narrower is some(found) { rim_of(chart, found) } else { [start] }
  while front.pop() is some(from) {
    for y in from.y - 1..from.y + 2 {
      for x in from.x - 1..from.x + 2 {
        next = Cell { x, y }
        if narrower is some(found) and found.cost_to(next) is not none { continue }
        if replace(edit is_tried.at(next), true) { continue }
        if chart.room_at(next, footprint) != :open { continue }
        if target.is_near(next) { return true }
        front.push(next)
      }
    }
  }

  false
}
