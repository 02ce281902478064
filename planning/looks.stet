// Keeps track of second looks. Before the map is finished, the robot stays for a while by each way
// that's closed, so that whatever has gone from there can fade.

import ../geometry { Cell }
import ./chart { Chart }
import ./rules { is_within_2_m }
import ./search { Search }

// These are distances in cells. The robot is sent this near to a way.
const arrival_radius = 5

// A look can begin from this near, which allows for a robot that stops short.
const close_radius = 8

// It has stayed in one place while it's this near to where it stopped.
const stay_radius = 5

// A look covers every way that's this near. That takes in the gaps on both sides of a worker, which
// come and go, and allows for a way that shifts as the map is redrawn.
const look_radius = 20

// How many times a look sees all around. It takes 20 scans for an obstacle to fade, and some beams
// get no reading.
const sweeps_per_look = 30.0

// Asking for a plan changes nothing, so it's an update that has to find out that no edge remains.
// That takes a search of the whole map, so it waits until the robot has stayed for this many scans.
const first_wait = 16

// If there's nothing to look at, the wait doubles, up to this.
const longest_wait = 128

pub type Looks {
  // The cells that the robot has scanned from, which show where there has been a way.
  pub readonly trail: Set<Cell> = Set(),
  // Where each look that has ended was taken from.
  pub readonly done: List<Cell> = [],
  // Where the robot stopped.
  place: Cell = Cell { x: 0, y: 0 },
  activity: Activity = arrived,
}

type Activity = waiting(Wait) | looking(Look)
type Wait { length: Int, scans: Int = 0 }
type Look { sweeps: F64 = 0.0 }

const arrived = Activity.waiting(Wait { length: first_wait })

// `trail` is from earlier nights.
pub fn Looks.new(trail: Set<Cell> = Set()) -> Looks { Looks { trail } }

pub spec fn Looks.is_under_way(self) -> Bool { @activity is :looking(_) }

// Counts a scan that was added to the map. `share` is how much of a full circle it measured.
pub fn Looks.add_scan(edit self, cell: Cell, share: F64) {
  // It takes `try_to_begin` to begin a look, and one ends only after its 30 sweeps.
  claim if @is_under_way() { (old self).is_under_way() }
  claim @done == old @done
    or (@done == old @done + [old @place]
      and (old @activity) is :looking(look)
      and look.sweeps + share >= 30.0)

  @trail.add(cell)
  if not cell.is_within(stay_radius, @place) {
    @place = cell
    @activity = arrived
  }

  match edit @activity {
    :waiting(wait) => wait.scans += 1
    :looking(look) => look.sweeps += share
  }

  if @activity is :looking(look) and look.sweeps >= sweeps_per_look {
    @done.push(@place)
    @activity = arrived
  }
}

// Takes note that the robot has been picked up, so that a look that's under way starts again.
pub fn Looks.break_off(edit self) { @activity = arrived }

// Returns true if the robot has stayed long enough that it may have been sent to look.
pub fn Looks.is_due(self) -> Bool { @activity is :waiting(wait) and wait.scans >= wait.length }

// Begins a look from `cell`, if one of the `ways` that are near it needs one.
pub fn Looks.try_to_begin(edit self, chart: Chart, ways: [Cell], cell: Cell) {
  claim @done == old @done
  claim if ways.is_empty() { @is_under_way() == (old self).is_under_way() }

  :waiting(wait) = @activity else return
  if ways.any(way => is_in_sight(chart, close_radius, cell, way) and not @has_covered(chart, way)) {
    @place = cell
    @activity = :looking(Look {})
  } else {
    @activity = :waiting(Wait { length: min(2 * wait.length, longest_wait) })
  }
}

// Returns true if a way has had its look.
pub fn Looks.has_covered(self, chart: Chart, way: Cell) -> Bool {
  claim if result {
    any place in @done { is_within_2_m(place, way) }
  }

  @done.any(place => is_in_sight(chart, look_radius, place, way))
}

// Returns the cheapest cell to look at one of the ways from, or none if they're all out of reach.
pub fn Looks.viewpoint(self, chart: Chart, ways: [Cell], found: Search) -> Cell? {
  claim if result is some(cell) {
    found.reaches(cell) and any way in ways { is_within_2_m(cell, way) }
  }

  // A way shifts if the worker in it does. Following it about would keep breaking off the look.
  radius = if @activity is :looking(_) { look_radius } else { arrival_radius }
  var best: Cell? = none, least_cost = Int.max_value()
  for way in ways {
    for y in way.y - radius..way.y + radius + 1 {
      for x in way.x - radius..way.x + radius + 1 {
        cell = Cell { x, y }
        cost = found.cost_to(cell) else continue
        if cost < least_cost and is_in_sight(chart, radius, cell, way) {
          best = cell
          least_cost = cost
        }
      }
    }
  }

  best
}

// Returns true if two cells are near, and there's only open floor between them.
fn is_in_sight(chart: Chart, radius: Size, from: Cell, to: Cell) -> Bool {
  claim if result and radius <= 20 { is_within_2_m(from, to) }

  if not from.is_within(radius, to) { return false }

  // It steps by sides, so as not to slip between the corners of a slanting wall.
  (dx, dy) = (to.x - from.x, to.y - from.y)
  var across = 0, up = 0
  while across + up < dx.abs() + dy.abs() {
    if (2 * across + 1) * dy.abs() < (2 * up + 1) * dx.abs() { across += 1 } else { up += 1 }
    cell = Cell { x: from.x + across * dx.sign(), y: from.y + up * dy.sign() }
    if chart.ground(cell) != :open { return false }
  }

  true
}
