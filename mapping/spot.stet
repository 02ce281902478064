// What the scans have said about one cell.

import bytes { Bytes }
import ../geometry { Cell, Ground, Point, cell_size }

// Evidence is the log-odds that a cell is blocked, in steps of this size. A cell gets at most one
// hit or one miss from each scan.
const log_odds_per_step = 0.25

// A hit outweighs a miss, since a beam can cross the empty part of a cell that has a wall in it.
const hit_evidence = 3
const miss_evidence = -1

// Between these two, a cell stays what it was, so that a wall's fringe doesn't flicker to unknown.
const open_evidence = -2
const blocked_evidence = 7

// After this many scans that agree, a new cell is open or blocked.
pub const scans_to_know = blocked_evidence.ceil_div(hit_evidence)

// These set how long it takes to believe that the floor has changed.
const least_evidence = -12
const most_evidence = 18

// Positions inside a cell are kept in this many parts of its side, measured from its center.
const parts_per_cell = 32768.0

// A direction is kept at this length.
const direction_length = 16384.0

// Every particle has one of these for each cell, so it's kept small.
pub type Spot {
  pub readonly ground: Ground = :unknown,
  pub readonly evidence: i8 = 0,
  // How many beams have ended here since the cell was last as clear as it can be.
  pub readonly hits: u16 = 0,
  // The mean of where they ended, which places a surface far more exactly than its cell does.
  mean_x: i16 = 0,
  mean_y: i16 = 0,
  // The mean of their directions, which tells the two faces of a thin wall apart. One beam wouldn't
  // do, since it may have all but run along the wall.
  beam_x: i16 = 0,
  beam_y: i16 = 0,
}

pub Spot is Bytes

pub const unseen = Spot {}
const clear = Spot { ground: :open, evidence: least_evidence }

// Returns true if another miss would change nothing.
pub fn Spot.is_clear(self) -> Bool { @evidence == least_evidence }

pub fn Spot.blocked_chance(self) -> F64 {
  1.0 / (1.0 + (-log_odds_per_step * F64(@evidence)).exp())
}

// Returns true if the cell is more likely blocked than not.
pub fn Spot.has_surface(self) -> Bool { @evidence > 0 }

// Returns where on the floor beams have ended on average, if this is the spot for `cell`.
pub inline fn Spot.surface_point(self, cell: Cell) -> Point {
  cell.center().plus(Point { x: F64(@mean_x), y: F64(@mean_y) }.times(cell_size / parts_per_cell))
}

// Returns true if the surface was seen from the side that `normal` points to.
pub fn Spot.faces(self, normal: Point) -> Bool {
  Point { x: F64(@beam_x), y: F64(@beam_y) }.dot(normal) < 0.0
}

pub fn Spot.add_miss(edit self) {
  @add_evidence(miss_evidence)
  if @is_clear() { self = clear }
}

pub fn Spot.add_hit(edit self) { @add_evidence(hit_evidence) }

fn Spot.add_evidence(edit self, amount: Int) {
  @evidence = i8((@evidence + amount).clamp(least_evidence, most_evidence))
  if @evidence <= open_evidence { @ground = :open }
  if @evidence >= blocked_evidence { @ground = :blocked }
}

// Records where a beam ended, at `offset` from the cell's center.
pub fn Spot.add_surface_point(edit self, offset: Point, beam_direction: Point) {
  // By now another point wouldn't move the mean.
  if @hits == u16.max_value() { return }

  @hits += 1
  parts = offset.times(parts_per_cell / cell_size)
  @mean_x = @mean_with(@mean_x, parts.x)
  @mean_y = @mean_with(@mean_y, parts.y)
  @beam_x = @mean_with(@beam_x, beam_direction.x * direction_length)
  @beam_y = @mean_with(@beam_y, beam_direction.y * direction_length)
}

// Returns the mean over all the hits, from the mean over the earlier ones and the latest's value.
fn Spot.mean_with(self, mean: i16, latest: F64) -> i16 {
  i16(mean + (rounded(latest) - mean) / @hits)
}

fn rounded(number: F64) -> Int { number.round().to_int() else panic("beams are finite") }
