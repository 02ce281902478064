// Measures how much of a scan contradicts a map, beam by beam. That's fine enough to tell one
// stretch of a stocked aisle from another, which patches can't.

import math { pi, tau }
import ../geometry { Cell, Point, Pose, cell_size, unit_vector }
import ./alignment { surface_near }
import ./grid { Grid }
import ./outline { most_relief }
import ./patch { Patch, View }
import ./scan { Beam }

// Each is in meters of surface.
pub data Clash {
  // What was seen nearer than the map has it, and what further. Something that arrives only adds
  // to the first, and something that leaves to the second.
  nearer: F64 = 0.0,
  further: F64 = 0.0,
  // How much of those is outside the worst third of the circle, which one thing that moves is in.
  scattered: F64 = 0.0,
  // What was seen just as the map has it.
  agreed: F64 = 0.0,
  // What was seen where the map has nothing to say.
  unmapped: F64 = 0.0,
}

pub fn Clash.total(self) -> F64 { @nearer + @further }

// Two poses that fit equally well can differ by a far hit or two, which is this much clash.
pub const clash_noise = 0.15

// Returns true if noise or a worker could add this much from one scan to the next.
pub fn Clash.is_slight(self) -> Bool { @total() <= 0.8 }

// Returns true if one thing that moves could account for it.
pub fn Clash.is_on_one_side(self) -> Bool { @scattered <= 0.5 }

// Returns true if the robot may well be where it seems to be: one thing has moved, or things have
// only arrived or only left, and not all around it.
pub fn Clash.could_be_a_change(self) -> Bool {
  @is_on_one_side() or (min(@nearer, @further) <= 0.5 and @scattered <= 3.0)
}

// Returns true if walls have come up on more than one side and left nothing far in view, as when
// the robot is carried from a corner of the store to a small room. Two pallets have less surface.
pub fn Clash.has_shut_in(self, view: View) -> Bool {
  @nearer > 3.0
    and not @is_on_one_side()
    and view.clear_beams.is_empty()
    and view.hits.all(hit => hit.center.length() <= surest_range)
}

// Returns true if the scan bears the map out about as well as usual. One that shows little has
// little clash wherever the robot is.
pub fn Clash.confirms_the_map(self, usual: Clash) -> Bool {
  @agreed >= max(least_to_confirm, usual.agreed * 2.0 / 3.0)
}

// A hand over the sensor has less surface than this.
const least_to_confirm = 1.0

// Returns what's left after allowing for the usual amount, and half as much again.
pub fn Clash.above(self, usual: Clash) -> Clash {
  Clash {
    ..self,
    nearer: max(@nearer - 1.5 * usual.nearer, 0.0),
    further: max(@further - 1.5 * usual.further, 0.0),
    scattered: max(@scattered - 1.5 * usual.scattered, 0.0),
  }
}

// Far hits are less sure, so none counts for more than one at this many meters.
const surest_range = 4.0

pub fn clash_of(grid: Grid, view: View, pose: Pose) -> Clash {
  facing = unit_vector(pose.heading)
  var tally = Tally { beam_angle: view.beam_angle }
  for hit in view.hits {
    tally.add(side_of(grid, pose.position(), hit.placed(pose.position(), facing)), hit.center)
  }

  // A beam that meets nothing has seen further than any wall that the map has in its way.
  for beam in view.clear_beams {
    match grid.wall_across(pose.position(), beam.turned(facing)) {
      some(distance) => tally.add(:further, beam.direction.times(distance))
      none => tally.add(:same, beam.end())
    }
  }

  tally.total()
}

// Measures the same for a map whose goods may since have been restocked. Only surfaces count as
// agreed, since open floor looks the same anywhere.
pub fn rough_clash_of(grid: Grid, view: View, pose: Pose) -> Clash {
  (sensor, facing) = (pose.position(), unit_vector(pose.heading))

  // Counted at its full width, the far end of an aisle is too wide to pass for a pallet.
  var tally = Tally { beam_angle: view.beam_angle, longest_clash: F64.infinity() }
  for hit in view.hits {
    side = rough_side_of(grid, sensor, hit.placed(sensor, facing))
    length = hit.center.length()
    beam = Beam { direction: hit.center.times(1.0 / length), length, is_hit: true }

    // What has gone counts for its own width, and the wall that it hid counts as unmapped.
    if side is :further and grid.wall_across(sensor, beam.turned(facing)) is some(distance) {
      tally.add(:further, beam.direction.times(distance))
      tally.add(:unmapped, hit.center)
    } else {
      tally.add(side, hit.center)
    }
  }

  for beam in view.clear_beams {
    distance = grid.wall_across(sensor, beam.turned(facing)) else continue
    tally.add(:further, beam.direction.times(distance))
  }

  tally.total()
}

// The clash so far, and how much of it is in each direction.
type Tally {
  beam_angle: F64,
  // No beam that clashes counts for more than one of this length.
  longest_clash: F64 = surest_range,
  clash: Clash = Clash {},
  sectors: [F64; sector_count] = [0.0; sector_count],
}

// Counts one beam, whose width is measured at `place`, as the robot sees it.
fn Tally.add(edit self, side: Side, place: Point) {
  is_clash = side is :nearer | :further
  width = min(place.length(), if is_clash { @longest_clash } else { surest_range }) * @beam_angle
  match side {
    :nearer => @clash.nearer += width
    :further => @clash.further += width
    :same => @clash.agreed += width
    :unmapped => @clash.unmapped += width
  }

  if is_clash { @sectors[sector_of(place)] += width }
}

fn Tally.total(self) -> Clash {
  Clash { ..@clash, scattered: @sectors.sum() - most_in_a_third(@sectors) }
}

const sector_count = 24

fn sector_of(point: Point) -> Int {
  turns = (point.y.atan2(point.x) + pi) / tau
  (turns * F64(sector_count)).floor().to_int_clamped(0, sector_count - 1)
}

fn most_in_a_third(sectors: [F64; sector_count]) -> F64 {
  var most = 0.0
  for first in 0..sector_count {
    var total = 0.0
    for index in first..first + sector_count / 3 { total += sectors[index % sector_count] }
    most = max(most, total)
  }

  most
}

// Where a beam ended, compared with where the map would have it end.
type Side = nearer | further | same | unmapped

// How far from a flat surface noise can put a hit, in meters.
const widest_gap = 0.05

// The map's surface is looked for within this many meters of a hit.
const surface_radius = 0.17

fn side_of(grid: Grid, sensor: Point, hit: Patch) -> Side {
  if surface_near(grid, hit, surface_radius) is some(line) {
    gap = line.normal.dot(line.center)
    if gap * gap <= widest_gap.powi(2) + 4.0 * line.variance_across { return :same }
    return if gap * line.normal.dot(hit.normal) > 0.0 { :further } else { :nearer }
  }

  if grid.spot(hit.center.cell()).has_surface() { :same } else { side_of_stray(grid, sensor, hit) }
}

fn rough_side_of(grid: Grid, sensor: Point, hit: Patch) -> Side {
  home = hit.center.cell()
  for y in home.y - 2..=home.y + 2 {
    for x in home.x - 2..=home.x + 2 {
      cell = Cell { x, y }
      spot = grid.spot(cell)
      if not spot.has_surface() or not spot.faces(hit.normal) { continue }
      if spot.surface_point(cell).minus(hit.center).length() <= most_relief { return :same }
    }
  }

  side_of_stray(grid, sensor, hit)
}

// Takes a hit that's on none of the map's surfaces.
fn side_of_stray(grid: Grid, sensor: Point, hit: Patch) -> Side {
  if grid.hides(hit, sensor) { return :further }

  // Beams that graze a wall can open its cells before any hits them, but not the cells behind it.
  behind = hit.center.minus(hit.normal.times(cell_size))
  if grid.spot(hit.center.cell()).ground == :open and grid.spot(behind.cell()).ground == :open {
    :nearer
  } else {
    :unmapped
  }
}
