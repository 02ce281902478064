// Maps a floor from a robot's range scans, tracks the robot, and gives it routes, for exploring or
// to a position. Positions are in meters and radians. The robot starts its first night at (0, 0),
// facing along x, with y to its left.

import math { tau }
import ./geometry { Area, Cell, Ground, Motion, Point, Pose, max_distance, normalized }
import ./mapping/filter { Filter }
import ./mapping/placing { is_borne_out }
import ./mapping/scan { Scan }
import ./planning/barring { bar_tight_gaps }
import ./planning/chart { Chart, Footprint, Radius }
import ./planning/directions { Directions, directions }
import ./planning/looks { Looks }
import ./planning/planner { Plan }
import ./planning/ranking { Visits }
import ./planning/rules {
  can_get_near, can_reach, fits, is_cut_off, is_fully_explored, is_good_route, is_near_enough,
  is_safe_route,
}
import ./planning/survey { survey }
import ./planning/target { Target, max_slack }
import ./raster { Raster }
import ./saved_map { SavedMap }

pub type Refusal =
  // One of the scan's angles, or its `max_range`, is out of range.
  | bad_scan
  // The motion has a number that isn't finite.
  | bad_motion
  // The motion would take the robot beyond `max_distance`.
  | too_far

pub data Settings {
  // The radius of a circle around the sensor that holds the whole robot, from 1 to 2,000 mm. Add
  // any margin that the driving needs.
  body_radius_mm: Int,
  // How many guesses at the robot's path to keep, from 1 to 1,000. Time and memory grow with it.
  // 30 suits a supermarket.
  particle_count: Int,
  // The same seed and the same scans give the same answers.
  seed: u64,
}

pub type BadSettings = body_radius | particle_count

pub type BadLoad =
  // The settings are out of range, as they would be for a new map.
  | bad_settings(BadSettings)
  // The bytes are cut short, lengthened or changed, or aren't a saved map.
  | damaged
  // The bytes are whole, but a later version of the library saved them.
  | later_format

pub type BadPlace =
  // The pose has a number that isn't finite.
  | not_finite
  // The position is beyond `max_distance`.
  | too_far

pub type BadTarget =
  // The position or the slack has a number that isn't finite.
  | not_finite
  // The position is beyond `max_distance`.
  | too_far
  // The slack is under 0, or over `max_slack`.
  | bad_slack

pub data Estimate {
  pose: Pose,
  // If this is true, the scan contradicted the map, didn't bear out where the robot was placed, or
  // was blind like the two before it. It wasn't added to the map, and the pose has only followed
  // the robot's own driving and turning.
  is_lost: Bool,
}

// This many blind scans in a row make the robot lost.
const blind_scans_to_lose = 3

// The map, and where the robot is on it.
pub type Mapper {
  filter: Filter,
  footprint: Footprint,
  // The cells where the latest scan hit something.
  in_view: List<Cell> = [],
  // How many of the latest scans were blind, in a row.
  blind_count: Size = 0,
  visits: Visits = Visits.new(),
  looks: Looks = Looks.new(),
}
  claim every method { @footprint.radius == old @footprint.radius }

export fn Mapper.new(settings: Settings) -> Mapper fails BadSettings {
  claim if succeeds { result.footprint.radius == settings.body_radius_mm }

  radius = Radius.of(settings.body_radius_mm) else fail :body_radius
  if not 1 <= settings.particle_count <= 1000 { fail :particle_count }
  Mapper {
    filter: Filter.new(settings.particle_count, settings.seed),
    footprint: Footprint.new(radius),
  }
}

// Starts a new night on a map that `save` returned. The robot is placed where the first night
// began, so it's lost until a scan bears that out.
export fn Mapper.load(settings: Settings, stored: [u8]) -> Mapper fails BadLoad {
  claim if succeeds { result.is_placed() and result.filter.is_lost() }
  claim if succeeds { result.footprint.radius == settings.body_radius_mm }

  // Every way is owed a look again, and no edge has been visited.
  claim if succeeds {
    result.looks.done.is_empty()
      and not result.looks.is_under_way()
      and every cell: Cell { result.visits.count_at(cell) == 0 }
  }

  var mapper = Mapper.new(settings) catch reason { fail :bad_settings(reason) }
  saved = SavedMap.from_bytes(stored) catch reason {
    fail match reason {
      :damaged => BadLoad.damaged
      :later_format => BadLoad.later_format
    }
  }

  mapper.filter.place(saved.grid.unpacked(), Pose {})
  mapper.looks = Looks.new(saved.trail)
  mapper
}

// Takes a scan, and the wheels' estimate of the motion since the last scan that was accepted.
// Returns where the robot is.
export fn Mapper.update(edit self, scan: Scan, wheels: Motion) -> Estimate fails Refusal {
  // A scan that's refused changes nothing.
  claim if fails { identical(self, old self) }

  // A robot that's lost leaves the map as it was.
  claim if succeeds and result.is_lost {
    every cell: Cell {
      @ground(cell) == (old self).ground(cell)
        and identical(@blocked_chance(cell), (old self).blocked_chance(cell))
    }
  }

  // So does one that has been placed, and it stays lost unless this scan bears the map out.
  claim if (old self).is_placed() { @has_map_of(old self) }
  claim if succeeds and (old self).is_placed() {
    @is_placed() == result.is_lost
      and (result.is_lost
        or scan.beams() is some(beams)
          and is_borne_out((old self).filter.leader().grid, beams, result.pose))
  }

  claim if succeeds {
    @blind_count == if scan.is_blind() { old @blind_count + 1 } else { 0 }
  }

  // Plans go by the estimate that the caller was given, and by every hit in this scan.
  claim if succeeds {
    @cell() == result.pose.position().cell() and @is_lost() == result.is_lost
  }

  claim if succeeds {
    every index in 0..scan.ranges.size {
      if scan.is_hit(index) {
        @in_view.has(scan.hit_at(index).end_from(result.pose).cell())
      }
    }
  }

  // The scan counts as a visit to where the robot is.
  claim if succeeds {
    @visits.count_at(@cell()) == (old @visits).count_at(@cell()) + 1
  }

  // A lost robot's scan is no part of a look, and a look that has ended is never forgotten.
  claim if succeeds and result.is_lost { identical(@looks, old @looks) }
  claim every place in old @looks.done { @looks.done.has(place) }

  // No look is done without having begun, and none begins while there's an edge in reach.
  claim (old @looks).is_under_way() or @looks.done == old @looks.done
  claim if @looks.is_under_way() and not (old @looks).is_under_way() {
    is_fully_explored(@chart(), @footprint.radius, @cell())
  }

  beams = scan.beams() else fail :bad_scan
  if not [wheels.forward, wheels.left, wheels.turn].all(n => n.is_finite()) { fail :bad_motion }
  motion = Motion { ..wheels, turn: normalized(wheels.turn) }
  if not is_within_limit(@filter.expected_pose(motion).position()) { fail :too_far }

  // A blind scan's few readings may all be dust, so only routes go by them.
  is_blind = scan.is_blind()
  @blind_count = if is_blind { @blind_count + 1 } else { 0 }
  if is_blind { @filter.follow_wheels(motion) } else { @filter.update(beams, motion) }

  pose = @filter.leader().pose
  @in_view = beams.filter(beam => beam.is_hit).map(beam => beam.end_from(pose).cell())
  @visits.add(pose.position().cell())
  if not @is_lost() {
    share = min(F64(beams.size) * scan.angle_step.abs() / tau, 1.0)
    @count_toward_look(if is_blind { 0.0 } else { share })
  }

  Estimate { pose, is_lost: @is_lost() }
}

// The filter isn't told of blindness, since it takes a scan that bears the map out to find a robot
// that it has lost. There may be none on a new map.
fn Mapper.is_lost(self) -> Bool { @filter.is_lost() or @blind_count >= blind_scans_to_lose }

fn is_within_limit(position: Point) -> Bool {
  position.x.abs() <= max_distance and position.y.abs() <= max_distance
}

// Says where on the map the robot has been put, to within 0.3 m and 0.3 radians. The next scan's
// motion counts from there. The robot is lost until a scan bears the map out.
export fn Mapper.place(edit self, pose: Pose) fails BadPlace {
  claim succeeds == (pose.heading.is_finite() and pose.x.abs() <= 200.0 and pose.y.abs() <= 200.0)
  claim if fails { identical(self, old self) }
  claim if succeeds { @is_placed() and @filter.is_lost() }
  claim if succeeds { identical(@filter.leader().pose.position(), pose.position()) }
  claim @has_map_of(old self)

  // Looks that have ended stay ended, and one that's under way starts again.
  claim @looks.done == old @looks.done
  claim if succeeds { not @looks.is_under_way() }

  if not [pose.x, pose.y, pose.heading].all(n => n.is_finite()) { fail :not_finite }
  if not is_within_limit(pose.position()) { fail :too_far }

  @filter.place(@filter.leader().grid, Pose { ..pose, heading: normalized(pose.heading) })
  @looks.break_off()
}

// `share` is how much of a full circle the latest scan measured.
fn Mapper.count_toward_look(edit self, share: F64) {
  @looks.add_scan(@cell(), share)
  if not @looks.is_due() { return }

  chart = @chart()
  @looks.try_to_begin(chart, survey(chart, @footprint, @cell(), @looks.trail).ways(), @cell())
}

// Says where to explore next, or why there's nowhere to go. A plan is for the map as it is now, so
// ask again as the robot drives.
export fn Mapper.plan(self) -> Plan {
  spec chart = @chart()
  spec radius = @footprint.radius

  // The robot is only sent to an edge, through known open floor that's wide enough for its body,
  // and never through something that the latest scan saw.
  claim if result is :explore(routes) {
    routes.size > 0
      and every route in routes { is_good_route(route.cells, chart, @in_view, radius, @cell()) }
  }

  // The map is finished just when the robot has room, no edge that it can reach remains, and each
  // way to floor that's cut off has had its look.
  claim (result is :finished(_))
    == (not @is_lost()
      and fits(chart, radius, @cell())
      and is_fully_explored(chart, radius, @cell())
      and every way in survey(chart, @footprint, @cell(), @looks.trail).ways() {
        @looks.has_covered(chart, way)
      })

  // The cell that's given for a patch is cut off. If no floor is, there's nothing to look at.
  claim if result is :finished(patches) {
    every patch in patches { is_cut_off(chart, radius, @cell(), patch.cell) }
  }

  claim if every cell: Cell { not is_cut_off(chart, radius, @cell(), cell) } {
    (result is :finished([]))
      == (not @is_lost()
        and fits(chart, radius, @cell())
        and is_fully_explored(chart, radius, @cell()))
  }

  claim (result is :lost) == @is_lost()

  if @is_lost() { return :lost }
  planner.plan(@chart(), @in_view, @footprint, @cell(), @visits, @looks)
}

// Gives the cheapest route to a position, such as the dock at (0, 0), or says why there's none. A
// cell is near enough if it holds the position, or its center is within `slack` meters of it. A
// route is for the map as it is now, so ask again as the robot drives.
export fn Mapper.route_to(self, position: Point, slack: F64) -> Directions fails BadTarget {
  spec chart = @chart()
  spec radius = @footprint.radius

  claim succeeds
    == (position.x.abs() <= 200.0 and position.y.abs() <= 200.0 and 0.0 <= slack <= 2.0)

  // A route is as safe as a plan's, and ends near enough.
  claim if succeeds and result is :route(cells) {
    is_safe_route(cells, chart, @in_view, radius, @cell())
      and is_near_enough(position, slack, cells[cells.size - 1])
  }

  // Each other answer is given just when it's the first that's true.
  claim if succeeds {
    if @is_lost() {
      result is :lost
    } else if is_near_enough(position, slack, @cell()) {
      result is :arrived
    } else if not fits(chart, radius, @cell()) {
      result is :cramped
    } else if not can_get_near(chart, radius, @cell(), position, slack) {
      result is :no_route
    } else if not can_get_near(chart.with_blocked(@in_view), radius, @cell(), position, slack) {
      result is :wait
    } else {
      result is :route(_)
    }
  }

  if not [position.x, position.y, slack].all(n => n.is_finite()) { fail :not_finite }
  if not is_within_limit(position) { fail :too_far }
  if not 0.0 <= slack <= max_slack { fail :bad_slack }

  if @is_lost() { return :lost }
  directions(@chart(), @in_view, @footprint, @cell(), Target { position, slack })
}

// Returns the map as bytes, for the firmware to store. It can be called at any time.
export fn Mapper.save(self) -> List<u8> {
  SavedMap { grid: @filter.leader().grid.packed(), trail: @looks.trail }.to_bytes()
}

// The body's radius in millimeters, as the settings gave it.
pub spec fn Mapper.radius(self) -> Int { @footprint.radius }

// The robot has been placed, or the map loaded, and no scan has yet borne out where the robot is.
pub spec fn Mapper.is_placed(self) -> Bool { @filter.status == :placed }

// Every cell has the same ground and the same chance in both.
pub spec fn Mapper.has_map_of(self, other: Mapper) -> Bool {
  every cell: Cell {
    @ground(cell) == other.ground(cell)
      and identical(@blocked_chance(cell), other.blocked_chance(cell))
  }
}

fn Mapper.cell(self) -> Cell { @filter.leader().pose.position().cell() }

fn Mapper.chart(self) -> Chart {
  // Plans are made on the same map that the caller sees.
  claim every cell: Cell { result.ground(cell) == @ground(cell) }

  // Barring tight gaps doesn't keep the robot from its dock.
  spec home = Cell { x: 0, y: 0 }
  claim if can_reach(Chart { grounds: result.grounds }, @footprint.radius, @cell(), home) {
    can_reach(result, @footprint.radius, @cell(), home)
  }

  var chart = Chart { grounds: Raster.filled_by(@area(), cell => @ground(cell)) }
  grid = @filter.leader().grid
  bar_tight_gaps(edit chart, @footprint, @cell(), cell => grid.smoothed_surface(cell))
  chart
}

// Returns an area outside which every cell is unknown.
export fn Mapper.area(self) -> Area { @filter.leader().grid.area() }

export fn Mapper.ground(self, cell: Cell) -> Ground { @filter.leader().grid.spot(cell).ground }

// Returns how likely a cell is to be blocked, from 0 to 1. It's 0.5 for one that's never been seen.
export fn Mapper.blocked_chance(self, cell: Cell) -> F64 {
  @filter.leader().grid.spot(cell).blocked_chance()
}

// Returns the position of a cell's center.
export fn center_of(cell: Cell) -> Point { cell.center() }

// Returns the cell that a position is in, or none if no scan could ever be that far away.
export fn cell_at(position: Point) -> Cell? {
  if position.length() <= 1e9 { position.cell() } else { none }
}
