// Making a mapper and giving it scans. Each of the library's other subjects has a file in tests/.

import ./floor { room }
import ./mapping/grid { Grid }
import ./tests/helpers { look, nan, no_readings, settings }

// These show the tests in tests/ what the firmware can't see.
pub fn pose_of(mapper: Mapper) -> Pose { mapper.filter.leader().pose }
pub fn grid_of(mapper: Mapper) -> Grid { mapper.filter.leader().grid }
pub fn visits_of(mapper: Mapper) -> Visits { mapper.visits }
pub fn chart_of(mapper: Mapper) -> Chart { mapper.chart() }
pub fn ended_looks_of(mapper: Mapper) -> List<Cell> { mapper.looks.done }

test "settings that are out of range are refused" {
  expect Mapper.new(Settings { ..settings, body_radius_mm: each(0, 2001) }) fails :body_radius
  expect Mapper.new(Settings {
    ..settings,
    particle_count: each(-1, 0, 1001),
  }) fails :particle_count
}

test "a new map knows nothing" (cell: Cell) {
  mapper = Mapper.new(settings)
  expect mapper.ground(cell) == :unknown and mapper.blocked_chance(cell) == 0.5
}

test "a wall is likely blocked, and the floor isn't" {
  var mapper = Mapper.new(settings)
  look(edit mapper, [room], 12)
  expect mapper.blocked_chance(Cell { x: 30, y: 0 }) > 0.95
  expect mapper.blocked_chance(Cell { x: 15, y: 0 }) < 0.05
}

test "impossible input is refused, with the reason" {
  var mapper = Mapper.new(settings)
  expect mapper.update(Scan { ..no_readings, max_range: nan }, Motion {}) fails :bad_scan
  expect mapper.update(no_readings, Motion { turn: each(nan, F64.infinity()) }) fails :bad_motion
  expect mapper.update(no_readings, Motion { left: each(-200.1, 1e308) }) fails :too_far
}

test "no numbers make it panic" (ranges: List<F64>, angles: (F64, F64), moves: List<Motion>) {
  var mapper = Mapper.new(settings)
  scan = Scan { first_angle: angles.0, angle_step: angles.1, max_range: 6.0, ranges }
  for motion in moves {
    _ = mapper.update(scan, motion) catch _ {}
    estimate = mapper.update(Scan { ..no_readings, ranges }, motion) catch _ { continue }
    expect cell_at(estimate.pose.position()) is not none and estimate.pose.heading.abs() < 3.15
  }
}
