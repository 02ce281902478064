// A robot whose sensor gives too few readings.

import ../floor { Block, Sensor, room }
import ../geometry { Motion }
import ../scrubmap { Mapper, Settings, chart_of, pose_of }
import ./helpers { closet, dock, look, nan, no_readings, settings }

// The test sensor has 180 beams, so a scan with up to this many readings is blind.
type Few = Int where 0 <= it <= 17

type Sweep = whole | a_tenth | under_a_tenth(Few) | no_beams | refused
type Sweeps = List<Sweep> where it.size <= 32

test "the robot is lost from its third blind scan in a row, until readings return" (
  sweeps: Sweeps,
  is_mapped: Bool,
  is_open_floor: Bool,
  is_scattered: Bool,
) {
  set_time_limit(120s)
  floor: List<Block> = if is_open_floor { [] } else { [room] }
  var mapper = Mapper.new(Settings { ..settings, particle_count: 1 }), sensor = Sensor {}
  if is_mapped { look(edit mapper, floor, 4) }

  truth = pose_of(mapper)
  var blind_count = 0
  for sweep in sweeps {
    reading_count = match sweep {
      :whole | :refused => 180
      :a_tenth => 18
      :under_a_tenth(few) => few
      :no_beams => 0
    }

    var ranges = sensor.ranges(floor, truth)
    for index, edit range in ranges {
      if (if is_scattered { index * 71 % 180 } else { index }) >= reading_count { range = nan }
    }

    if sweep == :no_beams { ranges.clear() }
    if sweep == :refused {
      expect mapper.update(sensor.scan_of(ranges), Motion { turn: nan }) fails :bad_motion
      expect mapper.update(no_readings, Motion { forward: 300.0 }) fails :too_far
    } else {
      blind_count = if reading_count < 18 { blind_count + 1 } else { 0 }
      expect mapper.update(sensor.scan_of(ranges), Motion {}).is_lost == (blind_count >= 3)
    }

    expect (mapper.route_to(dock, 0.3) == :lost) == (blind_count >= 3)
  }
}

test "a robot that's carried off while it's blind stays lost when readings return" {
  var mapper = Mapper.new(settings)
  look(edit mapper, [room], 12)
  before = chart_of(mapper)
  for _ in 0..each(1, 5) { _ = mapper.update(no_readings, Motion {}) }
  look(edit mapper, [closet], 1)
  expect mapper.plan() == :lost and chart_of(mapper) == before
  look(edit mapper, [room], 1)
  expect mapper.plan() == :finished([])
}
