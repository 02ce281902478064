const nan = F64.nan()

test "a beam with no reading is dropped, and one that met nothing ends at the sensor's range" {
  ranges = [2.0, nan, 0.0, -1.0, 8.0, F64.infinity()]
  beams = Scan { first_angle: -1.0, angle_step: 0.25, max_range: 8.0, ranges }.beams() else []
  expect beams.map(beam => (beam.length, beam.is_hit)) == [(2.0, true), (8.0, false), (8.0, false)]
  expect beams[1].end() == Point { x: 8.0, y: 0.0 }
}

test "a scan with impossible settings has no beams" {
  scan = Scan { first_angle: 0.0, angle_step: 0.1, max_range: 8.0, ranges: [1.0] }
  expect Scan { ..scan, first_angle: each(nan, 180.0) }.beams() is none
  expect Scan { ..scan, angle_step: each(nan, 0.0, -7.0) }.beams() is none
  expect Scan { ..scan, max_range: each(nan, 0.0, 50.1) }.beams() is none
}
