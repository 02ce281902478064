import ../floor { Block, Sensor, map_in_passing, room, stocked_aisle }

// The robot is really at the origin.
fn lined_up_from(start: Pose, mapped: [Block], seen: [Block], is_clockwise: Bool = false) -> Pose {
  var sensor = Sensor { noise: 0.02 }
  var beams = sensor.beams(seen, Pose {})
  if is_clockwise { beams.reverse() }
  Outline.new(beams).lined_up(map_in_passing(mapped, 0.25), start, 0.1)
}

test "a room's walls put the robot right, whichever way the sensor sweeps" {
  start = Pose { x: each(-0.3, 0.3), y: 0.2, heading: each(-0.05, 0.05) }
  pose = lined_up_from(start, [room], [room], each(false, true))
  expect pose.position().length() < 0.02 and pose.heading.abs() < 0.01
}

test "restocked shelves say where the robot is across the aisle, and don't move it along" {
  seed = u64(each(0..20))
  start = Pose { x: 0.3, y: 0.15, heading: 0.03 }
  pose = lined_up_from(start, stocked_aisle(seed), stocked_aisle(seed + 100))

  // Two dozen goods are in sight, so their mean setback differs by 2 cm or so between stockings.
  expect pose.x.is_near(0.3, 0.05) and pose.y.abs() < 0.05 and pose.heading.abs() < 0.02
}

test "a pallet isn't taken for one that stood 40 cm further on" {
  aisle = Block { left: -50.0, bottom: -1.0, right: 50.0, top: 1.5 }
  pallet = Block { left: 2.0, bottom: 0.7, right: 3.2, top: 1.5 }
  pose = lined_up_from(Pose {}, [aisle, Block { ..pallet, left: 2.4, right: 3.6 }], [aisle, pallet])
  expect pose.position().length() < 0.02
}
