import random
import ../floor { Block, Sensor, map_in_passing, room, stocked_aisle }
import ../geometry { unit_vector }

// The robot is really at the origin.
fn found_from(placed: Pose, mapped: [Block], seen: [Block]) -> Pose? {
  var sensor = Sensor { noise: 0.02, rng: random.new(2) }
  find_placed(map_in_passing(mapped, 0.2), sensor.beams(seen, Pose {}), placed)
}

fn is_right(found: Pose?) -> Bool {
  found is some(pose) and pose.position().length() < 0.1 and pose.heading.abs() < 0.03
}

// Returns a pose that's 0.3 m out, toward an hour on a clock, and turned by 0.3 radians.
fn by_eye(hour: Int) -> Pose {
  miss = unit_vector(F64(30 * hour).to_radians()).times(0.3)
  Pose { x: miss.x, y: miss.y, heading: if hour % 2 == 0 { 0.3 } else { -0.3 } }
}

const aisle_end = Block { left: 4.0, bottom: -5.0, right: 4.2, top: 5.0 }

test "the robot is found, though the goods are new, one pallet has gone and another has come" {
  hour = each(0..12)
  left = each(-0.6, 1.5)
  gone = Block { left, bottom: 0.45, right: left + 1.2, top: 1.25 }
  come = Block { left: -0.6, bottom: -1.25, right: 0.6, top: -0.45 }
  mapped = stocked_aisle(u64(hour)) + [aisle_end, gone]
  expect is_right(
    found_from(by_eye(hour), mapped, stocked_aisle(99 + u64(hour)) + [aisle_end, come])
  )
}

test "far down an aisle, goods that are as they were say how far along the robot is" {
  hour = each(0..12)
  expect is_right(found_from(by_eye(hour), stocked_aisle(u64(hour)), stocked_aisle(u64(hour))))
}

test "far down a restocked aisle, the robot ends no further out along it than it was put" {
  hour = each(0..12)
  found = found_from(by_eye(hour), stocked_aisle(u64(hour)), stocked_aisle(99 + u64(hour)))
  expect found is some(pose)
    and is_right(Pose { ..pose, x: 0.0 })
    and pose.x.abs() < by_eye(hour).x.abs() + 0.05
}

test "a smaller room isn't taken for the corner of this one" {
  closet = Block { ..room, right: each(1.0, room.right - 1.0), top: each(1.0, room.top - 1.0) }
  expect found_from(Pose {}, [room], [closet]) is none
}

test "a place is wrong if the aisle's end is a meter from where it should be, though it's far off" {
  floor = stocked_aisle(1) + [Block { ..aisle_end, left: 5.5, right: 5.7 }]
  expect found_from(Pose { x: each(-1.0, 1.0) }, floor, floor) is none
}

test "the robot isn't looked for across the room" {
  expect found_from(each(Pose { x: 1.0 }, Pose { y: -1.0 }, Pose { heading: 1.0 }), [room], [room])
    is none
}

test "a blank scan bears nothing out, and nor does one of unmapped floor" {
  expect find_placed(map_in_passing([room], 0.2), [], Pose {}) is none
  expect found_from(Pose {}, [], []) is none
  expect found_from(Pose { x: 100.0, y: 100.0 }, [room], each([room], [])) is none
}
