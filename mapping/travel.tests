import ../floor { Block, Goods, Sensor, stocked_shelf }

// Where along the aisle a pallet is, in decimeters from the robot.
type Parking = Int where -25 <= it <= 25

fn pallet_at(place: Parking?) -> List<Block> {
  left = F64(place else return []) / 10.0
  [Block { left, bottom: 0.6, right: left + 1.2, top: 1.4 }]
}

// Parks the robot while a pallet is pushed by at 40 cm a scan. Returns how far it then thinks that
// it has moved, or none if it was ever lost.
fn drift_beside_pallet(floor: [Block], from: Parking?, to: Parking?) -> F64? {
  var filter = Filter.new(2, 1), sensor = Sensor {}, place = from
  for step in 0..18 {
    filter.update(sensor.beams(floor + pallet_at(place), Pose {}), Motion {})
    if filter.is_lost() { return none }
    if step < 3 { continue }
    place = if (place, to) is (some(here), some(goal)) {
      goal.clamp(here - 4, here + 4)
    } else {
      to
    }
  }

  filter.leader().pose.position().length()
}

const aisle_end = Block { left: 5.0, bottom: -5.0, right: 5.2, top: 5.0 }

test "a pallet that comes, goes or is pushed along neither loses the robot nor moves it" (
  from: Parking?,
  to: Parking?,
  goods: Goods,
) {
  set_time_limit(120s)
  shelves = stocked_shelf(1.6, goods) + stocked_shelf(-1.7, goods)

  // If the pallet is the only landmark, a shove can give the very same scans. So it may move the
  // robot then, but not once the aisle's end is in view.
  expect drift_beside_pallet(shelves, from, to) is not none
  expect drift_beside_pallet(shelves + [aisle_end], from, to) is some(drift) and drift < 0.1
}

test "a pallet that's pushed down a plain aisle isn't taken for a shove" {
  aisle = Block { left: -50.0, bottom: -0.71, right: 50.0, top: 1.66 }
  (from, to): (Parking, Parking) = each((-1, -5), (25, 0))
  expect drift_beside_pallet([aisle], from, to) is some(drift) and drift < 0.1
}

test "a pallet that's pushed a little way isn't taken for a slip, when the aisle's end says no" {
  shelves = stocked_shelf(1.6, [3, 0]) + stocked_shelf(-1.7, [3, 0])
  expect drift_beside_pallet(shelves + [aisle_end], 2, 16) is some(drift) and drift < 0.1
}
