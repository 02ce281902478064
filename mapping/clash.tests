import ../floor { Block, Sensor, room }

const pallet = Block { left: 1.5, bottom: -0.5, right: 2.0, top: 0.5 }

fn clash_between(mapped: [Block], seen: [Block]) -> Clash {
  var sensor = Sensor {}
  grid = sensor.map_of(mapped)
  clash_of(grid, View.new(sensor.beams(seen, Pose {})), Pose {})
}

test "a room doesn't clash with its own map" {
  expect clash_between([room, pallet], [room, pallet]).total() == 0.0
}

test "a pallet that arrives is nearer than the map, by its width" {
  clash = clash_between([room], [room, pallet])
  expect clash.nearer.is_near(1.0, 0.1) and clash.further == 0.0
}

test "the wall behind a pallet that has left is further than the map" {
  clash = clash_between([room, pallet], [room])
  expect clash.nearer == 0.0 and 0.5 < clash.further < 2.0
}

test "beams that meet nothing clash with a wall that they cross, and not one that they graze" {
  expect clash_between([pallet], []).further.is_near(1.0, 0.15)

  aisle = Block { left: -50.0, bottom: -each(0.33, 0.9), right: 50.0, top: 0.88 }
  expect clash_between([aisle], [aisle]).total() == 0.0
}

test "a pallet that moves is both nearer and further, but only on one side" {
  moved = Block { ..pallet, bottom: 0.5, top: 1.5 }
  clash = clash_between([room, pallet], [room, moved])
  expect clash.nearer > 0.5 and clash.further > 0.5 and clash.scattered == 0.0
  expect clash.could_be_a_change()
}

test "a room that has shifted can't be put down to a change" {
  shifted = Block { ..room, left: room.left + 0.4, right: room.right + 0.4 }
  expect not clash_between([room], [shifted]).could_be_a_change()
}

test "nor can every wall being further off, as it is from inside a shelf" {
  larger = Block { left: -2.5, bottom: -2.0, right: 3.5, top: 3.0 }
  expect not clash_between([room], [larger]).could_be_a_change()
}
