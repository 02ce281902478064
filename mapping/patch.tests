import ../floor { Block, Sensor }
import ../geometry { Pose }

test "patches lie on the wall, and face the sensor" {
  var sensor = Sensor {}
  side = each(1.0, -1.0)
  wall = Block { left: 2.0, bottom: -2.0, right: 3.0, top: 2.0 }
  patches = find_patches(sensor.beams([wall], Pose { heading: (1.0 - side) * 1.5708 }))
  expect patches.size >= 8
  expect patches.all(
    patch => patch.center.x.is_near(2.0 * side, 0.02) and patch.normal.x * side < -0.98
  )
}

test "a thin pole and empty floor have no patches" {
  var sensor = Sensor {}
  pole = Block { left: 1.0, bottom: -0.05, right: 1.1, top: 0.05 }
  expect find_patches(sensor.beams([pole], Pose {})) == []
}

test "a corner isn't flat" {
  corner = [(1.0, 0.3), (1.0, 0.15), (1.0, 0.0), (1.15, 0.0), (1.3, 0.0)]
  expect fit_patch(corner.map(((x, y)) => Point { x, y })) is none
}
