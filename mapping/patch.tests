import random
import ../floor { Block, Sensor }
import ../geometry { Pose, unit_vector }

test "patches lie on the wall, and face the sensor" {
  var sensor = Sensor {}
  side = each(1.0, -1.0)
  wall = Block { left: 2.0, bottom: -2.0, right: 3.0, top: 2.0 }
  patches = View.new(sensor.beams([wall], Pose { heading: (1.0 - side) * 1.5708 })).patches
  expect patches.size >= 8
  expect patches.all(
    patch => patch.center.x.is_near(2.0 * side, 0.02) and patch.normal.x * side < -0.98
  )
}

test "a thin pole and empty floor have no patches" {
  var sensor = Sensor {}
  pole = Block { left: 1.0, bottom: -0.05, right: 1.1, top: 0.05 }
  expect View.new(sensor.beams([pole], Pose {})).patches == []
}

test "a corner isn't flat" {
  corner = [(1.0, 0.3), (1.0, 0.15), (1.0, 0.0), (1.15, 0.0), (1.3, 0.0)]
  expect fit_patch(corner.map(((x, y)) => Point { x, y })) is none
}

test "a wall's hits face the sensor, however dense and noisy the beams are" {
  var rng = random.new(1)
  count = each(90, 360, 7200)
  beams = List.filled_by(count, index => {
    direction = unit_vector(2.0 * F64(index) / F64(count) - 1.0)
    Beam { direction, length: 2.0 / direction.x + 0.02 * rng.normal(), is_hit: true }
  })

  hits = View.new(beams).hits
  expect hits.size == count and hits.all(hit => hit.normal.x < 0.0)
}
