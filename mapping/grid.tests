import ../floor { Block, Sensor, room }
import ../geometry { Ground }

fn Grid.look(edit self, floor: [Block], pose: Pose, times: Int) {
  var sensor = Sensor {}
  for _ in 0..times { @draw(pose, sensor.beams(floor, pose)) }
}

fn Grid.ground_at(self, x: F64, y: F64) -> Ground { @spot(Point { x, y }.cell()).ground }

test "drawing on a copy leaves the original alone" {
  var original = Grid.new()
  original.look([room], Pose {}, 1)
  var other = copy original
  other.look([room], Pose {}, 2)
  expect original.ground_at(1.0, 0.0) == :unknown and other.ground_at(1.0, 0.0) == :open
}
