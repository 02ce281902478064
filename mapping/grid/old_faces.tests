import /floor { Block, Sensor }

// Counts the blocked cells on a line across a wall that runs along x.
fn Grid.thickness_at(self, x: Int) -> Int {
  List.filled_by(19, row => @spot(Cell { x, y: row - 9 })).count(spot => spot.ground == :blocked)
}

// Draws a later night's scans, and forgets the faces that they replace.
fn Grid.look_again(edit self, floor: [Block], pose: Pose) {
  var recent = Grid.new(), sensor = Sensor {}
  for _ in 0..30 {
    beams = sensor.beams(floor, pose)
    @draw(pose, beams)
    recent.draw(pose, beams)
    @forget_old_faces(recent, View.new(beams), pose)
  }
}

test "a face that has moved a little, either way, replaces the old one" {
  (before, after) = each((0.0, 0.1), (0.0, 0.2), (0.1, 0.0))
  var grid = Grid.new()
  grid.look([Block { left: -9.0, bottom: before, right: 9.0, top: 1.0 }], Pose { y: -1.0 }, 30)
  grid.look_again([Block { left: -9.0, bottom: after, right: 9.0, top: 1.0 }], Pose { y: -1.0 })
  for x in -5..=5 {
    expect grid.thickness_at(x) == 1 and grid.ground_at(0.1 * F64(x), after) == :blocked
  }
}

test "an old face is forgotten, though the new one has shut an open cell in with it" {
  var grid = Grid.new()
  grid.look([Block { left: -9.0, bottom: 0.1, right: 9.0, top: 1.0 }], Pose { y: -1.0 }, 30)
  for _ in 0..20 {
    grid.edit_spot(Cell { x: 0, y: 2 }, (edit spot) => spot.add_miss())
  }

  grid.look_again([Block { left: -9.0, bottom: 0.0, right: 9.0, top: 1.0 }], Pose { y: -1.0 })
  for x in -5..=5 { expect grid.thickness_at(x) == 1 }
}

test "the far face of a thin wall isn't forgotten" {
  wall = Block { left: -9.0, bottom: 0.0, right: 9.0, top: each(0.1, 0.2) }
  var grid = Grid.new()
  grid.look([wall], Pose { y: 1.0 }, 30)
  grid.look_again([wall], Pose { y: -1.0 })
  for x in -5..=5 { expect grid.ground_at(0.1 * F64(x), wall.top) == :blocked }
}
