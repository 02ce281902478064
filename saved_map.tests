import ./floor { Sensor, room }
import ./geometry { Pose }
import ./mapping/grid { Grid }
import ./raster { Raster }

fn grid_of_room(pose: Pose) -> Grid {
  var grid = Grid.new(), sensor = Sensor {}
  for _ in 0..3 { grid.draw(pose, sensor.beams([room], Pose {})) }
  grid
}

fn map_of_room() -> SavedMap {
  SavedMap { grid: grid_of_room(Pose {}).packed(), trail: Set.of([Cell { x: 3, y: -2 }]) }
}

test "a grid and a trail come back as they were, wherever they are" {
  grid = grid_of_room(Pose { x: each(0.0, -9.0, 200.0), y: 7.0, heading: 0.7 })
  trail = Set.of([Cell { x: 2000, y: -2000 }, Cell { x: 0, y: 0 }])
  loaded = SavedMap.from_bytes(SavedMap { grid: grid.packed(), trail }.to_bytes())
  expect loaded.grid.unpacked() == grid and loaded.trail == trail
}

test "bytes that are cut short, lengthened or changed anywhere are damaged" {
  var stored = map_of_room().to_bytes()
  expect SavedMap.from_bytes(stored + [0]) fails :damaged
  for at in 0..stored.size {
    expect SavedMap.from_bytes(stored[..at]) fails :damaged
    stored[at] ^= u8(1 << (at % 8))
    expect SavedMap.from_bytes(stored) fails :damaged
    stored[at] ^= u8(1 << (at % 8))
  }
}

test "bytes that are no saved map are damaged, even with the right checksum" (junk: List<u8>) {
  expect SavedMap.from_bytes(junk) fails :damaged
  expect SavedMap.from_bytes(framed(each(0, 1), junk)) fails :damaged
}

test "a later format is told from damage, whatever it holds" (contents: List<u8>) {
  expect SavedMap.from_bytes(framed(each(2, u32.max_value()), contents)) fails :later_format
}

test "a map that no robot could have made is refused" {
  far = Cell { x: each(-900_000, 4001), y: 0 }
  with_far_floor = SavedMap {
    ..map_of_room(),
    grid: PackedGrid { tiles: Raster.filled(Area.around(far, 0), none) },
  }

  expect SavedMap.from_bytes(with_far_floor.to_bytes()) fails :damaged

  with_far_trail = SavedMap { ..map_of_room(), trail: Set.of([far]) }
  expect SavedMap.from_bytes(with_far_trail.to_bytes()) fails :damaged
}
