// Saving a map, and starting a new night on it.

import crc
import ../floor { room }
import ../geometry { Cell, Motion, Point }
import ../mapping/scan { Scan }
import ../scrubmap { Mapper, Settings, grid_of, pose_of, visits_of }
import ./helpers { closet, look, no_readings, settings }

test "a map is saved at any time, and loads as it was with other settings" {
  var mapper = Mapper.new(settings)
  look(edit mapper, [room], each(0, 1, 12))
  if each(false, true) { look(edit mapper, [closet], 1) }

  stored = mapper.save()
  loaded = Mapper.load(Settings { body_radius_mm: 450, particle_count: 5, seed: 9 }, stored)
  expect grid_of(loaded) == grid_of(mapper) and loaded.save() == stored
  expect loaded.plan() == :lost
}

test "a load says whether it's the bytes or the settings that are wrong" {
  stored = Mapper.new(settings).save()
  expect Mapper.load(settings, stored[1..]) fails :damaged
  expect Mapper.load(Settings { ..settings, body_radius_mm: 0 }, stored) fails :bad_settings(
    :body_radius
  )

  // The format's number follows the signature.
  var later = copy stored[..stored.size - 4]
  later[8] += 1
  later.put_le32(crc.crc32(0, later))
  expect Mapper.load(settings, later) fails :later_format
}

test "bad settings are reported before bad bytes" {
  expect Mapper.load(Settings { ..settings, body_radius_mm: 0 }, []) fails :bad_settings(
    :body_radius
  )
  expect Mapper.load(Settings { ..settings, particle_count: 0 }, []) fails :bad_settings(
    :particle_count
  )
  expect Mapper.load(Settings { ..settings, particle_count: 30 }, []) fails :damaged
}

test "a map that's been changed, and given a new checksum, is refused or can be used" (
  changes: List<(u16, u8)>,
) {
  set_time_limit(120s)
  var mapper = Mapper.new(Settings { ..settings, particle_count: 1 })
  look(edit mapper, [closet], 3)
  var stored = mapper.save()
  stored.truncate(stored.size - 4)
  for (at, byte) in changes.first_items(3) { stored[Int(at) % stored.size] = byte }
  stored.put_le32(crc.crc32(0, stored))

  var loaded = Mapper.load(settings, stored) catch _ { return }
  look(edit loaded, [closet], 2)
  _ = loaded.plan()
  _ = loaded.route_to(Point { x: 1.0, y: 0.5 }, 0.3)
}

test "no numbers make it panic on a later night" (ranges: List<F64>, moves: List<Motion>) {
  set_time_limit(120s)
  var mapper = Mapper.new(Settings { ..settings, particle_count: 1 })
  look(edit mapper, [closet], 3)
  var loaded = Mapper.load(settings, mapper.save())
  look(edit loaded, [closet], 1)
  expect loaded.plan() != :lost
  for motion in [Motion {}] + moves {
    _ = loaded.update(Scan { ..no_readings, ranges }, motion) catch _ {}
  }

  expect Mapper.load(settings, loaded.save()).save() == loaded.save()
}

test "a new night begins at the first one's start, with its floor and without its visits" {
  var mapper = Mapper.new(settings)
  look(edit mapper, [room], 12)
  _ = mapper.update(no_readings, Motion { forward: 2.0, turn: 1.0 })

  var loaded = Mapper.load(settings, mapper.save())
  expect visits_of(loaded).count_at(Cell { x: 0, y: 0 }) == 0
  look(edit loaded, [room], 1)
  expect loaded.plan() == :finished([]) and pose_of(loaded).position().cell() == Cell { x: 0, y: 0 }
}
