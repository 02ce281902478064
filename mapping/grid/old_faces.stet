// Keeps a shelf one face thick, though its goods are restocked from night to night.

part of grid

// A face is well seen from this near, in meters, once this many beams have ended in one cell of it.
const well_seen_range = 4.0
const well_seen_hits = 20

// Old faces are probed for along a hit's normal, this many meters apart. A line of cells at 45
// degrees is only that thick, so a longer step could pass over one.
const probe_spacing = 0.07

// This many probes to each side reach 28 cm. That covers goods that were set back by 15 cm, with
// about a cell to spare for noise and the pose's error.
const probe_count = 4

// Where a scan from `pose` is on a face that `recent` has seen well, this takes off what's left of
// older faces just in front of it or behind it. Those are too near it to fade, so a shelf would
// grow thicker each time that it was restocked.
pub fn Grid.forget_old_faces(edit self, recent: Grid, view: View, pose: Pose) {
  facing = unit_vector(pose.heading)
  for seen in view.hits {
    hit = seen.placed(pose.position(), facing)
    face = recent.spot(hit.center.cell())
    is_well_seen = face.ground == :blocked and face.hits >= well_seen_hits
    if not is_well_seen or seen.center.length() > well_seen_range { continue }

    for step in -probe_count..=probe_count {
      cell = hit.center.plus(hit.normal.times(probe_spacing * F64(step))).cell()
      spot = @spot(cell)
      if not spot.has_surface() and spot.ground != :blocked { continue }

      lately = recent.spot(cell)
      is_old = if step > 0 {
        lately.is_clear()
      } else {
        lately.ground == :unknown and spot != lately and spot.faces(hit.normal) and @is_buried(cell)
      }

      if is_old {
        @edit_spot(cell, (edit changed) => { changed = lately })
      }
    }
  }
}

// Returns true if no open floor touches the cell. New goods can shut a few open cells in, and those
// aren't floor.
fn Grid.is_buried(self, cell: Cell) -> Bool {
  not around(cell).any(near => @is_open(near) and around(near).count(next => @is_open(next)) > 3)
}

fn Grid.is_open(self, cell: Cell) -> Bool { @spot(cell).ground == :open }
