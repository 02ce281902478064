// Draws a scan: a hit where each beam ends, and a miss on each cell that it sees through.

part of grid

// Adds what a scan from `pose` saw.
pub fn Grid.draw(edit self, pose: Pose, beams: [Beam]) {
  origin = pose.position()
  facing = unit_vector(pose.heading)
  rays = beams.map(beam => beam.turned(facing))

  var area = Area.around(origin.cell(), 0)
  for ray in rays {
    area = area.union(Area.around(origin.plus(ray.end()).cell(), 0))
  }

  @cover(area)

  // A scan counts once for each cell, however many beams reach it, and hits come first.
  var is_counted = Raster.filled(area, false)
  for ray in rays {
    if not ray.is_hit { continue }
    end = origin.plus(ray.end())
    cell = end.cell()
    is_first = not replace(edit is_counted.at(cell), true)
    @edit_spot(cell, (edit spot) => {
      spot.add_surface_point(end.minus(cell.center()), ray.direction)
      if is_first { spot.add_hit() }
    })
  }

  for index in 0..rays.size { @draw_misses(origin, rays, index, edit is_counted) }
}

fn Grid.draw_misses(
  edit self,
  origin: Point,
  rays: [Beam],
  index: Size,
  edit is_counted: Raster<Bool>,
) {
  for_cells_before_end(origin, rays[index], cell => {
    if is_counted.at(cell) { return }
    spot = @spot(cell)
    surface = spot.surface_point(cell).minus(origin)
    if spot.has_surface() and not pierces(rays, index, surface) { return }

    is_counted.at(cell) = true
    if not spot.is_clear() { @edit_spot(cell, (edit changed) => changed.add_miss()) }
  })
}

// A ray only counts against a surface that it goes right through, and well beyond. Otherwise rays
// that graze a wall on their way to a later part of it would wear it away. Near its end, it takes
// the rays on both sides to tell that from seeing through something that stood in front of a wall.
fn pierces(rays: [Beam], index: Size, surface: Point) -> Bool {
  ray = rays[index]
  if ray.direction.cross(surface).abs() > 0.025 { return false }

  ray.direction.dot(surface) <= ungrazed_share * ray.length
    or [-1, 1].all(side => sees_past(rays, index, side, surface))
}

// Returns true if the rays from `index` on, to one `side`, go 15 cm beyond the surface until one of
// them is 10 cm wide of it.
fn sees_past(rays: [Beam], index: Size, side: Int, surface: Point) -> Bool {
  least_length = surface.length() + 0.15
  var next: Int = index
  while rays.get(next) is some(ray) and ray.length >= least_length {
    if ray.direction.cross(surface).abs() >= 0.1 { return true }
    next += side
  }

  false
}
