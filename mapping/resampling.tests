import ../geometry { Pose }
import ./grid { Grid }

fn particle_at(x: F64, log_weight: F64) -> Particle {
  var particle = Particle.new(Pose { x }, Grid.new())
  particle.log_weight = log_weight
  particle
}

test "each particle gets its share of copies, to within one" (
  first: u8,
  rest: List<u8>,
  phase: u8,
) {
  weights = [F64(first) + 1.0] + rest.map(weight => F64(weight))
  parents = resample(weights, F64(phase) / 256.0)
  expect parents.size == weights.size
  for index, weight in weights {
    share = weight / weights.sum() * F64(weights.size)
    expect (F64(parents.count(parent => parent == index)) - share).abs() < 1.0 + 1e-9
  }
}

test "the heaviest particle leads, and replaces those that are far lighter" {
  var particles = List.filled(4, particle_at(0.0, 0.0)), rng = random.new(1)
  particles[2] = particle_at(7.0, 30.0)
  _ = choose_survivors(edit particles, 0, edit rng)
  expect particles.all(particle => particle.pose.x == 7.0)
}

test "weights that differ by chance don't hand the map that would be saved to a far particle" (
  seed: u64,
) {
  var rng = random.new(seed)
  var particles = List.filled_by(31, index => {
    particle_at(0.02 * F64((index + 15) % 31 - 15), -3.0 * rng.float())
  })

  leader = choose_survivors(edit particles, 0, edit rng)
  expect particles[leader].pose.x.abs() < 0.15
}
