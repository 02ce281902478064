// Decides by their weights which particles go on, and which of them leads.

import random { Rng }
import ./particle { Particle }

// How far the leader's log-weight may trail before it's replaced. Without this, noise would keep
// switching the map that the firmware sees.
const leader_margin = 2.0

// If a few particles have most of the weight, copies of them replace the rest. Returns the index of
// the one that now leads.
pub fn choose_survivors(edit particles: List<Particle>, last_leader: Size, edit rng: Rng) -> Size {
  top = particles.map(particle => particle.log_weight).max() else panic("there's a particle")
  everyone = List.filled_by(particles.size, index => Size(index))
  heavy = everyone.filter(index => particles[index].log_weight >= top - leader_margin)
  leader = leader_among(heavy, particles, last_leader)

  weights = particles.map(particle => (particle.log_weight - top).exp())
  effective_count = weights.sum().powi(2) / weights.sum(weight => weight * weight)
  if effective_count >= F64(weights.size) / 2.0 { return leader }

  parents = resample(weights, rng.float())
  heir = parents.find(leader_among(parents, particles, leader)) else panic("the leader is a parent")
  particles = parents.map(parent => particles[parent])
  for edit particle in particles { particle.log_weight = 0.0 }
  heir
}

// A particle that's this many meters from the leader needs one more log-weight to take over.
const usual_handover = 0.05

// Returns the leader if it's one of the candidates, and otherwise a heavy one that's near it.
//
// Until a lap closes, weights differ by chance, and the heaviest particle is as far out as any. The
// leader has kept to the likeliest path, and its map is the only one that a save or a placing
// keeps.
fn leader_among(candidates: [Size], particles: [Particle], leader: Size) -> Size {
  if candidates.has(leader) { return leader }

  candidates.max_by(index => {
    jump = particles[leader].pose.motion_to(particles[index].pose).distance()
    particles[index].log_weight - (jump / usual_handover).powi(2)
  }) else panic("there's a candidate")
}

// Picks as many indexes as there are weights, at even steps through their running total. `phase`,
// from 0 up to 1, says where in the first step to begin.
fn resample(weights: [F64], phase: F64) -> List<Size> {
  step = weights.sum() / F64(weights.size)
  var parents = List<Size>(), index = 0, running_total = weights[0]
  for pick in 0..weights.size {
    while running_total <= (F64(pick) + phase) * step and index + 1 < weights.size {
      index += 1
      running_total += weights[index]
    }

    parents.push(index)
  }

  parents
}
