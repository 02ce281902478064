// How the robot seems to have moved since the last scan, and how far to trust that.

import random { Rng }
import ../geometry { Motion, Pose }
import ./alignment { Guess }

// The spreads are standard deviations, in meters and radians.
pub type Move {
  pub readonly motion: Motion,
  position_spread: F64,
  heading_spread: F64,
  // How much the particles' turns differ.
  turn_jitter: F64,
}

// The doubt that a meter of driving by the scan odometer adds to the heading, in radians. It's so
// small that a map can only turn a particle gradually.
const odometer_drift = 0.0002

// Goes by wheels that are gripping the floor, and by the scan odometer's turn if there is one.
pub fn Move.new(wheels: Motion, measured_turn: F64? = none) -> Move {
  // Doubt stops growing after 2 m, since by then it's as much as aligning a scan can correct.
  distance = min(wheels.distance(), 2.0)
  position_spread = 0.002 + 0.1 * distance + 0.02 * wheels.turn.abs()
  if measured_turn is some(turn) {
    drift = odometer_drift * (distance + 0.001).sqrt()
    return Move {
      motion: Motion { ..wheels, turn },
      position_spread,
      heading_spread: drift,
      turn_jitter: drift,
    }
  }

  heading_spread = 0.002 + 0.1 * distance + 0.1 * wheels.turn.abs()
  Move { motion: wheels, position_spread, heading_spread, turn_jitter: 0.3 * heading_spread }
}

pub fn Move.guess_from(self, start: Pose) -> Guess {
  Guess {
    pose: start.after(@motion),
    position_spread: @position_spread,
    heading_spread: @heading_spread,
  }
}

// Particles differ by this noise. The scan takes it out again in each direction that it can judge.
pub fn Move.jittered(self, edit rng: Rng) -> Move {
  motion = Motion {
    forward: @motion.forward + @position_spread * rng.normal(),
    left: @motion.left + @position_spread * rng.normal(),
    turn: @motion.turn + @turn_jitter * rng.normal(),
  }

  Move { ..self, motion }
}
