// Learns what share of the wheels' distance the robot really covers. Down a plain aisle there's
// nothing else to go by, so 1% too little puts the far end of a 30 m row out by 30 cm.

import ../geometry { Motion }

pub type WheelScale {
  share: F64 = 1.0,
  // The share is a mean over this many meters. The first half meter stands for the guess of 1.
  distance: F64 = 0.5,
}

pub fn WheelScale.new() -> WheelScale { WheelScale {} }

pub fn WheelScale.applied_to(self, reported: Motion) -> Motion {
  Motion { ..reported, forward: reported.forward * @share }
}

// The share follows about this many meters of driving, which evens out the noise in each step.
const longest_memory = 40.0

// A step that's out by more than this share of its length says nothing about the next ones. The
// wheels spun, the robot was nudged, or a lap closed and the map moved it.
const widest_error = 0.25

// Takes how far forward a step was expected to go with the share applied, and how far it went.
pub fn WheelScale.learn(edit self, expected: F64, measured: F64) {
  surplus = (measured - expected) * expected.sign()
  if surplus.abs() > widest_error * expected.abs() { return }

  @distance = min(@distance + expected.abs(), longest_memory)

  // Wheels that seem further off than this are stuck or spinning, which won't last.
  @share = (@share + surplus / @distance).clamp(0.8, 1.2)
}
