// One guess at the robot's whole path, with the map that follows from it.
//
// After a load or a placing, the map may be out of date. So a particle then follows the robot on a
// second map of just what it has seen since, and the anchor keeps that from drifting.

import ../geometry { Motion, Pose }
import ./alignment { Alignment, Guess, align }
import ./clash { clash_noise, clash_of }
import ./grid { Grid }
import ./move { Move }
import ./patch { View }
import ./pose_search { clash_per_meter }
import ./scan { Beam }
import ./spot { scans_to_know }

pub type Particle {
  pub pose: Pose,
  pub log_weight: F64 = 0.0,
  pub readonly grid: Grid,
  // If the robot has been placed, this has only the scans since it found its pose.
  recent: Grid? = none,
}

pub fn Particle.new(pose: Pose, grid: Grid) -> Particle { Particle { pose, grid } }

// Returns the map that scans are aligned with and judged by.
pub fn Particle.guide(self) -> read Grid { @recent else @grid }

// Takes the scan that bore out where the robot was placed.
pub fn Particle.start_at(edit self, pose: Pose, beams: [Beam]) {
  claim identical(@pose, pose) and identical(@grid, old @grid)

  @pose = pose
  @start_recent(pose, beams)
}

// A cell that's still unknown contradicts nothing, so if this scan counted only once, the next
// would fit wherever it was from.
pub fn Particle.start_recent(edit self, pose: Pose, beams: [Beam]) {
  var recent = Grid.new()
  for _ in 0..scans_to_know { recent.draw(pose, beams) }
  @recent = recent
}

pub fn Particle.draw(edit self, beams: [Beam], view: View) {
  @grid.draw(@pose, beams)
  edit recent = @recent else return
  recent.draw(@pose, beams)
  @grid.forget_old_faces(recent, view, @pose)
}

// Where a scan puts a particle, and what that takes off its log-weight.
pub data Step { alignment: Alignment, cost: F64 }

// Scans from nearly the same place repeat each other's errors, so a scan's weight grows with the
// motion before it. This is the log-weight that one misfit patch costs in a meter or a radian.
const weight_per_patch = 0.6

pub fn weight_after(wheels: Motion) -> F64 {
  weight_per_patch * min(wheels.distance() + wheels.turn.abs(), 1.0)
}

const slip_cost = 1.0

pub fn Particle.propose(self, view: View, wheels: Move, slip: Move?) -> Step {
  weight = weight_after(wheels.motion)
  gripped = @align_after(view, wheels)

  // What looks like a slip may be drift in the leader's map, so each particle judges for itself,
  // and those that don't need the excuse gain on those that do.
  if slip is some(motion) {
    slipped = @align_after(view, motion)
    if slipped.misfit < gripped.misfit - slip_margin {
      return Step { alignment: slipped, cost: weight * slipped.misfit + slip_cost }
    }
  }

  Step { alignment: gripped, cost: weight * gripped.misfit }
}

// Returns the step after a shove, if that explains the scan better on this particle's own map.
pub fn Particle.reconsider(self, view: View, step: Step, wheels: Motion, shove: Move) -> Step {
  shoved = @align_after(view, shove)
  gain = clash_of(@guide(), view, step.alignment.pose).total()
    - clash_of(@guide(), view, shoved.pose).total()
  distance = @pose.after(wheels).motion_to(shoved.pose).distance()
  if gain <= shove_margin + clash_per_meter * distance { return step }
  Step { alignment: shoved, cost: weight_after(wheels) * shoved.misfit + slip_cost }
}

// How many meters of clash even the shortest shove has to explain.
const shove_margin = 0.3

pub fn Particle.align_after(self, view: View, move: Move) -> Alignment {
  guess = move.guess_from(@pose)
  align(@guide(), view, guess, guess.pose)
}

// How many more patches a slip has to explain than the wheels do, before it's believed. A worker
// can account for one or two.
const slip_margin = 3.0

// Returns how the robot really moved, if the scan shows that its wheels slipped or it was pushed.
pub fn Particle.find_slip(self, view: View, wheels: Motion, gripped: Alignment) -> Motion? {
  guess = Move.new(wheels).guess_from(@pose)
  loose = Guess {
    ..guess,
    position_spread: guess.position_spread + 0.1,
    heading_spread: guess.heading_spread + 0.2,
  }

  var best: Pose? = none
  var misfit_to_beat = gripped.misfit - slip_margin
  if misfit_to_beat <= 0.0 { return none }

  for grip in [1.0, 0.5, 0.0] {
    for skid in [0.0, 0.15, -0.15] {
      start = @pose.after(Motion {
        forward: wheels.forward * grip,
        left: wheels.left * grip,
        turn: wheels.turn * grip + skid,
      })

      alignment = align(@guide(), view, loose, start)
      if alignment.misfit < misfit_to_beat {
        best = alignment.pose
        misfit_to_beat = alignment.misfit
      }
    }
  }

  // A near pallet has more patches than a far wall, so a slip mustn't make the hits fit worse.
  slipped = try best
  harm = clash_of(@guide(), view, slipped).total() - clash_of(@guide(), view, gripped.pose).total()
  if harm > clash_noise { none } else { @pose.motion_to(slipped) }
}
