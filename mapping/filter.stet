// A particle filter in which each particle is a guess at the robot's whole path, with the map that
// follows from it. When the robot comes back to a place, those whose maps agree with it take over.

import random { Rng }
import ../geometry { Motion, Pose, normalized }
import ./alignment { Alignment, shows_distance }
import ./anchor { Anchor }
import ./clash { Clash, clash_noise, clash_of }
import ./scan_odometer { ScanOdometer }
import ./grid { Grid }
import ./move { Move }
import ./particle { Particle, Step }
import ./patch { Patch, View }
import ./placing { find_placed, is_borne_out }
import ./resampling { choose_survivors }
import ./scan { Beam }
import ./shove { likeliest_pose }
import ./wheels { WheelScale }

pub type Status =
  | tracking
  // The latest scan contradicted every particle's map.
  | contradicted
  // The robot has been put down, and no scan has yet borne out where.
  | placed

pub type Filter {
  particles: List<Particle>,
  leader_index: Size,
  wheel_scale: WheelScale = WheelScale.new(),
  pub readonly status: Status = :tracking,
  // The map as it was when the robot was last placed, if it has been.
  anchor: Anchor? = none,
  // How much the latest scan that was drawn contradicted the leader's map.
  usual_clash: Clash = Clash {},
  odometer: ScanOdometer = ScanOdometer.new(),
  rng: Rng,
} where leader_index < particles.size

pub fn Filter.new(particle_count: Size, seed: u64) -> Filter {
  require particle_count > 0

  first = Particle.new(Pose {}, Grid.new())
  Filter { particles: List.filled(particle_count, first), leader_index: 0, rng: random.new(seed) }
}

pub fn Filter.is_lost(self) -> Bool { @status != :tracking }

// Returns the particle whose pose and map are given out, which is one of the likeliest.
pub fn Filter.leader(self) -> read Particle { @particles[@leader_index] }

// Returns where the robot would be if there were only the wheels to go by.
pub fn Filter.expected_pose(self, reported: Motion) -> Pose {
  @leader().pose.after(@wheel_scale.applied_to(reported))
}

// Puts the robot at a pose on `grid`. That replaces every particle's map, since on the others the
// same pose may be somewhere else.
pub fn Filter.place(edit self, grid: Grid, pose: Pose) {
  placed = Particle.new(pose, grid)
  for edit particle in @particles { particle = placed }
  @status = :placed
  @anchor = Anchor.new(grid)
  @usual_clash = Clash {}
  @odometer = ScanOdometer.new()
}

pub fn Filter.update(edit self, beams: [Beam], reported: Motion) {
  claim if @is_lost() { identical(@leader().grid, (old self).leader().grid) }

  claim if old @status == :placed {
    identical(@leader().grid, (old self).leader().grid)
      and @status != :contradicted
      and (@is_lost() or is_borne_out(@leader().grid, beams, @leader().pose))
  }

  // Any of the others may be the leader later, so their maps mustn't be spoiled either.
  claim if @is_lost() {
    @particles.size == (old @particles).size and every index in 0..@particles.size {
      identical(@particles[index].grid, (old @particles)[index].grid)
    }
  }

  view = View.new(beams)
  wheels = @wheel_scale.applied_to(reported)
  if @status == :placed {
    @seek_pose(beams, view, wheels)
    return
  }

  gripped = @leader().align_after(view, Move.new(wheels))
  var slip = @leader().find_slip(view, wheels, gripped)
  aligned = slip else @leader().pose.motion_to(gripped.pose)
  var shove = @find_shove(view, wheels, aligned)
  likely = if @is_lost() { wheels } else { shove else slip else wheels }
  slide = @find_slide(view, wheels, shove else aligned)

  // A particle gains by doing without a slip or a shove, so those that lagged would take over.
  if slide is not none {
    slip = none
    shove = none
  }

  measured = @odometer.measure_turn(beams, view, slide else likely)
  turn = @trusted_turn(measured, slide else shove else aligned)
  var steps = List<Step>()
  for index, particle in @particles {
    // The leader keeps to the likeliest path, and the others try what else could have happened.
    move = Move.new(slide else wheels, turn)
    tried = if index == @leader_index { move } else { move.jittered(edit @rng) }
    var step = particle.propose(view, tried, slip.map(motion => Move.new(motion, turn)))
    if shove is some(motion) {
      step = particle.reconsider(view, step, wheels, Move.new(motion, turn))
    }

    steps.push(step)
  }

  // Drawing a scan that fits nowhere would spoil the map.
  was_lost = @is_lost()
  @set_status(if @fits_some_map(view, steps, aligned) { :tracking } else { :contradicted })
  if @is_lost() {
    // A lost robot turns on the spot. By the wheels, its heading would drift until the aisle fitted
    // the other way round.
    motion = if was_lost { Motion { ..wheels, turn: measured else wheels.turn } } else { wheels }
    for edit particle in @particles { particle.pose = particle.pose.after(motion) }
    return
  }

  if edit @anchor is some(anchor) {
    anchor.hold(edit @particles, edit steps, @leader_index, beams, view, wheels)
  }

  if slip is none and shove is none and slide is none {
    @learn_wheel_scale(view, steps[@leader_index].alignment.pose, wheels)
  }

  for index, step in steps {
    @particles[index].pose = step.alignment.pose
    @particles[index].log_weight -= step.cost
  }

  @leader_index = choose_survivors(edit @particles, @leader_index, edit @rng)
  if not view.hits.is_empty() or not view.clear_beams.is_empty() {
    @usual_clash = clash_of(@leader().guide(), view, @leader().pose)
  }

  for edit particle in @particles { particle.draw(beams, view) }
}

// Moves the robot when there's no scan to go by.
pub fn Filter.follow_wheels(edit self, reported: Motion) {
  claim identical(@leader().grid, (old self).leader().grid)

  wheels = @wheel_scale.applied_to(reported)
  _ = @odometer.measure_turn([], View.new([]), wheels)
  for edit particle in @particles { particle.pose = particle.pose.after(wheels) }
}

// Follows a robot that has been placed, until a scan bears the map out near where it should be.
fn Filter.seek_pose(edit self, beams: [Beam], view: View, wheels: Motion) {
  proved require @status == :placed
  claim @status != :contradicted and @leader_index == old @leader_index
  claim @is_lost() or is_borne_out(@leader().grid, beams, @leader().pose)
  claim @particles.size == (old @particles).size and every index in 0..@particles.size {
    identical(@particles[index].grid, (old @particles)[index].grid)
  }

  turn = @odometer.measure_turn(beams, view, wheels) else wheels.turn
  expected = @leader().pose.after(Motion { ..wheels, turn })
  found = find_placed(@leader().grid, beams, expected)
  for edit particle in @particles {
    if found is some(pose) { particle.start_at(pose, beams) } else { particle.pose = expected }
  }

  prove if found is some(pose) {
    identical(@leader().pose, pose) and identical(@leader().grid, (old self).leader().grid)
  }

  pose = found else return
  @usual_clash = clash_of(@leader().guide(), view, pose)
  @set_status(:tracking)
}

// The scan odometer's own map is no use once the robot has been picked up, or put back.
fn Filter.set_status(edit self, status: Status) {
  if status != @status { @odometer = ScanOdometer.new() }
  @status = status
}

// Returns how much worse than the last scan this one fits, if the leader has made `motion`.
fn Filter.new_clash(self, view: View, motion: Motion) -> Clash {
  clash_of(@leader().guide(), view, @leader().pose.after(motion)).above(@usual_clash)
}

// Returns how the robot really moved, if the scan doesn't fit after `aligned` but does fit nearby.
fn Filter.find_shove(self, view: View, wheels: Motion, aligned: Motion) -> Motion? {
  // In a plain aisle, a pallet that's pushed one way looks like the robot being pushed the other.
  clash = @new_clash(view, aligned)
  if clash.is_slight() or (clash.is_on_one_side() and not @is_lost()) { return none }

  leader = @leader()
  shove = leader.pose.motion_to(likeliest_pose(leader.guide(), view, leader.pose.after(wheels)))
  if @new_clash(view, shove).is_slight() { shove } else { none }
}

// Two fits that are within this many meters have matched the same goods.
const same_place_reach = 0.25

// Returns how the robot really moved, if goods show that it has slid along an aisle, and `other`
// doesn't lead to a place that explains the scan better.
fn Filter.find_slide(edit self, view: View, wheels: Motion, other: Motion) -> Motion? {
  if @is_lost() { return none }

  // If the robot has gone further than was searched, some place still fits best by chance.
  slide = try @odometer.find_slide(view, wheels)
  clash = @new_clash(view, slide)
  is_elsewhere = (slide.forward - other.forward).hypot(slide.left - other.left) > same_place_reach
  is_beaten = is_elsewhere and @new_clash(view, other).total() + clash_noise < clash.total()
  if clash.is_slight() and not is_beaten { slide } else { none }
}

// A seam in the map turns a scan by less than this many radians.
const widest_seam_turn = 0.025

// The scan odometer only tells how the heading has changed. It's no help if the last heading was
// wrong.
fn Filter.trusted_turn(self, measured: F64?, on_map: Motion) -> F64? {
  turn = try measured
  if @is_lost() or normalized(turn - on_map.turn).abs() > widest_seam_turn { none } else { turn }
}

// A robot that's lost tries scan after scan, so it takes one that fits well to find it again.
fn Filter.fits_some_map(self, view: View, steps: [Step], aligned: Motion) -> Bool {
  // The scan odometer can hold every step a little askew, so the leader's own alignment counts too.
  is_in_place = not @is_lost() and @new_clash(view, aligned).is_slight()
  for index, step in steps {
    if fits_nowhere(step.alignment, view.patches) { continue }
    if is_in_place { return true }

    clash = clash_of(@particles[index].guide(), view, step.alignment.pose).above(@usual_clash)
    fits = if @is_lost() {
      clash.is_slight() and clash.confirms_the_map(@usual_clash)
    } else {
      clash.is_slight() or (clash.could_be_a_change() and not clash.has_shut_in(view))
    }

    if fits { return true }
  }

  false
}

// A worker or a pallet can spoil a few patches, or half of them, but not most of many.
fn fits_nowhere(alignment: Alignment, patches: [Patch]) -> Bool {
  alignment.misfit > max(8.0, 0.6 * F64(patches.size))
}

// In a plain aisle, an alignment only gives back the wheels' own distance, with a slight lean.
// Learning from that would add the lean up.
fn Filter.learn_wheel_scale(edit self, view: View, aligned: Pose, wheels: Motion) {
  if not shows_distance(@leader().guide(), view, aligned) { return }
  @wheel_scale.learn(wheels.forward, @leader().pose.motion_to(aligned).forward)
}
