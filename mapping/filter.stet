// A particle filter in which each particle is a guess at the robot's whole path, with the map that
// follows from it. When the robot comes back to a place, those whose maps agree with it take over.

import random { Rng }
import ../geometry { Motion, Pose, normalized }
import ./alignment { Alignment, shows_distance }
import ./anchor { Anchor }
import ./clash { Clash, clash_noise, clash_of }
import ./grid { Grid }
import ./move { Move }
import ./particle { Particle, Step }
import ./patch { Patch, View }
import ./placing { find_placed, is_borne_out }
import ./pose_search { likeliest_pose }
import ./resampling { choose_survivors }
import ./scan { Beam }
import ./scan_odometer { ScanOdometer }
import ./wheels { WheelScale }

part travel

pub type Status =
  | tracking
  // The latest scan contradicted every particle's map.
  | contradicted
  // The robot has been put down, and no scan has yet borne out where.
  | placed

pub type Filter {
  particles: List<Particle>,
  leader_index: Size,
  wheel_scale: WheelScale = WheelScale.new(),
  pub readonly status: Status = :tracking,
  // The map as it was when the robot was last placed, if it has been.
  anchor: Anchor? = none,
  // How much the latest scan that was drawn contradicted the leader's map.
  usual_clash: Clash = Clash {},
  odometer: ScanOdometer = ScanOdometer.new(),
  rng: Rng,
} where leader_index < particles.size

pub fn Filter.new(particle_count: Size, seed: u64) -> Filter {
  require particle_count > 0

  first = Particle.new(Pose {}, Grid.new())
  Filter { particles: List.filled(particle_count, first), leader_index: 0, rng: random.new(seed) }
}

pub fn Filter.is_lost(self) -> Bool { @status != :tracking }

// Returns the particle whose pose and map are given out, which is one of the likeliest.
pub fn Filter.leader(self) -> read Particle { @particles[@leader_index] }

// Returns where the robot would be if there were only the wheels to go by.
pub fn Filter.expected_pose(self, reported: Motion) -> Pose {
  @leader().pose.after(@wheel_scale.applied_to(reported))
}

// Puts the robot at a pose on `grid`. That replaces every particle's map, since on the others the
// same pose may be somewhere else.
pub fn Filter.place(edit self, grid: Grid, pose: Pose) {
  placed = Particle.new(pose, grid)
  for edit particle in @particles { particle = placed }
  @status = :placed
  @anchor = Anchor.new(grid)
  @usual_clash = Clash {}
  @odometer = ScanOdometer.new()
}

pub fn Filter.update(edit self, beams: [Beam], reported: Motion) {
  claim if @is_lost() { identical(@leader().grid, (old self).leader().grid) }

  claim if old @status == :placed {
    identical(@leader().grid, (old self).leader().grid)
      and @status != :contradicted
      and (@is_lost() or is_borne_out(@leader().grid, beams, @leader().pose))
  }

  // Any of the others may be the leader later, so their maps mustn't be spoiled either.
  claim if @is_lost() {
    @particles.size == (old @particles).size and every index in 0..@particles.size {
      identical(@particles[index].grid, (old @particles)[index].grid)
    }
  }

  view = View.new(beams)
  wheels = @wheel_scale.applied_to(reported)
  if @status == :placed {
    @seek_pose(beams, view, wheels)
    return
  }

  travel = @find_travel(view, wheels)
  measured = @odometer.measure_turn(beams, view, if @is_lost() { wheels } else { travel.guess() })
  var steps = @propose_steps(view, travel, @trusted_turn(measured, travel.motion))

  // Drawing a scan that fits nowhere would spoil the map.
  if not @fits_some_map(view, steps, travel.aligned) {
    @go_on_lost(wheels, measured)
    return
  }

  @set_status(:tracking)
  if edit @anchor is some(anchor) {
    anchor.hold(edit @particles, edit steps, @leader_index, beams, view, wheels)
  }

  if travel.cause is :wheels {
    @learn_wheel_scale(view, steps[@leader_index].alignment.pose, wheels)
  }

  @take_steps(steps)
  @draw(beams, view)
}

fn Filter.take_steps(edit self, steps: [Step]) {
  for index, step in steps {
    @particles[index].pose = step.alignment.pose
    @particles[index].log_weight -= step.cost
  }

  @leader_index = choose_survivors(edit @particles, @leader_index, edit @rng)
}

fn Filter.draw(edit self, beams: [Beam], view: View) {
  if not view.hits.is_empty() or not view.clear_beams.is_empty() {
    @usual_clash = clash_of(@leader().guide(), view, @leader().pose)
  }

  for edit particle in @particles { particle.draw(beams, view) }
}

// Moves the robot after a scan that fits nowhere.
fn Filter.go_on_lost(edit self, wheels: Motion, measured_turn: F64?) {
  // A lost robot turns on the spot. By the wheels, its heading would drift until the aisle fitted
  // the other way round.
  turn = if @is_lost() { measured_turn else wheels.turn } else { wheels.turn }
  @move_all(Motion { ..wheels, turn })
  @set_status(:contradicted)
}

fn Filter.move_all(edit self, motion: Motion) {
  for edit particle in @particles { particle.pose = particle.pose.after(motion) }
}

// Moves the robot when there's no scan to go by.
pub fn Filter.follow_wheels(edit self, reported: Motion) {
  claim identical(@leader().grid, (old self).leader().grid)

  wheels = @wheel_scale.applied_to(reported)
  _ = @odometer.measure_turn([], View.new([]), wheels)
  @move_all(wheels)
}

// Follows a robot that has been placed, until a scan bears the map out near where it should be.
fn Filter.seek_pose(edit self, beams: [Beam], view: View, wheels: Motion) {
  proved require @status == :placed
  claim @status != :contradicted and @leader_index == old @leader_index
  claim @is_lost() or is_borne_out(@leader().grid, beams, @leader().pose)
  claim @particles.size == (old @particles).size and every index in 0..@particles.size {
    identical(@particles[index].grid, (old @particles)[index].grid)
  }

  turn = @odometer.measure_turn(beams, view, wheels) else wheels.turn
  expected = @leader().pose.after(Motion { ..wheels, turn })
  found = find_placed(@leader().grid, beams, expected)
  for edit particle in @particles {
    if found is some(pose) { particle.start_at(pose, beams) } else { particle.pose = expected }
  }

  prove if found is some(pose) {
    identical(@leader().pose, pose) and identical(@leader().grid, (old self).leader().grid)
  }

  pose = found else return
  @usual_clash = clash_of(@leader().guide(), view, pose)
  @set_status(:tracking)
}

// The scan odometer's own map is no use once the robot has been picked up, or put back.
fn Filter.set_status(edit self, status: Status) {
  if status != @status { @odometer = ScanOdometer.new() }
  @status = status
}

// Returns how much worse than the last scan this one fits, if the leader has made `motion`.
fn Filter.new_clash(self, view: View, motion: Motion) -> Clash {
  clash_of(@leader().guide(), view, @leader().pose.after(motion)).above(@usual_clash)
}

// A seam in the map turns a scan by less than this many radians.
const widest_seam_turn = 0.025

// The scan odometer only tells how the heading has changed. It's no help if the last heading was
// wrong.
fn Filter.trusted_turn(self, measured: F64?, on_map: Motion) -> F64? {
  turn = try measured
  if @is_lost() or normalized(turn - on_map.turn).abs() > widest_seam_turn { none } else { turn }
}

// A robot that's lost tries scan after scan, so it takes one that fits well to find it again.
fn Filter.fits_some_map(self, view: View, steps: [Step], aligned: Motion) -> Bool {
  // The scan odometer can hold every step a little askew, so the leader's own alignment counts too.
  is_in_place = not @is_lost() and @new_clash(view, aligned).is_slight()
  for index, step in steps {
    if fits_nowhere(step.alignment, view.patches) { continue }
    if is_in_place { return true }

    clash = clash_of(@particles[index].guide(), view, step.alignment.pose).above(@usual_clash)
    fits = if @is_lost() {
      clash.is_slight() and clash.confirms_the_map(@usual_clash)
    } else {
      clash.is_slight() or (clash.could_be_a_change() and not clash.has_shut_in(view))
    }

    if fits { return true }
  }

  false
}

// A worker or a pallet can spoil a few patches, or half of them, but not most of many.
fn fits_nowhere(alignment: Alignment, patches: [Patch]) -> Bool {
  alignment.misfit > max(8.0, 0.6 * F64(patches.size))
}

// In a plain aisle, an alignment only gives back the wheels' own distance, with a slight lean.
// Learning from that would add the lean up.
fn Filter.learn_wheel_scale(edit self, view: View, aligned: Pose, wheels: Motion) {
  if not shows_distance(@leader().guide(), view, aligned) { return }
  @wheel_scale.learn(wheels.forward, @leader().pose.motion_to(aligned).forward)
}
