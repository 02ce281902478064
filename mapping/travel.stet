// Decides how the robot has moved since the last scan: as its wheels say, or by a slip, a shove or
// a slide. That's judged on the leader's map, and then each particle tries it on its own.

part of filter

type Cause =
  | wheels
  // The wheels lost their grip for a moment, and aligning the scan more loosely makes up for it.
  | slip
  // The robot was pushed further than aligning can correct. This holds any slip that was found
  // first, since that may be enough on another particle's map.
  | shove(Motion?)
  // Goods show that the wheels are spinning, or that the robot is being pushed along an aisle.
  | slide

type Travel {
  cause: Cause,
  // How the leader has moved, by that cause.
  motion: Motion,
  // What the wheels said.
  wheels: Motion,
  // What aligning the scan gave, before any search for a shove or a slide.
  aligned: Motion,
}

// Returns the motion to start from, when the scan is aligned with some other map than the leader's.
fn Travel.guess(self) -> Motion {
  if @cause is :wheels { @wheels } else { @motion }
}

// Looks for each cause in turn. One that's found overrules those before it.
fn Filter.find_travel(edit self, view: View, wheels: Motion) -> Travel {
  gripped = @leader().align_after(view, Move.new(wheels))
  aligned = @leader().pose.motion_to(gripped.pose)
  var travel = Travel { cause: :wheels, motion: aligned, wheels, aligned }

  slip = @leader().find_slip(view, wheels, gripped)
  if slip is some(motion) {
    travel = Travel { ..travel, cause: :slip, motion, aligned: motion }
  }

  if @find_shove(view, wheels, travel.motion) is some(motion) {
    travel = Travel { ..travel, cause: :shove(slip), motion }
  }

  if @find_slide(view, wheels, travel.motion) is some(motion) {
    travel = Travel { ..travel, cause: :slide, motion }
  }

  travel
}

// Returns how the robot really moved, if the scan doesn't fit after `aligned` but does fit nearby.
fn Filter.find_shove(self, view: View, wheels: Motion, aligned: Motion) -> Motion? {
  // In a plain aisle, a pallet that's pushed one way looks like the robot being pushed the other.
  clash = @new_clash(view, aligned)
  if clash.is_slight() or (clash.is_on_one_side() and not @is_lost()) { return none }

  leader = @leader()
  shove = leader.pose.motion_to(likeliest_pose(leader.guide(), view, leader.pose.after(wheels)))
  if @new_clash(view, shove).is_slight() { shove } else { none }
}

// Two fits that are within this many meters have matched the same goods.
const same_place_reach = 0.25

// Returns how the robot really moved, if goods show that it has slid along an aisle, and `other`
// doesn't lead to a place that explains the scan better.
fn Filter.find_slide(edit self, view: View, wheels: Motion, other: Motion) -> Motion? {
  if @is_lost() { return none }

  // If the robot has gone further than was searched, some place still fits best by chance.
  slide = try @odometer.find_slide(view, wheels)
  clash = @new_clash(view, slide)
  is_elsewhere = (slide.forward - other.forward).hypot(slide.left - other.left) > same_place_reach
  is_beaten = is_elsewhere and @new_clash(view, other).total() + clash_noise < clash.total()
  if clash.is_slight() and not is_beaten { slide } else { none }
}

// Returns where the scan puts each particle. `turn` is the scan odometer's, if that's trusted.
fn Filter.propose_steps(edit self, view: View, travel: Travel, turn: F64?) -> List<Step> {
  // A particle gains by doing without a slip or a shove. If it could do without a slide too, those
  // that lagged would take over, so a slide takes the wheels' place.
  by_cause = Move.new(travel.motion, turn)
  likeliest = if travel.cause is :slide { by_cause } else { Move.new(travel.wheels, turn) }

  var steps = List<Step>()
  for index, particle in @particles {
    // The leader keeps to the likeliest path, and the others try what else could have happened.
    tried = if index == @leader_index { likeliest } else { likeliest.jittered(edit @rng) }
    steps.push(match travel.cause {
      :wheels | :slide => particle.propose(view, tried, none)
      :slip => particle.propose(view, tried, by_cause)
      :shove(slip) => {
        step = particle.propose(view, tried, slip.map(motion => Move.new(motion, turn)))
        particle.reconsider(view, step, travel.wheels, by_cause)
      }
    })
  }

  steps
}
