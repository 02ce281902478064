// Rules about one call and the next, in terms of what the firmware gave and was told.

import ./geometry { Motion, Point }
import ./mapping/scan { Scan }
import ./planning/directions { Directions }
import ./planning/planner { Plan }
import ./planning/rules { can_overlap, is_near_enough }
import ./scrubmap { Estimate, Mapper, Settings }

pub fn update_and_plan(edit mapper: Mapper, scan: Scan, wheels: Motion) -> (Estimate, Plan) {
  // The robot is held as lost just when it was told that it is.
  claim if succeeds { (result.1 is :lost) == result.0.is_lost }

  // Routes start where the robot was told that it is.
  claim if succeeds and result is (estimate, :explore(routes)) {
    every route in routes { route.cells[0] == estimate.pose.position().cell() }
  }

  // Nowhere on a route is the body on a cell that the scan hit, however far away.
  claim if succeeds and result is (estimate, :explore(routes)) {
    every index in 0..scan.ranges.size {
      if scan.is_hit(index) {
        hit = scan.hit_at(index).end_from(estimate.pose).cell()
        every route in routes {
          every cell in route.cells {
            not can_overlap(mapper.radius(), hit.x - cell.x, hit.y - cell.y)
          }
        }
      }
    }
  }

  estimate = mapper.update(scan, wheels)
  (estimate, mapper.plan())
}

pub fn update_and_ask(
  edit mapper: Mapper,
  scan: Scan,
  wheels: Motion,
  position: Point,
  slack: F64,
) -> (Estimate, Directions) {
  // The robot never stops short, or parks where it only seems to be.
  claim if succeeds {
    (result.1 is :arrived)
      == (not result.0.is_lost and is_near_enough(position, slack, result.0.pose.position().cell()))
  }

  // A route starts where the robot was told that it is, and keeps the body off all that the scan
  // hit.
  claim if succeeds and result is (estimate, :route(cells)) {
    cells[0] == estimate.pose.position().cell() and every index in 0..scan.ranges.size {
      if scan.is_hit(index) {
        hit = scan.hit_at(index).end_from(estimate.pose).cell()
        every cell in cells {
          not can_overlap(mapper.radius(), hit.x - cell.x, hit.y - cell.y)
        }
      }
    }
  }

  estimate = mapper.update(scan, wheels)
  (estimate, mapper.route_to(position, slack))
}

pub fn update_three_times(
  edit mapper: Mapper,
  scans: (Scan, Scan, Scan),
  wheels: (Motion, Motion, Motion),
  position: Point,
  slack: F64,
) -> (Estimate, Plan, Directions) {
  // Whatever came before, a robot whose sensor has gone blind is sent nowhere.
  claim if succeeds and scans.0.is_blind() and scans.1.is_blind() and scans.2.is_blind() {
    result.0.is_lost and result.1 is :lost and result.2 is :lost
  }

  _ = mapper.update(scans.0, wheels.0)
  _ = mapper.update(scans.1, wheels.1)
  estimate = mapper.update(scans.2, wheels.2)
  (estimate, mapper.plan(), mapper.route_to(position, slack))
}

// Saves a map, and starts a new night from those bytes.
pub fn save_and_load(mapper: Mapper, settings: Settings) -> Mapper {
  claim if succeeds { result.has_map_of(mapper) }

  Mapper.load(settings, mapper.save())
}
