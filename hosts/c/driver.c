#include "driver.h"

#include <math.h>

enum { LOOKAHEAD_CELLS = 3, STEPS_PER_PLAN = 5 };

// With something this close, in meters, the robot gets a new plan after every step.
#define CAUTION_RANGE 0.75

static void look_around(Robot *robot) { robot_step(robot, 0.3, 0); }

static double distance_to(const Robot *robot, const scrubmap_Cell *cell) {
  scrubmap_Point point = scrubmap_center_of(cell);
  return hypot(point.x - robot->estimate.x, point.y - robot->estimate.y);
}

// Drives the first few steps of a route.
static void follow(Robot *robot, scrubmap_CellList route) {
  size_t at = 0, last = route.size - 1;
  for (int step = 0; step < STEPS_PER_PLAN; step++) {
    while (at < last && distance_to(robot, &route.data[at + 1]) < distance_to(robot, &route.data[at])) at++;
    if (at == last) {
      look_around(robot);
      return;
    }

    size_t ahead = at + LOOKAHEAD_CELLS < last ? at + LOOKAHEAD_CELLS : last;
    robot_step_toward(robot, scrubmap_center_of(&route.data[ahead]));
    if (robot->is_lost || robot->nearest_range < CAUTION_RANGE) return;
  }
}

static void make_room(Robot *robot) {
  if (robot->nearest_range > CAUTION_RANGE) {
    look_around(robot);
    return;
  }

  // It can't go sideways, so it turns to face the obstacle and then reverses.
  if (fabs(robot->nearest_bearing) > 0.5) robot_step(robot, copysign(0.3, robot->nearest_bearing), 0);
  else robot_step(robot, 0.05, -0.05);
}

bool explore(Robot *robot, long max_scans) {
  while (robot->scan_count < max_scans) {
    scrubmap_Plan plan = scrubmap_Mapper_plan(&robot->mapper);
    switch (plan.kind) {
      case scrubmap_Plan_explore: follow(robot, plan.explore.data[0].cells); break;
      case scrubmap_Plan_wait:
      case scrubmap_Plan_lost: look_around(robot); break;
      case scrubmap_Plan_cramped: make_room(robot); break;
      case scrubmap_Plan_finished: scrubmap_drop_Plan(&plan); return true;
    }
    scrubmap_drop_Plan(&plan);
  }
  return false;
}

bool drive_to(Robot *robot, scrubmap_Point position, double slack, long max_scans) {
  while (robot->scan_count < max_scans) {
    scrubmap_DirectionsOrBadTarget answer = scrubmap_Mapper_route_to(&robot->mapper, &position, slack);
    if (answer.kind != scrubmap_DirectionsOrBadTarget_ok) return false;
    switch (answer.ok.kind) {
      case scrubmap_Directions_arrived: return true;
      case scrubmap_Directions_route: follow(robot, answer.ok.route); break;
      case scrubmap_Directions_wait:
      case scrubmap_Directions_lost: look_around(robot); break;
      case scrubmap_Directions_cramped: make_room(robot); break;
      case scrubmap_Directions_no_route: return false;
    }
    scrubmap_drop_Directions(&answer.ok);
  }
  return false;
}

bool drive_home(Robot *robot, long max_scans) { return drive_to(robot, dock, 0.3, max_scans); }

bool get_bearings(Robot *robot, int scan_count) {
  for (int i = 0; i < scan_count; i++) {
    look_around(robot);
    if (!robot->is_lost) return true;
  }
  return false;
}

void steer_to(Robot *robot, double x, double y) {
  while (hypot(x - robot->truth.x, y - robot->truth.y) > 0.2) {
    double bearing = atan2(y - robot->truth.y, x - robot->truth.x) - robot->truth.heading + robot->estimate.heading;
    robot_step_toward(robot, (scrubmap_Point){robot->estimate.x + cos(bearing), robot->estimate.y + sin(bearing)});
  }
}
