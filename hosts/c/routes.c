// Tests of routes to a position, through the library's C interface.
#include <math.h>
#include <stdio.h>
#include <string.h>

#include "driver.h"
#include "floors.h"
#include "testing.h"

enum { MAX_SCANS = 4000 };

static scrubmap_Directions ask(const Robot *robot, scrubmap_Point position, double slack) {
  scrubmap_DirectionsOrBadTarget answer = scrubmap_Mapper_route_to(&robot->mapper, &position, slack);
  EXPECT(answer.kind == scrubmap_DirectionsOrBadTarget_ok);
  return answer.ok;
}

static double distance_between(scrubmap_Cell cell, scrubmap_Point position) {
  scrubmap_Point center = scrubmap_center_of(&cell);
  return hypot(center.x - position.x, center.y - position.y);
}

static bool holds(scrubmap_Cell cell, scrubmap_Point position) {
  scrubmap_Cell holder = scrubmap_cell_at(&position).value;
  return cell.x == holder.x && cell.y == holder.y;
}

static bool have_same_cells(scrubmap_CellList a, scrubmap_CellList b) {
  return a.size == b.size && memcmp(a.data, b.data, a.size * sizeof *a.data) == 0;
}

// There has to be a route, the same each time, from the robot's cell and with no jumps. Only its last
// cell may be near enough. Returns its length.
static double length_of_route(Robot *robot, scrubmap_Point position, double slack) {
  // Now and then a beam hits dust within the body's radius, which closes every route for that scan.
  scrubmap_Directions first = ask(robot, position, slack);
  for (int i = 0; i < 3 && first.kind == scrubmap_Directions_wait; i++) {
    robot_step(robot, 0, 0);
    first = ask(robot, position, slack);
  }

  scrubmap_Directions second = ask(robot, position, slack);
  EXPECT(first.kind == scrubmap_Directions_route && second.kind == scrubmap_Directions_route);
  scrubmap_CellList route = first.route;
  EXPECT(have_same_cells(route, second.route));
  EXPECT(holds(route.data[0], (scrubmap_Point){robot->estimate.x, robot->estimate.y}));

  double length = 0;
  for (size_t i = 0; i < route.size; i++) {
    bool is_near = holds(route.data[i], position) || distance_between(route.data[i], position) <= slack + 1e-9;
    EXPECT(is_near == (i == route.size - 1));
    if (i == 0) continue;
    double step = distance_between(route.data[i], scrubmap_center_of(&route.data[i - 1]));
    EXPECT(step > 0 && step < 0.15);
    length += step;
  }
  scrubmap_drop_Directions(&first);
  scrubmap_drop_Directions(&second);
  return length;
}

// Drives to a point in the store, and has to really get there without touching anything.
static void expect_to_drive_to(Robot *robot, double x, double y) {
  EXPECT(drive_to(robot, robot_to_map(robot, x, y), 0.3, MAX_SCANS));
  EXPECT(hypot(robot->truth.x - x, robot->truth.y - y) < 0.5 && robot->least_clearance > 0);
}

static void it_goes_home_from_the_far_corner(Robot *robot) {
  double aisles[] = {1.4, 5.15, 8.75, 12.6}, aisle = aisles[0];
  for (int i = 1; i < 4; i++) {
    if (fabs(aisles[i] - robot->truth.y) < fabs(aisle - robot->truth.y)) aisle = aisles[i];
  }
  steer_to(robot, robot->truth.x, aisle);
  steer_to(robot, 28.8, aisle);
  steer_to(robot, 28.8, 12.6);

  double length = length_of_route(robot, dock, 0);
  EXPECT(length >= 34 && length <= 40);
  expect_to_drive_to(robot, 1.2, 1.4);
}

static void slack_shortens_routes_from_the_dock(Robot *robot) {
  EXPECT(drive_to(robot, dock, 0, MAX_SCANS) && robot->least_clearance > 0);
  EXPECT(ask(robot, robot_to_map(robot, 1.2, 2.4), 1.5).kind == scrubmap_Directions_arrived);
  EXPECT(length_of_route(robot, robot_to_map(robot, 1.2, 2.4), 0.3) < 1.5);
  double length = length_of_route(robot, robot_to_map(robot, 15, 1.4), 2);

  // Steps between cells are up to 8.3% longer than an aisle that lies askew on the map.
  EXPECT(length >= 11.5 && length <= (robot->start.heading == 0 ? 12.5 : 12.5 * 1.083));
}

static bool is_refused(const Robot *robot, scrubmap_Point position, double slack, scrubmap_BadTarget reason) {
  scrubmap_DirectionsOrBadTarget answer = scrubmap_Mapper_route_to(&robot->mapper, &position, slack);
  return answer.kind == scrubmap_DirectionsOrBadTarget_failed && answer.failed == reason;
}

static void impossible_numbers_are_refused(const Robot *robot) {
  EXPECT(is_refused(robot, (scrubmap_Point){0, NAN}, 0.3, scrubmap_BadTarget_not_finite));
  EXPECT(is_refused(robot, (scrubmap_Point){200.1, 0}, 0.3, scrubmap_BadTarget_too_far));
  EXPECT(is_refused(robot, dock, -0.1, scrubmap_BadTarget_bad_slack));
  EXPECT(is_refused(robot, dock, 2.1, scrubmap_BadTarget_bad_slack));
  EXPECT(is_refused(robot, dock, NAN, scrubmap_BadTarget_not_finite));
  EXPECT(ask(robot, (scrubmap_Point){200, 0}, 2).kind == scrubmap_Directions_no_route);
}

static void it_goes_to_a_spill_and_back_after_restocking(Robot *robot, int run) {
  *robot->store = three_rows(100 + run);
  begin_next_night(robot);
  EXPECT(ask(robot, dock, 0.3).kind == scrubmap_Directions_lost);
  EXPECT(get_bearings(robot, SCANS_TO_FIND));
  expect_to_drive_to(robot, 15, 9.15);
  expect_to_drive_to(robot, 1.2, 1.4);
}

// These share one map, since exploring takes most of the time.
static void routes_on_a_finished_map(int run) {
  Store store = three_rows(run);
  Robot robot = robot_at_dock(&store, run);
  EXPECT(explore(&robot, MAX_SCANS));
  it_goes_home_from_the_far_corner(&robot);
  slack_shortens_routes_from_the_dock(&robot);
  impossible_numbers_are_refused(&robot);
  it_goes_to_a_spill_and_back_after_restocking(&robot, run);
  robot_free(&robot);
}

static void exploring_carries_on_after_going_home(int run) {
  Store store = three_rows(run);
  Robot robot = robot_at_dock(&store, run);
  EXPECT(!explore(&robot, 300));
  expect_to_drive_to(&robot, 1.2, 1.4);
  EXPECT(explore(&robot, MAX_SCANS) && robot.least_clearance > 0);
  EXPECT(is_mapped(&robot, 0, store.width));
  robot_free(&robot);
}

static void a_shut_door_makes_it_wait_and_then_give_up(int run) {
  Store open = store_empty(10, 6);
  store_add_fixture(&open, 5, 0, 5.15, 2.3);
  store_add_fixture(&open, 5, 3.7, 5.15, 6);
  Store shut = open;
  store_add_fixture(&shut, 5, 2.3, 5.15, 3.7);
  Robot robot = robot_at_dock(&open, run);
  EXPECT(explore(&robot, MAX_SCANS));
  expect_to_drive_to(&robot, 8, 3);

  robot.store = &shut;
  robot_step(&robot, 0, 0);
  EXPECT(ask(&robot, dock, 0.3).kind == scrubmap_Directions_wait);
  long deadline = robot.scan_count + 20;
  EXPECT(!drive_to(&robot, dock, 0.3, MAX_SCANS) && robot.scan_count < deadline);
  EXPECT(ask(&robot, dock, 0.3).kind == scrubmap_Directions_no_route);

  robot.store = &open;
  for (int i = 0; i < 30; i++) robot_step(&robot, 0.3, 0);
  expect_to_drive_to(&robot, 1.2, 1.4);
  robot_free(&robot);
}

static uint64_t history;
static int route_count;

static void add_to_history(const void *data, size_t size) {
  for (size_t i = 0; i < size; i++) history = 1099511628211u * history + ((const uint8_t *)data)[i];
}

static void record_pose_and_plan(Robot *robot) {
  add_to_history(&robot->estimate, sizeof robot->estimate);
  if (robot->scan_count % 10) return;

  scrubmap_Plan plan = scrubmap_Mapper_plan(&robot->mapper);
  add_to_history(&plan.kind, sizeof plan.kind);
  for (size_t i = 0; plan.kind == scrubmap_Plan_explore && i < plan.explore.size; i++) {
    scrubmap_Route route = plan.explore.data[i];
    add_to_history(route.cells.data, route.cells.size * sizeof *route.cells.data);
    add_to_history(&route.edge_width, sizeof route.edge_width);
  }
  scrubmap_drop_Plan(&plan);
}

static void ask_and_record(Robot *robot) {
  if (robot->scan_count % 10 == 0) {
    scrubmap_Directions answer = ask(robot, dock, 0.3);
    route_count += answer.kind == scrubmap_Directions_route;
    scrubmap_drop_Directions(&answer);
  }
  record_pose_and_plan(robot);
}

// Returns a digest of what was recorded, and of the saved map.
static uint64_t history_of_night(int run, void (*after_scan)(Robot *robot)) {
  Store store = three_rows(run);
  Robot robot = robot_at_dock(&store, run);
  robot.after_scan = after_scan;
  history = 0;
  EXPECT(explore(&robot, MAX_SCANS) && robot.least_clearance > 0);
  scrubmap_U8List stored = scrubmap_Mapper_save(&robot.mapper);
  add_to_history(stored.data, stored.size);
  scrubmap_drop_U8List(&stored);
  robot_free(&robot);
  return history;
}

static void asking_changes_nothing(int run) {
  uint64_t without_asking = history_of_night(run, record_pose_and_plan);
  EXPECT(history_of_night(run, ask_and_record) == without_asking && route_count > 0);
}

static const Test tests[] = {
  {"finished", routes_on_a_finished_map},
  {"unfinished", exploring_carries_on_after_going_home},
  {"door", a_shut_door_makes_it_wait_and_then_give_up},
  {"unchanged", asking_changes_nothing},
};

// Runs one test from one heading, or with no arguments, lists the tests.
int main(int argc, char **argv) {
  return run_or_list(tests, sizeof tests / sizeof *tests, argc, argv);
}
