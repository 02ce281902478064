// Tests of floor that's behind a closed way, through the library's C interface.
#include <math.h>
#include <stdio.h>
#include <string.h>

#include "driver.h"
#include "floors.h"
#include "testing.h"

enum { DOORWAY_HEADINGS = 12, MAX_SCANS = 1500 };

static Store two_rooms(double doorway) { return split_floor(16, 8, 8, doorway); }

static Worker standing_at(double x, double y) {
  return (Worker){true, .radius = 0.25, .x = x, .y = y, .from_x = x, .to_x = x};
}

// Each run starts 30 degrees round from the last, and has its own noise.
static Robot robot_at(Store *store, double x, double y, int run) {
  return robot_new_at(store, usual_sensor, 1 + run, (scrubmap_Pose){x, y, run * 2 * M_PI / DOORWAY_HEADINGS});
}

typedef struct {
  size_t total, in_second_room;
} Listed;

// Counts the patches in the plan, which has to be `finished`.
static Listed listed(const Robot *robot) {
  scrubmap_Plan plan = scrubmap_Mapper_plan(&robot->mapper);
  EXPECT(plan.kind == scrubmap_Plan_finished);
  Listed counts = {.total = plan.finished.size};
  for (size_t i = 0; i < counts.total; i++) {
    scrubmap_Point at = robot_to_store(robot, scrubmap_center_of(&plan.finished.data[i].cell));
    counts.in_second_room += at.x > 8.15 && at.x < 16 && at.y > 0 && at.y < 8;
  }
  scrubmap_drop_Plan(&plan);
  return counts;
}

static bool lists_just_the_second_room(const Robot *robot) {
  Listed counts = listed(robot);
  return counts.total > 0 && counts.in_second_room == counts.total;
}

static void worker_goes_after_9_scans(Robot *robot) {
  if (robot->scan_count == 9) robot->store->worker.is_present = false;
}

static void a_worker_who_left_the_doorway_early_costs_no_room(int run) {
  Store store = two_rooms(1.2);
  store.worker = standing_at(8.07, 4);
  Robot robot = robot_at(&store, 3, 3, run);
  robot.after_scan = worker_goes_after_9_scans;

  EXPECT(explore(&robot, MAX_SCANS) && robot.least_clearance > 0);
  EXPECT(is_mapped(&robot, 0, 16) && listed(&robot).total == 0);
  robot_free(&robot);
}

static void worker_goes_once_out_of_sight(Robot *robot) {
  if (robot->truth.x > 10) robot->store->worker.is_present = false;
}

static void it_comes_back_for_a_worker_who_left_unseen(int run) {
  Store store = room_off_a_passage();
  store.worker = standing_at(6.07, 5);
  Robot robot = robot_at(&store, 7.5, 5, run);
  robot.after_scan = worker_goes_once_out_of_sight;

  EXPECT(explore(&robot, MAX_SCANS) && robot.least_clearance > 0);
  EXPECT(is_mapped(&robot, 0, 6.15) && listed(&robot).total == 0);
  robot_free(&robot);
}

static bool has_come_near;

static void watch_for_coming_near(Robot *robot) {
  has_come_near |= hypot(robot->truth.x - robot->store->worker.x, robot->truth.y - robot->store->worker.y) < 2;
}

static void a_worker_who_stays_is_looked_at_and_the_room_is_listed(int run) {
  Store store = two_rooms(1.2);
  store.worker = standing_at(8.07, 4);
  Robot robot = robot_at(&store, 3, 3, run);
  robot.after_scan = watch_for_coming_near;

  EXPECT(explore(&robot, MAX_SCANS) && robot.least_clearance > 0);
  EXPECT(has_come_near && lists_just_the_second_room(&robot));
  for (int i = 0; i < 100; i++) {
    robot_step(&robot, 0, 0);
    EXPECT(lists_just_the_second_room(&robot));
  }
  robot_free(&robot);
}

static void expect_no_route_through_the_doorway(Robot *robot) {
  scrubmap_Plan plan = scrubmap_Mapper_plan(&robot->mapper);
  for (size_t i = 0; plan.kind == scrubmap_Plan_explore && i < plan.explore.size; i++) {
    scrubmap_CellList cells = plan.explore.data[i].cells;
    for (size_t k = 0; k < cells.size; k++) EXPECT(robot_to_store(robot, scrubmap_center_of(&cells.data[k])).x < 8);
  }
  scrubmap_drop_Plan(&plan);
}

static void a_room_behind_a_narrow_doorway_is_listed(int run) {
  Store store = two_rooms(0.55);
  Robot robot = robot_at(&store, 3, 3, run);
  robot.after_scan = expect_no_route_through_the_doorway;

  EXPECT(explore(&robot, MAX_SCANS) && robot.least_clearance > 0);
  EXPECT(lists_just_the_second_room(&robot));
  robot_free(&robot);
}

static void a_room_behind_a_tight_doorway_is_mapped_or_listed(int run) {
  Store store = two_rooms(0.9);
  Robot robot = robot_at(&store, 3, 3, run);

  EXPECT(explore(&robot, MAX_SCANS) && robot.least_clearance > 0);
  EXPECT(is_mapped(&robot, 8.15, 16) || listed(&robot).in_second_room > 0);
  robot_free(&robot);
}

static void an_empty_room_needs_no_second_look(int run) {
  // These are from the library as it was before it had second looks.
  static const long scan_counts[DOORWAY_HEADINGS] = {183, 200, 98, 79, 139, 107, 135, 87, 102, 284, 169, 186};
  Store store = store_empty(10, 8);
  Robot robot = robot_at(&store, 3, 3, run);

  EXPECT(explore(&robot, MAX_SCANS) && listed(&robot).total == 0);
  EXPECT(robot.scan_count == scan_counts[run]);
  robot_free(&robot);
}

static bool has_arrived_to_look(const Robot *robot) {
  scrubmap_Plan plan = scrubmap_Mapper_plan(&robot->mapper);
  bool has_arrived =
    plan.kind == scrubmap_Plan_explore && plan.explore.data[0].edge_width == 0 && plan.explore.data[0].cells.size == 1;
  scrubmap_drop_Plan(&plan);
  return has_arrived;
}

static void explore_until_it_arrives_to_look(Robot *robot) {
  while (!has_arrived_to_look(robot)) {
    EXPECT(robot->scan_count < MAX_SCANS && kind_of_plan(&robot->mapper) != scrubmap_Plan_finished);
    explore(robot, robot->scan_count + 1);
  }
}

static void refused_and_lost_scans_are_no_part_of_a_look(int run) {
  Store store = two_rooms(1.2);
  store.worker = standing_at(8.07, 4);
  Robot robot = robot_at(&store, 3, 3, run);
  explore_until_it_arrives_to_look(&robot);

  scrubmap_Scan bad_scan = {.max_range = NAN};
  for (int i = 0; i < 100; i++) {
    EXPECT(scrubmap_Mapper_update(&robot.mapper, &bad_scan, &(scrubmap_Motion){0}).kind == scrubmap_EstimateOrRefusal_failed);
    EXPECT(has_arrived_to_look(&robot));
  }

  Store closet = store_empty(2.6, 2);
  scrubmap_Pose arrival = robot.truth;
  robot.store = &closet;
  robot.truth = (scrubmap_Pose){0.9, 0.8, 0};
  for (int i = 0; i < 100; i++) {
    robot_step(&robot, 0, 0);
    EXPECT(kind_of_plan(&robot.mapper) == scrubmap_Plan_lost);
  }

  // Dust beside the robot can make it wait for a scan.
  robot.store = &store;
  robot.truth = arrival;
  long resumed_at = robot.scan_count;
  do robot_step(&robot, 0, 0);
  while (kind_of_plan(&robot.mapper) == scrubmap_Plan_wait);
  EXPECT(kind_of_plan(&robot.mapper) == scrubmap_Plan_explore);

  EXPECT(explore(&robot, MAX_SCANS) && robot.scan_count > resumed_at + 20);
  EXPECT(lists_just_the_second_room(&robot));
  robot_free(&robot);
}

static void worker_sways(Robot *robot) { robot->store->worker.y = 4 + 0.25 * sin(0.15 * robot->scan_count); }

static void a_worker_who_sways_does_not_keep_the_robot(int run) {
  Store store = two_rooms(1.2);
  store.worker = standing_at(8.07, 4);
  Robot robot = robot_at(&store, 3, 3, run);
  robot.after_scan = worker_sways;

  EXPECT(explore(&robot, MAX_SCANS) && robot.least_clearance > 0);
  EXPECT(lists_just_the_second_room(&robot));
  robot_free(&robot);
}

// The robot is parked by the worker at first. That isn't a look, since there are edges left.
static void a_look_is_long_enough_for_a_narrow_sensor(int run) {
  Store store = split_floor(18, 8, 14, 1.2);
  store.worker = standing_at(14.07, 4);
  Sensor sensor = usual_sensor;
  sensor.field_of_view = 180;
  Robot robot = robot_new_at(&store, sensor, 1 + run, (scrubmap_Pose){13, 4, run * 2 * M_PI / DOORWAY_HEADINGS});
  for (int i = 0; i < 120; i++) robot_step(&robot, 0.3, 0);
  explore_until_it_arrives_to_look(&robot);
  store.worker.is_present = false;

  EXPECT(explore(&robot, MAX_SCANS) && robot.least_clearance > 0);
  EXPECT(is_mapped(&robot, 14.15, 18) && listed(&robot).total == 0);
  robot_free(&robot);
}

// Both sides of the wall are mapped, so the map doesn't show where the doorway was.
static void a_door_that_shuts_behind_the_robot_is_looked_at(int run) {
  Store store = split_floor(12, 10, 5, 1.2);
  Robot robot = robot_at(&store, 2, 3, run);
  while (robot.truth.x < 7.5) EXPECT(!explore(&robot, robot.scan_count + 1));
  store_add_fixture(&store, 5, 4.4, 5.15, 5.6);

  EXPECT(explore(&robot, MAX_SCANS) && robot.least_clearance > 0);
  EXPECT(hypot(robot.truth.x - 5.15, robot.truth.y - 5) < 1.5 && listed(&robot).total == 1);
  robot_free(&robot);
}

// Returns how many square meters the map calls open, from `left` on.
static double open_area_beyond(const Robot *robot, double left) {
  int count = 0;
  for (double y = 0; y < robot->store->depth; y += 0.1) {
    for (double x = left; x < robot->store->width; x += 0.1) count += robot_ground_at(robot, x, y) == scrubmap_Ground_open;
  }
  return count / 100.0;
}

// Prints whether the robot went through.
static void it_gets_home_whether_or_not_it_goes_through(double doorway, int run) {
  Store store = two_rooms(doorway);
  Robot robot = robot_at_dock(&store, run);
  printf("%.2f m, run %d: ", doorway, run);
  EXPECT(explore(&robot, MAX_SCANS));
  bool went_through = is_mapped(&robot, 8.15, 16);
  EXPECT(went_through || doorway < 1.1);

  // The robot can finish from its dock, with too little of the room seen for it to be listed.
  EXPECT(went_through || lists_just_the_second_room(&robot) || open_area_beyond(&robot, 8.65) < 0.5);

  EXPECT(gets_home(&robot, robot.scan_count + 500));
  puts(went_through ? "went through" : "stayed out");
  robot_free(&robot);
}

static const Test tests[] = {
  {"left-early", a_worker_who_left_the_doorway_early_costs_no_room},
  {"left-unseen", it_comes_back_for_a_worker_who_left_unseen},
  {"stays", a_worker_who_stays_is_looked_at_and_the_room_is_listed},
  {"narrow", a_room_behind_a_narrow_doorway_is_listed},
  {"tight", a_room_behind_a_tight_doorway_is_mapped_or_listed},
  {"empty", an_empty_room_needs_no_second_look},
  {"interrupted", refused_and_lost_scans_are_no_part_of_a_look},
  {"sways", a_worker_who_sways_does_not_keep_the_robot},
  {"narrow-sensor", a_look_is_long_enough_for_a_narrow_sensor},
  {"shut", a_door_that_shuts_behind_the_robot_is_looked_at},
};

// Runs one test from one heading, or with no arguments, lists the tests. `and-back WIDTH RUN` takes a
// doorway's width too.
int main(int argc, char **argv) {
  if (argc == 4 && strcmp(argv[1], "and-back") == 0) {
    it_gets_home_whether_or_not_it_goes_through(atof(argv[2]), atoi(argv[3]));
    return 0;
  }

  return run_or_list(tests, sizeof tests / sizeof *tests, argc, argv);
}
