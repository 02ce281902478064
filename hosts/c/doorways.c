// Tests of floor that's behind a closed way, through the library's C interface.
#include <math.h>
#include <stdio.h>
#include <string.h>

#include "driver.h"
#include "expect.h"

enum { HEADINGS = 12, MAX_SCANS = 1500 };

static const Sensor usual_sensor = {.max_range = 8, .field_of_view = 360};

// Splits the floor with a wall from `x` to 15 cm beyond it, with a doorway halfway along.
static Store split_floor(double width, double depth, double x, double doorway) {
  Store store = store_empty(width, depth);
  store_add_fixture(&store, x, 0, x + 0.15, (depth - doorway) / 2);
  store_add_fixture(&store, x, (depth + doorway) / 2, x + 0.15, depth);
  return store;
}

static Store two_rooms(double doorway) { return split_floor(16, 8, 8, doorway); }

static Worker standing_at(double x, double y) {
  return (Worker){true, .radius = 0.25, .x = x, .y = y, .from_x = x, .to_x = x};
}

// Each run starts 30 degrees round from the last, and has its own noise.
static Robot robot_at(Store *store, double x, double y, int run) {
  return robot_new_at(store, usual_sensor, 1 + run, (scrubmap_Pose){x, y, run * 2 * M_PI / HEADINGS});
}

// Returns true if the map calls all the floor between two values of x open, apart from beside walls.
static bool is_mapped(const Robot *robot, double left, double right) {
  for (double y = 0; y < robot->store->depth; y += 0.1) {
    for (double x = left; x < right; x += 0.1) {
      if (store_clearance(robot->store, x, y) > 0.45 && robot_ground_at(robot, x, y) != scrubmap_Ground_open) return false;
    }
  }
  return true;
}

// Returns how many patches the finished plan lists. They all have to be in the second of two rooms.
static size_t count_listed(const Robot *robot) {
  scrubmap_Plan plan = scrubmap_Mapper_plan(&robot->mapper);
  EXPECT(plan.kind == scrubmap_Plan_finished);
  size_t count = plan.finished.size;
  for (size_t i = 0; i < count; i++) {
    scrubmap_Point at = robot_to_store(robot, scrubmap_center_of(&plan.finished.data[i].cell));
    EXPECT(at.x > 8.15 && at.x < 16 && at.y > 0 && at.y < 8);
  }
  scrubmap_drop_Plan(&plan);
  return count;
}

static void worker_goes_after_9_scans(Robot *robot) {
  if (robot->scan_count == 9) robot->store->worker.is_present = false;
}

static void a_worker_who_left_the_doorway_early_costs_no_room(int run) {
  Store store = two_rooms(1.2);
  store.worker = standing_at(8.07, 4);
  Robot robot = robot_at(&store, 3, 3, run);
  robot.after_scan = worker_goes_after_9_scans;

  EXPECT(explore(&robot, MAX_SCANS) && robot.least_clearance > 0);
  EXPECT(is_mapped(&robot, 0, 16) && count_listed(&robot) == 0);
  robot_free(&robot);
}

static void worker_goes_once_out_of_sight(Robot *robot) {
  if (robot->truth.x > 10) robot->store->worker.is_present = false;
}

static void it_comes_back_for_a_worker_who_left_unseen(int run) {
  Store store = split_floor(26, 10, 6, 1.2);
  store_add_fixture(&store, 9, 0, 9.2, 7.6);
  store.worker = standing_at(6.07, 5);
  Robot robot = robot_at(&store, 7.5, 5, run);
  robot.after_scan = worker_goes_once_out_of_sight;

  EXPECT(explore(&robot, MAX_SCANS) && robot.least_clearance > 0);
  EXPECT(is_mapped(&robot, 0, 6.15) && count_listed(&robot) == 0);
  robot_free(&robot);
}

static const struct {
  const char *name;
  void (*test)(int run);
} tests[] = {
  {"left-early", a_worker_who_left_the_doorway_early_costs_no_room},
  {"left-unseen", it_comes_back_for_a_worker_who_left_unseen},
};

// Runs one test from one heading, or with no arguments, lists the tests.
int main(int argc, char **argv) {
  for (size_t i = 0; i < sizeof tests / sizeof *tests; i++) {
    if (argc == 1) puts(tests[i].name);
    if (argc != 3 || strcmp(argv[1], tests[i].name) != 0) continue;
    printf("%s, run %s\n", argv[1], argv[2]);
    tests[i].test(atoi(argv[2]));
    return 0;
  }
  return argc == 1 ? 0 : 2;
}
