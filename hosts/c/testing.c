#include "testing.h"

#include <math.h>
#include <string.h>

#include "driver.h"

int run_or_list(const Test *tests, size_t count, int argc, char **argv) {
  for (size_t i = 0; i < count; i++) {
    if (argc == 1) puts(tests[i].name);
    if (argc != 3 || strcmp(argv[1], tests[i].name) != 0) continue;
    printf("%s, run %s\n", argv[1], argv[2]);
    tests[i].function(atoi(argv[2]));
    return 0;
  }
  return argc == 1 ? 0 : 2;
}

scrubmap_Pose facing_for_run(double x, double y, int run) {
  return (scrubmap_Pose){x, y, run * 2 * M_PI / HEADINGS};
}

Robot robot_at_dock(Store *store, int run) {
  return robot_new_at(store, usual_sensor, 1 + run, facing_for_run(1.2, 1.4, run));
}

void begin_next_night(Robot *robot) {
  scrubmap_U8List stored = scrubmap_Mapper_save(&robot->mapper);
  EXPECT(robot_load(robot, (scrubmap_Bytes){stored.data, stored.size}, &(scrubmap_BadLoad){0}));
  scrubmap_drop_U8List(&stored);
  robot->truth = robot->start;
}

void place(Robot *robot, scrubmap_Pose pose) {
  scrubmap_Point at = robot_to_map(robot, pose.x, pose.y);
  scrubmap_Pose on_map = {at.x, at.y, pose.heading - robot->start.heading};
  EXPECT(scrubmap_Mapper_place(&robot->mapper, &on_map).kind == scrubmap_NothingOrBadPlace_ok);
}

int kind_of_plan(const scrubmap_Mapper *mapper) {
  scrubmap_Plan plan = scrubmap_Mapper_plan(mapper);
  int kind = plan.kind;
  scrubmap_drop_Plan(&plan);
  return kind;
}

bool is_mapped(const Robot *robot, double left, double right) {
  for (double y = 0; y < robot->store->depth; y += 0.1) {
    for (double x = left; x < right; x += 0.1) {
      if (store_clearance(robot->store, x, y) >= 0.45 && robot_ground_at(robot, x, y) != scrubmap_Ground_open) return false;
    }
  }
  return true;
}

bool gets_home(Robot *robot, long max_scans) {
  bool has_arrived = drive_home(robot, max_scans);
  EXPECT(robot->least_clearance > 0);
  return has_arrived && robot_distance_from_start(robot) < 0.5;
}
