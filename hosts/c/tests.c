// Runs the library through its C interface, in the simulated store.
#include <math.h>
#include <stdio.h>
#include <stdlib.h>

#include "robot.h"

#define EXPECT(condition) \
  do { \
    if (!(condition)) { \
      printf("%s:%d: %s: failed: %s\n", __FILE__, __LINE__, __func__, #condition); \
      exit(1); \
    } \
  } while (0)

static const Sensor usual_sensor = {.max_range = 8, .field_of_view = 360};

static scrubmap_Ground ground_in_store(const Robot *robot, double x, double y) {
  scrubmap_Point point = robot_to_map(robot, x, y);
  scrubmap_Cell cell = scrubmap_cell_at(&point).value;
  return scrubmap_Mapper_ground(&robot->mapper, &cell);
}

static void a_parked_robot_maps_only_what_it_sees(void) {
  Store store = store_new(16, 12);
  Robot robot = robot_new(&store, usual_sensor, 1);
  for (int i = 0; i < 10; i++) robot_step(&robot, 0, 0);

  EXPECT(ground_in_store(&robot, 0.5, 3) == scrubmap_Ground_open);
  EXPECT(ground_in_store(&robot, 0, 3) == scrubmap_Ground_blocked);
  EXPECT(ground_in_store(&robot, -0.3, 3) == scrubmap_Ground_unknown);
  robot_free(&robot);
}

static void bad_input_is_refused(void) {
  Store store = store_new(16, 12);
  Robot robot = robot_new(&store, usual_sensor, 1);
  scrubmap_Scan scan = {.angle_step = 0.1, .max_range = 8};
  scrubmap_Motion wheels = {.forward = NAN};
  scrubmap_PoseOrRefusal answer = scrubmap_Mapper_update(&robot.mapper, &scan, &wheels);

  EXPECT(answer.kind == scrubmap_PoseOrRefusal_failed && answer.failed == scrubmap_Refusal_bad_motion);
  robot_step(&robot, 0, 0);
  EXPECT(robot_error(&robot) < 0.03);
  robot_free(&robot);
}

int main(void) {
  a_parked_robot_maps_only_what_it_sees();
  bad_input_is_refused();
  puts("All passed.");
}
