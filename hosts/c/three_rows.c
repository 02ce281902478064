#include "three_rows.h"

#include <math.h>

#include "expect.h"

scrubmap_Pose facing_for_run(double x, double y, int run) {
  return (scrubmap_Pose){x, y, run * 2 * M_PI / HEADINGS};
}

Store three_rows(uint64_t stocking) {
  Store store = store_empty(30, 14);
  for (int row = 0; row < 3; row++) {
    store_add_fixture(&store, 2.4, 2.8 + 3.6 * row, 27.6, 3.9 + 3.6 * row);
    store.fixtures[store.fixture_count - 1].is_shelf = true;
  }
  store_stock(&store, GOODS_RANDOM, stocking);
  return store;
}

Robot robot_at_dock(Store *store, int run) {
  return robot_new_at(store, (Sensor){.max_range = 8, .field_of_view = 360}, 1 + run, facing_for_run(1.2, 1.4, run));
}

void begin_next_night(Robot *robot) {
  scrubmap_U8List stored = scrubmap_Mapper_save(&robot->mapper);
  EXPECT(robot_load(robot, (scrubmap_Bytes){stored.data, stored.size}, &(scrubmap_BadLoad){0}));
  scrubmap_drop_U8List(&stored);
  robot->truth = robot->start;
}

void place(Robot *robot, scrubmap_Pose pose) {
  scrubmap_Point at = robot_to_map(robot, pose.x, pose.y);
  scrubmap_Pose on_map = {at.x, at.y, pose.heading - robot->start.heading};
  EXPECT(scrubmap_Mapper_place(&robot->mapper, &on_map).kind == scrubmap_NothingOrBadPlace_ok);
}

void expect_all_floor_open(const Robot *robot) {
  for (double y = 0; y < robot->store->depth; y += 0.1) {
    for (double x = 0; x < robot->store->width; x += 0.1) {
      EXPECT(store_clearance(robot->store, x, y) < 0.45 || robot_ground_at(robot, x, y) == scrubmap_Ground_open);
    }
  }
}
