// Runs the library through its C interface, in the simulated store.
#include <math.h>
#include <stdio.h>
#include <string.h>
#include <time.h>

#include "driver.h"
#include "report.h"
#include "testing.h"

static void a_parked_robot_maps_only_what_it_sees(void) {
  Store store = store_new(16, 12);
  Robot robot = robot_new(&store, usual_sensor, 1);
  for (int i = 0; i < 10; i++) robot_step(&robot, 0, 0);

  EXPECT(robot_ground_at(&robot, 0.5, 3) == scrubmap_Ground_open);
  EXPECT(robot_ground_at(&robot, 0, 3) == scrubmap_Ground_blocked);
  EXPECT(robot_ground_at(&robot, -0.3, 3) == scrubmap_Ground_unknown);
  robot_free(&robot);
}

// The front shelf of a 30 by 20 m store starts at x = 2.5, and is 1.05 m deep from y = 4.2.
static double setback_of_front(const Store *store, int place) {
  return store_range(store, 2.75 + 0.5 * place, 3.2, M_PI / 2) - 1;
}

static double setback_of_back(const Store *store, int place) {
  return store_range(store, 2.75 + 0.5 * place, 5.35, -M_PI / 2) - 0.1;
}

static void goods_are_set_back_from_both_faces_of_a_shelf(void) {
  Store repeating = store_new(30, 20), random = store_new(30, 20);
  store_stock(&repeating, GOODS_REPEATING, 1);
  store_stock(&random, GOODS_RANDOM, 1);

  double centimeters[] = {0, 1.5, 6, 13.5, 7.5, 4.5, 4.5, 7.5, 13.5, 6, 1.5};
  for (int place = 0; place < 42; place++) {
    EXPECT(fabs(100 * setback_of_front(&repeating, place) - centimeters[place % 11]) < 1e-6);
    EXPECT(fabs(100 * setback_of_back(&repeating, place) - centimeters[place % 11]) < 1e-6);

    double front = setback_of_front(&random, place), back = setback_of_back(&random, place);
    EXPECT(front > 0 && front < 0.15 && back > 0 && back < 0.15 && fabs(front - back) > 1e-6);
    EXPECT(fabs(store_clearance(&random, 2.75 + 0.5 * place, 4.2) - front) < 1e-6);
  }
}

static void a_row_with_no_cross_aisle_is_in_one_piece(void) {
  Store split = store_new(55, 35), whole = store_without_cross_aisles(55, 35);
  EXPECT(store_clearance(&split, 17.5, 4.7) > 0);
  for (double x = 2.6; x < 48.5; x += 0.5) EXPECT(store_clearance(&whole, x, 4.7) < 0);
}

static void bad_input_is_refused(void) {
  Store store = store_new(16, 12);
  Robot robot = robot_new(&store, usual_sensor, 1);
  scrubmap_Scan scan = {.angle_step = 0.1, .max_range = 8};
  scrubmap_Motion wheels = {.forward = NAN};
  scrubmap_EstimateOrRefusal answer = scrubmap_Mapper_update(&robot.mapper, &scan, &wheels);

  EXPECT(answer.kind == scrubmap_EstimateOrRefusal_failed && answer.failed == scrubmap_Refusal_bad_motion);
  robot_step(&robot, 0, 0);
  EXPECT(robot_error(&robot) < 0.03);
  robot_free(&robot);
}

// Along the back wall, the sensor sees nothing for 10 m that says how far the robot has come.
static void one_wall_is_still_one_after_a_lap(uint64_t seed) {
  Store store = store_new(30, 20);
  Robot robot = robot_new(&store, usual_sensor, seed);
  double corners[][2] = {{24.8, 3}, {24.8, 19}, {1.2, 19}, {1.3, 3}, {8, 3}};
  for (int i = 0; i < 5; i++) steer_to(&robot, corners[i][0], corners[i][1]);

  Comparison counts = compare_with_truth(&robot);
  EXPECT(hypot(robot.wheels_only.x - robot.truth.x, robot.wheels_only.y - robot.truth.y) > 5);
  EXPECT(robot_error(&robot) < 0.05 && robot.lost_count == 0);
  EXPECT(counts.doubled_walls == 0 && counts.single_walls > 700);
  robot_free(&robot);
}

// The lap ends among the checkouts that it began by, so any bend in the map draws them twice.
static void one_wall_is_still_one_after_a_lap_of_stocked_shelves(uint64_t seed) {
  Store store = store_new(55, 35);
  store_stock(&store, GOODS_REPEATING, seed);
  Robot robot = robot_new(&store, usual_sensor, seed);
  double corners[][2] = {{17.5, 3}, {17.5, 29.3}, {49.7, 29.3}, {49.7, 3}, {14, 3}};
  for (int i = 0; i < 5; i++) steer_to(&robot, corners[i][0], corners[i][1]);

  Comparison counts = compare_with_truth(&robot);
  EXPECT(counts.doubled_walls == 0 && counts.single_walls > 1000);
  EXPECT(counts.displaced_walls == 0 && robot.lost_count == 0);
  robot_free(&robot);
}

// The lap's two ends meet by the first aisle. If that turns the robot at all, the aisle is drawn
// askew, and its far end lands on the shelves beside it.
static void a_long_aisle_that_starts_where_a_lap_closes_is_drawn_true(Goods goods, uint64_t seed) {
  Store store = store_without_cross_aisles(55, 35);
  store_stock(&store, goods, seed);
  Robot robot = robot_new(&store, usual_sensor, seed);
  double corners[][2] = {{49.7, 3}, {49.7, 33}, {1.3, 33}, {1.3, 6.25}, {49.7, 6.25}};
  for (int i = 0; i < 5; i++) steer_to(&robot, corners[i][0], corners[i][1]);

  Comparison counts = compare_with_truth(&robot);
  EXPECT(counts.doubled_walls == 0 && counts.single_walls > 1000);
  EXPECT(counts.displaced_walls == 0 && robot.lost_count == 0);
  robot_free(&robot);
}

// In meters along the store's aisles and across them, and radians to the left.
typedef struct {
  double along, across, turn;
} Shove;

// Drives partway down a stocked aisle. With an odd seed, it's the one where the worker walks.
static Robot robot_in_an_aisle(Store *store, Goods goods, uint64_t seed) {
  *store = store_new(20, 14);
  store_stock(store, goods, seed);
  Robot robot = robot_new(store, usual_sensor, seed);
  double y = seed % 2 ? 6.25 : 9.07;
  steer_to(&robot, 1.3, y);
  steer_to(&robot, 6 + 0.7 * (seed % 5), y);
  return robot;
}

// Moves the robot with its wheels reporting nothing, and then lets it scan.
static void push(Robot *robot, Shove shove, int scan_count) {
  robot->truth.x += shove.along;
  robot->truth.y += shove.across;
  robot->truth.heading += shove.turn;
  for (int i = 0; i < scan_count; i++) robot_step(robot, 0, 0);
}

static bool knows_its_pose(const Robot *robot) { return robot_error(robot) < 0.1 && robot_heading_error(robot) < 0.02; }

static void it_recovers_from_a_shove(Shove shove, Goods goods, uint64_t seed) {
  Store store;
  Robot robot = robot_in_an_aisle(&store, goods, seed);
  push(&robot, shove, 20);
  EXPECT(knows_its_pose(&robot));
  robot_free(&robot);
}

// The driver goes on as usual for `scan_count` scans, so it turns the robot on the spot.
static void it_is_lost_and_spoils_nothing_until_it_is_put_back(Shove carry, Goods goods, uint64_t seed, int scan_count) {
  Store store;
  Robot robot = robot_in_an_aisle(&store, goods, seed);
  uint64_t before = digest_of_map(&robot);
  push(&robot, carry, 1);
  EXPECT(!explore(&robot, robot.scan_count + scan_count));
  EXPECT(robot.lost_count == 1 + scan_count && digest_of_map(&robot) == before);

  push(&robot, (Shove){-carry.along, -carry.across, -carry.turn}, 5);
  EXPECT(robot.lost_count == 1 + scan_count && knows_its_pose(&robot));
  robot_free(&robot);
}

// Shows that the comparison can see the fault that the tests above rule out.
static void a_board_in_front_of_a_mapped_wall_counts_as_two(void) {
  Store store = store_new(16, 12);
  Robot robot = robot_new(&store, usual_sensor, 1);
  for (int i = 0; i < 20; i++) {
    if (i == 10) store_add_fixture(&store, 0.1, 2, 0.4, 4);
    robot_step(&robot, 0, 0);
  }

  EXPECT(compare_with_truth(&robot).doubled_walls >= 4);
  robot_free(&robot);
}

// To have a face drawn twice, it moves the right side of a checkout that's already on the map.
static void a_doubled_face_is_told_from_one_that_is_out_of_place(bool is_doubled) {
  Store store = store_new(16, 12);
  store_stock(&store, GOODS_RANDOM, 1);
  Robot robot = robot_new(&store, usual_sensor, 1);
  steer_to(&robot, 6, 3);
  steer_to(&robot, 6, 1.2);
  if (is_doubled) {
    Fixture *checkout = store.fixtures;
    while (checkout->outline.left != 4) checkout++;
    store.boxes[checkout->first_box].right = checkout->outline.right += 0.3;
  }
  EXPECT(explore(&robot, 2000));

  Comparison in_place = compare_with_truth(&robot);
  EXPECT(in_place.doubled_walls == (is_doubled ? 4 : 0) && in_place.displaced_walls == 0);

  robot.start.x += 0.8;
  robot.start.y -= 0.8;
  Comparison shifted = compare_with_truth(&robot);
  EXPECT(shifted.doubled_walls == in_place.doubled_walls);
  EXPECT(shifted.displaced_walls == shifted.single_walls && shifted.single_walls > 250);
  EXPECT(fabs(shifted.widest_displacement - 0.8) < 0.15);
  robot_free(&robot);
}

static void it_maps_all_that_it_can_reach_and_touches_nothing(Sensor sensor, uint64_t seed) {
  Store store = store_new(16, 12);
  Robot robot = robot_new(&store, sensor, seed);
  EXPECT(explore(&robot, 2000));

  // That includes the aisle where the worker walked, and the stockroom behind its doorway.
  Comparison counts = compare_with_truth(&robot);
  EXPECT(counts.unknown_floor == 0 && counts.blocked_floor == 0 && counts.doubled_walls == 0);
  EXPECT(robot.least_clearance > 0 && robot.worst_error < 0.15 && robot.lost_count == 0);

  // The closet is too narrow to enter, so its corner stays unseen.
  EXPECT(robot_ground_at(&robot, 12.3, 10.2) == scrubmap_Ground_unknown);
  robot_free(&robot);
}

// The longest and densest scans, from the furthest corners, make the largest map there can be.
static void the_largest_map_can_be_planned_on_and_kept(void) {
  enum { BEAMS = 7200 };
  static double ranges[BEAMS];
  for (int i = 0; i < BEAMS; i++) ranges[i] = INFINITY;
  scrubmap_Scan scan = {.angle_step = 2 * M_PI / BEAMS, .max_range = scrubmap_longest_range, .ranges = {ranges, BEAMS}};
  scrubmap_Settings settings = {.body_radius_mm = 2000, .particle_count = 4};
  scrubmap_Mapper mapper = scrubmap_Mapper_new(&settings).ok;

  double corner = scrubmap_max_distance - 1, moves[] = {-corner, 0, 2 * corner, 0};
  for (int i = 0; i < 4; i++) {
    scrubmap_Motion wheels = {.forward = moves[i], .left = moves[i]};
    EXPECT(scrubmap_Mapper_update(&mapper, &scan, &wheels).kind == scrubmap_EstimateOrRefusal_ok);
  }

  scrubmap_Area area = scrubmap_Mapper_area(&mapper);
  EXPECT(area.width > 4900 && area.height > 4900);
  scrubmap_Plan plan = scrubmap_Mapper_plan(&mapper);
  EXPECT(plan.kind == scrubmap_Plan_explore && plan.explore.data[0].cells.size > 300);
  scrubmap_drop_Plan(&plan);

  // Only unknown floor lies between the two corners.
  scrubmap_Directions near = scrubmap_Mapper_route_to(&mapper, &(scrubmap_Point){corner - 40, corner}, 2).ok;
  EXPECT(near.kind == scrubmap_Directions_route && near.route.size > 300);
  scrubmap_drop_Directions(&near);
  scrubmap_Directions far = scrubmap_Mapper_route_to(&mapper, &(scrubmap_Point){-corner, -corner}, 2).ok;
  EXPECT(far.kind == scrubmap_Directions_no_route);

  // It has over twice the floor of a 100 by 60 m store, which gets a second for each of these.
  clock_t start = clock();
  scrubmap_U8List stored = scrubmap_Mapper_save(&mapper);
  scrubmap_MapperOrBadLoad loaded = scrubmap_Mapper_load(&settings, (scrubmap_Bytes){stored.data, stored.size});
  EXPECT(loaded.kind == scrubmap_MapperOrBadLoad_ok && clock() - start < 2 * CLOCKS_PER_SEC);
  EXPECT(scrubmap_Mapper_place(&loaded.ok, &(scrubmap_Pose){corner, corner, 0}).kind == scrubmap_NothingOrBadPlace_ok);
  scrubmap_EstimateOrRefusal answer = scrubmap_Mapper_update(&loaded.ok, &scan, &(scrubmap_Motion){0});
  EXPECT(answer.kind == scrubmap_EstimateOrRefusal_ok && answer.ok.is_lost);

  scrubmap_drop_U8List(&stored);
  scrubmap_drop_Mapper(&loaded.ok);
  scrubmap_drop_Mapper(&mapper);
}

static void run_laps(void) {
  for (uint64_t seed = 1; seed <= 3; seed++) one_wall_is_still_one_after_a_lap(seed);
}

static void run_stocked_lap(void) { one_wall_is_still_one_after_a_lap_of_stocked_shelves(3); }

static void run_long_rows(void) {
  a_long_aisle_that_starts_where_a_lap_closes_is_drawn_true(GOODS_REPEATING, 2);
}

static void run_shoves(void) {
  for (uint64_t seed = 1; seed <= 10; seed++) {
    it_recovers_from_a_shove((Shove){.turn = 0.6}, GOODS_REPEATING, seed);
    it_recovers_from_a_shove((Shove){0.5, 0.5, 0.5}, GOODS_REPEATING, seed);
  }
  for (uint64_t seed = 1; seed <= 2; seed++) {
    it_recovers_from_a_shove((Shove){.turn = -0.8}, GOODS_RANDOM, seed);
    it_recovers_from_a_shove((Shove){.along = 1}, GOODS_RANDOM, seed);
  }
}

static void run_carries(void) {
  for (uint64_t seed = 1; seed <= 2; seed++) {
    Goods goods = seed == 1 ? GOODS_REPEATING : GOODS_RANDOM;
    it_is_lost_and_spoils_nothing_until_it_is_put_back((Shove){.along = 3}, goods, seed, 5);
    it_is_lost_and_spoils_nothing_until_it_is_put_back((Shove){.along = -2}, goods, seed, 5);
    it_is_lost_and_spoils_nothing_until_it_is_put_back((Shove){.turn = M_PI / 2}, goods, seed, 5);
  }
  it_is_lost_and_spoils_nothing_until_it_is_put_back((Shove){.turn = M_PI / 2}, GOODS_NONE, 1, 5);

  // These goods look the same the other way round. One of these runs once drifted into that, and
  // the other slid into a shelf.
  it_is_lost_and_spoils_nothing_until_it_is_put_back((Shove){.turn = -1.57}, GOODS_REPEATING, 3, 60);
  it_is_lost_and_spoils_nothing_until_it_is_put_back((Shove){.turn = 1.57}, GOODS_REPEATING, 5, 160);
}

static void run_the_rest(void) {
  the_largest_map_can_be_planned_on_and_kept();
  a_parked_robot_maps_only_what_it_sees();
  goods_are_set_back_from_both_faces_of_a_shelf();
  a_row_with_no_cross_aisle_is_in_one_piece();
  bad_input_is_refused();
  a_board_in_front_of_a_mapped_wall_counts_as_two();
  a_doubled_face_is_told_from_one_that_is_out_of_place(false);
  a_doubled_face_is_told_from_one_that_is_out_of_place(true);
  it_maps_all_that_it_can_reach_and_touches_nothing(usual_sensor, 2);
  it_maps_all_that_it_can_reach_and_touches_nothing((Sensor){.max_range = 5, .field_of_view = 240}, 3);
}

// Each group has a script in test/.
int main(int argc, char **argv) {
  const char *group = argc > 1 ? argv[1] : "";
  if (strcmp(group, "laps") == 0) run_laps();
  else if (strcmp(group, "stocked-lap") == 0) run_stocked_lap();
  else if (strcmp(group, "long-rows") == 0) run_long_rows();
  else if (strcmp(group, "shoves") == 0) run_shoves();
  else if (strcmp(group, "carries") == 0) run_carries();
  else run_the_rest();
  puts("All passed.");
}
