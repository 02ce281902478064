// Tests of saving, loading and placing, through the library's C interface.
#include <math.h>
#include <stdio.h>
#include <string.h>

#include "chance.h"
#include "driver.h"
#include "floors.h"
#include "report.h"
#include "testing.h"
#include "walls.h"

enum { MAX_SCANS = 4000 };

static void add_pallet(Store *store, double left, double bottom) {
  store_add_fixture(store, left, bottom, left + 1.2, bottom + 0.8);
}

static void tour(Robot *robot) {
  double corners[][2] = {{28.8, 1.4},  {28.8, 5.55}, {1.2, 5.55}, {1.2, 9.15},
                         {28.8, 9.15}, {28.8, 12.6}, {1.2, 12.6}, {1.2, 1.4}};
  for (int i = 0; i < 8; i++) steer_to(robot, corners[i][0], corners[i][1]);
}

static scrubmap_Bytes bytes_of(scrubmap_U8List list) { return (scrubmap_Bytes){list.data, list.size}; }

// Returns a pose that's `distance` away in a direction, and turned.
static scrubmap_Pose beside(scrubmap_Pose pose, double distance, double direction, double turn) {
  return (scrubmap_Pose){pose.x + distance * cos(direction), pose.y + distance * sin(direction), pose.heading + turn};
}

static bool is_found_by_turning(Robot *robot) {
  return get_bearings(robot, SCANS_TO_FIND) && robot_error(robot) < 0.1 && robot_heading_error(robot) < 0.03;
}

static void expect_to_stay_lost(Robot *robot, int scan_count) {
  uint64_t before = digest_of_map(robot);
  for (int i = 0; i < scan_count; i++) {
    robot_step(robot, 0.3, 0);
    EXPECT(kind_of_plan(&robot->mapper) == scrubmap_Plan_lost);
  }
  EXPECT(digest_of_map(robot) == before);
}

static void expect_same_cells(const scrubmap_Mapper *a, const scrubmap_Mapper *b) {
  scrubmap_Area area = scrubmap_Mapper_area(a), other = scrubmap_Mapper_area(b);
  EXPECT(memcmp(&area, &other, sizeof area) == 0);
  for (scrubmap_Cell cell = {.y = area.bottom}; cell.y < area.bottom + (int64_t)area.height; cell.y++) {
    for (cell.x = area.left; cell.x < area.left + (int64_t)area.width; cell.x++) {
      EXPECT(scrubmap_Mapper_ground(a, &cell) == scrubmap_Mapper_ground(b, &cell));
      EXPECT(scrubmap_Mapper_blocked_chance(a, &cell) == scrubmap_Mapper_blocked_chance(b, &cell));
    }
  }
}

static bool is_refused(scrubmap_Settings settings, const uint8_t *data, size_t size, int reason) {
  scrubmap_MapperOrBadLoad loaded = scrubmap_Mapper_load(&settings, (scrubmap_Bytes){data, size});
  return loaded.kind == scrubmap_MapperOrBadLoad_failed && loaded.failed.kind == reason;
}

static void the_usual_night_comes_back_exactly_or_is_refused(int run) {
  Store store = store_new(30, 20);
  Robot robot = robot_new(&store, usual_sensor, 1 + run);
  EXPECT(explore(&robot, MAX_SCANS));
  scrubmap_U8List stored = scrubmap_Mapper_save(&robot.mapper);
  size_t size = stored.size;

  scrubmap_Settings other = {.body_radius_mm = 450, .particle_count = 5, .seed = 77};
  scrubmap_MapperOrBadLoad loaded = scrubmap_Mapper_load(&other, bytes_of(stored));
  EXPECT(loaded.kind == scrubmap_MapperOrBadLoad_ok && kind_of_plan(&loaded.ok) == scrubmap_Plan_lost);
  expect_same_cells(&robot.mapper, &loaded.ok);
  EXPECT(is_refused((scrubmap_Settings){.particle_count = 5}, stored.data, size, scrubmap_BadLoad_bad_settings));

  uint8_t *spoiled = calloc(size + 1, 1);
  memcpy(spoiled, stored.data, size);
  EXPECT(is_refused(other, NULL, 0, scrubmap_BadLoad_damaged));
  EXPECT(is_refused(other, spoiled, size + 1, scrubmap_BadLoad_damaged));
  for (size_t i = 0; i < 100; i++) {
    size_t at = i * (size - 1) / 99;
    EXPECT(is_refused(other, spoiled, at, scrubmap_BadLoad_damaged));
    spoiled[at] ^= 1 << i % 8;
    EXPECT(is_refused(other, spoiled, size, scrubmap_BadLoad_damaged));
    spoiled[at] = stored.data[at];
  }
  for (int i = 0; i < 1000; i++) spoiled[i] = 256 * uniform(&robot.random_state);
  EXPECT(is_refused(other, spoiled, 1000, scrubmap_BadLoad_damaged));

  free(spoiled);
  scrubmap_drop_U8List(&stored);
  scrubmap_drop_Mapper(&loaded.ok);
  robot_free(&robot);
}

// Maps three rows with one pallet, and then restocks them and has another pallet instead.
static Robot robot_in_a_changed_store(Store *store, int run) {
  *store = three_rows(run);
  add_pallet(store, 4, 0.05);
  Robot robot = robot_at_dock(store, run);
  tour(&robot);
  *store = three_rows(100 + run);
  add_pallet(store, 0.05, 4);
  return robot;
}

static void it_is_found_near_its_dock_in_a_changed_store(int run) {
  Store store;
  Robot robot = robot_in_a_changed_store(&store, run);
  for (int hour = 0; hour < 12; hour++) {
    begin_next_night(&robot);
    robot.truth = beside(robot.start, 0.3, hour * M_PI / 6, hour % 2 ? 0.3 : -0.3);
    EXPECT(is_found_by_turning(&robot));
  }
  EXPECT(robot.least_clearance > 0);
  robot_free(&robot);
}

static void it_is_lost_in_a_strange_room_until_it_is_placed_in_the_store(int run) {
  Store store, room = store_empty(3, 3);
  Robot robot = robot_in_a_changed_store(&store, run);
  begin_next_night(&robot);

  // On even runs, the room's corner is just where the store's should be.
  robot.store = &room;
  if (run % 2) robot.truth = facing_for_run(1.5, 1.5, run);
  expect_to_stay_lost(&robot, 100);
  EXPECT(scrubmap_Mapper_place(&robot.mapper, &(scrubmap_Pose){100, 100, 0}).kind == scrubmap_NothingOrBadPlace_ok);
  expect_to_stay_lost(&robot, 100);

  scrubmap_NothingOrBadPlace answer = scrubmap_Mapper_place(&robot.mapper, &(scrubmap_Pose){.x = 201});
  EXPECT(answer.kind == scrubmap_NothingOrBadPlace_failed && answer.failed == scrubmap_BadPlace_too_far);
  answer = scrubmap_Mapper_place(&robot.mapper, &(scrubmap_Pose){.heading = NAN});
  EXPECT(answer.kind == scrubmap_NothingOrBadPlace_failed && answer.failed == scrubmap_BadPlace_not_finite);

  robot.store = &store;
  robot.truth = (scrubmap_Pose){28.8, 12.6, run};
  place(&robot, beside(robot.truth, 0.2, 2 * run, 0));
  EXPECT(is_found_by_turning(&robot) && robot.least_clearance > 0);
  robot_free(&robot);
}

static void a_robot_that_was_carried_off_is_placed_and_keeps_its_map(int run) {
  Store store = three_rows(run), room = store_empty(3, 3);
  Robot robot = robot_at_dock(&store, run);
  tour(&robot);
  uint64_t before = digest_of_map(&robot);
  robot.store = &room;
  robot.truth = facing_for_run(1.5, 1.5, run);
  expect_to_stay_lost(&robot, 30);

  robot.store = &store;
  robot.truth = (scrubmap_Pose){1.2, 12.6, run};
  place(&robot, robot.truth);
  EXPECT(is_found_by_turning(&robot) && digest_of_map(&robot) == before && robot.least_clearance > 0);
  robot_free(&robot);
}

static void an_unfinished_map_is_carried_on(int run) {
  Store store = three_rows(run);
  Robot robot = robot_at_dock(&store, run);
  EXPECT(!explore(&robot, 300));
  scrubmap_Pose stop = robot.truth;
  begin_next_night(&robot);
  robot.truth = stop;
  place(&robot, stop);
  EXPECT(is_found_by_turning(&robot));
  EXPECT(explore(&robot, MAX_SCANS) && robot.least_clearance > 0);
  EXPECT(is_mapped(&robot, 0, store.width));
  EXPECT(compare_with_truth(&robot).doubled_walls == 0);
  robot_free(&robot);
}

static double nearest_to_the_door;

static void watch_the_door(Robot *robot) {
  nearest_to_the_door = fmin(nearest_to_the_door, hypot(robot->truth.x - 6.15, robot->truth.y - 5));
}

// The plan has to be `finished`, and to list nothing but the room behind the door.
static bool lists_the_room(const Robot *robot) {
  scrubmap_Plan plan = scrubmap_Mapper_plan(&robot->mapper);
  EXPECT(plan.kind == scrubmap_Plan_finished);
  size_t count = plan.finished.size;
  for (size_t i = 0; i < count; i++) EXPECT(robot_to_store(robot, scrubmap_center_of(&plan.finished.data[i].cell)).x < 6);
  scrubmap_drop_Plan(&plan);
  return count > 0;
}

static bool is_open_through_the_wall(const Robot *robot, double y) {
  for (double x = 5.9; x < 6.3; x += 0.05) {
    if (robot_ground_at(robot, x, y) != scrubmap_Ground_open) return false;
  }
  return true;
}

// Returns how wide the map's opening around the middle of the doorway is.
static double width_of_doorway(const Robot *robot) {
  double low = 5, high = 5;
  while (is_open_through_the_wall(robot, low)) low -= 0.01;
  while (is_open_through_the_wall(robot, high)) high += 0.01;
  return high - low;
}

static void finish_the_next_night(Robot *robot) {
  begin_next_night(robot);
  nearest_to_the_door = INFINITY;
  robot->after_scan = watch_the_door;
  EXPECT(explore(robot, MAX_SCANS));
}

static void a_shut_door_gets_a_fresh_look_each_night(int run) {
  Store store = room_off_a_passage();
  Sensor sensor = usual_sensor;
  sensor.is_clockwise = true;
  Robot robot = robot_new_at(&store, sensor, 1 + run, facing_for_run(24, 2, run));
  double corners[][2] = {{10.5, 8.8}, {7.5, 8.8}, {7.5, 5}, {3, 5}};
  for (int i = 0; i < 4; i++) steer_to(&robot, corners[i][0], corners[i][1]);
  for (int i = 0; i < 22; i++) robot_step(&robot, 0.3, 0);
  steer_to(&robot, 7.5, 5);
  store_add_fixture(&store, 6, 4.4, 6.15, 5.6);  // The door shuts.
  EXPECT(explore(&robot, MAX_SCANS) && lists_the_room(&robot));

  finish_the_next_night(&robot);
  EXPECT(nearest_to_the_door < 2 && lists_the_room(&robot));
  place(&robot, robot.truth);
  EXPECT(is_found_by_turning(&robot) && lists_the_room(&robot));

  // A door that's open can fade while the robot is still on its way down the passage, which begins
  // at the end of the second wall.
  store = room_off_a_passage();
  finish_the_next_night(&robot);
  EXPECT(nearest_to_the_door < hypot(9 - 6.15, 7.6 - 5) && robot.truth.x < 9);
  EXPECT(!lists_the_room(&robot) && robot.least_clearance > 0);
  EXPECT(width_of_doorway(&robot) > 2 * BODY_RADIUS_MM / 1000.0);
  robot_free(&robot);
}

enum { NIGHTS = 11, PALLETS = 4 };

// Draws new goods, and new places for two pallets against each of the first two shelves.
static Store restocked(uint64_t *random_state, Box pallets[PALLETS]) {
  uniform(random_state);
  Store store = three_rows(*random_state);
  for (int i = 0; i < PALLETS; i++) {
    double left;
    do left = 2.4 + 24 * uniform(random_state);
    while (i % 2 && fabs(left - pallets[i - 1].left) < 1.2);
    add_pallet(&store, left, i < 2 ? 3.9 : 7.5);
    pallets[i] = store.fixtures[store.fixture_count - 1].outline;
  }
  return store;
}

static bool is_on_a_pallet(Mark mark, const Box pallets[PALLETS]) {
  for (int i = 0; i < PALLETS; i++) {
    Box box = pallets[i];
    if (mark.x >= box.left && mark.x <= box.right && mark.y > box.bottom && mark.y <= box.top) return true;
  }
  return false;
}

// Counts the points under a pallet that has gone that aren't open, apart from those beside something.
static int count_leftovers(const Robot *robot, Box gone) {
  int count = 0;
  for (double y = gone.bottom; y < gone.top + 0.15; y += 0.05) {
    for (double x = gone.left - 0.1; x < gone.right + 0.15; x += 0.05) {
      count += store_clearance(robot->store, x, y) > 0.45 && robot_ground_at(robot, x, y) != scrubmap_Ground_open;
    }
  }
  return count;
}

// Prints how the last map came out. The first night always has the usual number of particles.
static void tour_for_many_nights(int run, int particle_count) {
  uint64_t random_state = 1000 + run;
  Box pallets[NIGHTS][PALLETS];
  Store store = restocked(&random_state, pallets[0]);
  Robot robot = robot_at_dock(&store, run);
  tour(&robot);
  robot.settings.particle_count = particle_count;
  long lost_count = 0;
  for (int night = 1; night < NIGHTS; night++) {
    store = restocked(&random_state, pallets[night]);
    robot.settings.seed += HEADINGS;
    begin_next_night(&robot);
    EXPECT(is_found_by_turning(&robot));
    robot.lost_count = 0;
    tour(&robot);
    lost_count += robot.lost_count;
  }
  EXPECT(robot.least_clearance > 0);

  static Mark marks[MAX_MARKS];
  int doubled = 0, undrawn = 0, leftovers = 0;
  double furthest_out = 0;
  for (int i = 0, count = judge_walls(&robot, marks); i < count; i++) {
    Mark mark = marks[i];
    bool is_outer = mark.x <= 0 || mark.x >= store.width || mark.y <= 0 || mark.y >= store.depth;
    doubled += mark.verdict == DRAWN_TWICE && !is_on_a_pallet(mark, pallets[NIGHTS - 1]);
    undrawn += mark.verdict == NOT_DRAWN;
    if (is_outer) furthest_out = fmax(furthest_out, mark.displacement);
  }
  for (int night = 0; night < NIGHTS; night++) {
    for (int i = 0; i < PALLETS; i++) leftovers += count_leftovers(&robot, pallets[night][i]);
  }

  bool is_sound = lost_count == 0 && doubled == 0 && undrawn == 0 && leftovers == 0 && furthest_out <= 0.3;
  printf("%s: run %d was lost for %ld scans, and has %d points drawn twice, %d not drawn and %d left by old pallets. "
         "Outer walls are up to %.2f m out.\n",
         is_sound ? "Sound" : "Spoiled", run, lost_count, doubled, undrawn, leftovers, furthest_out);
  robot_free(&robot);
}

// Stops partway through the demo's usual night, loads or places, and prints how the map came out.
static void carry_on_the_usual_night(uint64_t seed, bool is_loaded) {
  Store store = store_new(30, 20);
  Robot robot = robot_new(&store, usual_sensor, seed);
  EXPECT(!explore(&robot, 500));
  if (is_loaded) begin_next_night(&robot);
  else EXPECT(scrubmap_Mapper_place(&robot.mapper, &robot.estimate).kind == scrubmap_NothingOrBadPlace_ok);
  EXPECT(get_bearings(&robot, SCANS_TO_FIND));
  robot.lost_count = 0;
  EXPECT(explore(&robot, MAX_SCANS));

  int doubled = compare_with_truth(&robot).doubled_walls;
  bool is_home = gets_home(&robot, robot.scan_count + 1000);
  doubled = fmax(doubled, compare_with_truth(&robot).doubled_walls);
  printf("%s: seed %d, after a %s, was lost for %ld scans, has %d points drawn twice, and ended %.2f m from its start.\n",
         doubled == 0 && is_home ? "Sound" : "Spoiled", (int)seed, is_loaded ? "load" : "placing",
         robot.lost_count, doubled, robot_distance_from_start(&robot));
  robot_free(&robot);
}

static const Test tests[] = {
  {"exact", the_usual_night_comes_back_exactly_or_is_refused},
  {"changed", it_is_found_near_its_dock_in_a_changed_store},
  {"strange-room", it_is_lost_in_a_strange_room_until_it_is_placed_in_the_store},
  {"carried", a_robot_that_was_carried_off_is_placed_and_keeps_its_map},
  {"unfinished", an_unfinished_map_is_carried_on},
  {"door", a_shut_door_gets_a_fresh_look_each_night},
};

// Runs one test from one heading, or with no arguments, lists the tests. `restocked RUN PARTICLES` and
// `carried-on SEED load|placing` only print a verdict, since a script counts the runs that are spoiled.
int main(int argc, char **argv) {
  if (argc == 4 && strcmp(argv[1], "carried-on") == 0) {
    carry_on_the_usual_night(atoi(argv[2]), strcmp(argv[3], "load") == 0);
    return 0;
  }
  if (argc == 4 && strcmp(argv[1], "restocked") == 0) {
    tour_for_many_nights(atoi(argv[2]), atoi(argv[3]));
    return 0;
  }

  return run_or_list(tests, sizeof tests / sizeof *tests, argc, argv);
}
