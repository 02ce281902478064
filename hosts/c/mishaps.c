// Tests of what can befall the robot in a store that it has mapped, through the library's C interface.
#include <stdio.h>
#include <sys/wait.h>
#include <unistd.h>

#include "driver.h"
#include "floors.h"
#include "report.h"
#include "testing.h"

enum { MAX_SCANS = 4000 };

static void drive_into_the_aisle(Robot *robot, double x) {
  EXPECT(drive_to(robot, robot_to_map(robot, x, 5.15), 0.3, MAX_SCANS));
}

// The latest update, the plan and the route home all have to agree.
static bool is_lost(const Robot *robot) {
  scrubmap_Plan plan = scrubmap_Mapper_plan(&robot->mapper);
  scrubmap_Directions home = scrubmap_Mapper_route_to(&robot->mapper, &dock, 0.3).ok;
  EXPECT((plan.kind == scrubmap_Plan_lost) == robot->is_lost);
  EXPECT((home.kind == scrubmap_Directions_lost) == robot->is_lost);
  scrubmap_drop_Plan(&plan);
  scrubmap_drop_Directions(&home);
  return robot->is_lost;
}

static Sensor dead_sensor(void) {
  Sensor sensor = usual_sensor;
  sensor.is_dead = true;
  return sensor;
}

static int blind_count;

static void expect_lost_from_the_third_scan(Robot *robot) { EXPECT(is_lost(robot) == (++blind_count >= 3)); }

static void set_off_home_blind(Robot *robot, Sensor broken) {
  drive_into_the_aisle(robot, 15);
  robot->sensor = broken;
  robot->after_scan = expect_lost_from_the_third_scan;
  EXPECT(!drive_to(robot, dock, 0.3, robot->scan_count + 300));
  EXPECT(blind_count >= 300 && robot->least_clearance > 0);
}

static void a_dead_sensor_stops_the_robot(Robot *robot) { set_off_home_blind(robot, dead_sensor()); }

static void scans_with_no_beams_stop_the_robot(Robot *robot) { set_off_home_blind(robot, (Sensor){.max_range = 8}); }

static void it_carries_on_when_the_sensor_comes_back(Robot *robot) {
  drive_into_the_aisle(robot, 15);
  robot->sensor.is_dead = true;
  for (int i = 0; i < 10; i++) {
    robot_step(robot, 0.3, 0);
    expect_lost_from_the_third_scan(robot);
  }
  robot->sensor.is_dead = false;
  EXPECT(get_bearings(robot, SCANS_TO_FIND));
  EXPECT(gets_home(robot, MAX_SCANS));
}

static void a_new_robot_can_wait_for_its_sensor_to_start(Robot *earlier) {
  Robot robot = robot_new_at(earlier->store, dead_sensor(), earlier->settings.seed, earlier->start);
  while (robot.scan_count < 10) robot_step(&robot, 0, 0);
  EXPECT(is_lost(&robot));

  // A turn before the first readings would turn the whole map by the wheels' error, and the comparison
  // with the truth can't allow for that.
  robot.sensor.is_dead = false;
  robot_step(&robot, 0, 0);
  EXPECT(explore(&robot, MAX_SCANS) && robot.lost_count == 8 && robot.least_clearance > 0);
  EXPECT(compare_with_truth(&robot).doubled_walls == 0);
  robot_free(&robot);
}

static void expect_to_be_followed_or_lost(Robot *robot) {
  EXPECT(robot->is_lost || robot_error(robot) < 0.5);
  if (robot->is_lost) place(robot, robot->truth);
  EXPECT(gets_home(robot, MAX_SCANS));
  EXPECT(compare_with_truth(robot).doubled_walls == 0);
}

static void spin_wheels(Robot *robot, double forward, bool is_exact) {
  drive_into_the_aisle(robot, 12);
  steer_to(robot, 15, 5.15);
  robot->sensor.is_exact = is_exact;
  for (int i = 0; i < 60; i++) robot_scan(robot, (scrubmap_Motion){.forward = forward});
  robot->sensor.is_exact = false;
  expect_to_be_followed_or_lost(robot);
}

static void wheels_that_spin_slowly_are_not_believed(Robot *robot) { spin_wheels(robot, 0.05, true); }

static void wheels_that_spin_fast_are_not_believed(Robot *robot) { spin_wheels(robot, 0.15, false); }

static void a_steady_push_is_noticed(Robot *robot) {
  drive_into_the_aisle(robot, 12);
  for (int i = 0; i < 30; i++) {
    robot->truth.x += 0.1;
    robot_step(robot, 0, 0);
  }
  expect_to_be_followed_or_lost(robot);
}

static void carry_off_once_found(Robot *robot, bool is_loaded) {
  for (int scan_count = 0; scan_count <= 2; scan_count++) {
    robot->truth = robot->start;
    if (is_loaded) begin_next_night(robot);
    else place(robot, robot->start);
    EXPECT(get_bearings(robot, SCANS_TO_FIND));
    for (int i = 0; i < scan_count; i++) robot_step(robot, 0.3, 0);
    EXPECT(!is_lost(robot));

    uint64_t before = digest_of_map(robot);
    robot->truth.x = 15;
    robot->truth.y = 5.15;
    for (int i = 0; i < 20; i++) robot_step(robot, 0.3, 0);
    EXPECT(is_lost(robot) && digest_of_map(robot) == before);
    place(robot, robot->truth);
    EXPECT(gets_home(robot, MAX_SCANS));
  }
}

static void it_is_lost_if_carried_off_just_after_a_load(Robot *robot) { carry_off_once_found(robot, true); }

static void it_is_lost_if_carried_off_just_after_a_placing(Robot *robot) { carry_off_once_found(robot, false); }

static const struct {
  const char *name;
  void (*test)(Robot *robot);
} tests[] = {
  {"dead-sensor", a_dead_sensor_stops_the_robot},
  {"no-beams", scans_with_no_beams_stop_the_robot},
  {"sensor-returns", it_carries_on_when_the_sensor_comes_back},
  {"late-sensor", a_new_robot_can_wait_for_its_sensor_to_start},
  {"slow-spin", wheels_that_spin_slowly_are_not_believed},
  {"fast-spin", wheels_that_spin_fast_are_not_believed},
  {"push", a_steady_push_is_noticed},
  {"carried-after-load", it_is_lost_if_carried_off_just_after_a_load},
  {"carried-after-placing", it_is_lost_if_carried_off_just_after_a_placing},
};

// Runs every test from one heading. Exploring takes most of the time, so it's done once, and each test
// gets a copy of the process.
int main(int argc, char **argv) {
  if (argc != 2) return 2;
  int run = atoi(argv[1]);
  Store store = three_rows(run);
  Robot robot = robot_at_dock(&store, run);
  EXPECT(explore(&robot, MAX_SCANS) && robot.lost_count == 0);

  enum { TEST_COUNT = sizeof tests / sizeof *tests };
  pid_t copies[TEST_COUNT];
  for (int i = 0; i < TEST_COUNT; i++) {
    copies[i] = fork();
    EXPECT(copies[i] >= 0);
    if (copies[i] == 0) {
      tests[i].test(&robot);
      return 0;
    }
  }

  bool has_failed = false;
  for (int i = 0; i < TEST_COUNT; i++) {
    int status;
    EXPECT(waitpid(copies[i], &status, 0) == copies[i]);
    printf("%s, run %d: %s\n", tests[i].name, run, status == 0 ? "passed" : "FAILED");
    has_failed |= status != 0;
  }
  robot_free(&robot);
  return has_failed;
}
