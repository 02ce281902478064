#include "robot.h"

#include <assert.h>
#include <math.h>
#include <stdio.h>
#include <stdlib.h>

#include "chance.h"

#define MAX_STEP 0.15
#define MAX_TURN 0.4

static double normal(Robot *robot) {
  double radius = sqrt(-2 * log(1 - uniform(&robot->random_state)));
  return radius * cos(2 * M_PI * uniform(&robot->random_state));
}

static scrubmap_Pose moved(scrubmap_Pose pose, double turn, double forward) {
  double heading = pose.heading + turn;
  return (scrubmap_Pose){pose.x + forward * cos(heading), pose.y + forward * sin(heading), heading};
}

Robot robot_new(Store *store, Sensor sensor, uint64_t seed) {
  uint64_t random_state = seed;
  uniform(&random_state);
  scrubmap_Pose start = {.x = 1.3, .y = 3.0, .heading = 2 * M_PI * uniform(&random_state)};
  return robot_new_at(store, sensor, seed, start);
}

Robot robot_new_at(Store *store, Sensor sensor, uint64_t seed, scrubmap_Pose start) {
  Robot robot = {.store = store, .sensor = sensor, .random_state = seed, .least_clearance = INFINITY};
  // The noise goes on from the two numbers that robot_new draws.
  uniform(&robot.random_state);
  uniform(&robot.random_state);
  robot.start = robot.truth = robot.wheels_only = start;
  robot.settings = (scrubmap_Settings){.body_radius_mm = BODY_RADIUS_MM, .particle_count = 30, .seed = seed};
  scrubmap_MapperOrBadSettings made = scrubmap_Mapper_new(&robot.settings);
  assert(made.kind == scrubmap_MapperOrBadSettings_ok);
  robot.mapper = made.ok;
  robot_step(&robot, 0, 0);
  return robot;
}

void robot_free(Robot *robot) { scrubmap_drop_Mapper(&robot->mapper); }

bool robot_load(Robot *robot, scrubmap_Bytes stored, scrubmap_BadLoad *reason) {
  scrubmap_MapperOrBadLoad loaded = scrubmap_Mapper_load(&robot->settings, stored);
  if (loaded.kind != scrubmap_MapperOrBadLoad_ok) {
    *reason = loaded.failed;
    return false;
  }
  scrubmap_drop_Mapper(&robot->mapper);
  robot->mapper = loaded.ok;
  robot->is_lost = true;
  robot->scan_count = robot->lost_count = 0;
  return true;
}

// The wheels always lose a little and pull to the left. Now and then they spin on a wet patch.
static void turn_wheels(Robot *robot, double turn, double forward) {
  robot->wheels_only = moved(robot->wheels_only, turn, forward);
  turn = turn * (0.95 + 0.05 * normal(robot)) + forward * (0.02 + 0.04 * normal(robot));
  forward *= 0.97 + 0.04 * normal(robot);
  if (forward > 0 && uniform(&robot->random_state) < 0.01) {
    forward *= uniform(&robot->random_state);
    turn += 0.3 * (uniform(&robot->random_state) - 0.5);
  }
  robot->truth = moved(robot->truth, turn, forward);
  robot->distance_driven += fabs(forward);
}

// A few beams get no reading, and a few bounce off dust.
static double measure(Robot *robot, double angle) {
  double range = store_range(robot->store, robot->truth.x, robot->truth.y, robot->truth.heading + angle);
  if (robot->sensor.is_exact) return range;

  double luck = uniform(&robot->random_state);
  if (luck < 0.01) return NAN;
  if (luck < 0.012) return fmin(range, robot->sensor.max_range) * uniform(&robot->random_state);
  return robot->sensor.is_dead ? NAN : range + 0.02 * normal(robot);
}

// Dust stops only one beam, so this goes by pairs of them.
static void find_nearest(Robot *robot, const scrubmap_Scan *scan) {
  robot->nearest_range = INFINITY;
  for (size_t i = 1; i < scan->ranges.size; i++) {
    double range = scan->ranges.data[i], previous = scan->ranges.data[i - 1];
    if (range < robot->nearest_range && previous < robot->nearest_range) {
      robot->nearest_range = fmax(range, previous);
      robot->nearest_bearing = scan->first_angle + i * scan->angle_step;
    }
  }
}

static void keep_score(Robot *robot) {
  scrubmap_Pose at = robot->truth;
  Worker worker = robot->store->worker;
  double clearance = store_clearance(robot->store, at.x, at.y);
  if (worker.is_present) clearance = fmin(clearance, hypot(worker.x - at.x, worker.y - at.y) - worker.radius);
  robot->least_clearance = fmin(robot->least_clearance, clearance - BODY_RADIUS_MM / 1000.0);
  robot->worst_error = fmax(robot->worst_error, robot_error(robot));
  robot->scan_count++;
}

void robot_step(Robot *robot, double turn, double forward) {
  turn_wheels(robot, turn, forward);
  robot_scan(robot, (scrubmap_Motion){.forward = forward * cos(turn), .left = forward * sin(turn), .turn = turn});
}

void robot_scan(Robot *robot, scrubmap_Motion wheels) {
  store_move_worker(robot->store, robot->truth.x, robot->truth.y);

  double ranges[360];
  double sense = robot->sensor.is_clockwise ? -1 : 1;
  scrubmap_Scan scan = {
    .first_angle = -sense * robot->sensor.field_of_view * M_PI / 360,
    .angle_step = sense * M_PI / 180,
    .max_range = robot->sensor.max_range,
    .ranges = {ranges, (size_t)robot->sensor.field_of_view},
  };
  for (size_t i = 0; i < scan.ranges.size; i++) ranges[i] = measure(robot, scan.first_angle + i * scan.angle_step);

  scrubmap_EstimateOrRefusal answer = scrubmap_Mapper_update(&robot->mapper, &scan, &wheels);
  if (answer.kind != scrubmap_EstimateOrRefusal_ok) {
    fprintf(stderr, "The library refused a scan, with reason %d.\n", answer.failed);
    exit(1);
  }
  robot->estimate = answer.ok.pose;
  robot->is_lost = answer.ok.is_lost;
  robot->lost_count += answer.ok.is_lost;
  find_nearest(robot, &scan);
  keep_score(robot);
  if (robot->after_scan) robot->after_scan(robot);
}

double robot_step_toward(Robot *robot, scrubmap_Point target) {
  double dx = target.x - robot->estimate.x, dy = target.y - robot->estimate.y;
  double distance = hypot(dx, dy), turn = remainder(atan2(dy, dx) - robot->estimate.heading, 2 * M_PI);
  if (fabs(turn) > MAX_TURN) robot_step(robot, copysign(MAX_TURN, turn), 0);
  else robot_step(robot, turn, fmin(distance, MAX_STEP));
  return distance;
}

scrubmap_Point robot_to_map(const Robot *robot, double x, double y) {
  double dx = x - robot->start.x, dy = y - robot->start.y;
  double c = cos(robot->start.heading), s = sin(robot->start.heading);
  return (scrubmap_Point){.x = dx * c + dy * s, .y = dy * c - dx * s};
}

scrubmap_Point robot_to_store(const Robot *robot, scrubmap_Point point) {
  double c = cos(robot->start.heading), s = sin(robot->start.heading);
  return (scrubmap_Point){robot->start.x + point.x * c - point.y * s, robot->start.y + point.x * s + point.y * c};
}

scrubmap_Ground robot_ground_at(const Robot *robot, double x, double y) {
  scrubmap_Point point = robot_to_map(robot, x, y);
  scrubmap_Cell cell = scrubmap_cell_at(&point).value;
  return scrubmap_Mapper_ground(&robot->mapper, &cell);
}

double robot_error(const Robot *robot) {
  scrubmap_Point truth = robot_to_map(robot, robot->truth.x, robot->truth.y);
  return hypot(truth.x - robot->estimate.x, truth.y - robot->estimate.y);
}

double robot_heading_error(const Robot *robot) {
  return fabs(remainder(robot->start.heading + robot->estimate.heading - robot->truth.heading, 2 * M_PI));
}

double robot_distance_from_start(const Robot *robot) {
  return hypot(robot->truth.x - robot->start.x, robot->truth.y - robot->start.y);
}
