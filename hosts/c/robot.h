// A simulated robot, with a noisy range sensor and wheels that slip. It reports to the library
// after each step.
#ifndef ROBOT_H
#define ROBOT_H

#include "scrubmap.h"
#include "store.h"

enum { BODY_RADIUS_MM = 300 };

typedef struct {
  double max_range;      // In meters.
  double field_of_view;  // In degrees, with one beam for each.
  bool is_clockwise;
  bool is_dead;   // Only dust gives a reading.
  bool is_exact;  // There's no noise or dust, and every beam has a reading.
} Sensor;

static const Sensor usual_sensor = {.max_range = 8, .field_of_view = 360};

typedef struct Robot {
  Store *store;
  Sensor sensor;
  uint64_t random_state;
  scrubmap_Settings settings;
  scrubmap_Mapper mapper;

  // What driving may use: where the library says it is, and the nearest thing in the latest scan.
  scrubmap_Pose estimate;
  bool is_lost;
  double nearest_range, nearest_bearing;

  scrubmap_Pose start;        // Where it began in the store, which is the map's origin.
  scrubmap_Pose truth;        // Where it is in the store.
  scrubmap_Pose wheels_only;  // Where it would think it was in the store without the library.
  long scan_count, lost_count;
  double distance_driven;
  double worst_error;
  double least_clearance;  // Between its body and a fixture or the worker.

  void (*after_scan)(struct Robot *robot);  // A test can set this, to watch or to change the store.
} Robot;

// Starts a robot by the checkouts, facing a way that depends on the seed. It takes one scan.
Robot robot_new(Store *store, Sensor sensor, uint64_t seed);
Robot robot_new_at(Store *store, Sensor sensor, uint64_t seed, scrubmap_Pose start);
void robot_free(Robot *robot);

// Starts a new night on a saved map, and takes no scan. If the bytes are refused, it returns false and
// says why.
bool robot_load(Robot *robot, scrubmap_Bytes stored, scrubmap_BadLoad *reason);

// Turns, then drives, and then scans.
void robot_step(Robot *robot, double turn, double forward);

// Scans from where the robot is, whatever its wheels report.
void robot_scan(Robot *robot, scrubmap_Motion wheels);

// Takes one step toward a point on the map, and returns how far away that was.
double robot_step_toward(Robot *robot, scrubmap_Point target);

// Returns where a point in the store should be on the robot's map.
scrubmap_Point robot_to_map(const Robot *robot, double x, double y);

// Returns where a point on the robot's map is in the store.
scrubmap_Point robot_to_store(const Robot *robot, scrubmap_Point point);

// Returns what the map says about a point in the store.
scrubmap_Ground robot_ground_at(const Robot *robot, double x, double y);

// Returns how far the library's estimate is from the truth.
double robot_error(const Robot *robot);

// Returns how far its heading is from the truth, in radians.
double robot_heading_error(const Robot *robot);

// Returns how far the robot really is from where it began.
double robot_distance_from_start(const Robot *robot);

#endif
