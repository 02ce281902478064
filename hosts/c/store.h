// A simulated supermarket: the truth that the robot has to find out. Lengths are in meters.
#ifndef STORE_H
#define STORE_H

#include <stdbool.h>

enum { MAX_BOXES = 512 };

#define WORKER_RADIUS 0.22
#define PARTITION_THICKNESS 0.12

typedef struct {
  double left, bottom, right, top;
} Box;

// Someone who walks up and down the first aisle.
typedef struct {
  bool is_present;
  double x, y, from_x, to_x, pace;
} Worker;

typedef struct {
  double width, depth;
  Box boxes[MAX_BOXES];
  int box_count;
  Worker worker;
} Store;

// Builds a store with checkouts, rows of shelves and a stockroom. In the stockroom is a closet,
// whose doorway is too narrow for the robot. It can be from 16 by 12 to 100 by 60.
Store store_new(double width, double depth);

bool store_is_closet(const Store *store, double x, double y);

// Returns the distance to the nearest fixture's surface, which is negative inside one.
double store_clearance(const Store *store, double x, double y);

// Returns how far a beam goes before it meets a fixture or the worker.
double store_range(const Store *store, double x, double y, double angle);

// Moves the worker one pace. They turn back at the end of the aisle, and before they meet the robot.
void store_move_worker(Store *store, double robot_x, double robot_y);

#endif
