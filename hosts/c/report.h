// Compares the robot's map with the store as it really is.
#ifndef REPORT_H
#define REPORT_H

#include "robot.h"

typedef struct {
  // Points on the fixtures' faces, 25 cm apart, by what the map has on the line straight out from each.
  int single_walls, doubled_walls, missing_walls;
  // Points of floor that the robot could stand on, outside the closet, by what the map calls them.
  int open_floor, blocked_floor, unknown_floor;
} Comparison;

// Returns what the map says about a point in the store.
scrubmap_Ground ground_in_store(const Robot *robot, double x, double y);

Comparison compare_with_truth(const Robot *robot);

// Prints the map over the truth, and then the comparison.
void print_report(const Robot *robot);

#endif
