// Compares the robot's map with the store as it really is.
#ifndef REPORT_H
#define REPORT_H

#include "robot.h"

typedef struct {
  // Points on the fixtures' faces, by how many lines of blocked cells the map has for each.
  int single_walls, doubled_walls, missing_walls;
  // How many of the single ones are out of place, and how far the worst of them is, in meters.
  int displaced_walls;
  double widest_displacement;
  // Points of floor that the robot could stand on, outside the closet, by what the map calls them.
  // They leave out where the worker has only just stood, which hasn't had time to fade.
  int open_floor, blocked_floor, unknown_floor;
} Comparison;

Comparison compare_with_truth(const Robot *robot);

// Prints the map over the truth, and then the comparison.
void print_report(const Robot *robot);

// Prints the floor that a finished map leaves out, by its place in the store.
void print_cut_off(const Robot *robot, scrubmap_CutOffPatchList patches);

// Returns a number that changes if any cell of the map does.
uint64_t digest_of_map(const Robot *robot);

#endif
