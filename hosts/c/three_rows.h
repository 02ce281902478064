// The store that the tests of kept maps and of routes share, and their nights in it.
#ifndef THREE_ROWS_H
#define THREE_ROWS_H

#include "robot.h"

enum { HEADINGS = 16 };

// Builds a 30 by 14 m store, with three rows of random goods.
Store three_rows(uint64_t stocking);

// Each run starts a little further round than the last.
scrubmap_Pose facing_for_run(double x, double y, int run);

// Starts a robot at (1.2, 1.4), with an 8 m sensor. On run 0 it faces along x.
Robot robot_at_dock(Store *store, int run);

// Saves the map and loads it, with the robot where its first night began.
void begin_next_night(Robot *robot);

// Tells the library that the robot is at a pose in the store.
void place(Robot *robot, scrubmap_Pose pose);

// The map has to be open wherever the robot could stand.
void expect_all_floor_open(const Robot *robot);

#endif
