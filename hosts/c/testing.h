// What the test programs share.
#ifndef TESTING_H
#define TESTING_H

#include <stdio.h>
#include <stdlib.h>

#include "robot.h"

// Ends a test program at the first thing that isn't so.
#define EXPECT(condition) \
  do { \
    if (!(condition)) { \
      printf("%s:%d: %s: failed: %s\n", __FILE__, __LINE__, __func__, #condition); \
      exit(1); \
    } \
  } while (0)

typedef struct {
  const char *name;
  void (*function)(int run);
} Test;

// With the arguments NAME RUN, it runs that test, and with none it lists them. Returns the exit code.
int run_or_list(const Test *tests, size_t count, int argc, char **argv);

enum { HEADINGS = 16, SCANS_TO_FIND = 20 };

// Each run starts a little further round than the last.
scrubmap_Pose facing_for_run(double x, double y, int run);

// Starts a robot at (1.2, 1.4), with the usual sensor. On run 0 it faces along x.
Robot robot_at_dock(Store *store, int run);

// Saves the map and loads it, with the robot where its first night began.
void begin_next_night(Robot *robot);

// Tells the library that the robot is at a pose in the store.
void place(Robot *robot, scrubmap_Pose pose);

int kind_of_plan(const scrubmap_Mapper *mapper);

// Returns true if the map is open wherever the robot could stand, between two values of x.
bool is_mapped(const Robot *robot, double left, double right);

// Drives home, and returns true if the robot is told that it has arrived and is really within half a
// meter. It mustn't have touched anything.
bool gets_home(Robot *robot, long max_scans);

#endif
