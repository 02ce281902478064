// The firmware's driving: it asks the library where to go, and goes there.
#ifndef DRIVER_H
#define DRIVER_H

#include "robot.h"

// Returns true once the map is finished, or false if the robot has taken `max_scans` before then.
bool explore(Robot *robot, long max_scans);

#endif
