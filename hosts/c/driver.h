// The firmware's driving: it asks the library where to go, and goes there.
#ifndef DRIVER_H
#define DRIVER_H

#include "robot.h"

// Where the first night began, on the map.
static const scrubmap_Point dock = {0, 0};

// Returns true once the map is finished, or false if the robot has taken `max_scans` before then.
bool explore(Robot *robot, long max_scans);

// Drives to within `slack` meters of a position on the map. Returns true once the robot has arrived, or
// false if there's no route, the numbers are refused, or it has taken `max_scans` before then.
bool drive_to(Robot *robot, scrubmap_Point position, double slack, long max_scans);

// Does the same for the dock, with a slack of 0.3 m.
bool drive_home(Robot *robot, long max_scans);

// Turns on the spot after a load or a placing. Returns true once a scan has borne out where the robot
// is, or false if `scan_count` scans haven't.
bool get_bearings(Robot *robot, int scan_count);

// Drives to a point in the store as a person with a joystick would, whatever the robot believes.
void steer_to(Robot *robot, double x, double y);

#endif
