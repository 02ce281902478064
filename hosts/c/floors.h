// The floors that several tests share.
#ifndef FLOORS_H
#define FLOORS_H

#include "store.h"

// Builds a 30 by 14 m store, with three rows of random goods.
Store three_rows(uint64_t stocking);

// Splits an empty floor with a wall from `x` to 15 cm beyond it, with a doorway halfway along.
Store split_floor(double width, double depth, double x, double doorway);

// Builds a 26 by 10 m floor, with a doorway at (6, 5). A second wall, from (9, 0) to (9, 7.6), hides
// that from most of the floor.
Store room_off_a_passage(void);

#endif
