// A simulated supermarket: the truth that the robot has to find out. Lengths are in meters.
#ifndef STORE_H
#define STORE_H

#include <stdbool.h>
#include <stdint.h>

enum { MAX_WIDTH = 100, MAX_DEPTH = 60, MAX_FIXTURES = 256, MAX_BOXES = 4096 };

#define PARTITION_THICKNESS 0.12

typedef struct {
  double left, bottom, right, top;
} Box;

// A wall, a checkout or a shelf. It's one of the store's boxes, or if it's stocked, a row of them.
typedef struct {
  Box outline;
  bool is_shelf;
  int first_box, box_count;
} Fixture;

// How far goods are set back from a shelf's long faces, in each half meter of it.
typedef enum {
  GOODS_NONE,       // The faces are flat.
  GOODS_REPEATING,  // Both faces of every shelf follow one pattern, which repeats after 5.5 m.
  GOODS_RANDOM,     // Each has its own amount, from 0 to 15 cm.
} Goods;

// Someone who walks up and down the first aisle.
typedef struct {
  bool is_present;
  double radius;
  double x, y, from_x, to_x, pace;
  double stop_x;   // Where they last stood still.
  int fade_scans;  // For how many more scans the map may still show them there.
} Worker;

typedef struct {
  double width, depth;
  Fixture fixtures[MAX_FIXTURES];
  Box boxes[MAX_BOXES];
  int fixture_count, box_count;
  Worker worker;
} Store;

// Builds four walls, with nothing and nobody inside.
Store store_empty(double width, double depth);

// Builds a store with checkouts, rows of shelves and a stockroom. In the stockroom is a closet,
// whose doorway is too narrow for the robot. It can be from 16 by 12 to 100 by 60.
Store store_new(double width, double depth);

// Builds the same store with each row in one piece, which is 9 m shorter than the store is wide.
Store store_without_cross_aisles(double width, double depth);

// Puts goods on the flat shelves of a new store. Only random goods depend on the seed.
void store_stock(Store *store, Goods goods, uint64_t seed);

void store_add_fixture(Store *store, double left, double bottom, double right, double top);

// Returns true if a point is in the store, outside the closet, and over `clearance` from any fixture.
bool store_is_in_the_open(const Store *store, double x, double y, double clearance);

// Returns the distance to the nearest fixture's surface, which is negative inside one.
double store_clearance(const Store *store, double x, double y);

// Returns how far a beam goes before it meets a fixture or the worker.
double store_range(const Store *store, double x, double y, double angle);

// Moves the worker one pace. They turn back at the end of the aisle, and before they meet the robot.
void store_move_worker(Store *store, double robot_x, double robot_y);

#endif
