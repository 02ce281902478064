#include "report.h"

#include <math.h>
#include <stdio.h>

// How far from a true face to look for its wall on the map, in meters.
#define PROBE_REACH 0.7

// Blocked cells that are further apart than this are two walls. One wall's noise can fill two cells,
// which are 28 cm across at 45 degrees.
#define THICKEST_WALL 0.35

scrubmap_Ground ground_in_store(const Robot *robot, double x, double y) {
  scrubmap_Point point = robot_to_map(robot, x, y);
  scrubmap_Cell cell = scrubmap_cell_at(&point).value;
  return scrubmap_Mapper_ground(&robot->mapper, &cell);
}

// Faces outside the store, in the closet or in a corner aren't counted.
static bool is_in_the_open(const Store *store, double x, double y, double clearance) {
  bool is_inside = x > 0 && x < store->width && y > 0 && y < store->depth;
  return is_inside && !store_is_closet(store, x, y) && store_clearance(store, x, y) > clearance;
}

// Follows the line through (x, y) along the face's normal, from the floor into a fixture that's
// `thickness` deep.
static void probe_wall(const Robot *robot, double x, double y, double nx, double ny, double thickness,
                       Comparison *counts) {
  if (!is_in_the_open(robot->store, x + PROBE_REACH * nx, y + PROBE_REACH * ny, PROBE_REACH - 0.01)) return;

  // A probe can't judge a partition where another wall joins it from behind.
  bool is_partition = thickness < 2 * PARTITION_THICKNESS;
  if (is_partition && store_clearance(robot->store, x - 0.5 * nx, y - 0.5 * ny) < 0.3) return;

  // A shelf's far face is another wall, so the probe stops halfway there.
  double depth = thickness > PROBE_REACH ? thickness / 2 : PROBE_REACH, first = NAN, last = NAN;
  for (double out = PROBE_REACH; out > -depth; out -= 0.02) {
    if (ground_in_store(robot, x + out * nx, y + out * ny) != scrubmap_Ground_blocked) continue;
    if (isnan(first)) first = out;
    last = out;
  }

  // A partition's two faces run together on the map.
  if (isnan(first)) counts->missing_walls++;
  else if (first - last > THICKEST_WALL + (is_partition ? PARTITION_THICKNESS : 0)) counts->doubled_walls++;
  else counts->single_walls++;
}

Comparison compare_with_truth(const Robot *robot) {
  const Store *store = robot->store;
  Comparison counts = {0};

  // Near a box's corner, a probe would run along its other face.
  for (int i = 0; i < store->fixture_count; i++) {
    Box box = store->fixtures[i].outline;
    for (double x = box.left + 0.5; x <= box.right - 0.5; x += 0.25) {
      probe_wall(robot, x, box.bottom, 0, -1, box.top - box.bottom, &counts);
      probe_wall(robot, x, box.top, 0, 1, box.top - box.bottom, &counts);
    }
    for (double y = box.bottom + 0.5; y <= box.top - 0.5; y += 0.25) {
      probe_wall(robot, box.left, y, -1, 0, box.right - box.left, &counts);
      probe_wall(robot, box.right, y, 1, 0, box.right - box.left, &counts);
    }
  }

  for (double y = 0; y < store->depth; y += 0.2) {
    for (double x = 0; x < store->width; x += 0.2) {
      if (!is_in_the_open(store, x, y, 0.45)) continue;
      scrubmap_Ground ground = ground_in_store(robot, x, y);
      counts.open_floor += ground == scrubmap_Ground_open;
      counts.blocked_floor += ground == scrubmap_Ground_blocked;
      counts.unknown_floor += ground == scrubmap_Ground_unknown;
    }
  }
  return counts;
}

// Returns the character for a patch of the store that's `width` across and twice as deep.
static char symbol_at(const Robot *robot, double left, double bottom, double width) {
  if (robot->truth.x >= left && robot->truth.x < left + width && robot->truth.y >= bottom &&
      robot->truth.y < bottom + 2 * width) return 'R';

  bool has_wall = false, has_floor = false, has_false_wall = false, has_false_floor = false;
  for (double y = bottom + 0.025; y < bottom + 2 * width; y += 0.05) {
    for (double x = left + 0.025; x < left + width; x += 0.05) {
      scrubmap_Ground ground = ground_in_store(robot, x, y);
      double clearance = store_clearance(robot->store, x, y);
      has_wall |= ground == scrubmap_Ground_blocked;
      has_floor |= ground == scrubmap_Ground_open;
      has_false_wall |= ground == scrubmap_Ground_blocked && clearance > 0.3;
      has_false_floor |= ground == scrubmap_Ground_open && clearance < -0.3;
    }
  }

  if (has_false_wall) return '!';
  if (has_false_floor) return 'o';
  if (has_wall) return '#';
  if (has_floor) return ' ';
  return store_clearance(robot->store, left + width / 2, bottom + width) > 0 ? '?' : '.';
}

void print_report(const Robot *robot) {
  const Store *store = robot->store;
  double width = fmax(0.3, store->width / 110);
  for (double y = store->depth - width; y > -2 * width; y -= 2 * width) {
    for (double x = -width / 2; x < store->width + width / 2; x += width) putchar(symbol_at(robot, x, y, width));
    putchar('\n');
  }
  puts("# wall   . unseen inside of a fixture   ? unseen floor   R robot");
  puts("! wall where the floor is open   o floor inside a fixture\n");

  Comparison counts = compare_with_truth(robot);
  double floor_count = counts.open_floor + counts.blocked_floor + counts.unknown_floor;
  printf("Drove %.0f m, with %ld scans, and stayed %.2f m clear of everything.\n", robot->distance_driven,
         robot->scan_count, robot->least_clearance);
  printf("Position error: %.2f m now, %.2f m at worst, and %.1f m by the wheels alone.\n", robot_error(robot),
         robot->worst_error, hypot(robot->wheels_only.x - robot->truth.x, robot->wheels_only.y - robot->truth.y));
  printf("Floor: %.2f%% open, %.2f%% wrongly blocked, %.2f%% unseen.\n", 100 * counts.open_floor / floor_count,
         100 * counts.blocked_floor / floor_count, 100 * counts.unknown_floor / floor_count);
  printf("Points on walls: %d drawn once, %d drawn twice, %d not drawn.\n", counts.single_walls,
         counts.doubled_walls, counts.missing_walls);
}
