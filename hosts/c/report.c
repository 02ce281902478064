#include "report.h"

#include <math.h>
#include <stdio.h>

#include "walls.h"

// A wall or a floor that's further than this from the truth is out of place, in meters.
#define TOLERANCE 0.3

static Mark marks[MAX_MARKS];

// The robot can hem the worker in, so that they stand for long enough to be drawn.
static bool worker_has_just_stood_at(const Store *store, double x, double y) {
  Worker worker = store->worker;
  return worker.fade_scans > 0 && hypot(x - worker.stop_x, y - worker.y) < worker.radius + scrubmap_cell_size;
}

static Comparison compare(const Robot *robot, int mark_count) {
  const Store *store = robot->store;
  Comparison counts = {0};
  for (int i = 0; i < mark_count; i++) {
    counts.single_walls += marks[i].verdict == DRAWN_ONCE;
    counts.doubled_walls += marks[i].verdict == DRAWN_TWICE;
    counts.missing_walls += marks[i].verdict == NOT_DRAWN;
    counts.displaced_walls += marks[i].displacement > TOLERANCE;
    counts.widest_displacement = fmax(counts.widest_displacement, marks[i].displacement);
  }

  for (double y = 0; y < store->depth; y += 0.2) {
    for (double x = 0; x < store->width; x += 0.2) {
      if (!store_is_in_the_open(store, x, y, 0.45) || worker_has_just_stood_at(store, x, y)) continue;
      scrubmap_Ground ground = robot_ground_at(robot, x, y);
      counts.open_floor += ground == scrubmap_Ground_open;
      counts.blocked_floor += ground == scrubmap_Ground_blocked;
      counts.unknown_floor += ground == scrubmap_Ground_unknown;
    }
  }
  return counts;
}

Comparison compare_with_truth(const Robot *robot) { return compare(robot, judge_walls(robot, marks)); }

static bool is_in_patch(double x, double y, double left, double bottom, double width) {
  return x >= left && x < left + width && y >= bottom && y < bottom + 2 * width;
}

// Returns the character for a patch of the store that's `width` across and twice as deep.
static char symbol_at(const Robot *robot, int mark_count, double left, double bottom, double width) {
  for (int i = 0; i < mark_count; i++) {
    if (marks[i].verdict == DRAWN_TWICE && is_in_patch(marks[i].x, marks[i].y, left, bottom, width)) return '2';
  }
  if (is_in_patch(robot->truth.x, robot->truth.y, left, bottom, width)) return 'R';

  bool has_wall = false, has_floor = false, has_false_wall = false, has_false_floor = false;
  for (double y = bottom + 0.025; y < bottom + 2 * width; y += 0.05) {
    for (double x = left + 0.025; x < left + width; x += 0.05) {
      scrubmap_Ground ground = robot_ground_at(robot, x, y);
      double clearance = store_clearance(robot->store, x, y);
      has_wall |= ground == scrubmap_Ground_blocked;
      has_floor |= ground == scrubmap_Ground_open;
      has_false_wall |= ground == scrubmap_Ground_blocked && clearance > TOLERANCE;
      has_false_floor |= ground == scrubmap_Ground_open && clearance < -TOLERANCE;
    }
  }

  if (has_false_wall) return '!';
  if (has_false_floor) return 'o';
  if (has_wall) return '#';
  if (has_floor) return ' ';
  return store_clearance(robot->store, left + width / 2, bottom + width) > 0 ? '?' : '.';
}

void print_report(const Robot *robot) {
  const Store *store = robot->store;
  int mark_count = judge_walls(robot, marks);
  double width = fmax(0.3, store->width / 110);
  for (double y = store->depth - width; y > -2 * width; y -= 2 * width) {
    for (double x = -width / 2; x < store->width + width / 2; x += width) {
      putchar(symbol_at(robot, mark_count, x, y, width));
    }
    putchar('\n');
  }
  puts("# wall   . unseen inside of a fixture   ? unseen floor   R robot");
  puts("2 face that's drawn twice   ! wall where the floor is open   o floor inside a fixture\n");

  Comparison counts = compare(robot, mark_count);
  double floor_count = counts.open_floor + counts.blocked_floor + counts.unknown_floor;
  printf("Drove %.0f m, with %ld scans, and stayed %.2f m clear of everything.\n", robot->distance_driven,
         robot->scan_count, robot->least_clearance);
  printf("Position error: %.2f m now, %.2f m at worst, and %.1f m by the wheels alone.\n", robot_error(robot),
         robot->worst_error, hypot(robot->wheels_only.x - robot->truth.x, robot->wheels_only.y - robot->truth.y));
  printf("Lost for %ld scans.\n", robot->lost_count);
  printf("Floor: %.2f%% open, %.2f%% wrongly blocked, %.2f%% unseen.\n", 100 * counts.open_floor / floor_count,
         100 * counts.blocked_floor / floor_count, 100 * counts.unknown_floor / floor_count);
  printf("Points on walls: %d drawn once, %d drawn twice, %d not drawn.\n", counts.single_walls,
         counts.doubled_walls, counts.missing_walls);
  printf("Of those drawn once, %d are over %.1f m out of place, and the worst is %.2f m out.\n", counts.displaced_walls,
         TOLERANCE, counts.widest_displacement);
}

void print_cut_off(const Robot *robot, scrubmap_CutOffPatchList patches) {
  if (patches.size == 0) puts("Nothing is cut off.");
  for (size_t i = 0; i < patches.size; i++) {
    scrubmap_Point at = robot_to_store(robot, scrubmap_center_of(&patches.data[i].cell));
    printf("Cut off: %.2f square meters, at (%.1f, %.1f).\n", patches.data[i].area, at.x, at.y);
  }
}

uint64_t digest_of_map(const Robot *robot) {
  scrubmap_Area area = scrubmap_Mapper_area(&robot->mapper);
  uint64_t digest = 0;
  for (scrubmap_Cell cell = {.y = area.bottom}; cell.y < area.bottom + (int64_t)area.height; cell.y++) {
    for (cell.x = area.left; cell.x < area.left + (int64_t)area.width; cell.x++) {
      digest = 31 * digest + (uint64_t)(1e6 * scrubmap_Mapper_blocked_chance(&robot->mapper, &cell));
    }
  }
  return digest;
}
