#include "walls.h"

#include <assert.h>
#include <math.h>
#include <string.h>

// Lengths are in meters.
#define MARK_SPACING 0.25

// Near a corner, a probe could run along the other face. So marks keep this far from the ends of a
// long face, and a short one is only marked if its middle is clear of the fixture's corners.
#define END_MARGIN 0.4
#define CORNER_MARGIN 0.35

// How far from a face to look for its wall on the map.
#define PROBE_REACH 0.7
#define PROBE_STEP 0.02

// Blocked cells are two lines if there's this much between them, which is more than a probe can
// cut off the corner of a cell.
#define LEAST_GAP 0.15

// They're also two lines, side by side, if they're thicker than this. One wall's noise can fill two
// cells, which are 28 cm across at 45 degrees.
#define THICKEST_WALL 0.35

// The truth is slid along each axis, afresh for each square of the store. Those are in pixels.
enum { PIXELS_PER_METER = 20, WIDEST_SLIDE = 24, SQUARE_SIDE = 40 };
#define PIXEL (1.0 / PIXELS_PER_METER)

typedef struct {
  Mark *items;
  int count;
} Marks;

static void add_mark(const Store *store, Mark mark, Marks *marks) {
  double front_x = mark.x + PROBE_REACH * mark.normal_x, front_y = mark.y + PROBE_REACH * mark.normal_y;
  if (!store_is_in_the_open(store, front_x, front_y, 0.49)) return;

  // A probe can't judge a partition where another wall joins it from behind.
  bool is_partition = mark.thickness < 2 * PARTITION_THICKNESS;
  if (is_partition && store_clearance(store, mark.x - 0.5 * mark.normal_x, mark.y - 0.5 * mark.normal_y) < 0.3) return;

  assert(marks->count < MAX_MARKS);
  marks->items[marks->count++] = mark;
}

// Returns where the first mark on a face is. They're centered, and a short face has just one.
static double first_mark(double from, double to) {
  double half = (to - from) / 2;
  return from + (half > END_MARGIN ? END_MARGIN + fmod(half - END_MARGIN, MARK_SPACING) : half);
}

static void mark_fixture(const Store *store, Fixture fixture, Marks *marks) {
  Box outline = fixture.outline;
  for (int i = 0; i < fixture.box_count; i++) {
    Box box = store->boxes[fixture.first_box + i];
    double first = first_mark(box.left, box.right), last = box.left + box.right - first;
    for (double x = first; x < last + 1e-6; x += MARK_SPACING) {
      if (x < outline.left + CORNER_MARGIN || x > outline.right - CORNER_MARGIN) continue;
      add_mark(store, (Mark){x, box.bottom, 0, -1, .thickness = box.top - box.bottom}, marks);
      add_mark(store, (Mark){x, box.top, 0, 1, .thickness = box.top - box.bottom}, marks);
    }
  }

  double first = first_mark(outline.bottom, outline.top), last = outline.bottom + outline.top - first;
  if (first < outline.bottom + CORNER_MARGIN) return;
  for (double y = first; y < last + 1e-6; y += MARK_SPACING) {
    add_mark(store, (Mark){outline.left, y, -1, 0, .thickness = outline.right - outline.left}, marks);
    add_mark(store, (Mark){outline.right, y, 1, 0, .thickness = outline.right - outline.left}, marks);
  }
}

// The true floor, in pixels, with a border that's wide enough for any square and slide.
enum { BORDER = 2 * SQUARE_SIDE + WIDEST_SLIDE + 2 };
static bool is_floor[MAX_DEPTH * PIXELS_PER_METER + 2 * BORDER][MAX_WIDTH * PIXELS_PER_METER + 2 * BORDER];

static void paint_floor(const Store *store) {
  memset(is_floor, 0, sizeof is_floor);
  for (int y = 0; y < store->depth / PIXEL; y++) {
    for (int x = 0; x < store->width / PIXEL; x++) {
      is_floor[BORDER + y][BORDER + x] = store_is_in_the_open(store, x * PIXEL, y * PIXEL, 1e-6);
    }
  }
}

static bool is_near_face(int x, int y) {
  x += BORDER, y += BORDER;
  return is_floor[y][x - 2] != is_floor[y][x + 2] || is_floor[y - 2][x] != is_floor[y + 2][x];
}

// Returns the slide that puts a face under the most blocked cells, in a square and the eight around
// it. Of those that do about as well, it takes the shortest.
static scrubmap_Point best_slide(const Robot *robot, int left, int bottom) {
  struct { int x, y; } blocked[9 * SQUARE_SIDE * SQUARE_SIDE / 4];
  int count = 0;
  for (int y = bottom - SQUARE_SIDE; y < bottom + 2 * SQUARE_SIDE; y += 2) {
    for (int x = left - SQUARE_SIDE; x < left + 2 * SQUARE_SIDE; x += 2) {
      if (robot_ground_at(robot, x * PIXEL, y * PIXEL) != scrubmap_Ground_blocked) continue;
      blocked[count].x = x;
      blocked[count++].y = y;
    }
  }

  scrubmap_Point best = {0, 0};
  double best_score = -INFINITY;
  for (int y = -WIDEST_SLIDE; y <= WIDEST_SLIDE; y++) {
    for (int x = -WIDEST_SLIDE; x <= WIDEST_SLIDE; x++) {
      int fitting = 0;
      for (int i = 0; i < count; i++) fitting += is_near_face(blocked[i].x - x, blocked[i].y - y);
      double score = fitting - 0.1 * hypot(x, y);
      if (score > best_score) best = (scrubmap_Point){x * PIXEL, y * PIXEL}, best_score = score;
    }
  }
  return best;
}

// Follows the line through the mark, from the floor into its fixture.
static void probe(const Robot *robot, Mark *mark, scrubmap_Point slide) {
  // A shelf's far face is another wall, so the probe stops halfway there.
  double depth = mark->thickness > PROBE_REACH ? fmin(mark->thickness / 2, PROBE_REACH) : PROBE_REACH;
  double first = NAN, last = NAN, widest_gap = 0;
  for (double out = PROBE_REACH; out > -depth; out -= PROBE_STEP) {
    double x = mark->x + slide.x + out * mark->normal_x, y = mark->y + slide.y + out * mark->normal_y;
    if (robot_ground_at(robot, x, y) != scrubmap_Ground_blocked) continue;
    if (isnan(first)) first = out;
    else widest_gap = fmax(widest_gap, last - out - PROBE_STEP);
    last = out;
  }

  // A partition's two faces run together on the map.
  double allowance = mark->thickness < 2 * PARTITION_THICKNESS ? PARTITION_THICKNESS : 0;
  if (isnan(first)) {
    mark->verdict = NOT_DRAWN;
  } else if (widest_gap > LEAST_GAP + allowance || first - last > THICKEST_WALL + allowance) {
    mark->verdict = DRAWN_TWICE;
  } else {
    mark->verdict = DRAWN_ONCE;
    mark->displacement = fabs(slide.x * mark->normal_x + slide.y * mark->normal_y + (first + last + allowance) / 2);
  }
}

int judge_walls(const Robot *robot, Mark marks[MAX_MARKS]) {
  const Store *store = robot->store;
  Marks all = {marks, 0};
  for (int i = 0; i < store->fixture_count; i++) mark_fixture(store, store->fixtures[i], &all);

  paint_floor(store);
  for (int bottom = 0; bottom <= store->depth / PIXEL; bottom += SQUARE_SIDE) {
    for (int left = 0; left <= store->width / PIXEL; left += SQUARE_SIDE) {
      scrubmap_Point slide = best_slide(robot, left, bottom);
      for (int i = 0; i < all.count; i++) {
        double x = marks[i].x / PIXEL, y = marks[i].y / PIXEL;
        if (x >= left && x < left + SQUARE_SIDE && y >= bottom && y < bottom + SQUARE_SIDE) probe(robot, &marks[i], slide);
      }
    }
  }
  return all.count;
}
