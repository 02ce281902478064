#include "store.h"

#include <assert.h>
#include <math.h>

#include "chance.h"

#define STOCKROOM_WIDTH 4
#define CLOSET_DEPTH 2.2
#define GOODS_LENGTH 0.5
#define DEEPEST_SETBACK 0.15
#define SCANS_TO_FADE 20

static void add_box(Store *store, Box box) {
  assert(store->box_count < MAX_BOXES);
  store->boxes[store->box_count++] = box;
}

void store_add_fixture(Store *store, double left, double bottom, double right, double top) {
  assert(store->fixture_count < MAX_FIXTURES);
  Box outline = {left, bottom, right, top};
  store->fixtures[store->fixture_count++] = (Fixture){outline, .first_box = store->box_count, .box_count = 1};
  add_box(store, outline);
}

Store store_empty(double width, double depth) {
  Store store = {.width = width, .depth = depth};
  store_add_fixture(&store, -0.3, -0.3, width + 0.3, 0);
  store_add_fixture(&store, -0.3, depth, width + 0.3, depth + 0.3);
  store_add_fixture(&store, -0.3, 0, 0, depth);
  store_add_fixture(&store, width, 0, width + 0.3, depth);
  return store;
}

static Store lay_out(double width, double depth, bool has_cross_aisles) {
  Store store = store_empty(width, depth);

  // A thin partition with a doorway, and behind it a pallet and the closet.
  double partition = width - STOCKROOM_WIDTH, closet = depth - CLOSET_DEPTH;
  store_add_fixture(&store, partition, 0, partition + PARTITION_THICKNESS, depth / 2);
  store_add_fixture(&store, partition, depth / 2 + 1.3, partition + PARTITION_THICKNESS, depth);
  store_add_fixture(&store, width - 1.2, 2, width, 3.1);
  store_add_fixture(&store, partition, closet, width - 2.25, closet + PARTITION_THICKNESS);
  store_add_fixture(&store, width - 1.75, closet, width, closet + PARTITION_THICKNESS);

  for (double x = 4; x < partition - 3; x += 3.3) store_add_fixture(&store, x, 0, x + 0.8, 1.9);

  // Long rows are split by cross aisles. Until they're stocked, the shelves' faces are plain, so they
  // don't tell the robot how far along an aisle it is.
  double row_length = partition - 5;
  int sections = has_cross_aisles ? (int)ceil(row_length / 22) : 1;
  double pitch = (row_length + 2) / sections;
  for (double y = 4.2; y + 3 <= depth; y += 2.9) {
    for (int i = 0; i < sections; i++) {
      store_add_fixture(&store, 2.5 + i * pitch, y, 0.5 + (i + 1) * pitch, y + 1.05);
      store.fixtures[store.fixture_count - 1].is_shelf = true;
    }
  }

  store.worker = (Worker){true, .radius = 0.22, .x = 5, .y = 5.7, .from_x = 1, .to_x = partition - 1, .pace = 0.25};
  return store;
}

Store store_new(double width, double depth) { return lay_out(width, depth, true); }

Store store_without_cross_aisles(double width, double depth) { return lay_out(width, depth, false); }

static double setback(Goods goods, int place, uint64_t *random_state) {
  static const double centimeters[] = {0, 1.5, 6, 13.5, 7.5, 4.5, 4.5, 7.5, 13.5, 6, 1.5};
  if (goods == GOODS_RANDOM) return DEEPEST_SETBACK * uniform(random_state);
  return centimeters[place % (sizeof centimeters / sizeof *centimeters)] / 100;
}

void store_stock(Store *store, Goods goods, uint64_t seed) {
  if (goods == GOODS_NONE) return;

  uint64_t random_state = ~seed;  // The robot's noise starts from the seed itself.
  for (int i = 0; i < store->fixture_count; i++) {
    Fixture *shelf = &store->fixtures[i];
    if (!shelf->is_shelf) continue;

    Box outline = shelf->outline;
    shelf->first_box = store->box_count;
    shelf->box_count = (int)ceil((outline.right - outline.left) / GOODS_LENGTH - 1e-9);
    for (int place = 0; place < shelf->box_count; place++) {
      double left = outline.left + place * GOODS_LENGTH;
      double bottom = outline.bottom + setback(goods, place, &random_state);
      double top = outline.top - setback(goods, place, &random_state);
      add_box(store, (Box){left, bottom, fmin(left + GOODS_LENGTH, outline.right), top});
    }
  }
}

bool store_is_in_the_open(const Store *store, double x, double y, double clearance) {
  bool is_inside = x > 0 && x < store->width && y > 0 && y < store->depth;
  bool is_closet = x > store->width - STOCKROOM_WIDTH && y > store->depth - CLOSET_DEPTH;
  return is_inside && !is_closet && store_clearance(store, x, y) > clearance;
}

static double box_clearance(Box box, double x, double y) {
  double dx = fmax(box.left - x, x - box.right), dy = fmax(box.bottom - y, y - box.top);
  return dx > 0 && dy > 0 ? sqrt(dx * dx + dy * dy) : fmax(dx, dy);
}

double store_clearance(const Store *store, double x, double y) {
  double nearest = INFINITY;
  for (int i = 0; i < store->fixture_count; i++) {
    Fixture fixture = store->fixtures[i];
    if (box_clearance(fixture.outline, x, y) >= nearest) continue;
    for (int k = 0; k < fixture.box_count; k++) {
      nearest = fmin(nearest, box_clearance(store->boxes[fixture.first_box + k], x, y));
    }
  }
  return nearest;
}

// Returns how far a beam goes before it enters a box, which is negative if it starts inside.
static double box_range(Box box, double x, double y, double dx, double dy) {
  double enters_x = ((dx > 0 ? box.left : box.right) - x) / dx;
  double leaves_x = ((dx > 0 ? box.right : box.left) - x) / dx;
  double enters_y = ((dy > 0 ? box.bottom : box.top) - y) / dy;
  double leaves_y = ((dy > 0 ? box.top : box.bottom) - y) / dy;
  double enters = enters_x > enters_y ? enters_x : enters_y, leaves = leaves_x < leaves_y ? leaves_x : leaves_y;
  return leaves > 0 && enters <= leaves ? enters : INFINITY;
}

double store_range(const Store *store, double x, double y, double angle) {
  double dx = cos(angle), dy = sin(angle), nearest = INFINITY;
  for (int i = 0; i < store->fixture_count; i++) {
    Fixture fixture = store->fixtures[i];
    if (box_range(fixture.outline, x, y, dx, dy) >= nearest) continue;
    for (int k = 0; k < fixture.box_count; k++) {
      double range = box_range(store->boxes[fixture.first_box + k], x, y, dx, dy);
      if (range > 0 && range < nearest) nearest = range;
    }
  }

  Worker worker = store->worker;
  double along = (worker.x - x) * dx + (worker.y - y) * dy;
  double aside = (worker.x - x) * dy - (worker.y - y) * dx;
  if (worker.is_present && along > 0 && fabs(aside) < worker.radius) {
    nearest = fmin(nearest, along - sqrt(worker.radius * worker.radius - aside * aside));
  }
  return nearest;
}

void store_move_worker(Store *store, double robot_x, double robot_y) {
  Worker *worker = &store->worker;
  double next = worker->x + worker->pace;
  bool nears_robot = (robot_x - worker->x) * worker->pace > 0 && hypot(next - robot_x, worker->y - robot_y) < 0.9;
  if (nears_robot || next < worker->from_x || next > worker->to_x) {
    worker->pace = -worker->pace;
    worker->stop_x = worker->x;
    worker->fade_scans = SCANS_TO_FADE;
  } else {
    worker->x = next;
    if (worker->fade_scans > 0) worker->fade_scans--;
  }
}
