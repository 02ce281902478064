#include "store.h"

#include <assert.h>
#include <math.h>

#define STOCKROOM_WIDTH 4
#define CLOSET_DEPTH 2.2

static void add_box(Store *store, double left, double bottom, double right, double top) {
  assert(store->box_count < MAX_BOXES);
  store->boxes[store->box_count++] = (Box){left, bottom, right, top};
}

Store store_new(double width, double depth) {
  Store store = {.width = width, .depth = depth};
  add_box(&store, -0.3, -0.3, width + 0.3, 0);
  add_box(&store, -0.3, depth, width + 0.3, depth + 0.3);
  add_box(&store, -0.3, 0, 0, depth);
  add_box(&store, width, 0, width + 0.3, depth);

  // A thin partition with a doorway, and behind it a pallet and the closet.
  double partition = width - STOCKROOM_WIDTH, closet = depth - CLOSET_DEPTH;
  add_box(&store, partition, 0, partition + PARTITION_THICKNESS, depth / 2);
  add_box(&store, partition, depth / 2 + 1.3, partition + PARTITION_THICKNESS, depth);
  add_box(&store, width - 1.2, 2, width, 3.1);
  add_box(&store, partition, closet, width - 2.25, closet + PARTITION_THICKNESS);
  add_box(&store, width - 1.75, closet, width, closet + PARTITION_THICKNESS);

  for (double x = 4; x < partition - 3; x += 3.3) add_box(&store, x, 0, x + 0.8, 1.9);

  // Long rows are split by cross aisles. The shelves' faces are plain, so they don't tell the robot
  // how far along an aisle it is.
  double row_length = partition - 5;
  int sections = (int)ceil(row_length / 22);
  double pitch = (row_length + 2) / sections;
  for (double y = 4.2; y + 3 <= depth; y += 2.9) {
    for (int i = 0; i < sections; i++) add_box(&store, 2.5 + i * pitch, y, 0.5 + (i + 1) * pitch, y + 1.05);
  }

  store.worker = (Worker){true, .x = 5, .y = 5.7, .from_x = 1, .to_x = partition - 1, .pace = 0.25};
  return store;
}

bool store_is_closet(const Store *store, double x, double y) {
  return x > store->width - STOCKROOM_WIDTH && y > store->depth - CLOSET_DEPTH;
}

double store_clearance(const Store *store, double x, double y) {
  double nearest = INFINITY;
  for (int i = 0; i < store->box_count; i++) {
    Box box = store->boxes[i];
    double dx = fmax(box.left - x, x - box.right), dy = fmax(box.bottom - y, y - box.top);
    nearest = fmin(nearest, dx > 0 && dy > 0 ? sqrt(dx * dx + dy * dy) : fmax(dx, dy));
  }
  return nearest;
}

double store_range(const Store *store, double x, double y, double angle) {
  double dx = cos(angle), dy = sin(angle), nearest = INFINITY;
  for (int i = 0; i < store->box_count; i++) {
    Box box = store->boxes[i];
    double enters_x = ((dx > 0 ? box.left : box.right) - x) / dx;
    double leaves_x = ((dx > 0 ? box.right : box.left) - x) / dx;
    double enters_y = ((dy > 0 ? box.bottom : box.top) - y) / dy;
    double leaves_y = ((dy > 0 ? box.top : box.bottom) - y) / dy;
    double enters = enters_x > enters_y ? enters_x : enters_y;
    if (enters > 0 && enters < nearest && enters <= leaves_x && enters <= leaves_y) nearest = enters;
  }

  Worker worker = store->worker;
  double along = (worker.x - x) * dx + (worker.y - y) * dy;
  double aside = (worker.x - x) * dy - (worker.y - y) * dx;
  if (worker.is_present && along > 0 && fabs(aside) < WORKER_RADIUS) {
    nearest = fmin(nearest, along - sqrt(WORKER_RADIUS * WORKER_RADIUS - aside * aside));
  }
  return nearest;
}

void store_move_worker(Store *store, double robot_x, double robot_y) {
  Worker *worker = &store->worker;
  double next = worker->x + worker->pace;
  bool nears_robot = (robot_x - worker->x) * worker->pace > 0 && hypot(next - robot_x, worker->y - robot_y) < 0.9;
  if (nears_robot || next < worker->from_x || next > worker->to_x) worker->pace = -worker->pace;
  else worker->x = next;
}
