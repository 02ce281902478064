#include "floors.h"

Store three_rows(uint64_t stocking) {
  Store store = store_empty(30, 14);
  for (int row = 0; row < 3; row++) {
    store_add_fixture(&store, 2.4, 2.8 + 3.6 * row, 27.6, 3.9 + 3.6 * row);
    store.fixtures[store.fixture_count - 1].is_shelf = true;
  }
  store_stock(&store, GOODS_RANDOM, stocking);
  return store;
}

Store split_floor(double width, double depth, double x, double doorway) {
  Store store = store_empty(width, depth);
  store_add_fixture(&store, x, 0, x + 0.15, (depth - doorway) / 2);
  store_add_fixture(&store, x, (depth + doorway) / 2, x + 0.15, depth);
  return store;
}

Store room_off_a_passage(void) {
  Store store = split_floor(26, 10, 6, 1.2);
  store_add_fixture(&store, 9, 0, 9.2, 7.6);
  return store;
}
