// Leaves the robot in a store overnight, and prints its map against the truth.
#include <stdio.h>
#include <stdlib.h>
#include <string.h>

#include "driver.h"
#include "report.h"

// Eight hours, at three scans a second.
enum { SCANS_PER_NIGHT = 8 * 3600 * 3 };

static int usage(void) {
  fputs("usage: scrubber [OPTIONS] [SEED [WIDTH DEPTH]], for a store from 16 by 12 to 100 by 60 meters\n"
        "  --stocked          put goods on the shelves, in a pattern that repeats\n"
        "  --random-goods     put goods on the shelves, each set back by its own amount\n"
        "  --no-cross-aisles  leave each row of shelves in one piece\n",
        stderr);
  return 2;
}

int main(int argc, char **argv) {
  Goods goods = GOODS_NONE;
  bool has_cross_aisles = true;
  for (; argc > 1 && strncmp(argv[1], "--", 2) == 0; argc--, argv++) {
    if (strcmp(argv[1], "--stocked") == 0) goods = GOODS_REPEATING;
    else if (strcmp(argv[1], "--random-goods") == 0) goods = GOODS_RANDOM;
    else if (strcmp(argv[1], "--no-cross-aisles") == 0) has_cross_aisles = false;
    else return usage();
  }

  uint64_t seed = argc > 1 ? strtoull(argv[1], NULL, 10) : 1;
  double width = argc == 4 ? atof(argv[2]) : 30, depth = argc == 4 ? atof(argv[3]) : 20;
  if (argc == 3 || argc > 4 || !(width >= 16 && width <= MAX_WIDTH && depth >= 12 && depth <= MAX_DEPTH)) {
    return usage();
  }

  Store store = has_cross_aisles ? store_new(width, depth) : store_without_cross_aisles(width, depth);
  store_stock(&store, goods, seed);
  Sensor sensor = {.max_range = 8, .field_of_view = 360};
  Robot robot = robot_new(&store, sensor, seed);
  bool is_finished = explore(&robot, SCANS_PER_NIGHT);
  print_report(&robot);
  if (is_finished) print_cut_off(&robot);
  puts(is_finished ? "The map is finished." : "The night ended before the map was finished.");
  robot_free(&robot);
  return is_finished ? 0 : 1;
}
