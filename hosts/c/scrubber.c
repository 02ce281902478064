// Leaves the robot in a store overnight, and prints its map against the truth.
#include <errno.h>
#include <math.h>
#include <stdio.h>
#include <stdlib.h>
#include <string.h>

#include "driver.h"
#include "report.h"

// Eight hours, at three scans a second.
enum { SCANS_PER_NIGHT = 8 * 3600 * 3 };

// If this many scans don't bear a loaded map out, it's of some other place.
enum { SCANS_TO_GET_BEARINGS = 100 };

static int usage(void) {
  fputs("usage: scrubber [OPTIONS] [SEED [WIDTH DEPTH]], for a store from 16 by 12 to 100 by 60 meters\n"
        "  --stocked          put goods on the shelves, in a pattern that repeats\n"
        "  --random-goods     put goods on the shelves, each set back by its own amount\n"
        "  --no-cross-aisles  leave each row of shelves in one piece\n"
        "  --load FILE        start from a map that was saved with the same seed and size\n"
        "  --go-home          drive back to the start once the map is finished\n"
        "  --save FILE        save the map at the night's end\n",
        stderr);
  return 2;
}

static _Noreturn void give_up(const char *action, const char *path, const char *why) {
  fprintf(stderr, "scrubber: can't %s %s: %s\n", action, path, why);
  exit(2);
}

static void load_map(Robot *robot, const char *path) {
  FILE *file = fopen(path, "rb");
  if (!file) give_up("read", path, strerror(errno));
  uint8_t *data = NULL;
  size_t size = 0, capacity = 0;
  while (size == capacity) {
    capacity = 2 * capacity + 4096;
    data = realloc(data, capacity);
    if (!data) give_up("read", path, strerror(errno));
    size += fread(data + size, 1, capacity - size, file);
  }
  if (ferror(file)) give_up("read", path, strerror(errno));
  fclose(file);

  scrubmap_BadLoad reason;
  if (!robot_load(robot, (scrubmap_Bytes){data, size}, &reason)) {
    bool is_later = reason.kind == scrubmap_BadLoad_later_format;
    give_up("load", path, is_later ? "it's in a later format" : "it's damaged, or isn't a saved map");
  }
  free(data);
}

static void save_map(const Robot *robot, const char *path) {
  scrubmap_U8List stored = scrubmap_Mapper_save(&robot->mapper);
  FILE *file = fopen(path, "wb");
  if (!file || fwrite(stored.data, 1, stored.size, file) != stored.size || fclose(file) != 0) {
    give_up("write", path, strerror(errno));
  }
  scrubmap_drop_U8List(&stored);
}

int main(int argc, char **argv) {
  Goods goods = GOODS_NONE;
  bool has_cross_aisles = true, goes_home = false;
  const char *load_path = NULL, *save_path = NULL;
  for (; argc > 1 && strncmp(argv[1], "--", 2) == 0; argc--, argv++) {
    if (strcmp(argv[1], "--stocked") == 0) goods = GOODS_REPEATING;
    else if (strcmp(argv[1], "--random-goods") == 0) goods = GOODS_RANDOM;
    else if (strcmp(argv[1], "--no-cross-aisles") == 0) has_cross_aisles = false;
    else if (strcmp(argv[1], "--go-home") == 0) goes_home = true;
    else if (strcmp(argv[1], "--load") == 0 && argc > 2) load_path = argv[2], argc--, argv++;
    else if (strcmp(argv[1], "--save") == 0 && argc > 2) save_path = argv[2], argc--, argv++;
    else return usage();
  }

  uint64_t seed = argc > 1 ? strtoull(argv[1], NULL, 10) : 1;
  double width = argc == 4 ? atof(argv[2]) : 30, depth = argc == 4 ? atof(argv[3]) : 20;
  if (argc == 3 || argc > 4 || !(width >= 16 && width <= MAX_WIDTH && depth >= 12 && depth <= MAX_DEPTH)) {
    return usage();
  }

  Store store = has_cross_aisles ? store_new(width, depth) : store_without_cross_aisles(width, depth);
  store_stock(&store, goods, seed);
  Robot robot = robot_new(&store, usual_sensor, seed);
  if (load_path) load_map(&robot, load_path);
  bool has_bearings = !load_path || get_bearings(&robot, SCANS_TO_GET_BEARINGS);
  bool is_finished = has_bearings && explore(&robot, SCANS_PER_NIGHT);

  // The drive home changes the map, so a later plan might not be `finished`.
  scrubmap_Plan last_plan = scrubmap_Mapper_plan(&robot.mapper);
  bool is_home = goes_home && is_finished && drive_home(&robot, SCANS_PER_NIGHT);
  bool is_stranded = goes_home && !is_home;

  print_report(&robot);
  if (is_finished) print_cut_off(&robot, last_plan.finished);
  scrubmap_drop_Plan(&last_plan);
  if (!has_bearings) puts("The robot couldn't find where it is. Is the map from the same seed and size?");
  puts(is_finished ? "The map is finished." : "The night ended before the map was finished.");
  if (is_stranded) puts("The robot couldn't get home.");
  if (goes_home) printf("The robot ended %.2f m from where it began.\n", robot_distance_from_start(&robot));
  if (save_path) save_map(&robot, save_path);
  robot_free(&robot);
  return is_finished && !is_stranded ? 0 : 1;
}
