#!/bin/sh
# Builds the library, and then the programs scrubber, tests, doorways, kept_maps, routes and mishaps,
# in dist/ or the folder that's given. Run it from the package's folder.
set -e

out=${1:-dist}
stet build --lib c scrubmap.stet -o "$out/c"
for program in scrubber tests doorways kept_maps routes mishaps; do
  cc -O2 -Wall -Wextra -Werror -I"$out/c" -o "$out/$program" "hosts/c/$program.c" \
    hosts/c/store.c hosts/c/robot.c hosts/c/driver.c hosts/c/walls.c hosts/c/report.c \
    hosts/c/floors.c hosts/c/testing.c "$out/c/scrubmap_rt.c" "$out/c/libscrubmap.a" -pthread -lm
done
