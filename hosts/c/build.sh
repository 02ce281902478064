#!/bin/sh
# Builds the library, and then dist/scrubber and dist/tests. Run it from the package's folder.
set -e

stet build --lib c scrubmap.stet -o dist/c
for program in scrubber tests; do
  cc -O2 -Wall -Wextra -Werror -Idist/c -o "dist/$program" "hosts/c/$program.c" \
    hosts/c/store.c hosts/c/robot.c hosts/c/driver.c hosts/c/walls.c hosts/c/report.c \
    dist/c/scrubmap_rt.c dist/c/libscrubmap.a -pthread -lm
done
