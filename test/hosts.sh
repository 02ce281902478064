#!/bin/sh
# Builds the library for C, and runs the C tests. It runs in the package's folder.
set -e

stet build --lib c scrubmap.stet -o dist/c
build() {
  cc -O2 -Wall -Wextra -Werror -Idist/c "hosts/c/$1.c" hosts/c/store.c hosts/c/robot.c hosts/c/report.c \
    dist/c/scrubmap_rt.c dist/c/libscrubmap.a -pthread -lm -o "dist/$1"
}

build tests
dist/tests
