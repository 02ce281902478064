// Ends a test program at the first thing that isn't so.
#ifndef EXPECT_H
#define EXPECT_H

#include <stdio.h>
#include <stdlib.h>

#define EXPECT(condition) \
  do { \
    if (!(condition)) { \
      printf("%s:%d: %s: failed: %s\n", __FILE__, __LINE__, __func__, #condition); \
      exit(1); \
    } \
  } while (0)

#endif
