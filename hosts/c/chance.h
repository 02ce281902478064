// Random numbers for the simulation. The same seed gives the same night on any machine.
#ifndef CHANCE_H
#define CHANCE_H

#include <stdint.h>

// Returns a number from 0 up to 1.
static inline double uniform(uint64_t *state) {
  *state = *state * 6364136223846793005u + 1442695040888963407u;
  return (double)(*state >> 11) / 9007199254740992.0;
}

#endif
