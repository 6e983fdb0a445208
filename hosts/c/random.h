// Random numbers that are the same in every run. Set `random_state` to begin another series.
#ifndef RANDOM_H
#define RANDOM_H

#include <stdint.h>

static uint64_t random_state = 1;

static inline uint64_t next_random(void) {
  return random_state = random_state * 6364136223846793005u + 1442695040888963407u;
}

// Returns a number from 0 to `limit - 1`.
static inline int below(int limit) { return (int)((next_random() >> 33) % (uint64_t)limit); }

// The same, but it gives other numbers, since it scales where `below` takes a remainder. Only busy.c
// uses it, and has to, because its digests were made with it.
static inline int scaled_below(int limit) { return (int)((next_random() >> 32) * (uint64_t)limit >> 32); }

#endif
