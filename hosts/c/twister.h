// The Mersenne Twister. It draws what Python's random.randrange does after random.seed(1), so that
// a test can rebuild the very plans on which a stall was reported.
#include <stdint.h>

enum { TWISTER_SIZE = 624 };
typedef struct { uint32_t words[TWISTER_SIZE]; int next; } Twister;

static Twister new_twister(void) {
  Twister twister = {.words = {19650218}};
  uint32_t *words = twister.words;
  for (int i = 1; i < TWISTER_SIZE; i++) {
    words[i] = 1812433253 * (words[i - 1] ^ words[i - 1] >> 30) + i;
  }

  for (int step = 0, i = 1; step < 2 * TWISTER_SIZE - 1; step++) {
    uint32_t mixed = words[i - 1] ^ words[i - 1] >> 30;
    words[i] = step < TWISTER_SIZE ? (words[i] ^ mixed * 1664525) + 1
                                   : (words[i] ^ mixed * 1566083941) - i;
    if (++i == TWISTER_SIZE) {
      words[0] = words[TWISTER_SIZE - 1];
      i = 1;
    }
  }
  words[0] = 0x80000000;
  return twister;
}

static uint32_t draw_word(Twister *twister) {
  uint32_t *words = twister->words;
  int at = twister->next;
  twister->next = (at + 1) % TWISTER_SIZE;

  uint32_t word = (words[at] & 0x80000000) | (words[twister->next] & 0x7fffffff);
  word = words[at] = words[(at + 397) % TWISTER_SIZE] ^ word >> 1 ^ (word & 1 ? 0x9908b0df : 0);
  word ^= word >> 11;
  word ^= word << 7 & 0x9d2c5680;
  word ^= word << 15 & 0xefc60000;
  return word ^ word >> 18;
}

static uint32_t draw_below(Twister *twister, uint32_t limit) {
  for (;;) {
    uint32_t drawn = draw_word(twister) >> __builtin_clz(limit);
    if (drawn < limit) return drawn;
  }
}
