// All the checks of speed. They sort mail for a large region on several threads, by plans of
// awkward shapes, and with smudged streets in scripts that have thousands of characters.
// This prints its timings, and fails on a wrong answer, or a smudged street that stalls it.
#include <pthread.h>
#include <stdio.h>
#include <stdlib.h>
#include <string.h>
#include <sys/time.h>
#include <time.h>

#include "sortplan.h"
#include "twister.h"

#define EXPECT(condition) \
  ((condition) ? (void)0 : (fprintf(stderr, "line %d: %s\n", __LINE__, #condition), exit(1)))

// Each code is a district, whose streets each have a carrier for the odd side and one for the even.
enum { FIRST_CODE = 10000, CODES = 1000, STREETS = 250, CARRIERS = 20, THREADS = 4 };
enum { PIECES = 20000, AWKWARD_ROUTES = 100000 };

// Every call is made on a thread with no more stack than README.md asks for.
static pthread_t start_thread(void *(*work)(void *), void *argument) {
  pthread_attr_t attributes;
  pthread_t thread;
  EXPECT(!pthread_attr_init(&attributes) && !pthread_attr_setstacksize(&attributes, 1088 * 1024));
  EXPECT(!pthread_create(&thread, &attributes, work, argument));
  EXPECT(!pthread_attr_destroy(&attributes));
  return thread;
}

static double seconds(void) {
  struct timespec now;
  clock_gettime(CLOCK_MONOTONIC, &now);
  return (double)now.tv_sec + (double)now.tv_nsec / 1e9;
}

// A plan's text, while it's being written to `out`.
typedef struct { FILE *out; char *bytes; size_t size; } PlanText;

static void begin_plan(PlanText *text) {
  text->out = open_memstream(&text->bytes, &text->size);
  EXPECT(text->out);
  fputs("format 99999\n", text->out);
}

static sortplan_Plan finish_plan(const char *title, PlanText *text) {
  EXPECT(fclose(text->out) == 0);

  double start = seconds();
  sortplan_PlanOrRefusal result =
      sortplan_Plan_compile((sortplan_Bytes){(uint8_t *)text->bytes, text->size});
  printf("%s: compiled in %.2f s\n", title, seconds() - start);
  free(text->bytes);
  EXPECT(result.kind == sortplan_PlanOrRefusal_ok);
  return result.ok;
}

static sortplan_Plan compile(const char *title, void (*write_plan)(FILE *)) {
  PlanText text;
  begin_plan(&text);
  write_plan(text.out);
  return finish_plan(title, &text);
}

// A ? is a character that wasn't read.
static sortplan_BytesSlice characters(const char *text, sortplan_Bytes *room) {
  size_t size = strlen(text);
  for (size_t i = 0; i < size; i++) {
    room[i] = (sortplan_Bytes){(const uint8_t *)text + i, text[i] != '?'};
  }
  return (sortplan_BytesSlice){room, size};
}

static int64_t bin_for(const sortplan_Plan *plan, const char *code, const char *street,
                       const char *house) {
  sortplan_Bytes code_room[18], house_room[18];
  sortplan_Address address = {
      .code = characters(code, code_room),
      .street = {(const uint8_t *)street, strlen(street)},
      .house = characters(house, house_room),
  };
  return sortplan_Plan_sort(plan, &address).bin;
}

static void time_piece(const sortplan_Plan *plan, const char *code, const char *street,
                       const char *house, int64_t bin) {
  double start = seconds();
  EXPECT(bin_for(plan, code, street, house) == bin);
  printf("  %s|%s|%s: %.3f ms\n", code, street, house, (seconds() - start) * 1e3);
}

// Bin 1 is the whole region.
static int district_bin(int code) { return 2 + code * (1 + CARRIERS); }
static int carrier_of(int street, int house) { return (street * 2 + house % 2) % CARRIERS; }

// Street names recur in many codes, in no order.
static int street_name(int code, int street) { return (code * 7919 + street * 191) % 50000; }

static void write_region(FILE *out) {
  fputs("district region\n", out);
  for (int code = 0; code < CODES; code++) {
    fprintf(out, "district d%d in region\n", code);
    for (int i = 0; i < CARRIERS; i++) fprintf(out, "carrier c%d.%d in d%d\n", code, i, code);
    fprintf(out, "route %d to d%d\n", FIRST_CODE + code, code);
    for (int street = 0; street < STREETS; street++) {
      for (int side = 0; side < 2; side++) {
        fprintf(out, "route %d street s%d houses 1-999 %s priority 1 to c%d.%d\n",
                FIRST_CODE + code, street_name(code, street), side ? "odd" : "even", code,
                carrier_of(street, side));
      }
    }
  }
}

static void *sort_pieces(void *plan) {
  for (int piece = 0; piece < PIECES; piece++) {
    int code = piece * 13 % CODES, street = piece / 7 % STREETS, house = 100 + piece % 899;
    char code_text[16], street_text[16], house_text[16];
    sprintf(code_text, "%d", FIRST_CODE + code);
    sprintf(street_text, "s%d", street_name(code, street));
    sprintf(house_text, "%d", house);

    int carrier = district_bin(code) + 1 + carrier_of(street, house);
    EXPECT(bin_for(plan, code_text, street_text, house_text) == carrier);
    house_text[1] = '?';
    EXPECT(bin_for(plan, code_text, street_text, house_text) == carrier);
    house_text[2] = '?';
    EXPECT(bin_for(plan, code_text, street_text, house_text) == district_bin(code));
  }
  return NULL;
}

static void test_region(void) {
  sortplan_Plan plan = compile("A region of 501,000 routes", write_region);

  double start = seconds();
  pthread_t threads[THREADS];
  for (int i = 0; i < THREADS; i++) threads[i] = start_thread(sort_pieces, &plan);
  for (int i = 0; i < THREADS; i++) EXPECT(!pthread_join(threads[i], NULL));
  printf("  %.3f ms a piece on each thread\n", (seconds() - start) * 1e3 / (3 * PIECES));

  time_piece(&plan, "10000", "s0", "123", district_bin(0) + 2);
  time_piece(&plan, "10500", "", "", district_bin(500));
  time_piece(&plan, "?????", "s191", "???", 1);
  time_piece(&plan, "", "", "", 1);
  time_piece(&plan, "?????", "", "??????????????????", 1);
  sortplan_drop_Plan(&plan);
}

enum { BIN_D = 1, BIN_A, BIN_B };
static const char two_carriers[] = "district d\ncarrier a in d\ncarrier b in d\n";

// Every street crosses every exception.
static void write_grid(FILE *out) {
  fputs(two_carriers, out);
  for (int i = 0; i < AWKWARD_ROUTES / 2; i++) {
    fprintf(out, "route 00000-99999 street s%d to a\nroute %05d priority 1 to b\n", i, i * 2);
  }
}

// Every range overlaps every other, with the same bin.
static void write_nested(FILE *out) {
  fputs(two_carriers, out);
  for (int i = 0; i < AWKWARD_ROUTES / 2; i++) {
    fprintf(out, "route %05d-%05d odd to a\n", i, 99999 - i);
    fprintf(out, "route %05d-%05d even to b\n", i, 99999 - i);
  }
}

// One route is wholly hidden, but only by all the exceptions together.
static void write_hidden(FILE *out) {
  fputs(two_carriers, out);
  fputs("route 00000-99999 to a\n", out);
  for (int i = 0; i < AWKWARD_ROUTES; i++) fprintf(out, "route %05d priority 1 to b\n", i);
}

// Every street is wholly hidden by the same exceptions.
static void write_hidden_streets(FILE *out) {
  fputs(two_carriers, out);
  for (int i = 0; i < 2000; i++) fprintf(out, "route 10000-10999 street s%d to a\n", i);
  for (int i = 0; i < 1000; i++) fprintf(out, "route %d priority 1 to b\n", 10000 + i);
}

// No two streets share a house number, so only a search of all the streets shows that the last one
// has two carriers.
static void write_separate_streets(FILE *out) {
  fputs(two_carriers, out);
  for (int i = 0; i < AWKWARD_ROUTES; i++) {
    fprintf(out, "route 10500 street s%d houses %d to %c\n", i, i + 1, "ab"[i % 2]);
  }
  fprintf(out, "route 10500 street s%d houses 0 to a\n", AWKWARD_ROUTES - 1);
}

// Each street settles either code, but not both together. No two routes share a house number, and
// the numbers are in no order, so only a search of them all shows that the house number settles it.
static void write_crossed_streets(FILE *out) {
  fputs(two_carriers, out);
  for (int i = 0; i < AWKWARD_ROUTES; i++) {
    fprintf(out, "route %d street s%d houses %d to %c\n", 10500 + i % 2, i / 2,
            i * 7919 % AWKWARD_ROUTES, "abba"[i % 4]);
  }
}

static void test_shape(const char *title, void (*write_plan)(FILE *), int64_t bin_if_unread) {
  sortplan_Plan plan = compile(title, write_plan);
  time_piece(&plan, "10500", "s1", "2", BIN_B);
  time_piece(&plan, "", "", "", bin_if_unread);
  sortplan_drop_Plan(&plan);
}

static void test_crossed_streets(void) {
  sortplan_Plan plan = compile("Crossed streets", write_crossed_streets);
  double start = seconds();
  sortplan_Decision decision = sortplan_Plan_sort(&plan, &(sortplan_Address){0});
  printf("  ||: %.3f ms\n", (seconds() - start) * 1e3);
  EXPECT(decision.bin == BIN_D && decision.reread.kind == sortplan_Reread_house_number);
  sortplan_drop_Plan(&plan);
}

// Each street has a different name, such as "kqzam Lane", and they're in no order.
static const char *long_name(int street) {
  static const char *const endings[] = {"Lane", "Road", "Way"};
  static char name[32];
  int64_t letters = (int64_t)street * 104729 % (26 * 26 * 26 * 26 * 26);
  for (int i = 0; i < 5; i++, letters /= 26) name[i] = (char)('a' + letters % 26);
  sprintf(name + 5, " %s", endings[street % 3]);
  return name;
}

static void write_many_streets(FILE *out) {
  fputs(two_carriers, out);
  for (int i = 0; i < AWKWARD_ROUTES; i++) {
    fprintf(out, "route %d street \"%s\" to %c\n", 10000 + i / 250, long_name(i), "ab"[i % 2]);
  }
  fprintf(out, "route 20000 street %s to a\n", "aaaaaaaaaaaaaaaaaaaaaaaaaaaaaaaaaaaaaaaa");
}

// In the street, ? is unread, * is a gap, and # is any of a to e.
static void time_places(const sortplan_Plan *plan, const char *code, const char *street,
                        int64_t bin) {
  sortplan_StreetPlace places[40];
  size_t size = strlen(street);
  for (size_t i = 0; i < size; i++) {
    places[i].kind = street[i] == '?'   ? sortplan_StreetPlace_unread
                     : street[i] == '*' ? sortplan_StreetPlace_gap
                                        : sortplan_StreetPlace_one_of;
    places[i].one_of = street[i] == '#' ? (sortplan_Bytes){(const uint8_t *)"abcde", 5}
                                        : (sortplan_Bytes){(const uint8_t *)street + i, 1};
  }

  sortplan_Bytes code_room[18];
  sortplan_Address address = {.code = characters(code, code_room), .street_places = {places, size}};
  double start = seconds();
  EXPECT(sortplan_Plan_sort(plan, &address).bin == bin);
  printf("  %s|%s|: %.3f ms\n", code, street, (seconds() - start) * 1e3);
}

// The first street is Aaaaa Lane.
static void *sort_partial_streets(void *plan) {
  time_places(plan, "10000", "a#a?a L?ne", BIN_A);
  time_places(plan, "10000", "*aaa Lane", BIN_A);
  time_places(plan, "10000", "a*", BIN_A);  // Every 26th street begins with a, and they're all even.
  time_places(plan, "10000", "#*", BIN_D);
  time_places(plan, "", "* Road", BIN_D);
  time_places(plan, "", "???aa Lane", BIN_D);
  time_places(plan, "20000", "########################################", BIN_A);
  return NULL;
}

static void test_partial_streets(void) {
  sortplan_Plan plan = compile("100,000 streets", write_many_streets);
  pthread_t other = start_thread(sort_partial_streets, &plan);
  sort_partial_streets(&plan);
  EXPECT(!pthread_join(other, NULL));
  sortplan_drop_Plan(&plan);
}

// Each street has an alias, such as "kqzam Ln", and one of its two routes uses that.
static void write_aliased_streets(FILE *out) {
  static const char *const endings[] = {"Ln", "Rd", "Wy"};
  write_many_streets(out);
  for (int i = 0; i < AWKWARD_ROUTES; i++) {
    const char *name = long_name(i), *ending = endings[i % 3];
    fprintf(out, "alias \"%.5s %s\" for \"%s\"\n", name, ending, name);
    fprintf(out, "route %d street \"%.5s %s\" to %c\n", 30000 + i / 250, name, ending, "ab"[i % 2]);
  }
}

static void test_aliases(void) {
  sortplan_Plan plan = compile("100,000 streets with an alias each", write_aliased_streets);
  time_piece(&plan, "10000", "Aaaaa Ln", "1", BIN_A);
  time_piece(&plan, "30000", long_name(1), "1", BIN_B);
  time_places(&plan, "10000", "a#a?a Ln", BIN_A);
  sort_partial_streets(&plan);
  sortplan_drop_Plan(&plan);
}

// Each alias only differs from its street by a space, so the two match loosely.
static void write_close_aliases(FILE *out) {
  write_many_streets(out);
  for (int i = 0; i < AWKWARD_ROUTES; i++) {
    const char *name = long_name(i);
    fprintf(out, "alias %.5s%s for \"%s\"\n", name, name + 6, name);
  }
}

static void test_close_aliases(void) {
  sortplan_Plan plan = compile("100,000 streets with a close alias each", write_close_aliases);
  sort_partial_streets(&plan);
  sortplan_drop_Plan(&plan);
}

static void write_one_street(FILE *out) {
  fputs(two_carriers, out);
  fputs("route 10000 street Elm to a\nroute 10000 street Oak to b\n", out);
  for (int i = 0; i < AWKWARD_ROUTES; i++) fprintf(out, "alias \"%s\" for Elm\n", long_name(i));
}

static void test_one_street(void) {
  sortplan_Plan plan = compile("A street with 100,000 aliases", write_one_street);
  time_piece(&plan, "10000", "Aaaaa Lane", "1", BIN_A);
  time_places(&plan, "10000", "* Road", BIN_A);
  sortplan_drop_Plan(&plan);
}

// Each street is alike to one in another code, which has the other carrier.
static void write_alike_pairs(FILE *out) {
  fputs(two_carriers, out);
  for (int i = 0; i < AWKWARD_ROUTES / 2; i++) {
    fprintf(out, "route %d street s%d to a\n", 10000 + i / 250, i);
    fprintf(out, "route %d street s.%d to b\n", 10500 + i / 250, i);
  }
}

// All the streets are alike, and only the first has a code to itself.
static void write_alike_streets(FILE *out) {
  fputs(two_carriers, out);
  for (int i = 0; i < AWKWARD_ROUTES; i++) {
    fprintf(out, "route %d street s", i == 0 ? 10500 : 10000);
    for (int bit = 0; bit < 17; bit++) fputc(".-"[i >> bit & 1], out);
    fprintf(out, "1 to %c\n", "ba"[i % 2]);
  }
}

// A name's last character is `ending`, and each of the others is drawn from one or two ranges.
typedef struct {
  const char *title;
  int ending;
  struct { int first, count; } ranges[2];
} Script;

static const Script common_chinese = {"Streets in 3,000 Chinese letters", U'路', {{0x4e00, 3000}}};
static const Script common_korean = {"Streets in 3,000 Korean letters", U'로', {{0xac00, 3000}}};

static const Script mixed_scripts[] = {
    {"Chinese streets", 0x4e00, {{0x4e00, 3000}, {0x4e00, 20000}}},
    {"Chinese streets with Latin letters", 0x4e00, {{0x4e00, 3000}, {'a', 26}}},
    {"Japanese streets", 0x4e00, {{0x4e00, 2000}, {0x3041, 86}}},
    {"Korean streets", 0xac00, {{0xac00, 3000}, {0xac00, 11172}}},
    {"Amharic streets", 0x1200, {{0x1200, 72}, {0x1318, 64}}},
};

enum { LONGEST_NAME = 5 };
typedef struct { int size; char characters[LONGEST_NAME][4]; } Name;

// The character has to take one or three bytes in UTF-8.
static void add_character(Name *name, int c) {
  char *bytes = name->characters[name->size++];
  if (c < 0x80) {
    sprintf(bytes, "%c", c);
  } else {
    sprintf(bytes, "%c%c%c", 0xe0 | c >> 12, 0x80 | (c >> 6 & 63), 0x80 | (c & 63));
  }
}

static Name draw_name(const Script *script, int size, Twister *twister) {
  Name name = {0};
  while (name.size < size - 1) {
    int range = script->ranges[1].count ? draw_below(twister, 2) : 0;
    int offset = draw_below(twister, script->ranges[range].count);
    add_character(&name, script->ranges[range].first + offset);
  }
  add_character(&name, script->ending);
  return name;
}

// Names have 3 to 5 characters. `sample` is one of the longest, and is carrier a's in code 10000.
typedef struct { sortplan_Plan plan; Name sample; } DrawnPlan;

static DrawnPlan draw_plan(const Script *script) {
  Twister twister = new_twister();
  Name sample = {0};
  PlanText text;
  begin_plan(&text);
  fputs(two_carriers, text.out);
  for (int i = 0; i < AWKWARD_ROUTES; i++) {
    Name name = draw_name(script, 3 + i % 3, &twister);
    if (i == 2) sample = name;
    fprintf(text.out, "route %d street ", 10000 + i / 250);
    for (int at = 0; at < name.size; at++) fputs(name.characters[at], text.out);
    fprintf(text.out, " priority %d to %c\n", i % 2, "ab"[i % 2]);  // A name may be drawn twice.
  }
  return (DrawnPlan){finish_plan(script->title, &text), sample};
}

// Sorts a piece in code 10000. `unread` has a bit for each of the name's characters that's unread.
static sortplan_Decision sort_smudged(const sortplan_Plan *plan, const Name *name, int unread,
                                      const char *house) {
  sortplan_StreetPlace places[LONGEST_NAME];
  for (int at = 0; at < name->size; at++) {
    const char *c = name->characters[at];
    places[at].kind = unread >> at & 1 ? sortplan_StreetPlace_unread : sortplan_StreetPlace_one_of;
    places[at].one_of = (sortplan_Bytes){(const uint8_t *)c, strlen(c)};
  }

  sortplan_Bytes code_room[18], house_room[18];
  sortplan_Address address = {.code = characters("10000", code_room),
                              .house = characters(house, house_room),
                              .street_places = {places, name->size}};
  return sortplan_Plan_sort(plan, &address);
}

// Has the program killed once it has used this much more CPU time, or never if that's 0.
static void limit_cpu_time(int whole_seconds) {
  EXPECT(!setitimer(ITIMER_PROF, &(struct itimerval){.it_value = {whole_seconds, 0}}, NULL));
}

// Whichever of a street's characters are unread, its piece takes about a second at most. The limit
// leaves room for a slow machine.
static void test_every_smudge(const Script *script) {
  DrawnPlan drawn = draw_plan(script);
  double slowest = 0;
  for (int unread = 0; unread < 1 << LONGEST_NAME; unread++) {
    double start = seconds();
    limit_cpu_time(5);
    int64_t bin = sort_smudged(&drawn.plan, &drawn.sample, unread, "").bin;
    limit_cpu_time(0);
    double taken = seconds() - start;
    EXPECT(bin == BIN_A || (unread && bin == BIN_D));
    if (taken > slowest) slowest = taken;
  }
  printf("  the slowest smudge: %.3f ms\n", slowest * 1e3);
  sortplan_drop_Plan(&drawn.plan);
}

// Allows 3 s to compile the plan, and to name the right place in a street that's unread but for
// its ending.
static void test_only_ending(const Script *script, int unread_count, int64_t place_to_reread) {
  Name name = {.size = unread_count};
  add_character(&name, script->ending);

  limit_cpu_time(3);
  sortplan_Plan plan = draw_plan(script).plan;
  double start = seconds();
  sortplan_Decision decision = sort_smudged(&plan, &name, (1 << unread_count) - 1, "12");
  limit_cpu_time(0);
  printf("  %d unread places: %.3f ms\n", unread_count, (seconds() - start) * 1e3);

  EXPECT(decision.bin == BIN_D && decision.outcome == sortplan_Outcome_district);
  EXPECT(decision.reread.kind == sortplan_Reread_street_character);
  EXPECT(decision.reread.street_character == place_to_reread);
  sortplan_drop_Plan(&plan);
}

static void test_smudges(void) {
  test_only_ending(&common_chinese, 2, 0);
  test_only_ending(&common_chinese, 3, 2);
  test_only_ending(&common_chinese, 4, 0);
  test_only_ending(&common_korean, 3, 0);
  for (size_t i = 0; i < sizeof mixed_scripts / sizeof *mixed_scripts; i++) {
    test_every_smudge(&mixed_scripts[i]);
  }
}

static void *test_all(void *unused) {
  test_region();
  test_shape("A grid", write_grid, BIN_D);
  test_shape("Nested ranges", write_nested, BIN_D);
  test_shape("A hidden route", write_hidden, BIN_B);
  test_shape("Hidden streets", write_hidden_streets, BIN_B);
  test_shape("Separate streets", write_separate_streets, BIN_D);
  test_shape("Pairs of alike streets", write_alike_pairs, BIN_D);
  test_shape("100,000 alike streets", write_alike_streets, BIN_D);
  test_crossed_streets();
  test_partial_streets();
  test_aliases();
  test_close_aliases();
  test_one_street();
  test_smudges();
  return unused;
}

int main(void) { EXPECT(!pthread_join(start_thread(test_all, NULL), NULL)); }
