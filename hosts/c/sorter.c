// A small sorting program, in which lines of text stand in for the scanner.
//
//     sorter PLAN < PIECES
//
// Each line is CODE|STREET|HOUSE. In a field, [17] is a character that's either a 1 or a 7, and ?
// is one that wasn't read. In a street, * is a gap of any length. An empty field wasn't read at
// all.
#include <stdio.h>
#include <stdlib.h>
#include <string.h>

#include "sortplan.h"

static void *need(void *memory) {
  if (memory) return memory;
  perror("sorter");
  exit(1);
}

static sortplan_Plan load_plan(const char *path) {
  FILE *file = fopen(path, "rb");
  uint8_t *text = NULL;
  size_t size = 0;
  for (size_t room = 4096; file && !feof(file) && !ferror(file); room *= 2) {
    text = need(realloc(text, room));
    size += fread(text + size, 1, room - size, file);
  }
  if (!file || ferror(file)) {
    perror(path);
    exit(1);
  }
  fclose(file);

  sortplan_PlanOrRefusal result = sortplan_Plan_compile((sortplan_Bytes){text, size});
  free(text);
  if (result.kind == sortplan_PlanOrRefusal_ok) return result.ok;

  sortplan_Refusal *refusal = &result.failed;
  fprintf(stderr, "%s:%lld: %.*s\n", path, (long long)refusal->line, (int)refusal->message.size,
          refusal->message.data);
  sortplan_drop_Refusal(refusal);
  exit(1);
}

// Points each of `characters` at its candidates in the field. Returns false if a [ isn't closed.
static bool read_characters(const char *field, sortplan_Bytes *characters, size_t *count) {
  for (*count = 0; *field; field++) {
    sortplan_Bytes candidates = {(const uint8_t *)field, *field == '?' ? 0 : 1};
    if (*field == '[') {
      const char *end = strchr(field, ']');
      if (!end) return false;
      candidates = (sortplan_Bytes){(const uint8_t *)field + 1, (size_t)(end - field - 1)};
      field = end;
    }
    characters[(*count)++] = candidates;
  }
  return true;
}

// The same for a street, whose characters may each take several bytes.
static bool read_places(const char *field, sortplan_StreetPlace *places, size_t *count) {
  for (*count = 0; *field;) {
    sortplan_StreetPlace place = {.kind = sortplan_StreetPlace_one_of};
    const char *end = field + 1;
    if (*field == '?') {
      place.kind = sortplan_StreetPlace_unread;
    } else if (*field == '*') {
      place.kind = sortplan_StreetPlace_gap;
    } else if (*field == '[') {
      end = strchr(field, ']');
      if (!end) return false;
      place.one_of = (sortplan_Bytes){(const uint8_t *)field + 1, (size_t)(end - field - 1)};
      end++;
    } else {
      while ((*end & 0xc0) == 0x80) end++;
      place.one_of = (sortplan_Bytes){(const uint8_t *)field, (size_t)(end - field)};
    }
    places[(*count)++] = place;
    field = end;
  }
  return true;
}

// The address points into `line`, and into `characters` and `places`, which each need an item for
// each of its bytes.
static bool read_address(char *line, sortplan_Bytes *characters, sortplan_StreetPlace *places,
                         sortplan_Address *address) {
  char *code = strsep(&line, "|"), *street = strsep(&line, "|"), *house = strsep(&line, "|");
  size_t code_size, house_size, place_count = 0;
  if (!house || line || !read_characters(code, characters, &code_size)) return false;
  if (!read_characters(house, characters + code_size, &house_size)) return false;

  // A street with no doubt in it is quicker to look up as a whole name.
  if (strpbrk(street, "?*[") && !read_places(street, places, &place_count)) return false;

  *address = (sortplan_Address){
      .code = {characters, code_size},
      .street = {(const uint8_t *)street, strlen(street)},
      .house = {characters + code_size, house_size},
      .street_places = {places, place_count},
  };
  return true;
}

static void print_decision(const sortplan_Plan *plan, sortplan_Decision decision) {
  static const char *const outcomes[] = {
      [sortplan_Outcome_carrier] = "carrier",
      [sortplan_Outcome_district] = "district",
      [sortplan_Outcome_no_common_bin] = "no common bin",
      [sortplan_Outcome_no_valid_reading] = "no valid reading",
      [sortplan_Outcome_marked_for_review] = "as planned",
  };
  sortplan_Str name = sortplan_Plan_bin_name(plan, decision.bin).value;
  printf("%.*s (%s)", (int)name.size, name.data, outcomes[decision.outcome]);

  // The library counts positions from 0, and people from 1.
  switch (decision.reread.kind) {
    case sortplan_Reread_code_character:
      printf(", reread character %d of the code", (int)decision.reread.code_character + 1);
      break;
    case sortplan_Reread_street_character:
      printf(", reread character %d of the street", (int)decision.reread.street_character + 1);
      break;
    case sortplan_Reread_house_digit:
      printf(", reread digit %d of the house number", (int)decision.reread.house_digit + 1);
      break;
    case sortplan_Reread_street:
      printf(", reread the street");
      break;
    case sortplan_Reread_house_number:
      printf(", reread the house number");
      break;
  }
  putchar('\n');
}

int main(int argc, char **argv) {
  if (argc != 2) {
    fputs("usage: sorter PLAN < PIECES\n", stderr);
    return 2;
  }

  sortplan_Plan plan = load_plan(argv[1]);
  char *line = NULL;
  size_t room = 0;
  int status = 0;
  for (ssize_t size; (size = getline(&line, &room, stdin)) >= 0;) {
    // A zero byte, or a carriage return before the line's end, would hide the rest of the piece.
    size_t end = strcspn(line, "\r\n");
    bool is_whole = end + strspn(line + end, "\r\n") == (size_t)size;
    line[end] = '\0';
    printf("%-26s ", line);

    sortplan_Bytes *characters = need(calloc(strlen(line) + 1, sizeof *characters));
    sortplan_StreetPlace *places = need(calloc(strlen(line) + 1, sizeof *places));
    sortplan_Address address;
    if (is_whole && read_address(line, characters, places, &address)) {
      print_decision(&plan, sortplan_Plan_sort(&plan, &address));
    } else {
      puts("isn't CODE|STREET|HOUSE");
      status = 1;
    }
    free(places);
    free(characters);
  }

  free(line);
  sortplan_drop_Plan(&plan);
  if (ferror(stdin) || fflush(stdout) != 0 || ferror(stdout)) {
    perror("sorter");
    return 1;
  }
  return status;
}
