// Tests the library as a C program sees it.
#include <stdio.h>
#include <stdlib.h>
#include <string.h>

#include "sortplan.h"

#define EXPECT(condition) \
  ((condition) ? (void)0 : (fprintf(stderr, "line %d: %s\n", __LINE__, #condition), exit(1)))

static const char plan_text[] =
    "format 999\n"
    "district north\n"
    "carrier ann in north\n"
    "carrier bo in north\n"
    "route 115 street Elm houses 1-99 odd to ann\n"
    "route 115 street Elm houses 2-98 even to bo\n";

static sortplan_Bytes bytes(const char *text) {
  return (sortplan_Bytes){(const uint8_t *)text, strlen(text)};
}

static void test_bin_names(const sortplan_Plan *plan) {
  EXPECT(sortplan_Plan_bin_count(plan) == 4);
  sortplan_StrOrNone name = sortplan_Plan_bin_name(plan, 2);
  EXPECT(name.is_some && name.value.size == 3 && memcmp(name.value.data, "ann", 3) == 0);
  EXPECT(!sortplan_Plan_bin_name(plan, 4).is_some && !sortplan_Plan_bin_name(plan, -1).is_some);
}

// An `other_line` of 0 means that the fault isn't an overlap.
static void expect_refusal(const char *text, int64_t line, int64_t other_line) {
  sortplan_PlanOrRefusal result = sortplan_Plan_compile(bytes(text));
  EXPECT(result.kind == sortplan_PlanOrRefusal_failed && result.failed.line == line);
  EXPECT((result.failed.other_line.is_some ? result.failed.other_line.value : 0) == other_line);
  sortplan_drop_Refusal(&result.failed);
}

static void test_refusals(void) {
  expect_refusal("", 1, 0);
  expect_refusal("format 9\n\xff\xfe\n", 2, 0);
  expect_refusal("format 9\ncarrier a\ncarrier b\nroute 1-5 to a\nroute 5-9 to b\n", 4, 5);
}

static void test_sorting(const sortplan_Plan *plan) {
  sortplan_Bytes code[] = {bytes("17"), bytes("1I"), bytes("")};
  sortplan_Bytes house[] = {bytes("17"), bytes("3")};
  sortplan_Address address = {.code = {code, 3}, .street = bytes("ELM"), .house = {house, 2}};
  sortplan_Decision decision = sortplan_Plan_sort(plan, &address);
  EXPECT(decision.outcome == sortplan_Outcome_carrier && decision.bin == 2);
  EXPECT(decision.reread.kind == sortplan_Reread_nothing);

  house[1] = bytes("38");
  decision = sortplan_Plan_sort(plan, &address);
  EXPECT(decision.outcome == sortplan_Outcome_district && decision.bin == 1);
  EXPECT(decision.reread.kind == sortplan_Reread_house_digit && decision.reread.house_digit == 1);

  house[1] = bytes("\xff");
  decision = sortplan_Plan_sort(plan, &address);
  EXPECT(decision.outcome == sortplan_Outcome_no_valid_reading);
  EXPECT(decision.bin == sortplan_review_bin);

  // An address of null pointers is one of which nothing was read.
  EXPECT(sortplan_Plan_sort(plan, &(sortplan_Address){0}).bin == 1);
}

static void test_street_places(const sortplan_Plan *plan) {
  sortplan_Bytes house[] = {bytes("3")};
  sortplan_StreetPlace places[] = {
      {.kind = sortplan_StreetPlace_one_of, .one_of = bytes("FÉ")},
      {.kind = sortplan_StreetPlace_unread},
      {.kind = sortplan_StreetPlace_gap},
  };
  sortplan_Address address = {
      .street = bytes("Oak"), .house = {house, 1}, .street_places = {places, 3}};
  EXPECT(sortplan_Plan_sort(plan, &address).bin == 2);

  address.street_places.size = 2;
  EXPECT(sortplan_Plan_sort(plan, &address).outcome == sortplan_Outcome_no_valid_reading);
}

int main(void) {
  // The text is freed at once, to show that the plan doesn't need it.
  char *text = strdup(plan_text);
  EXPECT(text);
  sortplan_PlanOrRefusal compiled = sortplan_Plan_compile(bytes(text));
  memset(text, 0, sizeof plan_text);
  free(text);
  EXPECT(compiled.kind == sortplan_PlanOrRefusal_ok);

  test_bin_names(&compiled.ok);
  test_sorting(&compiled.ok);
  test_street_places(&compiled.ok);
  test_refusals();
  sortplan_drop_Plan(&compiled.ok);
}
