// A program in C that makes each call. host.sh builds and runs it.
#include "twosides.h"
#include <assert.h>
#include <string.h>

// Compares a list of sides or places with a letter for each node.
#define EXPECT(list, expected) do { \
  assert((list).size == strlen(expected)); \
  for (size_t i = 0; i < (list).size; i++) assert("LRA"[(list).data[i]] == (expected)[i]); \
} while (0)

int main(void) {
  twosides_IntIntTuple ring[] = {{0, 1}, {1, 2}, {2, 0}};
  twosides_IntIntTupleSlice edge = {ring, 1}, triangle = {ring, 3};
  twosides_IntIntTupleSlice pair = {(twosides_IntIntTuple[]){{4, 5}}, 1};
  twosides_IntSideTupleSlice pin = {(twosides_IntSideTuple[]){{0, twosides_Side_right}}, 1};
  twosides_IntSlice protected = {(int64_t[]){0, 2}, 2};

  EXPECT(twosides_split(7, edge).ok.sides, "LRLLLLL");
  EXPECT(twosides_split_with(7, edge, pair, pin).ok.sides, "RLLLLLL");

  twosides_Outcome outcome = twosides_set_aside_(7, triangle, protected, 0).ok;
  assert(outcome.kind == twosides_Outcome_out_of_budget);
  EXPECT(outcome.out_of_budget.places, "LARLLLL");

  twosides_OutcomeWith pinned = twosides_set_aside_with(7, triangle, pair, pin, protected, 0).ok;
  assert(pinned.kind == twosides_OutcomeWith_out_of_budget);
  EXPECT(pinned.out_of_budget.places, "RALLLLL");

  EXPECT(twosides_split_evenly(7, edge).ok.sides, "LRRRLLL");
  EXPECT(twosides_split_evenly_with(7, edge, pair, pin).ok.sides, "RLLLRRL");

  outcome = twosides_set_aside_evenly(7, triangle, protected, 0).ok;
  assert(outcome.kind == twosides_Outcome_out_of_budget);
  EXPECT(outcome.out_of_budget.places, "LARRRLL");

  pinned = twosides_set_aside_evenly_with(7, triangle, pair, pin, protected, 0).ok;
  assert(pinned.kind == twosides_OutcomeWith_out_of_budget);
  EXPECT(pinned.out_of_budget.places, "RALLRRL");
}
