// Checks that a long description is compiled and answered in memory that's in proportion to it.
#include "laser.h"
#include <stdio.h>
#include <stdlib.h>

enum { rows = 1000, max_row_size = 400, memory_per_byte = 50 };

// Each row has a ceiling and a floor on the same terms, so two rows may imply another limit.
static void check(const char *terms, const char *premise) {
  static char text[(rows + 1) * max_row_size];
  size_t size = sprintf(text, "rate 1..2000000\nenergy 1..400000\nlength 190..20000\n");
  for (int row = 1; row <= rows; row++) {
    size += sprintf(text + size, "hot %d: %s%s + %d * length <= %d\n", row, premise, terms, row,
                    1000000 + 200 * row);
    size += sprintf(text + size, "cold %d: %s%s >= %d\n", row, premise, terms, 500000 - row);
  }

  laser_Heap heap = {.limit = memory_per_byte * size};
  laser_Setup current = {.rate = 1, .energy = 1, .length = 190};
  laser_Request request = {
    .wanted = {.rate = 2000000, .energy = 400000, .length = 20000},
    .priority = laser_Priority_length_energy_rate,
  };
  laser_Effort effort = laser_default_effort();
  laser_UnitOrBadDescription unit;
  laser_PlanOrRefusal plan;

  laser_Bytes description = {(const uint8_t *)text, size};
  if (laser_try_Unit_compile(&heap, description, &unit) != laser_RETURNED ||
      unit.kind != laser_UnitOrBadDescription_ok ||
      laser_try_Unit_plan(&heap, &unit.ok, &current, &request, &effort, &plan) != laser_RETURNED ||
      plan.kind != laser_PlanOrRefusal_ok) {
    fprintf(stderr, "memory.c: no plan for `%s%s` in %d times the description's size\n", premise,
            terms, memory_per_byte);
    exit(1);
  }
  laser_free_heap(&heap);
}

int main(void) {
  const char *terms[] = {"rate", "rate + energy", "rate * energy", "energy * length + rate",
                         "rate * energy * length"};
  const char *premises[] = {"", "if length > 300 then ", "if rate > 9 and energy > 9 then "};
  for (size_t i = 0; i < sizeof terms / sizeof *terms; i++) {
    for (size_t j = 0; j < sizeof premises / sizeof *premises; j++) check(terms[i], premises[j]);
  }
}
