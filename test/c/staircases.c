// Crosses drawn calibration tables by staircases. Each plan has to be quick, and each of its changes
// has to go as far as the table lets it.
#include "check.h"
#include "laser.h"
#include <signal.h>
#include <stdio.h>
#include <stdlib.h>
#include <string.h>
#include <sys/time.h>

enum { table_count = 12, max_bands = 1000, max_line_size = 150, max_seconds = 3 };
enum { highest = 400000 };

static const char *const names[] = {"rate", "energy", "length"};

// Each band of one setting has a window for the product of that setting and another.
typedef struct {
  int banded, other, band_width;
  long long floors[max_bands], ceilings[max_bands];
} Table;

static bool allows(const Table *table, const int32_t steps[3]) {
  int band = (steps[table->banded] - 1) / table->band_width;
  long long product = (long long)steps[table->banded] * steps[table->other];
  return table->floors[band] <= product && product <= table->ceilings[band];
}

// Every window has this product, and is from 1% to 4% wide.
static const long long middle = 8000000000;

static void draw_table(Table *table) {
  table->banded = rand() % 3;
  table->other = (table->banded + 1 + rand() % 2) % 3;
  table->band_width = highest / (rand() % 3 ? max_bands : 100);
  long long margin = middle / 200 * (1 + rand() % 4);
  for (int band = 0; band < max_bands; band++) {
    table->floors[band] = middle - margin - rand() % (margin / 10);
    table->ceilings[band] = middle + margin + rand() % (margin / 10);
  }
}

// The lines are in rising, falling or random order, and have either `if` or `or`.
static laser_Bytes describe(const Table *table) {
  static char text[(2 * max_bands + 1) * max_line_size];
  int count = 2 * highest / table->band_width, order = rand() % 3, lines[2 * max_bands];
  for (int i = 0; i < count; i++) {
    int place = order == 0 ? rand() % (i + 1) : i;
    if (place < i) lines[i] = lines[place];
    lines[place] = order == 1 ? count - 1 - i : i;
  }

  const char *a = names[table->banded], *b = names[table->other];
  size_t size = sprintf(text, "rate 1..%d\nenergy 1..%d\nlength 1..%d\n", highest, highest, highest);
  for (int i = 0; i < count; i++) {
    int band = lines[i] / 2, low = band * table->band_width, high = low + table->band_width;
    char rule[max_line_size];
    if (lines[i] % 2) sprintf(rule, "%s * %s >= %lld", a, b, table->floors[band]);
    else sprintf(rule, "%s * %s <= %lld", a, b, table->ceilings[band]);

    size += rand() % 2
      ? sprintf(text + size, "%d: if %s > %d and %s <= %d then %s\n", i, a, low, a, high, rule)
      : sprintf(text + size, "%d: %s or %s > %d or %s <= %d\n", i, rule, a, high, a, low);
  }
  return (laser_Bytes){(const uint8_t *)text, size};
}

static void check_staircase(const Table *table, int32_t at[3], const int32_t end[3],
                            const laser_Plan *plan) {
  CHECK(plan->order.is_some && plan->order.value.size > 100);
  for (size_t i = 0; i < plan->order.value.size; i++) {
    laser_Change change = plan->order.value.data[i];
    int32_t next[] = {change.setup.rate, change.setup.energy, change.setup.length};
    int moved = change.setting;
    int step = end[moved] < at[moved] ? 1 : -1;
    at[moved] = end[moved];
    while (!allows(table, at)) at[moved] += step;
    CHECK(memcmp(at, next, sizeof next) == 0);
  }
  CHECK(memcmp(at, end, 3 * sizeof *at) == 0);
}

static void on_timeout(int signal) {
  (void)signal;
  CHECK(!"the plan took too long");
}

// Counts processor time, so a busy machine doesn't matter. Zero stops the count.
static void limit_time(int seconds) {
  signal(SIGPROF, on_timeout);
  setitimer(ITIMER_PROF, &(struct itimerval){.it_value = {.tv_sec = seconds}}, NULL);
}

static void check_table(void) {
  static Table table;
  draw_table(&table);
  laser_UnitOrBadDescription unit = laser_Unit_compile(describe(&table));
  CHECK(unit.kind == laser_UnitOrBadDescription_ok);

  // The trip runs from one end of the table to the other. The third setting may change too.
  int32_t start[] = {1, 1, 1}, end[3];
  end[0] = end[1] = end[2] = 1 + rand() % 2;
  int rising = rand() % 2 ? table.banded : table.other;
  int falling = table.banded + table.other - rising;
  start[falling] = end[rising] = highest;
  start[rising] = end[falling] = middle / highest;

  laser_Setup current = {.rate = start[0], .energy = start[1], .length = start[2]};
  laser_Request request = {.wanted = {.rate = end[0], .energy = end[1], .length = end[2]}};
  laser_Effort effort = laser_default_effort();
  limit_time(max_seconds);
  laser_PlanOrRefusal plan = laser_Unit_plan(&unit.ok, &current, &request, &effort);
  limit_time(0);

  CHECK(plan.kind == laser_PlanOrRefusal_ok);
  check_staircase(&table, start, end, &plan.ok);
  laser_drop_Plan(&plan.ok);
  laser_drop_Unit(&unit.ok);
}

int main(void) {
  for (unsigned seed = 1; seed <= table_count; seed++) {
    fprintf(stderr, "table %u\n", seed);  // So that a failure says which table it was on.
    srand(seed);
    check_table();
  }
}
