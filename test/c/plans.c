// Sends random requests to full-sized units from several threads at once, and checks each plan
// against the same limits written in C. It also prints how long the plans took.
#include "check.h"
#include "laser.h"
#include <limits.h>
#include <pthread.h>
#include <stdio.h>
#include <stdlib.h>
#include <time.h>

enum { thread_count = 4, requests_per_thread = 250, table_rows = 200 };

typedef __int128 Wide;

// Each range runs from 1 to its value in `highest`.
typedef struct {
  const char *name;
  laser_Setup highest;
  const char *limits;
  bool (*holds)(Wide rate, Wide energy, Wide length);
  // Whether a setting may have forbidden values between two allowed ones.
  bool has_band;
  // Lines on sweeping. Without a band, they can't change an order that starts at an allowed setup.
  const char *sweeps;
} Model;

// Steps are 1 Hz, 1 nJ and 1 fs.
static const char fine_limits[] =
  "average power: rate * energy <= 40_000_000_000\n"
  "peak power: energy <= 500 * length\n"
  "duty: rate * length <= 9_000_000_000\n"
  "resonance: rate < 410_000 or rate > 430_000\n"
  "compressor: if length < 300 and rate > 1_000_000 then energy <= 20_000\n";

static bool fine_holds(Wide rate, Wide energy, Wide length) {
  return rate * energy <= 40000000000 && energy <= 500 * length && rate * length <= 9000000000 &&
         (rate < 410000 || rate > 430000) && !(length < 300 && rate > 1000000 && energy > 20000);
}

static const char window_limits[] =
  "hot: rate * energy <= 40_000_000_000\n"
  "cold: rate * energy >= 38_000_000_000\n"
  "peak power: energy <= 500 * length\n";

static bool window_holds(Wide rate, Wide energy, Wide length) {
  return rate * energy <= 40000000000 && rate * energy >= 38000000000 && energy <= 500 * length;
}

static const char heat_limits[] =
  "floor: rate * energy >= 38_000_000_000\n"
  "heat: rate * energy * length <= 400_000_000_000_000\n";

static bool heat_holds(Wide rate, Wide energy, Wide length) {
  return rate * energy >= 38000000000 && rate * energy * length <= 400000000000000;
}

static const char widest_limits[] =
  "product: rate * energy * length <= 1_000_000_000 * rate * length + 1_000_000_000 * energy\n"
  "sum: rate + energy + length <= 3_000_000_000\n"
  "ratio: 3 * energy >= length\n";

static bool widest_holds(Wide rate, Wide energy, Wide length) {
  return rate * energy * length <= 1000000000 * (rate * length + energy) &&
         rate + energy + length <= 3000000000 && 3 * energy >= length;
}

// A measured derating curve, with one limit for each row. main writes it.
static char table_limits[table_rows * 100];

static bool table_holds(Wide rate, Wide energy, Wide length) {
  for (int row = 1; row <= table_rows; row++) {
    if (rate > row * 9000 && energy > 400000 / row + 10 * length) return false;
  }
  return true;
}

static const char all_sweep[] = "rate sweeps\nenergy sweeps\nlength sweeps\n";

static const Model models[] = {
  {"fine steps", {2000000, 400000, 20000}, fine_limits, fine_holds, true, ""},
  {"narrow window", {2000000, 400000, 20000}, window_limits, window_holds, false, ""},
  {"heat", {2000000, 400000, 20000}, heat_limits, heat_holds, false, ""},
  {"widest ranges", {2000000000, 2000000000, 2000000000}, widest_limits, widest_holds, false, ""},
  {"200 limits", {2000000, 400000, 20000}, table_limits, table_holds, false, ""},
  {"swept window", {2000000, 400000, 20000}, window_limits, window_holds, false, all_sweep},
  {"swept table", {2000000, 400000, 20000}, table_limits, table_holds, false, all_sweep},
};

static bool allows(const Model *model, laser_Setup setup) {
  return 1 <= setup.rate && setup.rate <= model->highest.rate && 1 <= setup.energy &&
         setup.energy <= model->highest.energy && 1 <= setup.length &&
         setup.length <= model->highest.length && model->holds(setup.rate, setup.energy, setup.length);
}

static bool is_same(laser_Setup a, laser_Setup b) {
  return a.rate == b.rate && a.energy == b.energy && a.length == b.length;
}

static bool keeps_locks(const laser_Request *request, laser_Setup setup) {
  return (!request->locks.rate || setup.rate == request->wanted.rate) &&
         (!request->locks.energy || setup.energy == request->wanted.energy) &&
         (!request->locks.length || setup.length == request->wanted.length);
}

static bool is_within(laser_Bounds bounds, int32_t steps) {
  return (!bounds.lowest.is_some || bounds.lowest.value <= steps) &&
         (!bounds.highest.is_some || steps <= bounds.highest.value);
}

static bool is_acceptable(const laser_Request *request, laser_Setup setup) {
  return is_within(request->acceptable.rate, setup.rate) &&
         is_within(request->acceptable.energy, setup.energy) &&
         is_within(request->acceptable.length, setup.length);
}

static int32_t steps_of(laser_Setup setup, laser_Setting setting) {
  if (setting == laser_Setting_rate) return setup.rate;
  return setting == laser_Setting_energy ? setup.energy : setup.length;
}

static bool is_locked(laser_Locks locks, laser_Setting setting) {
  if (setting == laser_Setting_rate) return locks.rate;
  return setting == laser_Setting_energy ? locks.energy : locks.length;
}

static laser_Setup changed(laser_Setup setup, laser_Setting setting, int32_t steps) {
  if (setting == laser_Setting_rate) setup.rate = steps;
  if (setting == laser_Setting_energy) setup.energy = steps;
  if (setting == laser_Setting_length) setup.length = steps;
  return setup;
}

static void check_plan(const Model *model, const laser_Request *request, const laser_Plan *plan) {
  CHECK(allows(model, plan->setup) && keeps_locks(request, plan->setup));
  CHECK(is_same(plan->setup, request->wanted) == allows(model, request->wanted));
  if (is_same(plan->setup, request->wanted)) return;

  CHECK(is_acceptable(request, plan->setup));
  CHECK(plan->bindings.size > 0 || !is_acceptable(request, request->wanted));
}

// Returns the furthest value toward `goal` that one setting may jump to, or else its present one.
static int32_t furthest(const Model *model, laser_Setup from, laser_Setting setting, int32_t goal) {
  int32_t reached = steps_of(from, setting);
  if (allows(model, changed(from, setting, goal))) return goal;

  // From here on, `goal` is forbidden. Without a band, so is all that's beyond a forbidden value.
  while (abs(goal - reached) > 1) {
    int32_t next = model->has_band ? goal + (goal < reached ? 1 : -1) : reached + (goal - reached) / 2;
    if (allows(model, changed(from, setting, next))) reached = next;
    else goal = next;
  }
  return reached;
}

// Counts the changes when the settings take turns, or returns INT_MAX if they get stuck.
static int changes_by_turns(const Model *model, laser_Setup at, laser_Setup end, laser_Locks locks,
                            const laser_Setting turns[3]) {
  int count = 0;
  while (!is_same(at, end)) {
    int before = count;
    for (int i = 0; i < 3; i++) {
      int32_t goal = steps_of(end, turns[i]), steps = furthest(model, at, turns[i], goal);
      if (steps == steps_of(at, turns[i]) || (is_locked(locks, turns[i]) && steps != goal)) continue;
      at = changed(at, turns[i], steps);
      count++;
    }
    if (count == before) return INT_MAX;
  }
  return count;
}

static int fewest_changes(const Model *model, laser_Setup start, laser_Setup end, laser_Locks locks) {
  const laser_Setting all[] = {laser_Setting_rate, laser_Setting_energy, laser_Setting_length};
  int fewest = INT_MAX;
  for (int first = 0; first < 3; first++) {
    for (int second = 0; second < 3; second++) {
      if (second == first) continue;
      const laser_Setting turns[] = {all[first], all[second], all[3 - first - second]};
      int count = changes_by_turns(model, start, end, locks, turns);
      if (count < fewest) fewest = count;

      // The third setting may instead wait for the others, and then make one change.
      laser_Setup nearly = changed(end, turns[2], steps_of(start, turns[2]));
      count = changes_by_turns(model, start, nearly, locks, turns);
      if (count < fewest - 1) fewest = count + !is_same(nearly, end);
    }
  }
  return fewest;
}

static void check_order(const Model *model, laser_Setup current, const laser_Request *request,
                        const laser_Plan *plan) {
  size_t fewest = fewest_changes(model, current, plan->setup, request->locks);
  CHECK(plan->order.is_some == (fewest <= laser_default_effort().max_changes));
  CHECK((plan->in_the_way.size == 0) == plan->order.is_some);
  if (!plan->order.is_some) return;

  CHECK(plan->order.value.size == fewest);
  for (size_t i = 0; i < plan->order.value.size; i++) {
    laser_Change change = plan->order.value.data[i];
    current = changed(current, change.setting, steps_of(change.setup, change.setting));
    CHECK(is_same(current, change.setup) && allows(model, current));
  }
  CHECK(is_same(current, plan->setup));
}

typedef struct {
  const Model *model;
  const laser_Unit *unit;
  bool gives_bounds;
  unsigned seed;
  int plans, orders, staircases;
  double total_ms, worst_ms;
} Worker;

// Half of these are small, and a few are over the range.
static int32_t random_steps(Worker *worker, int32_t highest) {
  int32_t steps = rand_r(&worker->seed) % (highest + highest / 20);
  return rand_r(&worker->seed) % 2 ? steps : steps >> rand_r(&worker->seed) % 12;
}

// These are drawn without regard to the wanted value, which they often leave out.
static laser_Bounds random_bounds(Worker *worker, int32_t highest) {
  int64_t low = random_steps(worker, highest), high = low + random_steps(worker, highest);
  laser_Bounds bounds = {0};
  if (rand_r(&worker->seed) % 4 == 0) bounds.lowest = (laser_IntOrNone){.is_some = true, .value = low};
  if (rand_r(&worker->seed) % 4 == 0) bounds.highest = (laser_IntOrNone){.is_some = true, .value = high};
  return bounds;
}

static laser_Request random_request(Worker *worker) {
  laser_Request request = {0};
  request.wanted.rate = random_steps(worker, worker->model->highest.rate);
  request.wanted.energy = random_steps(worker, worker->model->highest.energy);
  request.wanted.length = random_steps(worker, worker->model->highest.length);
  request.priority = rand_r(&worker->seed) % 6;
  request.locks.rate = rand_r(&worker->seed) % 6 == 0;
  request.locks.energy = rand_r(&worker->seed) % 6 == 0;
  request.locks.length = rand_r(&worker->seed) % 6 == 0;
  if (!worker->gives_bounds) return request;

  request.acceptable.rate = random_bounds(worker, worker->model->highest.rate);
  request.acceptable.energy = random_bounds(worker, worker->model->highest.energy);
  request.acceptable.length = random_bounds(worker, worker->model->highest.length);
  return request;
}

static double thread_ms(void) {
  struct timespec now;
  clock_gettime(CLOCK_THREAD_CPUTIME_ID, &now);
  return now.tv_sec * 1e3 + now.tv_nsec / 1e6;
}

// Each request starts from the answer to the one before.
static void *work(void *argument) {
  Worker *worker = argument;
  laser_Effort effort = laser_default_effort();
  laser_Setup current = {0, 0, 0};

  for (int i = 0; i < requests_per_thread; i++) {
    laser_Request request = random_request(worker);
    double start = thread_ms();
    laser_PlanOrRefusal plan = laser_Unit_plan(worker->unit, &current, &request, &effort);
    double elapsed = thread_ms() - start;
    worker->total_ms += elapsed;
    if (elapsed > worker->worst_ms) worker->worst_ms = elapsed;

    laser_TextList broken = laser_Unit_broken_limits(worker->unit, &request.wanted);
    CHECK((broken.size == 0) == allows(worker->model, request.wanted));
    laser_drop_TextList(&broken);

    if (plan.kind == laser_PlanOrRefusal_failed) {
      CHECK(plan.failed == laser_Refusal_nothing_fits && !allows(worker->model, request.wanted));
      CHECK(!keeps_locks(&request, current) || !is_acceptable(&request, current) ||
            !allows(worker->model, current));
      continue;
    }

    check_plan(worker->model, &request, &plan.ok);
    check_order(worker->model, current, &request, &plan.ok);
    worker->plans++;
    worker->orders += plan.ok.order.is_some;
    worker->staircases += plan.ok.order.is_some && plan.ok.order.value.size > 3;
    current = plan.ok.setup;
    laser_drop_Plan(&plan.ok);
  }
  return NULL;
}

// Returns how many of the orders were staircases.
static int check_model(const Model *model, bool gives_bounds) {
  char text[sizeof table_limits + 100];
  int size = snprintf(text, sizeof text, "rate 1..%d\nenergy 1..%d\nlength 1..%d\n%s%s",
                      model->highest.rate, model->highest.energy, model->highest.length, model->limits,
                      model->sweeps);
  laser_UnitOrBadDescription unit = laser_Unit_compile((laser_Bytes){(uint8_t *)text, (size_t)size});
  CHECK(unit.kind == laser_UnitOrBadDescription_ok);

  pthread_t threads[thread_count];
  Worker workers[thread_count], all = {0};
  for (int i = 0; i < thread_count; i++) {
    workers[i] = (Worker){.model = model, .unit = &unit.ok, .gives_bounds = gives_bounds, .seed = i + 1};
    CHECK(pthread_create(&threads[i], NULL, work, &workers[i]) == 0);
  }
  for (int i = 0; i < thread_count; i++) {
    CHECK(pthread_join(threads[i], NULL) == 0);
    all.plans += workers[i].plans;
    all.orders += workers[i].orders;
    all.staircases += workers[i].staircases;
    all.total_ms += workers[i].total_ms;
    if (workers[i].worst_ms > all.worst_ms) all.worst_ms = workers[i].worst_ms;
  }

  printf("%-14s %4d plans, %4d orders, %3d staircases, mean %.3f ms, worst %.1f ms\n",
         model->name, all.plans, all.orders, all.staircases,
         all.total_ms / (thread_count * requests_per_thread), all.worst_ms);
  CHECK(all.orders > thread_count * requests_per_thread / 2);
  laser_drop_Unit(&unit.ok);
  return all.staircases;
}

int main(void) {
  char *end = table_limits;
  for (int row = 1; row <= table_rows; row++) {
    end += sprintf(end, "row %d: if rate > %d then energy <= %d + 10 * length\n", row, row * 9000,
                   400000 / row);
  }

  for (int gives_bounds = 0; gives_bounds < 2; gives_bounds++) {
    puts(gives_bounds ? "With acceptable values:" : "Without acceptable values:");
    int staircases = 0;
    for (size_t i = 0; i < sizeof models / sizeof *models; i++) {
      staircases += check_model(&models[i], gives_bounds);
    }
    CHECK(staircases > 100);
  }
}
