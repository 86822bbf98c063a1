// The small caller, and the example to copy. It asks the library about one request, and prints the
// plan. Its calls to the library are in main and answer, and README.md says how to build and run it.
#include "laser.h"
#include <ctype.h>
#include <errno.h>
#include <inttypes.h>
#include <stdio.h>
#include <stdlib.h>
#include <string.h>

// These are in the order of laser_Setting and laser_Priority.
static const char *const settings[] = {"rate", "energy", "length"};
static const char *const priorities[] = {
  "rate,energy,length", "rate,length,energy", "energy,rate,length",
  "energy,length,rate", "length,rate,energy", "length,energy,rate",
};

static int usage(void) {
  fputs("usage: ask FILE CURRENT WANTED PRIORITY [LOCKED | SETTING=[LOWEST]..[HIGHEST]]...\n"
        "as in: ask sample.unit 1000,40,250 420,300,250 rate,length,energy energy rate=100..\n",
        stderr);
  return 2;
}

// Reads "RATE,ENERGY,LENGTH".
static bool parse_setup(const char *text, laser_Setup *setup) {
  int32_t *values[] = {&setup->rate, &setup->energy, &setup->length};
  for (int i = 0; i < 3; i++) {
    char *end;
    long long value = strtoll(text, &end, 10);
    if (end == text || *end != (i < 2 ? ',' : '\0')) return false;
    if (value < INT32_MIN || value > INT32_MAX) return false;
    *values[i] = (int32_t)value;
    text = end + 1;
  }
  return true;
}

static bool parse_priority(const char *text, laser_Priority *priority) {
  for (*priority = 0; *priority < 6; ++*priority) {
    if (strcmp(text, priorities[*priority]) == 0) return true;
  }
  return false;
}

static bool parse_lock(const char *text, laser_Locks *locks) {
  if (strcmp(text, "rate") == 0) locks->rate = true;
  else if (strcmp(text, "energy") == 0) locks->energy = true;
  else if (strcmp(text, "length") == 0) locks->length = true;
  else return false;
  return true;
}

// Reads a whole number if the text starts with one, and moves past it. One that's too large for
// strtoll comes back as the nearest that isn't, which is just as far outside every range.
static laser_IntOrNone parse_end(const char **text) {
  const char *digits = *text + (**text == '-' || **text == '+');
  if (!isdigit((unsigned char)*digits)) return (laser_IntOrNone){0};

  char *rest;
  laser_IntOrNone end = {.is_some = true, .value = strtoll(*text, &rest, 10)};
  *text = rest;
  return end;
}

static bool is_given(laser_Bounds bounds) { return bounds.lowest.is_some || bounds.highest.is_some; }

// Reads "LOWEST..HIGHEST", which may leave out one of the two.
static bool parse_bounds(const char *text, laser_Bounds *bounds) {
  bounds->lowest = parse_end(&text);
  if (strncmp(text, "..", 2) != 0) return false;
  text += 2;
  bounds->highest = parse_end(&text);
  return *text == '\0' && is_given(*bounds);
}

// Reads "SETTING=LOWEST..HIGHEST", unless that setting already has its acceptable values.
static bool parse_acceptable(const char *text, laser_Acceptable *acceptable) {
  laser_Bounds *bounds[] = {&acceptable->rate, &acceptable->energy, &acceptable->length};
  for (int i = 0; i < 3; i++) {
    size_t size = strlen(settings[i]);
    if (strncmp(text, settings[i], size) != 0 || text[size] != '=') continue;
    return !is_given(*bounds[i]) && parse_bounds(text + size + 1, bounds[i]);
  }
  return false;
}

// Returns all of a file, which the caller frees, or NULL with errno set.
static uint8_t *read_file(const char *path, size_t *size) {
  FILE *file = fopen(path, "rb");
  if (!file) return NULL;

  uint8_t *bytes = NULL;
  *size = 0;
  for (size_t capacity = 4096; !feof(file) && !ferror(file); capacity *= 2) {
    uint8_t *larger = realloc(bytes, capacity);
    if (!larger) break;
    bytes = larger;
    *size += fread(bytes + *size, 1, capacity - *size, file);
  }

  int error = errno;
  if (!feof(file)) {
    free(bytes);
    bytes = NULL;
  }
  fclose(file);
  errno = error;
  return bytes;
}

static void print_setup(laser_Setup setup) {
  printf("rate %" PRId32 ", energy %" PRId32 ", length %" PRId32 "\n",
         setup.rate, setup.energy, setup.length);
}

static void print_plan(const laser_Plan *plan) {
  printf("nearest: ");
  print_setup(plan->setup);

  for (size_t i = 0; i < plan->bindings.size; i++) {
    const laser_Binding *binding = &plan->bindings.data[i];
    printf("%s can't go %s: %.*s\n", settings[binding->setting],
           binding->direction == laser_Direction_up ? "up" : "down",
           (int)binding->limit.size, binding->limit.data);
  }

  if (!plan->order.is_some) {
    puts("no order of changes was found");
    for (size_t i = 0; i < plan->in_the_way.size; i++) {
      printf("in the way: %.*s\n", (int)plan->in_the_way.data[i].size, plan->in_the_way.data[i].data);
    }
    return;
  }
  for (size_t i = 0; i < plan->order.value.size; i++) {
    const laser_Change *change = &plan->order.value.data[i];
    printf("%zu. %s %s: ", i + 1, change->parks ? "park" : "change", settings[change->setting]);
    print_setup(change->setup);
  }
}

static const char *explain(laser_Refusal refusal, laser_Acceptable acceptable) {
  if (refusal != laser_Refusal_nothing_fits) return "the search gave up";
  if (is_given(acceptable.rate) || is_given(acceptable.energy) || is_given(acceptable.length)) {
    return "no allowed setup is acceptable";
  }
  return "no allowed setup has the locked values";
}

static int answer(const laser_Unit *unit, laser_Setup current, laser_Request request) {
  laser_Effort effort = laser_default_effort();
  laser_PlanOrRefusal plan = laser_Unit_plan(unit, &current, &request, &effort);
  if (plan.kind == laser_PlanOrRefusal_failed) {
    puts(explain(plan.failed, request.acceptable));
    return 1;
  }

  print_plan(&plan.ok);
  laser_drop_Plan(&plan.ok);
  return 0;
}

int main(int argc, char **argv) {
  laser_Setup current;
  laser_Request request = {0};
  if (argc < 5 || !parse_setup(argv[2], &current) || !parse_setup(argv[3], &request.wanted) ||
      !parse_priority(argv[4], &request.priority)) return usage();
  for (int i = 5; i < argc; i++) {
    if (!parse_lock(argv[i], &request.locks) &&
        !parse_acceptable(argv[i], &request.acceptable)) return usage();
  }

  size_t size;
  uint8_t *description = read_file(argv[1], &size);
  if (!description) {
    perror(argv[1]);
    return 2;
  }

  laser_UnitOrBadDescription unit = laser_Unit_compile((laser_Bytes){description, size});
  free(description);
  if (unit.kind == laser_UnitOrBadDescription_failed) {
    fprintf(stderr, "%s:%" PRId64 ": %.*s\n", argv[1], unit.failed.line,
            (int)unit.failed.message.size, unit.failed.message.data);
    laser_drop_BadDescription(&unit.failed);
    return 2;
  }

  int status = answer(&unit.ok, current, request);
  laser_drop_Unit(&unit.ok);
  if (fflush(stdout) != 0 || ferror(stdout)) {
    perror("can't write the answer");
    return 2;
  }
  return status;
}
