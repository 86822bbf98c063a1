# Nearest allowed laser settings
A library for control programs in C. It compiles the limits that link a pulsed laser's rate, energy
and length. Given a customer's request, it returns the nearest allowed setup, the limits that bind
there and, when it finds one, an order for changing the settings. It never touches the hardware.

## Try it
    stet release laser.stet --lib c -o dist/c
    cc -O2 -iquote dist/c hosts/c/ask.c dist/c/laser_rt.c dist/c/liblaser.a -pthread -o dist/ask
    dist/ask hosts/c/sample.unit 1000,40,250 420,300,250 rate,length,energy energy

The arguments are the unit's description, its current rate, energy and length, the wanted ones, the
settings from most to least important, and then any locks and acceptable values, in any order.

    nearest: rate 133, energy 300, length 600
    rate can't go up: average power
    energy can't go up: average power
    energy can't go up: peak power
    length can't go down: peak power
    1. change rate: rate 133, energy 40, length 250
    2. change length: rate 133, energy 40, length 600
    3. change energy: rate 133, energy 300, length 600

## Acceptable values
A request may give a lowest and a highest acceptable value for each setting, as in `energy=95..`,
`length=..400` or `rate=400..500`. Both ends are included, and they may be any whole numbers. This
request would get rate 450 and energy 88, but the material needs an energy of at least 95.

    dist/ask hosts/c/sample.unit 1000,40,250 450,100,250 rate,energy,length energy=95..

    nearest: rate 409, energy 97, length 250
    rate can't go up: resonance
    energy can't go up: average power
    1. change rate: rate 409, energy 40, length 250
    2. change energy: rate 409, energy 97, length 250

With `rate=431..` as well, nothing fits, so it prints "no allowed setup is acceptable" and exits
with 1. A request that's already allowed still comes back unchanged, even if it's outside its own
acceptable values.

## Sweeping and parking
In hosts/c/motors.unit, motors drive the rate and the energy, so they pass through every value on
their way.

    rate 1..2000
    energy 0..400
    length 190..20000

    average power: rate * energy <= 40_000
    peak power: 2 * energy <= length
    resonance: if energy > 10 then rate < 410 or rate > 430

    rate sweeps
    energy sweeps
    energy parks at 0

The rate can't cross the resonance with the energy up, so the plan turns the energy down first.

    dist/ask hosts/c/motors.unit 1000,40,250 300,100,250 rate,energy,length

    nearest: rate 300, energy 100, length 250
    1. park energy: rate 1000, energy 0, length 250
    2. change rate: rate 300, energy 0, length 250
    3. change energy: rate 300, energy 100, length 250

With the energy locked, it can't be parked, and the plan says what's in the way.

    dist/ask hosts/c/motors.unit 1000,40,250 300,100,250 rate,energy,length energy

    nearest: rate 300, energy 100, length 250
    no order of changes was found
    in the way: average power
    in the way: resonance

## Describing a unit
    # One step is 1 kHz of rate, 1 µJ of energy, or 1 fs of length.
    rate 1..2000
    energy 0..400
    length 190..20000

    average power: rate * energy <= 40_000
    peak power: 2 * energy <= length
    resonance: rate < 410 or rate > 430
    compressor: if length < 300 and rate > 1000 then energy <= 20

- `#` starts a comment wherever it stands, and nothing else does. So `#1: energy <= 20` is only a
  comment, and `// old: energy <= 20` is a limit.
- Each setting needs a range, which includes both ends and lies within 0..2,000,000,000.
- A setting may have one line like `rate sweeps`, and one like `energy parks at 0`, whose value has
  to be in its range. They may stand anywhere. A line with a colon is always a limit.
- A limit is a unique name, a colon, and comparisons (`<`, `<=`, `>`, `>=`) joined by `or`. It may
  begin with `if`, comparisons joined by `and`, and `then`.
- A limit's name can't have `<` or `>`, since a condition there would be ignored. So write
  "above 1 MHz", and not "rate > 1 MHz".
- Whatever else is before a colon is only a name, even if it has `≤`, `=` or "rate sweeps". So
  `if length ≤ 300: energy <= 20` holds at every length.
- Each side of a comparison adds and subtracts products of whole numbers and settings. A product
  can't have a setting twice. There's no division, so write `energy / length <= 0.5` as
  `2 * energy <= length`.
- Lines end in LF or CR LF. A line is refused, even if it's a comment, if it has text both before
  and after a CR, a vertical tab, a form feed, U+0085, U+2028 or U+2029, since an editor may show
  it as two.
- To keep the arithmetic exact, numbers may come to 10^18, and the factor of
  `rate * energy * length` to 10^9.
- Nothing marks a description's end. One that's cut short may be accepted with weaker limits, so the
  caller has to pass all of it.

## Calling it
```c
#include "laser.h"
#include <stdio.h>
#include <string.h>

int main(void) {
  const char *text = "rate 1..2000\nenergy 0..400\nlength 190..20000\npower: rate * energy <= 40000";
  laser_UnitOrBadDescription unit = laser_Unit_compile((laser_Bytes){(const uint8_t *)text, strlen(text)});
  if (unit.kind == laser_UnitOrBadDescription_failed) {
    laser_drop_BadDescription(&unit.failed);  // It has a line and a message.
    return 1;
  }

  laser_Setup current = {.rate = 1000, .energy = 40, .length = 250};
  laser_Request request = {
    .wanted = {.rate = 500, .energy = 100, .length = 250},
    .priority = laser_Priority_rate_energy_length,
    .locks = {.energy = true},
    .acceptable = {.rate = {.lowest = {.is_some = true, .value = 350}}},
  };
  laser_Effort effort = laser_default_effort();

  laser_PlanOrRefusal plan = laser_Unit_plan(&unit.ok, &current, &request, &effort);
  if (plan.kind == laser_PlanOrRefusal_ok) {
    if (!plan.ok.order.is_some) puts("There's no known way to get there.");
    for (size_t i = 0; plan.ok.order.is_some && i < plan.ok.order.value.size; i++) {
      laser_Setup next = plan.ok.order.value.data[i].setup;
      printf("%d %d %d\n", next.rate, next.energy, next.length);  // 400 40 250, then 400 100 250
    }
    laser_drop_Plan(&plan.ok);
  }
  laser_drop_Unit(&unit.ok);
}
```
- **Nearest** means that the most important setting is as close as it can be, then the second, and
  then the third. A lock outranks them all.
- **Acceptable values** narrow the choice when the wanted setup isn't allowed. An end that's left
  zeroed isn't given. They're only about where the laser ends up, so an order may pass through other
  values, or park at one. They aren't limits, and are never listed as binding, broken or in the way,
  so a value that stops at an acceptable end may have no binding.
- **A limit binds** if moving one setting of the answer by one step would break it.
- **An order** lists the setup after each change. It changes each setting once if that's possible,
  otherwise tries a staircase of smaller changes, and only then parks, even if that would be
  shorter. In a staircase the settings take turns, and each goes as far as it can. Or two do that
  while the third waits, and its one change finishes the trip.
- **A change is a jump, unless its setting sweeps.** The values that a jump skips aren't checked,
  and may lie in a band that a limit with `or` or `if` forbids. A sweep is still one change, but
  each whole value after the one that it starts from has to be allowed. That check is exact at any
  effort. So a sweep can't leave a forbidden setup unless its first step is allowed, even to turn
  the energy down.
- **In an order that parks,** each setting goes straight to its final value, or to its parking value
  and later straight to its final one. Only the first of those two changes has `parks` set. A locked
  setting is never parked. All the changes count toward `effort.max_changes`.
- **"No order" doesn't mean that none exists.** An order takes no detour but parking, and a
  staircase may be missed, such as one in which a setting has to stop short, or move partway
  through. How often depends on the unit. With settings that all jump, it happened in 1 of 75,580
  plans on small drawn units, where few need a staircase, and in 91 of 49,080 on narrow windows with
  a few more limits. One that's found needn't be the shortest.
- **With no order, `in_the_way` says why.** Each way of changing each differing setting once has a
  first forbidden setup, and it names the limits that those break, with the ranges first. It's empty
  if there's an order, or if only `effort.max_changes` rules out changing each setting once.
- **A refusal** is `nothing_fits` if no allowed setup has the locked values and is acceptable, or
  `out_of_effort` if the search reached `effort.max_splits`. A higher `max_splits` or another
  priority may then find the answer. With fine steps, the search has been seen to give up in two
  kinds of place:
  - Where the window between a floor and a ceiling closes to less than one step of a setting. Even a
    wide window may do that, when the setting that matters most goes as far as it can.
  - Where limits meet along a curve, other than a floor and a ceiling on the same sum or product, or
    a floor on the product of two settings and a ceiling on that of all three. One more term may be
    enough, as with a floor on `rate * energy + 1000 * length` and a ceiling on all three. Each side
    of a band counts as a floor or a ceiling. A limit with over 16 comparisons may make the search
    give up on any curve.
- **`max_splits` is for each search.** If a limit has more than one comparison that links settings,
  as a band on `rate * energy` does, two shorter searches come before the full one. They have a
  hundredth and a quarter of the splits, and the second takes that limit case by case.
- `laser_Unit_broken_limits` names the limits that any setup breaks, such as a refused request.
- Text that the library returns has a size, and no zero byte after it. Threads may share a unit.
  A `priority` that isn't one of the six aborts the process, as does running out of memory, unless
  the call is inside `laser_TRY`, which laser_rt.h describes.

With steps of 1 Hz and 1 nJ and five limits, a plan takes about 0.05 ms. With 200 limits it takes
about 1 ms, and the slowest of a thousand took about 20 ms. On a table of 1,000 power windows, the
search for the nearest setup can take 1 s. With a few limits, a search that reaches the default
effort takes from 0.3 to 2 s, and more limits make that longer in proportion. Parking checks 550
changes at most, which took about 1 s with 20,000 limits. A staircase takes no splits, and its time
goes by its changes times the limits: with 2,000 limits, 151 changes take 0.1 to 0.3 s, and 601 take
under 1 s.

## What's proved
The claims are in laser.stet. For every description that's accepted:
- The unit allows just the setups that satisfy each range and limit **as the text states it**. So
  "the limits" below are those of the text.
- A setting sweeps just when the text says so, and has just the parking value that the text gives.
- No limit's name has `<` or `>`.
- No line has text both before and after a vertical tab, a form feed, U+0085, U+2028 or U+2029.
  Refusing a bare CR is only tested.

For every request, whatever the unit, the current setup and the effort:
- A request that's allowed comes back unchanged, even if it's outside its own acceptable values.
- `nothing_fits` means that no allowed setup has the locked values and is acceptable.

A request that isn't already allowed may be refused as `out_of_effort`, and nothing is proved about
how often. So the rules below hold for each plan that's returned:
- The answer is within the ranges, satisfies all the limits and has the locked values.
- Unless it's the wanted setup, it's acceptable in all three settings. So no value of an answer is
  ever altered past the lowest or the highest that was given.
- No allowed and acceptable setup with the locked values is nearer. A tie goes to the lower values.
- The setup after each change is allowed, and so is each one that a sweeping setting passes through.
  The values that a jump skips aren't checked.
- A locked setting is never parked. After each change it has its current value or the locked one.
- An order changes one setting at a time, ends at the answer, and has at most `max_changes` changes.
- In an order that doesn't park, each change goes toward the final value and never past it. In one
  that parks, each setting goes to its final value straight or by way of its parking value, and only
  the change to the parking value is marked.
- If changing each setting once would work, nothing is parked. If `max_changes` allows that many
  changes, there's an order, with one change for each setting that differs.
- If parking would work within `max_changes`, there's an order, however low `max_splits` is. If that
  order parks, no other that parks is shorter. That a staircase comes first is only tested.
- The limits in the way are just those that "Calling it" describes. With no order, there's at least
  one, unless only `max_changes` rules out changing each setting once.
- A limit is listed as binding, for a setting and a direction, just when one step that way would
  break it. So each altered value has a limit that stops it from moving toward the wanted one,
  unless the next step wouldn't be acceptable.

For every setup, the list of broken limits names each one that it breaks, and no other. There, in
the bindings and in the way, the names are those of the text.

For every call, whatever bytes a description has:
- It finishes, and doesn't panic. No arithmetic overflows, and no index is out of range.

### Where the proofs stop
- What a text means is defined in src/meaning.stet, which shares none of the compiler's code. That
  it matches "Describing a unit" above rests on reading it, and on the tests.
- They don't say that a well-formed description is accepted. They do say that once its lines are
  accepted, it's only refused if it allows no setup.
- They set no limit on a call's time or memory.
- They assume the claims of Stet's standard library. They don't cover the C code on either side of
  a call, an invalid `priority` or pointer, or running out of memory.
- They don't cover a request with a field that was never set, which may abort the process. So zero a
  request before filling it in.

## What's only tested
- That well-formed descriptions are accepted, on random ones that use the whole format. That others
  are refused, with the right line and message, on examples.
- That bindings, broken limits and the limits in the way come in the right order, and none twice.
- That the lines on sweeping and parking change no binding or refusal, and that a sweep over two
  billion values is quick to check.
- That a staircase may pass through values that aren't acceptable, that a zeroed `acceptable` gives
  none, and how the small caller reads them.
- That staircases are found, with as few changes as taking turns can give, with or without one
  setting that waits. Between a floor and a ceiling on two settings, that's also compared with
  trying every order that takes no detour. With other limits, a staircase may be missed, or a
  shorter one may exist.
- That the default effort is enough for ceilings and bands, even ones that touch, for a floor and a
  ceiling on the same sum or product, and for a floor on the product of two settings with a ceiling
  on that of all three. Each may have an `if` or an `or`, with its comparisons in any order.
  "Calling it" says where it may not be.
- That memory stays in proportion to the description, on tables of 2,000 limits.
- That a staircase of up to 600 changes takes under 3 s, on drawn tables of up to 2,000 limits.
- That threads may share a unit.

The tests compare the library with trying every setup of random units, whose ranges are narrow but
may be as high as 2,000,000,000. test/plans.sh runs seven full-sized units from C on several
threads, with and without acceptable values, and works out for itself which requests should get an
order, and how long each should be.

No rule rests on a check at run time.
