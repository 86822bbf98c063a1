# Nearest allowed laser settings
This library is for programs in C that control a pulsed laser. It turns a customer's request into
the nearest settings that the laser's limits allow, and finds a safe order for changing to them. It
never touches the hardware.

A laser has three **settings**: pulse rate, pulse energy and pulse length. A **setup** is a value
for each of them, in whole steps. A text describes each **unit**, or laser, by giving each setting's
range and the **limits** that link the settings. A setup is **allowed** if it's within the ranges
and satisfies all the limits.

You compile a unit's description once, and then ask for a **plan** for each request. A plan has:
- The **answer**, which is the wanted setup if that's allowed, and otherwise the nearest allowed
  one.
- The limits that **bind**, which are those that moving one setting of the answer by one step would
  break.
- An **order**, which changes one setting at a time from the current setup to the answer, and keeps
  to allowed setups. If none is found, the plan names the limits that are **in the way**.

## Try it
These commands build the library and a small caller, hosts/c/ask.c, and ask for one plan.

    stet release laser.stet --lib c -o dist/c
    cc -O2 -iquote dist/c hosts/c/ask.c dist/c/laser_rt.c dist/c/liblaser.a -pthread -o dist/ask
    dist/ask hosts/c/sample.unit 1000,40,250 420,300,250 rate,length,energy energy

The arguments are the unit's description, its current rate, energy and length, the wanted ones, and
the settings from most to least important. The last word locks the energy, so that it isn't altered.
The wanted setup isn't allowed, so the caller prints the answer, the limits that bind and the order.

    nearest: rate 133, energy 300, length 600
    rate can't go up: average power
    energy can't go up: average power
    energy can't go up: peak power
    length can't go down: peak power
    1. change rate: rate 133, energy 40, length 250
    2. change length: rate 133, energy 40, length 600
    3. change energy: rate 133, energy 300, length 600

## Describing a unit
This is the unit in hosts/c/sample.unit.

    # One step is 1 kHz of rate, 1 µJ of energy, or 1 fs of length.
    rate 1..2000
    energy 0..400
    length 190..20000

    average power: rate * energy <= 40_000
    peak power: 2 * energy <= length
    resonance: rate < 410 or rate > 430
    compressor: if length < 300 and rate > 1000 then energy <= 20

- Each setting needs a range, which includes both ends and lies within 0..2,000,000,000.
- A limit is a unique name, a colon, and comparisons (`<`, `<=`, `>`, `>=`) joined by `or`. It may
  begin with `if`, comparisons joined by `and`, and `then`.
- Each side of a comparison adds and subtracts products of whole numbers and settings. A product
  can't have a setting twice. There's no division, so write `energy / length <= 0.5` as
  `2 * energy <= length`.
- To keep the arithmetic exact, numbers may come to 10^18, and the factor of
  `rate * energy * length` to 10^9.
- A setting may have a line like `rate sweeps`, if it passes through every value on its way to a new
  one. It may also have one like `energy parks at 0`, which gives a value in its range where it can
  wait while the others change. These lines may stand anywhere, and "Orders" says what they do.
- `#` starts a comment wherever it stands, and nothing else does. So `#1: energy <= 20` is only a
  comment, and `// old: energy <= 20` is a limit.
- A line with a colon is always a limit, and whatever is before the colon is only its name, even if
  that has `≤`, `=` or "rate sweeps". So `if length ≤ 300: energy <= 20` holds at every length.
- A name can't have `<` or `>`, since a condition there would be ignored. So write "above 1 MHz",
  and not "rate > 1 MHz".
- Lines end in LF or CR LF. A line is refused, even if it's a comment, if it has text both before
  and after a CR, a vertical tab, a form feed, U+0085, U+2028 or U+2029, since an editor may show
  it as two.
- Nothing marks a description's end. One that's cut short may be accepted with weaker limits, so the
  caller has to pass all of it.

## Calling it
This program builds as ask.c does, and prints `400 40 250` and then `400 100 250`. For a fuller
example to copy, see hosts/c/ask.c.

```c
#include "laser.h"
#include <stdio.h>
#include <string.h>

int main(void) {
  const char *text = "rate 1..2000\nenergy 0..400\nlength 190..20000\npower: rate * energy <= 40000";
  laser_UnitOrBadDescription unit = laser_Unit_compile((laser_Bytes){(const uint8_t *)text, strlen(text)});
  if (unit.kind == laser_UnitOrBadDescription_failed) {
    laser_drop_BadDescription(&unit.failed);  // It has a line and a message.
    return 1;
  }

  laser_Setup current = {.rate = 1000, .energy = 40, .length = 250};
  laser_Request request = {
    .wanted = {.rate = 500, .energy = 100, .length = 250},
    .priority = laser_Priority_rate_energy_length,
    .locks = {.energy = true},
  };
  laser_Effort effort = laser_default_effort();

  laser_PlanOrRefusal plan = laser_Unit_plan(&unit.ok, &current, &request, &effort);
  if (plan.kind == laser_PlanOrRefusal_ok) {
    if (!plan.ok.order.is_some) puts("There's no known way to get there.");
    for (size_t i = 0; plan.ok.order.is_some && i < plan.ok.order.value.size; i++) {
      laser_Setup next = plan.ok.order.value.data[i].setup;
      printf("%d %d %d\n", next.rate, next.energy, next.length);
    }
    laser_drop_Plan(&plan.ok);
  }
  laser_drop_Unit(&unit.ok);
}
```
- Zero a request before you fill it in, as this one's initializer does. A field that was never set
  may abort the process.
- Check that there's an order before you move the laser. An empty one means that it's already there.
- A request may be refused. It's `nothing_fits` if no allowed setup has the locked values and is
  acceptable, or `out_of_effort` if the search for the answer gave up.
- The effort caps the work. `max_splits` says how many times a search may split a region of setups
  in two, and is 250,000 by default. `max_changes` says how many changes an order may have, and is
  1,000 by default.
- `laser_Unit_broken_limits` names the limits that any setup breaks, such as a refused request.
- Text that the library returns has a size, and no zero byte after it.
- Threads may share a unit.
- A `priority` that isn't one of the six aborts the process, as does running out of memory, unless
  the call is inside `laser_TRY`, which laser_rt.h describes.

## Priorities, locks and acceptable values
The nearest setup has the most important setting as close as it can be, then the second, and then
the third. A lock outranks them all.

A request may also give a lowest and a highest **acceptable** value for each setting, which narrow
the choice when the wanted setup isn't allowed. Both ends are included, and they may be any whole
numbers. In C, write `.acceptable = {.rate = {.lowest = {.is_some = true, .value = 350}}}`, and an
end that's left zeroed isn't given. The small caller takes `energy=95..`, `length=..400` or
`rate=400..500`, in any order among the locks.

This request would get rate 450 and energy 88, but the material needs an energy of at least 95.

    dist/ask hosts/c/sample.unit 1000,40,250 450,100,250 rate,energy,length energy=95..

    nearest: rate 409, energy 97, length 250
    rate can't go up: resonance
    energy can't go up: average power
    1. change rate: rate 409, energy 40, length 250
    2. change energy: rate 409, energy 97, length 250

With `rate=431..` as well, nothing fits, so it prints "no allowed setup is acceptable" and exits
with 1.

Acceptable values are only about where the laser ends up, so an order may pass through other values,
or park at one. They aren't limits, and are never listed as binding, broken or in the way. So a
value that stops at an acceptable end may have no binding.

## Orders
An order lists the setup after each change. The library tries three kinds, and returns the first
that works within `max_changes`, even if a later kind would be shorter.
1. It changes each setting once.
2. It makes a **staircase** of smaller changes. The settings take turns, and each goes as far as it
   can. Or two do that while the third waits, and its one change finishes the trip.
3. It **parks** some settings that aren't locked. Each setting goes straight to its final value, or
   to its parking value and later straight to its final one. Only the first of those two changes has
   `parks` set, and both count toward `max_changes`.

A change is a **jump**, unless its setting sweeps. The values that a jump skips aren't checked, and
may lie in a band that a limit with `or` or `if` forbids. A **sweep** is still one change, but each
whole value after the one that it starts from has to be allowed, and that check is exact at any
effort. So a sweep can't leave a forbidden setup unless its first step is allowed, even to turn the
energy down.

In hosts/c/motors.unit, motors drive the rate and the energy.

    rate 1..2000
    energy 0..400
    length 190..20000

    average power: rate * energy <= 40_000
    peak power: 2 * energy <= length
    resonance: if energy > 10 then rate < 410 or rate > 430

    rate sweeps
    energy sweeps
    energy parks at 0

The rate can't cross the resonance with the energy up, so the plan turns the energy down first.

    dist/ask hosts/c/motors.unit 1000,40,250 300,100,250 rate,energy,length

    nearest: rate 300, energy 100, length 250
    1. park energy: rate 1000, energy 0, length 250
    2. change rate: rate 300, energy 0, length 250
    3. change energy: rate 300, energy 100, length 250

With the energy locked, it can't be parked, and there's no order.

    dist/ask hosts/c/motors.unit 1000,40,250 300,100,250 rate,energy,length energy

    nearest: rate 300, energy 100, length 250
    no order of changes was found
    in the way: average power
    in the way: resonance

With no order, each way of changing each differing setting once has a first forbidden setup.
`in_the_way` names the limits that those setups break, with the ranges first. It's empty if there's
an order, or if only `max_changes` rules out changing each setting once.

## Where it falls short
### An order may be missed
"No order" doesn't mean that none exists. An order takes no detour but parking, and a staircase may
be missed, such as one in which a setting has to stop short, or move partway through. One that's
found needn't be the shortest.

How often depends on the unit. In trials with settings that all jump, a staircase was missed in 1 of
75,580 plans on small random units, where few need one, and in 91 of 49,080 on narrow windows with a
few more limits.

### The search may give up
A higher `max_splits` or another priority may then find the answer. With fine steps, the search has
been seen to give up in two kinds of place:
- It may give up where the window between a floor and a ceiling closes to less than one step of a
  setting. Even a wide window may do that, when the setting that matters most goes as far as it can.
- It may give up where limits meet along a curve, other than a floor and a ceiling on the same sum
  or product, or a floor on the product of two settings and a ceiling on that of all three. One more
  term may be enough, as with a floor on `rate * energy + 1000 * length` and a ceiling on all three.
  Each side of a band counts as a floor or a ceiling. A limit with over 16 comparisons may make the
  search give up on any curve.

`max_splits` is for each search. If a limit has more than one comparison that links settings, as a
band on `rate * energy` does, two shorter searches come before the full one. They have a hundredth
and a quarter of the splits, and the second takes that limit case by case.

### A large unit takes longer
| The work | The time that was measured |
|-|-|
| A plan, with steps of 1 Hz and 1 nJ and five limits | About 0.05 ms |
| The same, with 200 limits | About 1 ms, and 20 ms for the slowest of a thousand |
| The search for the answer, on a table of 1,000 power windows | Up to 1 s |
| A search that reaches the default effort, with a few limits | From 0.3 to 2 s |
| Parking, which checks 550 changes at most, with 20,000 limits | About 1 s |
| A staircase of 151 changes, with 2,000 limits | From 0.1 to 0.3 s |
| A staircase of 601 changes, with 2,000 limits | Under 1 s |

More limits make a search longer in proportion. A staircase takes no splits, and its time goes by
its changes times the limits.

## What's proved
The claims are in laser.stet, in this order. No rule rests on a check at run time.

**For every description that's accepted:**
- The unit allows just the setups that satisfy each range and limit as the text states it, and each
  has the name that the text gives it. So the limits and names below are those of the text.
- A setting sweeps just when the text says so, and has just the parking value that the text gives.
- No limit's name has `<` or `>`.
- No line has text both before and after a vertical tab, a form feed, U+0085, U+2028 or U+2029.

**For every setup,** the list of broken limits names each one that it breaks, and no other.

The next four lists are about every request, whatever the unit, the current setup and the effort. A
request that isn't already allowed may be refused as `out_of_effort`, and nothing is proved about
how often. So what they say of a plan holds for each one that's returned.

**The answer:**
- It's allowed, and has the locked values.
- A request that's allowed comes back unchanged, even if it's outside its own acceptable values.
- Any other request's answer is acceptable in all three settings. So no value is ever altered past
  the lowest or the highest that was given.
- No allowed and acceptable setup with the locked values is nearer, and a tie goes to the lower
  values. `nothing_fits` means that there's no such setup at all.

**The bindings:**
- A limit is listed as binding, for a setting and a direction, just when one step that way would
  break it.
- So each altered value has a limit that stops it from moving toward the wanted one, unless the next
  step wouldn't be acceptable.

**What an order does:**
- It changes one setting at a time, ends at the answer, and has at most `max_changes` changes.
- In an order that doesn't park, each change goes toward the final value and never past it. In one
  that parks, each setting goes to its final value straight or by way of its parking value, and only
  the change to the parking value is marked.
- The setup after each change is allowed, and so is each one that a sweeping setting passes through.
  Nothing is proved of the values that a jump skips.
- A locked setting is never parked. After each change it has its current value or the locked one.

**When there's an order:**
- If changing each setting once would work, and `max_changes` allows that many changes, there's an
  order, with one change for each setting that differs.
- If changing each setting once would work, nothing is parked, whatever `max_changes` is.
- If parking would work within `max_changes`, there's an order, however low `max_splits` is. If that
  order parks, no other that parks is shorter.
- The limits in the way are just those that "Orders" describes. With no order, there's at least one,
  unless only `max_changes` rules out changing each setting once.

**Every call** finishes and doesn't panic, whatever bytes a description has. No arithmetic
overflows, and no index is out of range.

### Where the proofs stop
- What a text means is defined in src/meaning.stet, which shares none of the compiler's code. That
  it matches "Describing a unit" above rests on reading it, and on the tests.
- They don't say that a well-formed description is accepted. They do say that once its lines are
  accepted, it's only refused if it allows no setup.
- They set no limit on a call's time or memory.
- They assume the claims of Stet's standard library. They don't cover the C code on either side of
  a call, an invalid `priority` or pointer, a field that was never set, or running out of memory.

## What's only tested
- Well-formed descriptions are accepted, which is tried on random ones that use the whole format.
  Others, such as one with a bare CR, are refused with the right line and message, which is tried on
  examples.
- Bindings, broken limits and the limits in the way come in the right order, and none comes twice.
- The lines on sweeping and parking change no binding or refusal, and a sweep over two billion
  values is quick to check.
- A staircase may pass through values that aren't acceptable, a zeroed `acceptable` gives none, and
  the small caller reads them as described.
- Staircases are found, and come before parking. They have as few changes as taking turns can give,
  with or without one setting that waits. Between a floor and a ceiling on two settings, that's also
  compared with trying every order that takes no detour.
- The default effort is enough for ceilings and bands, even ones that touch, for a floor and a
  ceiling on the same sum or product, and for a floor on the product of two settings with a ceiling
  on that of all three. Each may have an `if` or an `or`, with its comparisons in any order. That
  holds under every priority, with or without acceptable values, except where "The search may give
  up" says otherwise.
- Memory stays in proportion to the description, on tables of 2,000 limits.
- A staircase of up to 600 changes takes under 3 s, on random tables of up to 2,000 limits.
- Threads may share a unit.

The tests compare the library with trying every setup of random units, whose ranges are narrow but
may be as high as 2,000,000,000. test/plans.sh runs seven full-sized units from C on several
threads, with and without acceptable values, and works out for itself which requests should get an
order, and how long each should be. `stet test --scripts` runs all the tests, and `stet prove`
checks the proofs.
