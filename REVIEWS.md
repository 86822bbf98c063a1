# Reviews

## 2027-01-07, at dc9b6eb
One bug, which is a refusal. No plan was seen to have a forbidden setup, an altered lock or an
answer that isn't the nearest. Setups are rate,energy,length, and the effort is the default.

### What was tried
All of it went through the C library, from callers that aren't committed.
- 271,000 plans on small drawn units, with locks, acceptable values, sweeps, parking and forbidden
  current setups, against a separate model that tries every setup. The answers, bindings and limits
  in the way all agreed, and every order was valid.
- 5 million plans on full-sized drawn units, looking for searches that give up or are slow.
- Tables of up to 2,000 limits. The slowest plan took 9 s, and a staircase of 751 changes took 6 s.
- About 50 odd or mistyped lines, the ends of the 32-bit and 64-bit numbers, and README.md's C example.
- 60,000 rounds of compiling, planning and freeing on different threads. Memory stayed level.

### Bug: an ordinary request is refused when the ceiling on all three settings is in an `if`
    rate 1000..2000000
    energy 0..400000
    length 190..20000
    floor: rate * energy >= 38_000_000_000
    heat: if rate * energy * length > 400_000_000_000_000 then rate * energy <= 20_000_000_000

    ask FILE 200000,200000,250 200000,200000,20000 length,rate,energy

**The right answer** is 200000,190005,10526. The floor rules out what follows `then`, so this unit
allows just the setups of the heat unit in src/search.tests, which gives that answer. README.md says
that the default effort is enough for a floor and a ceiling on the same product, and for a floor on
two settings with a ceiling on all three, "each with or without an `if`". The window at length 10526
is over a million wide, which is several steps of the rate or the energy, so that exception doesn't
apply.

**The program** prints "the search gave up" after 0.5 s, and exits with 1. It refused 11 of 60 drawn
requests on this unit. It also gives up with each of these as the last line:

    heat: rate * energy * length <= 400_000_000_000_000 or rate * energy <= 20_000_000_000
    heat: if rate * energy * length > 400_000_000_000_000 then rate * length <= 1_000_000_000
    heat: if rate * energy * length > 400_000_000_000_000 then 20 * energy <= length

With the two sides of that `or` swapped, it gives the right answer at once.

### For the owner to decide
README.md or NOTES.md permits each of these, but each could hurt a user.
1. **An allowed request ignores its own acceptable values, without a word.** On sample.unit,
   100,300,600 with `energy=..200` gives energy 300. And with `energy=95..`, 100,50,250 gives energy
   50, while 100,50,189 gives 95. This is the first open question in NOTES.md.
2. **A condition in a name is still ignored if it's written with `≤` or `=`.** The line
   `rate * energy ≤ 40000 peak: 2 * energy <= length`, where two lines ran together, is accepted,
   and 1000,300,600 is then allowed. `if length ≤ 300: energy <= 20` holds the energy to 20 at length
   5000. Likewise `rate sweeps peak: 2 * energy <= length` is just a limit, so the rate doesn't sweep.
3. **A staircase is missed on plain units, where the third setting only has to wait.** Add
   `floor: rate * energy >= 30_000` to sample.unit. From 600,50,1000, wanted 1900,20,250 has no order.
   Yet wanted 1900,20,1000 has one of nine changes, and one more finishes the trip. On two similar
   units, at least 46 and 104 of 3,000 drawn plans missed an order. README.md's "11 of 51,735"
   suggests that it's far rarer.
4. **An acceptable value can turn an answer into "the search gave up".** Take `rate 1000..40000000`,
   `energy 0..400000`, `length 190..20000`, a floor of 10^12 on `rate * energy` and a ceiling of
   3.1 * 10^15 on all three. Wanted 4000000,3300,12000 with priority length,energy,rate is answered.
   With `rate=..6000000` it's refused, though 5000000,200000,3100 fits. The window closes at length
   3100, which is the known exception, but round numbers make that happen.
5. **An answer may be altered with no reason given.** On sample.unit, 420,40,250 with `rate=500..`
   gives rate 500 and names no limit. This is the second open question in NOTES.md.
6. **A caller that fills a request field by field, without zeroing it, may now abort.** With the
   bytes of `acceptable` left as 0xAB, the process aborted. With them left as 1, the request was
   refused.

## 2027-01-07, at 242825a
Two bugs: a plan that takes minutes, and a refusal. The code is the same as in the review above, so
this one looked elsewhere. Setups are rate,energy,length, and the effort is the default.

### What was tried
All of it went through the C library, from callers that aren't committed.
- Calibration tables, in which each row covers only its own band of rates, or its own cell of rate
  and length. They had up to 4,050 limits. On the cells, the slowest plan took 8 s.
- 4.8 million plans on full-sized units, looking only for searches that give up. Each unit was drawn
  around a known setup, from floors, ceilings, ratios, and bands on a setting or on a product.
- Failing each allocation of a compile and of three plans inside `laser_TRY`, with the plans on four
  threads that share a unit. Also an invalid priority there, an empty description, and reading a
  plan after its unit is freed. All behaved, and valgrind saw no error or leak.
- A description that's cut short, doubled, piped in or in UTF-16, and comments in other styles.

### Bug 1: an allowed request takes minutes on a table that gives each band of rates a power window
This writes a unit with 1,000 bands of 2 kHz. In each, the power has to be within about 2% of 30 W.

    awk -v n=1000 'BEGIN {
      print "rate 1..2000000\nenergy 0..400000\nlength 190..20000"
      for (i = 0; i < n; i++) {
        band = "if rate > " 2000000 / n * i " and rate <= " 2000000 / n * (i + 1)
        print "hot " i ": " band " then rate * energy <= 1000 * " 30600000 + i
        print "cold " i ": " band " then rate * energy >= 1000 * " 29400000 + i
      }
    }' > FILE

    ask FILE 100000,300000,250 2000000,15000,250 rate,energy,length

**The right answer** is the wanted setup and a staircase of 151 changes, in a few seconds at most.
With the line `rate sweeps` added, the same output takes 0.3 s. README.md speaks of tables of 2,000
limits, and says that with 200 the slowest of a thousand plans took about 20 ms.

**The program** gives that answer after 160 s, during which the control program's call is blocked.
It takes 50 s with `n=500`, and 1.9 s with `n=100`, which is 200 limits. With those 200 and a window
of 0.5%, it takes 9 s.

### Bug 2: a unit with only bands, or a band and a ceiling, refuses an ordinary request
    rate 1000..2000000
    energy 0..400000
    length 190..20000
    a: rate * energy < 10_000_000_000 or rate * energy > 60_000_000_000
    b: rate * energy < 60_000_000_000 or rate * energy > 300_000_000_000

    ask FILE 50000,100000,250 400000,150000,250 rate,energy,length energy=100000..

**The right answer** is 99999,100001,250. The two bands touch, so together they forbid 10 to 300 W,
and that's what the program answers when they're written as one. README.md says that the default
effort is enough for ceilings and bands, and this unit has nothing else.

**The program** prints "the search gave up" after 0.4 s, and exits with 1. It also does with these
two limits in their place, which have the same answer:

    power: rate * energy <= 60_000_000_000
    band: rate * energy > 60_000_000_000 or rate * energy < 10_000_000_000

With the sides of that last `or` swapped, it answers at once. So this may be kin to the bug in the
review above, but it needs no `if` and no product of all three settings.

### For the owner to decide
README.md or NOTES.md permits each of these, but each could hurt a user.
1. **A description that's cut short may be accepted, with a weaker limit.** End sample.unit one
   digit early in its resonance line, at `rate < 410 or rate > 43`. It compiles, and 420,40,250 is
   then allowed. Nothing marks a description's end, not even a last line break.
2. **A motor can't be turned down from a setup that's over a limit.** On motors.unit, from
   1000,45,250 there's no order to 1000,10,250, or even to energy 0. The sweep's first steps are still
   over the average power, though each is less so. On sample.unit it's one change.
3. **A limit that's named `#1` is dropped without a word.** `#1: rate * energy <= 40000` is a comment.
   The other way round, `// old: energy <= 20` is a limit that's kept. "Describing a unit" shows a
   comment, but gives no rule for them.
4. **Two plain limits can meet along a curve, and the search then gives up.** With the ranges of
   bug 2, take `6 * length <= energy` and `rate * energy <= 3800000 * length`. Wanted
   1000000,330000,9800 with priority rate,energy,length is refused, though 633333,120000,20000 is the
   answer. About 1 in 70 drawn units that could have such ratios refused one of 30 requests.
5. **A staircase of 601 changes is preferred to parking in 3.** With the ranges of bug 2, take
   `rate * energy <= 30_150_000_000`, `if energy > 0 then rate * energy >= 29_850_000_000` and
   `energy parks at 0`, and ask as in bug 1.
