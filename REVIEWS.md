# Reviews

## 2027-01-07, at dc9b6eb
One bug, which is a refusal. No plan was seen to have a forbidden setup, an altered lock or an
answer that isn't the nearest. Setups are rate,energy,length, and the effort is the default.

### What was tried
All of it went through the C library, from callers that aren't committed.
- 271,000 plans on small drawn units, with locks, acceptable values, sweeps, parking and forbidden
  current setups, against a separate model that tries every setup. The answers, bindings and limits
  in the way all agreed, and every order was valid.
- 5 million plans on full-sized drawn units, looking for searches that give up or are slow.
- Tables of up to 2,000 limits. The slowest plan took 9 s, and a staircase of 751 changes took 6 s.
- About 50 odd or mistyped lines, the ends of the 32-bit and 64-bit numbers, and README.md's C example.
- 60,000 rounds of compiling, planning and freeing on different threads. Memory stayed level.

### Bug: an ordinary request is refused when the ceiling on all three settings is in an `if`
    rate 1000..2000000
    energy 0..400000
    length 190..20000
    floor: rate * energy >= 38_000_000_000
    heat: if rate * energy * length > 400_000_000_000_000 then rate * energy <= 20_000_000_000

    ask FILE 200000,200000,250 200000,200000,20000 length,rate,energy

**The right answer** is 200000,190005,10526. The floor rules out what follows `then`, so this unit
allows just the setups of the heat unit in src/search.tests, which gives that answer. README.md says
that the default effort is enough for a floor and a ceiling on the same product, and for a floor on
two settings with a ceiling on all three, "each with or without an `if`". The window at length 10526
is over a million wide, which is several steps of the rate or the energy, so that exception doesn't
apply.

**The program** prints "the search gave up" after 0.5 s, and exits with 1. It refused 11 of 60 drawn
requests on this unit. It also gives up with each of these as the last line:

    heat: rate * energy * length <= 400_000_000_000_000 or rate * energy <= 20_000_000_000
    heat: if rate * energy * length > 400_000_000_000_000 then rate * length <= 1_000_000_000
    heat: if rate * energy * length > 400_000_000_000_000 then 20 * energy <= length

With the two sides of that `or` swapped, it gives the right answer at once.

### For the owner to decide
README.md or NOTES.md permits each of these, but each could hurt a user.
1. **An allowed request ignores its own acceptable values, without a word.** On sample.unit,
   100,300,600 with `energy=..200` gives energy 300. And with `energy=95..`, 100,50,250 gives energy
   50, while 100,50,189 gives 95. This is the first open question in NOTES.md.
2. **A condition in a name is still ignored if it's written with `≤` or `=`.** The line
   `rate * energy ≤ 40000 peak: 2 * energy <= length`, where two lines ran together, is accepted,
   and 1000,300,600 is then allowed. `if length ≤ 300: energy <= 20` holds the energy to 20 at length
   5000. Likewise `rate sweeps peak: 2 * energy <= length` is just a limit, so the rate doesn't sweep.
3. **A staircase is missed on plain units, where the third setting only has to wait.** Add
   `floor: rate * energy >= 30_000` to sample.unit. From 600,50,1000, wanted 1900,20,250 has no order.
   Yet wanted 1900,20,1000 has one of nine changes, and one more finishes the trip. On two similar
   units, at least 46 and 104 of 3,000 drawn plans missed an order. README.md's "11 of 51,735"
   suggests that it's far rarer.
4. **An acceptable value can turn an answer into "the search gave up".** Take `rate 1000..40000000`,
   `energy 0..400000`, `length 190..20000`, a floor of 10^12 on `rate * energy` and a ceiling of
   3.1 * 10^15 on all three. Wanted 4000000,3300,12000 with priority length,energy,rate is answered.
   With `rate=..6000000` it's refused, though 5000000,200000,3100 fits. The window closes at length
   3100, which is the known exception, but round numbers make that happen.
5. **An answer may be altered with no reason given.** On sample.unit, 420,40,250 with `rate=500..`
   gives rate 500 and names no limit. This is the second open question in NOTES.md.
6. **A caller that fills a request field by field, without zeroing it, may now abort.** With the
   bytes of `acceptable` left as 0xAB, the process aborted. With them left as 1, the request was
   refused.
