# Notes

## Open questions
None.

## Rules that always hold
1. Every setup that I'm given, including each one along the way, satisfies all the limits.
2. If what I ask for is allowed, I get exactly that, even if it's outside my own acceptable values.
3. A value that I've locked is never altered to make the others fit, even for a moment.
4. No allowed setup that keeps my locks, and that I'd accept, is nearer to my request than the one
   that I'm given.
5. I'm only told that nothing fits when no allowed setup that I'd accept keeps my locks.
6. An order changes one setting at a time, and ends at the setup that I was given. A change that
   doesn't park moves toward the setting's final value, and never overshoots.
7. If I don't get what I asked for, I'm told of a limit that's in the way. But a value that stops at
   the lowest or the highest that I gave needs no binding. Each limit that one step would break is
   named, and no other.
8. If changing each setting once would work, within `max_changes`, I'm given such an order.
9. The limits that are kept are exactly those that the description's text states.
10. No description or valid request makes the library panic or loop forever.
11. A description is never accepted if a limit's name has `<` or `>`, or if a line has text both
    before and after a vertical tab, a form feed, U+0085, U+2028 or U+2029.
12. A setting that the description says sweeps never passes through a setup that breaks a limit.
13. A locked setting is never parked, and nothing is parked if changing each setting once would
    work.
14. If changing each setting once, or parking, would work within `max_changes`, my plan has an
    order, however few splits the effort allows.
15. No value of the answer is ever altered past the lowest or the highest that I gave.
16. If two settings can take turns to their final values while the third waits, and one change of
    the third then finishes the trip within `max_changes`, I'm given an order that doesn't park and
    is no longer than that.

## Other rules
- A change is a jump unless its setting sweeps, so only the setup after it is checked. It may skip
  over a band that a limit with `or` or `if` forbids.
- A sweep is checked at each whole value after the one that it starts from, against the ranges too.
  In a staircase, it stops just before the first forbidden one, while a jump goes to the furthest
  allowed one.
- Priorities are a ranking. One step of a setting outweighs any number of steps of those below it.
- Unless the wanted setup is allowed, every value of the answer is acceptable, even one that's locked
  or that no limit touches. So nothing fits if a locked value isn't acceptable, or if a lowest is
  above its highest. The small caller doesn't count that as malformed.
- Nearness is measured from the wanted values, even those that aren't acceptable.
- Acceptable values only choose the answer. An order may pass through others, or park at one, and
  they're never listed as binding, broken or in the way.
- A limit binds when moving one setting of the answer by one step would break it.
- Parking is the only detour, and comes after changing each setting once and after a staircase,
  even a longer one. In an order that parks, each setting goes straight to its final value, or to
  its parking value and later straight to its final one. So it's never mixed with a staircase.
- Only a change to the parking value that's followed by one to the final value is said to park. A
  move to a final value isn't, and nor is a staircase's stop that happens to be the parking value.
- With no order, the limits in the way are those broken by the first forbidden setup of any way of
  changing each differing setting once. There are none if one of those ways is only over the cap.
- The lines on sweeping and parking affect only the order and the limits in the way.
- A staircase needn't be the shortest, and may be missed, so "no order" doesn't mean that none
  exists.
- A search that runs out of effort refuses, and never gives a setup that may not be the nearest.
- If two setups are equally near in all three settings, the one with lower values wins, starting
  from the setting that matters most.
- Bindings are listed for any answer at a limit's edge, even an unchanged or a locked value. They
  come in the order rate, energy, length, with down before up.
- A range goes by its setting's name, so no limit may have that name.
- The current setup affects only the order and the limits in the way. It needn't be allowed, but
  then there's only an order if each setup that the first change passes through or reaches is.
- A locked setting that isn't yet at its value goes there in one change.
- Of the orders of one kind that are found, one with the fewest changes is returned. Priorities play
  no part.
- An empty order means that the laser is already there. An order that would have more than
  `max_changes` changes, 1,000 by default, counts as not found.
- The default effort is enough for ceilings, for bands even if they touch, and for a floor on the
  product of any two settings with a ceiling on that of all three, even one that has an `if` or an
  `or`. That holds under every priority, with or without acceptable values, and in any order of a
  limit's comparisons, unless a window closes to less than one step of a setting.
- `max_splits` only limits the search for the answer. The order doesn't depend on it.
- A description that allows no setup is refused, unless the search gives up before it can tell.
- A description is UTF-8, apart from its comments. It may have a byte order mark, and CR LF.
- In rule 11, text is any byte but ASCII whitespace and those five breaks. They're known by their
  UTF-8 bytes, even in a comment in another encoding, so the byte 0x85 alone isn't one.
- One of those breaks at a line's start or end is ignored in a comment. Elsewhere a form feed is
  whitespace, and the other four are ordinary characters, which only a name may have.
- A mistake in the description as a whole, such as a missing range, is reported as line 0.
- A parking value that's outside its range is reported at its own line, wherever the range is. A
  mistake on a later line is reported instead only if that range hasn't been read by then.
