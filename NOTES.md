# Notes

## Open questions
None.

## Rules that always hold
1. Every setup that I'm given satisfies all the limits. So does each one along the way, and each one
   that a sweeping setting passes through.
2. If what I ask for is allowed, I get exactly that, even if it's outside my own acceptable values.
3. A value that I've locked is never parked, or altered to make the others fit, even for a moment.
4. No value of the answer is ever altered past the lowest or the highest that I gave.
5. No allowed setup that keeps my locks, and that I'd accept, is nearer to my request than the one
   that I'm given. I'm only told that nothing fits when there's no such setup at all.
6. If I don't get what I asked for, I'm told of a limit that binds, except for a value that stops at
   the lowest or the highest that I gave. Each limit that one step would break is named, and no
   other.
7. An order changes one setting at a time, and ends at the setup that I was given. A change that
   doesn't park moves toward the setting's final value, and never overshoots.
8. If one of these would work within `max_changes`, I'm given an order, however few splits the
   effort allows.
   - Changing each setting once. I'm then given such an order. If it would work but for
     `max_changes`, nothing is parked either.
   - Two settings taking turns to their final values while the third waits, and then one change of
     the third. My order then doesn't park, and is no longer than that.
   - Parking.
9. The limits that are kept are exactly those that the description's text states.
10. A description is never accepted if a limit's name has `<` or `>`, or if a line has text both
    before and after a vertical tab, a form feed, U+0085, U+2028 or U+2029.
11. No description or valid request makes the library panic or loop forever.

## Other rules
These are the ones that neither SPEC.md nor README.md gives.

### Answers
- Nearness is measured from the wanted values, even those that aren't acceptable.
- Unless the wanted setup is allowed, nothing fits if a locked value isn't acceptable, or if a
  lowest is above its highest. The small caller doesn't count that as malformed.
- If two setups are equally near in all three settings, the one with lower values wins, starting
  from the setting that matters most.
- Bindings are listed for any answer at a limit's edge, even an unchanged or a locked value. They
  come in the order rate, energy, length, with down before up.

### Orders
- The current setup affects only the order and the limits in the way. It needn't be allowed, but
  then there's only an order if each setup that the first change passes through or reaches is.
- The lines on sweeping and parking affect only the order and the limits in the way.
- Of the orders of one kind that are found, one with the fewest changes is returned. Priorities play
  no part, and nor does `max_splits`.
- In a staircase, a sweep stops just before the first forbidden value, while a jump goes to the
  furthest allowed one.
- A change that happens to stop at the parking value, as a final value or in a staircase, isn't said
  to park.

### Descriptions
- A range goes by its setting's name, so no limit may have that name.
- A description that allows no setup is refused, unless the search gives up before it can tell.
- A description is UTF-8, apart from its comments. It may have a byte order mark.
- In rule 10, text is any byte but ASCII whitespace and those five breaks. They're known by their
  UTF-8 bytes, even in a comment in another encoding, so the byte 0x85 alone isn't one.
- One of those breaks at a line's start or end is ignored in a comment. Elsewhere a form feed is
  whitespace, and the other four are ordinary characters, which only a name may have.
- A mistake in the description as a whole, such as a missing range, is reported as line 0.
- A parking value that's outside its range is reported at its own line, wherever the range is. A
  mistake on a later line is reported instead only if that range hasn't been read by then.
