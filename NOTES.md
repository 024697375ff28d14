# Notes

## Rules that must always hold
1. The odds are exact: they're what I'd get by listing every way that a burst can go. With a grain,
   that's the rounded-up burst, and rules 2 to 5 are about it too. Nothing else is approximated.
2. A frame is accepted only if all of it fits in the buffer, and always if it does.
3. The chances of stalling at each frame and of finishing the burst total exactly one.
4. The advertised count meets my confidence for every scene on every card, and no larger count does.
5. The extra memory is enough for my target for every scene on every card, and no less would do.
6. Rounding, for printing or to a grain, never makes a burst look safer than it is, or a possible
   stall look impossible. The counts and extra memory that I'd get without a grain lie within the
   report's ranges.
7. A mistake in my description is refused and pointed out, never guessed at.
8. A report cautions about every coarse card and no other. The `ticks-per-frame` that it suggests
   leaves no card coarse, and no smaller one does.
9. With `--card`, each table that's shown, each value in a summary row and the answers are just as
   they are in the whole report. A report says that it covers cards not shown if and only if it
   leaves one out.
10. I'm warned, before the wait, if and only if there's a fine scene and no grain.

## Other rules
These are the ones that neither SPEC.md nor README.md gives.

The description:
- The camera's own lines may come anywhere. Only `size` and `shot` may be repeated.
- Two scenes or two cards can't share a name, but a scene may share one with a card.
- A size may have a chance of 0%, and a card a speed of 0. Every other number has to be more than 0.
- Lines end with LF or CR LF. Any other line ending in the middle of one, such as a lone CR, is
  refused, even in a comment. A byte order mark at the start is ignored.
- A description is refused if a count, an amount in the unit that divides all the amounts, or the
  common denominator of a scene's or a card's chances is above 2^60. That unit is the largest
  that also divides 1 MB, and the limit covers the buffer that the target needs too. The grain and
  each shot count as amounts, as they're written. A size isn't refused for passing the limit only
  once it's rounded up.

The command:
- `--exact` may be repeated. The NAME of `--card` is the next argument, even if it begins with a
  dash.
- A run goes in this order, and stops at its first refusal. So it can be warned and then refused.
  1. It refuses a line that's unknown, misplaced or repeated, or the first line of a scene's second
     kind, even if that's a size with a chance of 0%.
  2. It refuses a missing line or a wrong value.
  3. It refuses a NAME that no card has.
  4. It warns about a fine scene.
  5. It refuses what takes a calculation: a spell of less than one tick, and amounts or odds that
     pass the limit of 2^60.

The report:
- A chance that equals the confidence meets it.
- The advertised count may be 0. It's never more than `burst`, and the report says when it's all of
  it.
- Frames that can't stall share a row. Without `--exact`, so do neighbors that are each below
  0.0001%. A row always ends at the table's own count, and a table ends once a stall is certain.
- The likeliest row has a bar of 30 marks, and the others are in proportion, rounded down. So a row
  with no bar may still have a chance. There are no bars with `--exact`, or if every row is below
  0.0001%.
- A report with a grain has its extra line, column and ranges even if the grain changes nothing.
- The caution comes last, with or without `--exact`. Its suggestion depends on the spells and the
  frame rate alone, and is given even if a run with it would be slow, or would pass the limit of
  2^60.
