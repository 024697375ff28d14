# Notes

## Open questions about the spec
None.

## Rules that must always hold
1. The odds are exact: they're what I'd get by listing every way that a burst can go. With a grain,
   that's the rounded-up burst, and rules 2 to 5 are about it too.
2. A frame is accepted only if all of it fits in the buffer, and always if it does.
3. The chances of stalling at each frame and of finishing the burst total exactly one.
4. The advertised count meets my confidence for every scene on every card, and no larger count does.
5. The extra memory is enough for my target for every scene on every card, and no less would do.
6. Rounding never makes a burst look safer than it is, or a possible stall look impossible.
7. A mistake in my description is refused and pointed out, never guessed at.
8. A report cautions about every coarse card and no other. The `ticks-per-frame` that it suggests
   leaves no card coarse, and no smaller one does.
9. The caution changes none of the odds, counts or amounts of memory.
10. A grain never makes a burst look safer. No chance of lasting is higher than without it, and the
    counts and extra memory that I'd get without it lie within the report's ranges.
11. A description with no grain is never approximated.
12. With `--card`, each table that's shown, each value in a summary row and the answers are just as
    they are in the whole report. A report says that it covers cards not shown if and only if it
    leaves one out.
13. I'm warned, before the wait, if and only if there's a fine scene and no grain.

## Other rules
The owner has settled the first six, and README.md says what each costs.
- Pauses have random lengths: after each tick the card changes state with a fixed chance.
- A card starts as it would be at a random moment, unless its description says.
- Memory is freed bit by bit, as the card writes.
- Sizes are drawn independently, from the scene's odds.
- A scene lasts for the whole burst.
- There's no limit on time or memory, and the program approximates only if it's given a `grain`.
- A grain rounds two amounts: each picture's size, and what the buffer holds when a frame is due,
  before the frame is tried. It rounds nothing else. The report is about the burst that rounds them
  up, apart from "At most" and one end of each range, which are about the one that rounds them down.
- A report with a grain has its extra line, column and ranges even if the grain changes nothing.
- A scene has `size` lines or `shot` lines. One with both is refused at the first line of the second
  kind, even if that's a size with a chance of 0%.
- A card is coarse if its `writes-for` or its `pauses-for` is less than 10 ticks. Exactly 10 isn't
  coarse, nor is a card that never pauses. Its speed and its start make no difference. A spell of
  less than one tick is refused.
- The caution ends the report, after a blank line: a line for each coarse card in the description's
  order, and one that suggests a `ticks-per-frame`. It's on standard output, is the same with
  `--exact`, and leaves the exit code at 0.
- The suggestion depends on the spells and the frame rate alone. It's given even if a run with it
  would be slow, or would be refused for passing the limit of 2^60 below.
- `--card` may be given once, and `--exact` any number of times. NAME is the next argument, even if
  it begins with a dash.
- A NAME that no card has is refused after the description's lines and values have been read, so a
  mistake in those comes first. It comes before the refusals that take a calculation: a spell of
  less than one tick, and amounts or odds that pass the limit of 2^60 below.
- The warning about a fine scene comes after those mistakes in reading and an unknown NAME, and
  before the refusals that take a calculation. So a run can be warned and then refused.
- A chance that equals the confidence meets it. A confidence of 100% is allowed, and 0% isn't.
- The advertised count may be 0. It's never more than `burst`, and the report says when it's all of it.
- Each scene is paired with each card.
- Frames that can't stall share a row. Without `--exact`, so do neighbors that are each below 0.0001%.
  A row always ends at the pair's own count, and a table ends once a stall is certain.
- The likeliest row has a bar of 30 marks, and the others are in proportion, rounded down. So a row
  with no bar may still have a chance. There are no bars with `--exact`, or if every row is below
  0.0001%.
- A size may have a chance of 0%, and a card a speed of 0. Every other number has to be more than 0.
- Two scenes or two cards can't share a name, but a scene may share one with a card.
- Only `size` and `shot` may be repeated. A card with `starts` but no spells is refused.
- The camera's own lines may come anywhere. Only the first mistake that's found is reported. Lines
  that are unknown, misplaced, repeated or of a scene's second kind are looked for before any value
  is read.
- Lines end with LF or CR LF. Any other line ending in the middle of one, such as a lone CR, is
  refused, even in a comment.
- A description is refused if a count, an amount in the unit that divides all the amounts, or the
  common denominator of a scene's or a card's chances is above 2^60. That unit is the largest
  that also divides 1 MB, and the limit covers the buffer that the target needs too. The grain and
  each shot count as amounts, as they're written. A size isn't refused for passing the limit only
  once it's rounded up.
