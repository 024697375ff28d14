# Notes

## Open questions about the spec
SPEC.md is a brief. These choices change the numbers, so the owner should confirm them.
- **How long is a pause?** Taken as random: after each tick the card changes state with a fixed
  chance, set by the average length of its spells of writing and pausing. A card whose pauses all
  have the same length would have fewer very long ones.
- **What is the card doing when the burst starts?** Taken as whatever it would be doing at a random
  moment, unless its description says. The buffer starts empty.
- **When is memory freed?** Taken as bit by bit, as the card writes. A camera that holds a whole
  picture until its last byte is written stalls sooner.
- **Are the sizes in one burst related?** Taken as independent draws from the scene's odds. If
  large pictures come in runs, list a scene of only large pictures too.

## Rules that must always hold
1. The odds are exact: they're what I'd get by listing every way that a burst can go.
2. A frame is accepted only if all of it fits in the buffer, and always if it does.
3. The chances of stalling at each frame and of finishing the burst total exactly one.
4. The advertised count meets my confidence for every scene on every card, and no larger count does.
5. The extra memory is enough for my target for every scene on every card, and no less would do.
6. Rounding never makes a burst look safer than it is, or a possible stall look impossible.
7. A mistake in my description is refused and pointed out, never guessed at.

## Other rules
- A chance that equals the confidence meets it. A confidence of 100% is allowed, and 0% isn't.
- The advertised count may be 0. It's never more than `burst`, and the report says when it's all of it.
- Each scene is paired with each card, and lasts for the whole burst.
- Frames that can't stall share a row. Without `--exact`, so do neighbors that are each below 0.0001%.
  A row always ends at the pair's own count, and a table ends once a stall is certain.
- The likeliest row has a bar of 30 marks, and the others are in proportion, rounded down. So a row
  with no bar may still have a chance. There are no bars with `--exact`, or if every row is below
  0.0001%.
- A size may have a chance of 0%, and a card a speed of 0. Every other number has to be more than 0.
- Two scenes or two cards can't share a name, and only `size` may be repeated.
- The camera's own lines may come anywhere. Only the first mistake that's found is reported. Lines
  that are unknown, misplaced or repeated are looked for before any value is read.
- Lines end with LF or CR LF. Any other line ending in the middle of one, such as a lone CR, is
  refused, even in a comment.
- A description is refused if a count, an amount in the unit that divides all the amounts, or the
  common denominator of a scene's or a card's chances is above 2^60. That unit is the largest
  that also divides 1 MB.
