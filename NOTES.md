# Notes

## Open questions about the spec
SPEC.md is a brief. These choices change the numbers, so the owner should confirm them.
- **Should a coarse tick be refused, or get a warning?** Taken as the engineer's choice, down to one
  tick for a spell. But pauses vary less the fewer ticks they last, and one that averages a tick is
  always exactly that long, so the count can be far too high. Take a 30 MB buffer at 10 fps, pictures
  of 5 MB (60%) and 10 MB (40%), and a 150 MB/s card that writes for 10 s and pauses for 100 ms. At
  99%, it gets all of a 200-frame burst with 1 tick per frame, 98 frames with 2, 45 with 10, and 41
  with 50. The alternative is to ask for, say, ten ticks in each spell, which takes longer.
- **How long is a pause?** Taken as random: after each tick the card changes state with a fixed
  chance, set by the average length of its spells of writing and pausing. A card whose pauses all
  have the same length would have fewer very long ones. In a simulation of examples/sports.camera,
  that raises the count from 34 to 36.
- **What is the card doing when the burst starts?** Taken as whatever it would be doing at a random
  moment, unless its description says. The buffer starts empty. The sports camera gets 33 if its
  cards start paused, and 35 if they start writing.
- **When is memory freed?** Taken as bit by bit, as the card writes. A camera that holds a whole
  picture until its last byte is written stalls sooner. In a simulation, the sports camera's 34
  frames then have a chance of about 98.9%, and not 99.4%, which just misses its confidence.
- **Are the sizes in one burst related?** Taken as independent draws from the scene's odds. If
  large pictures come in runs, list a scene of only large pictures too. The sports camera then gets 26.
- **Should a calculation that's too large be refused, or approximated?** Taken as always exact, with
  no limit on time or memory, so sizes that are measured to the kB, or a burst of 100,000 frames, may
  never get a report (README.md has the times). The alternatives are a limit, or an option that rounds
  sizes up and speeds down, and gives a cautious answer in place of the exact one.

## Rules that must always hold
1. The odds are exact: they're what I'd get by listing every way that a burst can go.
2. A frame is accepted only if all of it fits in the buffer, and always if it does.
3. The chances of stalling at each frame and of finishing the burst total exactly one.
4. The advertised count meets my confidence for every scene on every card, and no larger count does.
5. The extra memory is enough for my target for every scene on every card, and no less would do.
6. Rounding never makes a burst look safer than it is, or a possible stall look impossible.
7. A mistake in my description is refused and pointed out, never guessed at.

## Other rules
- A chance that equals the confidence meets it. A confidence of 100% is allowed, and 0% isn't.
- The advertised count may be 0. It's never more than `burst`, and the report says when it's all of it.
- Each scene is paired with each card, and lasts for the whole burst.
- Frames that can't stall share a row. Without `--exact`, so do neighbors that are each below 0.0001%.
  A row always ends at the pair's own count, and a table ends once a stall is certain.
- The likeliest row has a bar of 30 marks, and the others are in proportion, rounded down. So a row
  with no bar may still have a chance. There are no bars with `--exact`, or if every row is below
  0.0001%.
- A size may have a chance of 0%, and a card a speed of 0. Every other number has to be more than 0.
- Two scenes or two cards can't share a name, and only `size` may be repeated.
- The camera's own lines may come anywhere. Only the first mistake that's found is reported. Lines
  that are unknown, misplaced or repeated are looked for before any value is read.
- Lines end with LF or CR LF. Any other line ending in the middle of one, such as a lone CR, is
  refused, even in a comment.
- A description is refused if a count, an amount in the unit that divides all the amounts, or the
  common denominator of a scene's or a card's chances is above 2^60. That unit is the largest
  that also divides 1 MB, and the limit covers the buffer that the target needs too.
