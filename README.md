# Frames Before the Stutter

`stutter` computes the exact odds of how long a camera's burst lasts before its buffer fills. It
prints the distribution of the first delayed frame for every scene on every card, the largest count
that can be advertised, and the extra memory that a target count needs.

    stet release -o out/stutter
    out/stutter examples/pocket.camera
    out/stutter --exact examples/pocket.camera       # fractions in place of percentages
    out/stutter - < examples/sports.camera           # a realistic size, from standard input
    out/stutter examples/measured.camera             # measured pictures, with a grain
    out/stutter --card fast examples/sports.camera   # just one card's tables and summary rows

It exits with 1 for a mistake in the description, 2 for a wrong command line or a file that can't be
read, and 3 if the output couldn't be written.

## Describing a camera
This is examples/pocket.camera:

    # A camera that's small enough to check by hand. The card can write 10 MB between two frames.
    buffer 40 MB
    frame-rate 10 fps
    ticks-per-frame 1
    burst 5 frames
    confidence 90%
    target 4 frames

    scene plain
      size 10 MB 100%

    scene detailed
      size 10 MB 50%
      size 20 MB 50%

    card budget
      speed 100 MB/s
      writes-for 400 ms
      pauses-for 200 ms
      starts writing

| Line | Meaning |
|-|-|
| `buffer` | The memory for pictures that are waiting for the card |
| `frame-rate` | How often a frame is due |
| `ticks-per-frame` | How many ticks there are from one frame to the next |
| `burst` | How many frames a whole burst has |
| `confidence` | The least chance with which an advertised count has to be reached |
| `target` | The count to find the extra memory for, at most `burst` |
| `memory-step` | Optional. Extra memory comes in multiples of this, by default 1 MB |
| `grain` | Optional. Rounds the burst up to multiples of this amount, which is much quicker for measured pictures. See "The grain" |
| `scene NAME` | Begins a scene, which has one or more `size` lines, or else `shot` lines |
| `size` | A picture's size and its chance. A scene's chances have to total exactly 100% |
| `shot` | The size of one measured picture, as in `shot 24113456 B`. A scene's shots are equally likely, and a repeated size counts each time |
| `card NAME` | Begins a card |
| `speed` | How fast the card writes while it isn't paused |
| `writes-for`, `pauses-for` | The average length of each spell, at least a tick. Leave both out if it never pauses |
| `starts` | Optional, for a card that pauses: `writing`, `paused`, or by default `either`, in proportion to those averages |

A number is written as `12`, `29.97` or `1/3`, and a chance as `25%`, `0.25` or `1/4`. Memory is in
`B`, `kB`, `MB` or `GB` (powers of 1,000), speed in those with `/s`, and time in `ms` or `s`. Space
before a unit or a `%` is optional. A number with a comma is refused, and reports and messages write
every number without separators, so a count can be copied into `target`. A `#` begins a comment.

## The model
The buffer starts empty. When a frame is due, its size is drawn from the scene's odds, and it's
accepted only if all of it fits. The first that doesn't fit is the first delayed frame, and ends the
count. In each tick that follows a frame, a writing card frees a tick's worth of memory and a paused
one frees none. The card then changes state, with a chance of the tick's length over the average
length of its spell.

**The tick is part of the model, and changes the answers.** A pause that averages only a few ticks
varies less than it would with a finer tick, which can make a burst look much longer. The pocket
camera's count is 3 with 1 tick per frame, and 2 with 100. Before you print a count, raise
`ticks-per-frame` until the answers settle.

Take a 30 MB buffer at 10 fps, pictures of 5 MB (60%) and 10 MB (40%), and a 150 MB/s card that
writes for 10 s and pauses for 100 ms. At 99%, it gets all of a 200-frame burst with 1 tick per
frame, 98 frames with 2, and 45 with 10, where the report's caution about the tick ends. **A report
with no caution can still fall with a finer tick,** as this one does from 45 frames to 41 at 50
ticks per frame.

### What the assumptions cost
examples/sports.camera gets 34 frames. A real camera may differ from the model in these ways.
- **Pauses have random lengths.** A card whose pauses all have the same length has fewer very long
  ones. In a simulation, that raises the count to 36.
- **A card starts as it would be at a random moment,** unless its description says. The count is 33
  if the cards start paused, and 35 if they start writing.
- **Memory is freed bit by bit.** A camera that holds a whole picture until its last byte is written
  stalls sooner. In a simulation, the 34 frames then have a chance of about 98.9%, and not 99.4%,
  which just misses the confidence.
- **Sizes are drawn independently.** If large pictures come in runs, list a scene of only large
  pictures too. The count is then 26.
- **The scene mustn't change during a burst.** A change from one listed scene to another can be
  worse than either. Take another camera, at 10 fps with a 100 MB/s card that never pauses. Its
  scene `steady` has only pictures of 14 MB, and `mixed` has 2 MB (90%) and 40 MB (10%). The report
  says that a buffer of 120 MB gives 20 frames at 99%. With that buffer, 15 frames of `steady` and
  then 5 of `mixed` have a chance of under 97%.

To cover a burst that changes scene, add a scene that's at least as likely as each of them to exceed
any size. For `steady` and `mixed` that's the one below, and the 20 frames then need a buffer of
246 MB.

    scene changing
      size 14 MB 90%
      size 40 MB 10%

Without a grain, nothing is approximated, and "Time and memory" below says what that costs.

## The report
    Bursts of 5 frames at 10 fps, with a buffer of 40 MB

    Scene plain, card budget
    Frame  First delayed  None delayed yet
      1-5             0%              100%
     none           100%

    Scene detailed, card budget
    Frame  First delayed  None delayed yet
      1-2             0%              100%
        3        3.1250%          96.8750%  ###
        4       18.7500%          78.1250%  #######################
        5       23.7305%          54.3945%  ##############################
     none       54.3945%

    Scene     Card    Count  Reaches 4
    plain     budget      5       100%
    detailed  budget      3   78.1250%

    Advertised count at 90% confidence: 3 frames
    Extra memory to advertise 4 frames: 10 MB, for a buffer of 50 MB

    Caution: card budget has a spell that averages fewer than 10 ticks
    Bursts may be shorter than shown, so raise ticks-per-frame to 5 or more

"First delayed" is the chance that the first delayed frame is in that row, and `none` is the chance
of finishing the burst. With `--exact`, that column totals exactly one. Percentages are rounded
toward caution, up for a stall and down for lasting, and only the impossible is 0%. "Count" is what
that scene and card would support alone, and "Reaches" is their chance of the target with today's
buffer.

The caution names each coarse card, which is one whose `writes-for` or `pauses-for` is less than 10
ticks, and gives the least `ticks-per-frame` that leaves none. It changes no answer, and the exit
code is still 0. The pocket and sports cameras get one. With the 5 ticks per frame that it suggests,
the sports camera keeps its 34 frames, but its target needs 1684 MB more, and not 1679.

### One card
`--card NAME` keeps that card's table for each scene and its rows of the summary, and leaves out the
other cards'. NAME is the card's whole name as the report prints it, with the same capitals. Quote
one that has spaces, as in `--card "budget SD"`. It works with `--exact` and with a grain, and may
come before or after the file. A NAME that no card has, a missing one or a second `--card` exits
with 2, with no wait for the odds.

**The lines after the summary are still about every card.** The advertised count, the extra memory,
their ranges and the caution are the whole report's, so they may come from a card that isn't shown.
Whenever a card is left out, the report says so directly above "Advertised count":

    The lines below cover every card, including those not shown

The shown card's own counts are under "Count". Every card's odds are still worked out, so `--card`
saves little time.

## The grain
Shots are exact, and sizes that are given to the byte soon fill the buffer in too many ways to
follow. A line such as `grain 1 MB` asks for the odds of a **rounded-up** burst. Each picture's
size, from `size` or `shot`, goes up to a multiple of the grain. So does what the buffer holds when
each frame is due, before the frame is tried, and the burst goes on from that amount. The buffer's
size, the memory step and what the card writes in a tick aren't rounded, so raising
`ticks-per-frame` adds no rounding. The grain may be any amount above 0, and needn't divide
anything.

The report's second line then names the grain. Its tables, "Count", "Reaches", advertised count and
extra memory are exactly those of the rounded-up burst, and err on the safe side. A **rounded-down**
burst takes the same two amounts down, and shows what the grain may have cost. Its counts are under
"At most". The report for examples/measured.camera ends:

    Scene     Card    Count  At most  Reaches 100
    plain     fast      129      183     99.9773%
    plain     budget     53       58           0%
    detailed  fast       46       51           0%
    detailed  budget     31       33           0%

    Advertised count at 99% confidence: 31 frames
    Extra memory to advertise 100 frames: 1986 MB, for a buffer of 2986 MB
    Without the grain, the count would be from 31 to 33
    Without the grain, the extra memory would be from 1833 to 1986 MB

**"None delayed yet" is never above the unrounded burst's, but a single row's "First delayed" may be
above or below it.** Rounding up brings stalls forward, which leaves less chance for later rows.

### Choosing a grain
Start with about a tenth of a typical picture, and halve it until the two ranges are narrow enough
for your decision. A range that's one number is the exact answer. Any grain is safe, but a coarse
one may advertise too few frames and ask for too much memory, since it can add nearly two grains to
each frame. Each halving at least doubles the time. For examples/measured.camera, on four cores:

| Grain | Count | Extra memory | Time |
|-|-|-|-|
| 4 MB | 30 to 35 | 1584 to 2196 MB | 1 s |
| 2 MB | 30 to 33 | 1784 to 2090 MB | 2 s |
| 1 MB | 31 to 33 | 1833 to 1986 MB | 4 s |
| 500 kB | 32 | 1853 to 1930 MB | 10 s |
| 250 kB | 32 | 1879 to 1917 MB | 24 s |

The ranges cover only the grain. The tick and the model's assumptions matter as much as before.

## Time and memory
On four cores, examples/sports.camera takes 3 seconds and 70 MB. The time grows with the number of
levels that the buffer can be at, and with the square of the number of ticks in a burst, since the
fractions get longer. So it's quickest if the sizes, and what a card writes in a tick, are round
numbers. That example takes 20 seconds with a burst of 1,000 frames, 50 seconds with 10 ticks per
frame, a minute with a target of 400 frames, and a minute and 750 MB at 29.97 fps.

There's no limit on time or memory. With four of its sizes given to the kB, that example had no
report after eight minutes and 3 GB, so give such a description a grain. Even the pocket camera
takes 1.5 GB for a burst of 40,000 frames, and four times as much for twice as many.

A scene is **fine** if it has two or more different sizes, and the largest amount that divides them
all goes into `buffer` 10,000 times or more. Shots count as sizes, and a size with a chance of 0%
doesn't count. If there's a fine scene and no grain, `stutter` names the first one on standard
error, before it works out the odds, so that you can stop it:

    stutter: scene "street" has fine sizes and no grain, so this may take minutes and gigabytes; try a line such as "grain 1 MB"

The run then goes on, with the same report and exit code. **A run with no warning can still be
slow,** as those above with a long burst, a fine tick or 29.97 fps are.

With a grain, the time depends on how many grains the buffer holds and how many different sizes are
left after rounding, and hardly on the number of shots. The sports camera at 29.97 fps and 4 ticks
per frame, with a grain of 1 MB, takes about 4 seconds and 170 MB with 300 shots for each scene or
with 10,000, and 6 seconds and 700 MB with a million. It takes 14 seconds if its detailed shots are
spread from 20 to 60 MB and its plain ones from 12 to 32, and 40 seconds with 10 ticks per frame.

## What's proved, and what's tested
**The proofs are about the model, at the `ticks-per-frame` that you give.** They don't show that a
real camera behaves like it, or that your tick is fine enough, even if there's no caution. In the
model, a frame is accepted if and only if all of it fits. src/model.stet states it as a sum over
every way that a burst can go.

The proofs begin once the description has been read. They end at the answers, and at the text of
each chance and of the caution. **Reading the description and printing the rest of the report,
including the advertised count and the extra memory, are only tested.** Nor do the proofs rule out a
run that crashes, or runs out of time or memory.

These are proved for every description that's accepted. With a grain, the odds, counts and memory
are those of the rounded-up burst.

The answers:
- Each scene on each card gets its own odds, count and chance of the target. The odds are exactly
  the model's, up to the end of the burst or a certain stall.
- The chances of stalling at each frame and of finishing total exactly one, before they're rounded
  for printing.
- Every count up to the advertised one meets the confidence for every scene on every card, and no
  larger count within the burst does.
- The extra memory is enough for the target for every scene on every card, and no smaller number of
  memory steps is. It's zero if and only if the target can already be advertised.

The description:
- It has a scene and a card, each scene's chances total exactly one, the target is within the burst,
  and the confidence is more than 0% and at most 100%.
- The calculation uses exactly the buffer, memory step, grain, sizes, chances, speeds, average
  spells and starting states that were read. src/conversion.stet says how they become whole numbers.

The grain:
- The burst is rounded up if there's a grain, and isn't rounded at all if there's none.
- The rounded-down burst's counts and extra memory, which are used for "At most" and the ranges,
  meet the same rules as the answers above.
- A grain never raises a chance of lasting. With no rounding, each count and the extra memory lie
  between the rounded-up and rounded-down answers.
- That's proved of the same calculation with rounding turned off. Deleting the `grain` line can also
  change the calculation's unit of memory, and it's only tested that this makes no difference.

The tables:
- Each frame, up to the end of the burst or a certain stall, is in just one row, and each row has
  the model's chances.
- A row ends at the table's own count. Frames share a row only if each is below 0.0001%, or with
  `--exact`, if none of them can stall.
- With `--exact`, each chance in a table or under "Reaches" is written exactly. Otherwise it's
  rounded up for a stall and down for lasting, by less than 0.0001 percentage points, or is a true
  `<0.0001%` or `>99.9999%`. Only the impossible is 0%, and only the certain is 100%.
- The length of each bar is in proportion to its row's exact chance, rounded down.

The caution:
- A caution is made if and only if a card is coarse. It names every coarse card and no other, in
  order, and changes no answer.
- The `ticks-per-frame` that it suggests leaves no card coarse, nor does any larger one. Every
  smaller one leaves at least one.
- If there's no caution, no spell has more than 1 chance in 10 of ending after a tick.

One card:
- No odds are worked out for a `--card` NAME that no card has, and a NAME that a card has is never
  refused as unknown. What `--card` prints is only tested.

The warning:
- When work on the odds begins, a warning has been given if and only if a scene was found to need a
  grain, and it's about that scene. There's never a second warning, or a later one. **Finding the
  first fine scene, and no scene if there's a grain, is only tested,** as is the warning's text.
- A description that's refused in reading, or an unknown `--card` NAME, gets no warning.

Two proofs check the model itself:
- A burst always lasts if all of its pictures are sure to fit together, unless a grain rounds it up.
- It never lasts if they're sure to be more than the buffer can hold and the card can write, unless
  a grain rounds it down.

The proofs trust Stet, the claims of its libraries, and that parallel work gives a plain loop's
result. They assume nothing about this program's own code.

Checked on every call, so that a fault stops the program and can't change an answer:
- No division that should be exact leaves a remainder. The library's greatest common divisor isn't
  proved, so it's only tested that fractions are in lowest terms.
- Arithmetic on machine integers fits, wherever that isn't proved.

Only tested:
- Reading the description's words, numbers and units, giving each shot an equal chance, and pointing
  out mistakes. The tests try each kind of line repeated, misplaced, left out and with every unit,
  every choice of a card's lines, and names that are the same or nearly so.
- That a valid description is accepted, up to the limits in NOTES.md.
- Putting the report together: its headings, names, frame numbers and alignment, which table and
  which answer goes where, and that the caution is added at the end.
- Writing the numbers in the report's opening lines, and in the lines on the advertised count, the
  extra memory and their ranges.
- Reading the command line, and the exit codes.
- That `--card` leaves out the other cards' tables and rows, says that the answers cover every card
  just if it has left one out, and changes nothing else but the summary's widths.
- That frames which may share a row do, and that a table ends as soon as a stall is certain.
- That the model is right in the cases that its two proofs leave out. Tests compare it with a list
  of every way that a burst can go.

test/reference.py compares every word of 1,280 reports with a separate calculation in megabytes and
seconds. They include bursts of up to 40 frames, with rare sizes and rare pauses, and spells on both
sides of 10 ticks. Each of its 120 cameras with a grain is run without it too, to see that the
ranges hold the answers. It also compares each report with what `--card` prints for each of its
cards, and checks each run's warning. test/many_shots.sh runs the sports camera with 300 and 10,000
shots for each scene, and sees that the measured camera with no grain is warned about while it's
still running. slow/fine_tick.sh, which the gate doesn't run, checks the 41 frames above.
