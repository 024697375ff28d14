# Frames Before the Stutter

`stutter` is for an engineer who has to print a burst length that a camera's customers will really
get. You describe the camera's buffer, the sizes of its pictures and its memory cards. It works out
the exact odds of how long a burst lasts before the buffer fills, the largest count that you can
advertise, and the extra memory that a target count needs.

## A first run
This description is in examples/pocket.camera:

    # A camera that's small enough to check by hand. The card can write 10 MB between two frames.
    buffer 40 MB
    frame-rate 10 fps
    ticks-per-frame 1
    burst 5 frames
    confidence 90%
    target 4 frames

    scene plain
      size 10 MB 100%

    scene detailed
      size 10 MB 50%
      size 20 MB 50%

    card budget
      speed 100 MB/s
      writes-for 400 ms
      pauses-for 200 ms
      starts writing

Build the program, which takes a minute or two, and give it that file:

    stet release -o out/stutter
    out/stutter examples/pocket.camera

It prints this report, which has a table for each scene on each card:

    Bursts of 5 frames at 10 fps, with a buffer of 40 MB

    Scene plain, card budget
    Frame  First delayed  None delayed yet
      1-5             0%              100%
     none           100%

    Scene detailed, card budget
    Frame  First delayed  None delayed yet
      1-2             0%              100%
        3        3.1250%          96.8750%  ###
        4       18.7500%          78.1250%  #######################
        5       23.7305%          54.3945%  ##############################
     none       54.3945%

    Scene     Card    Count  Reaches 4
    plain     budget      5       100%
    detailed  budget      3   78.1250%

    Advertised count at 90% confidence: 3 frames
    Extra memory to advertise 4 frames: 10 MB, for a buffer of 50 MB

    Caution: card budget has a spell that averages fewer than 10 ticks
    Bursts may be shorter than shown, so raise ticks-per-frame to 5 or more

"First delayed" is the chance that the first frame which doesn't fit is in that row, and `none` is
the chance of finishing the burst. "Count" is what that scene and card would support alone, and
"Reaches" is their chance of the target with today's buffer. The advertised count and the extra
memory hold for every scene on every card. Percentages are rounded up for a stall and down for
lasting.

## Before you print a count
The odds are exact for this model of a camera. The buffer starts empty. When a frame is due, its
size is drawn from the scene's odds, and it's accepted only if all of it fits. The time between two
frames is divided into ticks. In each tick, a writing card frees a tick's worth of memory and a
paused one frees none. The card then changes state, with a chance of the tick's length over the
average length of its spell of writing or pausing.

**Raise `ticks-per-frame` until the answers settle.** A pause that averages only a few ticks varies
too little, which can make a burst look much longer. The pocket camera's count is 3 with 1 tick per
frame, and 2 with 100. A card is **coarse** if either of its spells averages fewer than 10 ticks.
The report then ends with a caution, which names each coarse card and gives the least
`ticks-per-frame` that leaves none. The caution changes no answer.

**A count with no caution can still fall with a finer tick.** Take a 30 MB buffer at 10 fps,
pictures of 5 MB (60%) and 10 MB (40%), and a 150 MB/s card that writes for 10 s and pauses for
100 ms. At 99%, it gets all of a 200-frame burst with 1 tick per frame, 45 frames with 10, where the
caution ends, and 41 with 50.

**A real camera may differ from the model.** These figures are for examples/sports.camera, a camera
of a realistic size that gets 34 frames.
- The model's pauses have random lengths. In a simulation, pauses that all had the same length
  raised the count to 36.
- A card starts as it would be at a random moment, unless its description says otherwise. The count
  is 33 if the cards start paused, and 35 if they start writing.
- The model frees memory bit by bit. A camera that holds a whole picture until its last byte is
  written stalls sooner. In a simulation, the 34 frames then had a chance of about 98.9%, and not
  99.4%, which just misses the confidence.
- The model draws each size independently. If large pictures come in runs, list a scene of only
  large pictures too. The count is then 26.

**The model's scene never changes during a burst,** and a change can be worse than either scene.
Take a camera at 10 fps with a 100 MB/s card that never pauses. Its scene `steady` has only pictures
of 14 MB, and `mixed` has 2 MB (90%) and 40 MB (10%). The report says that a buffer of 120 MB gives
20 frames at 99%, but 15 frames of `steady` and then 5 of `mixed` have a chance of under 97%. To
cover such a burst, add a scene that's at least as likely as each of them to exceed any size. Here
that's one of 14 MB (90%) and 40 MB (10%), and the 20 frames then need a buffer of 246 MB.

## Describing a camera
A description needs at least one scene and one card, and has these lines:

| Line | Meaning |
|-|-|
| `buffer` | The memory for pictures that are waiting for the card |
| `frame-rate` | How often a frame is due |
| `ticks-per-frame` | How many ticks there are from one frame to the next |
| `burst` | How many frames a whole burst has |
| `confidence` | The least chance with which an advertised count has to be reached, above 0% and up to 100% |
| `target` | The count to find the extra memory for, at most `burst` |
| `memory-step` | Optional. Extra memory comes in multiples of this, by default 1 MB |
| `grain` | Optional. See "Measured pictures and the grain" |
| `scene NAME` | Begins a scene, which has one or more `size` lines or `shot` lines, but not both |
| `size` | A picture's size and its chance. A scene's chances have to total exactly 100% |
| `shot` | The size of one measured picture, as in `shot 24113456 B`. A scene's shots are equally likely, and a repeated size counts each time |
| `card NAME` | Begins a card |
| `speed` | How fast the card writes while it isn't paused |
| `writes-for`, `pauses-for` | The average length of each spell, at least a tick. Leave both out if the card never pauses |
| `starts` | Optional, and only for a card that pauses: `writing`, `paused`, or by default `either`, in proportion to those averages |

A number is written as `12`, `29.97` or `1/3`, and a chance as `25%`, `0.25` or `1/4`. Memory is in
`B`, `kB`, `MB` or `GB` (powers of 1,000), speed in those with `/s`, and time in `ms` or `s`. Space
before a unit or a `%` is optional. A number with a comma is refused, and reports and messages write
every number without separators, so a count can be copied into `target`. A `#` begins a comment.

## Options and exit codes
    out/stutter - < examples/sports.camera           # read standard input
    out/stutter --exact examples/pocket.camera       # print fractions in place of percentages
    out/stutter --card fast examples/sports.camera   # show just one card's tables and summary rows

`--card` may be given once, before or after the file. It takes the card's whole name with the same
capitals, so quote one that has spaces, as in `--card "budget SD"`. **The lines after the summary
are still about every card,** and the report says so whenever it leaves one out. Every card's odds
are still worked out, so `--card` saves little time.

| Exit code | Meaning |
|-|-|
| 0 | The report was printed, with or without a caution or a warning |
| 1 | The description has a mistake |
| 2 | The command line is wrong, the file can't be read, or no card has the name after `--card` |
| 3 | The output couldn't be written |
| 141 | The output's reader went away, as it may after `\| head` |

## Measured pictures and the grain
Sizes that are given to the byte soon fill the buffer in too many ways to follow. A line such as
`grain 1 MB` asks for the odds of a **rounded-up** burst, which are much quicker to find and err on
the safe side. Two amounts then go up to a multiple of the grain: each picture's size, and what the
buffer holds when a frame is due. The frame is tried after that, and the burst goes on from the
rounded amount. Nothing else is rounded, so a finer tick adds no rounding, and the grain needn't
divide anything.

The report names the grain on its second line, and is about the rounded-up burst. A **rounded-down**
burst takes the same two amounts down, and shows what the grain may have cost. It gives the counts
under "At most", and the other end of each range. The report for examples/measured.camera ends:

    Scene     Card    Count  At most  Reaches 100
    plain     fast      129      183     99.9773%
    plain     budget     53       58           0%
    detailed  fast       46       51           0%
    detailed  budget     31       33           0%

    Advertised count at 99% confidence: 31 frames
    Extra memory to advertise 100 frames: 1986 MB, for a buffer of 2986 MB
    Without the grain, the count would be from 31 to 33
    Without the grain, the extra memory would be from 1833 to 1986 MB

The ranges cover only the grain, and not the tick or the model's assumptions. A single row's "First
delayed" may be above or below the unrounded burst's, since rounding up brings stalls forward and
leaves less chance for later rows.

Start with a grain of about a tenth of a typical picture, and halve it until the two ranges are
narrow enough for your decision. A range that's one number is the exact answer. A large grain may
advertise too few frames and ask for too much memory, since it can add nearly two grains to each
frame. This is what examples/measured.camera gets:

| Grain | Count | Extra memory | Time |
|-|-|-|-|
| 4 MB | 30 to 35 | 1584 to 2196 MB | 0.8 to 0.9 s |
| 2 MB | 30 to 33 | 1784 to 2090 MB | 2 to 3 s |
| 1 MB | 31 to 33 | 1833 to 1986 MB | 4 to 6 s |
| 500 kB | 32 | 1853 to 1930 MB | 10 to 13 s |
| 250 kB | 32 | 1879 to 1917 MB | 23 to 27 s |

## Time and memory
**Times vary with the machine and with what else it's doing.** Those on this page are for a release
on four idle cores, and the table above gives the spread of several runs. The same 1 MB run has also
been measured at 8 to 9 seconds on four cores.

There's no limit on time or memory. The time grows with the number of levels that the buffer can be
at, and with the square of the number of ticks in a burst. So it's least if the sizes, and what a
card writes in a tick, are round numbers. The sports camera takes about 2 seconds and 80 MB. It
takes 16 seconds with a burst of 1,000 frames, 50 seconds with 10 ticks per frame, and a minute and
nearly 900 MB at 29.97 fps. Even the pocket camera takes 1.5 GB for a burst of 40,000 frames.

With a grain, the time depends on how many grains the buffer holds and how many different sizes are
left after rounding, and hardly on the number of shots. The measured camera takes about 7 seconds
with 300 shots for each scene, and 10 seconds and 700 MB with a million.

A scene is **fine** if it has two or more different sizes, and the largest amount that divides them
all goes into `buffer` 10,000 times or more. Shots count as sizes, and a size with a chance of 0%
doesn't count. If there's a fine scene and no grain, `stutter` names the first one on standard
error before it works out the odds, so that you can stop it:

    stutter: scene "street" has fine sizes and no grain, so this may take minutes and gigabytes; try a line such as "grain 1 MB"

The run then goes on as usual. A run with no warning can still be slow, as those above show.

## What's proved, and what's only tested
The proofs are about the model at the `ticks-per-frame` that you give, which src/model.stet states
as a sum over every way that a burst can go. They don't show that a real camera behaves like it, and
they don't rule out a run that crashes, or runs out of time or memory.

These are proved for every description that's accepted:
- The calculation uses exactly the values that were read. There's a scene and a card, each scene's
  chances total exactly one, and the target and the confidence are within their limits.
- The odds for each scene on each card are exactly the model's, for the rounded-up burst if there's
  a grain. The chances of stalling at each frame and of finishing total exactly one.
- Every count up to the advertised one meets the confidence for every scene on every card, and no
  larger count within the burst does. The same goes for each scene and card's own count.
- The extra memory is enough for the target, and no smaller number of memory steps is. It's zero if
  and only if the target can already be advertised.
- A grain never raises a chance of lasting. With rounding turned off, each count and the extra
  memory lie between the rounded-up and rounded-down answers, which both meet the two rules above.
- Each frame is in just one row of its table, up to a certain stall. A row has the model's chances,
  and any bar is in proportion. Frames share a row only if each one's chance is too small to print,
  and a row always ends at the table's own count.
- Each chance in a table or under "Reaches" is written exactly with `--exact`. Otherwise it's
  rounded toward caution by less than 0.0001 percentage points, or is a true `<0.0001%` or
  `>99.9999%`. Only the impossible is 0%, and only the certain is 100%.
- A caution is made if and only if a card is coarse. It names just the coarse cards, in the
  description's order, and suggests the least `ticks-per-frame` that leaves none.
- No odds are worked out for a `--card` name that no card has, and a card that's there is never
  refused as unknown.
- If a fine scene is found, its warning comes once, after the reading has succeeded and before the
  odds. Otherwise there's no warning.
- In the model, a burst always lasts if its pictures are sure to fit together, unless a grain rounds
  it up. It never lasts if they're sure to be more than the buffer can hold and the card can write,
  unless a grain rounds it down.

The proofs trust Stet, the claims of its libraries, and that parallel work gives a plain loop's
result. They also assume that two of this program's own functions return: `parse_bytes`, which reads
the description, and `scene_needing_grain`, which finds a fine scene. `stet release` lists all that
they assume.

Two things are checked on every call, so that a fault stops the program and can't change an answer:
that an exact division leaves no remainder, and that machine integers don't overflow, wherever that
isn't proved.

These are only tested:
- **The description is read correctly.** That covers its words, numbers and units, each shot's equal
  chance, the messages about mistakes, and accepting a valid one up to the limits in NOTES.md.
- **The report is put together correctly.** That covers its headings, names, frame numbers and
  layout, what `--card` leaves out, and the printing of the advertised count, the extra memory,
  their ranges and the caution.
- Fractions are in lowest terms, frames that may share a row do, and a table ends as soon as a stall
  is certain.
- The first fine scene is the one that's found, none is found if there's a grain, and the warning
  has the right words.
- The command line is read correctly, and the exit codes are those above.
- Deleting the `grain` line gives the same answers as turning rounding off, although it can change
  the calculation's unit of memory.
- The model agrees with a list of every way that a small burst can go.

`stet prove` checks the proofs, and `stet test --scripts` runs the tests. Among those,
test/reference.py compares every word of 1,280 reports with a separate calculation, and the other
scripts in test/ run cameras of a realistic size. slow/fine_tick.sh, which you run by hand, checks
the 41 frames above.
