# Frames Before the Stutter

`stutter` computes the exact odds of how long a camera's burst lasts before its buffer fills. It
prints the distribution of the first delayed frame for every scene on every card, the largest count
that can be advertised, and the extra memory that a target count needs.

    stet release -o out/stutter
    out/stutter examples/pocket.camera
    out/stutter --exact examples/pocket.camera   # fractions in place of percentages
    out/stutter - < examples/sports.camera       # a realistic size, from standard input

It exits with 1 for a mistake in the description, 2 for a wrong command line or a file that can't be
read, and 3 if the output couldn't be written.

## Describing a camera
This is examples/pocket.camera:

    # A camera that's small enough to check by hand. The card can write 10 MB between two frames.
    buffer 40 MB
    frame-rate 10 fps
    ticks-per-frame 1
    burst 5 frames
    confidence 90%
    target 4 frames

    scene plain
      size 10 MB 100%

    scene detailed
      size 10 MB 50%
      size 20 MB 50%

    card budget
      speed 100 MB/s
      writes-for 400 ms
      pauses-for 200 ms
      starts writing

| Line | Meaning |
|-|-|
| `buffer` | The memory for pictures that are waiting for the card |
| `frame-rate` | How often a frame is due |
| `ticks-per-frame` | How many ticks there are from one frame to the next |
| `burst` | How many frames a whole burst has |
| `confidence` | The least chance with which an advertised count has to be reached |
| `target` | The count to find the extra memory for, at most `burst` |
| `memory-step` | Optional. Extra memory comes in multiples of this, by default 1 MB |
| `scene NAME` | Begins a scene, which has one or more `size` lines |
| `size` | A picture's size and its chance. A scene's chances have to total exactly 100% |
| `card NAME` | Begins a card |
| `speed` | How fast the card writes while it isn't paused |
| `writes-for`, `pauses-for` | The average length of each spell, at least a tick. Leave both out if it never pauses |
| `starts` | Optional, for a card that pauses: `writing`, `paused`, or by default `either`, in proportion to those averages |

A number is written as `12`, `29.97` or `1/3`, and a chance as `25%`, `0.25` or `1/4`. Memory is in
`kB`, `MB` or `GB` (powers of 1,000), speed in those with `/s`, and time in `ms` or `s`. A `#` begins
a comment.

## The model
The buffer starts empty. When a frame is due, its size is drawn from the scene's odds, and it's
accepted only if all of it fits. The first that doesn't fit is the first delayed frame, and ends the
count. In each tick that follows a frame, a writing card frees a tick's worth of memory and a paused
one frees none. The card then changes state, with a chance of the tick's length over the average
length of its spell. NOTES.md lists the assumptions to confirm.

## The report
    Bursts of 5 frames at 10 fps, with a buffer of 40 MB

    Scene plain, card budget
    Frame  First delayed  None delayed yet
      1-5             0%              100%
     none           100%

    Scene detailed, card budget
    Frame  First delayed  None delayed yet
      1-2             0%              100%
        3        3.1250%          96.8750%  ###
        4       18.7500%          78.1250%  #######################
        5       23.7305%          54.3945%  ##############################
     none       54.3945%

    Scene     Card    Count  Reaches 4
    plain     budget      5       100%
    detailed  budget      3   78.1250%

    Advertised count at 90% confidence: 3 frames
    Extra memory to advertise 4 frames: 10 MB, for a buffer of 50 MB

"First delayed" is the chance that the first delayed frame is in that row, and `none` is the chance
of finishing the burst. With `--exact`, that column totals exactly one. Percentages are rounded
toward caution, up for a stall and down for lasting, and only the impossible is 0%. "Count" is what
that scene and card would support alone, and "Reaches" is their chance of the target with today's
buffer.

## Time and memory
On four cores, examples/sports.camera takes 3 seconds and 70 MB. The time grows with the number of
levels that the buffer can be at, and with the square of the number of ticks in a burst, since the
fractions get longer. So it's quickest if the sizes, and what a card writes in a tick, are round
numbers. That example takes 20 seconds with a burst of 1,000 frames, 50 seconds with 10 ticks per
frame, and a minute and 750 MB at 29.97 fps.

## What's proved, and what's tested
src/model.stet states the model, as a sum over every way that a burst can go. Once a camera is in
whole ticks and units of memory, these are proved for every calculation that finishes:
- The chance that no frame has been delayed yet is exactly the model's, at every frame. In the
  model, a frame is accepted if and only if all of it fits.
- The chances of each first delay and of finishing the burst total exactly one.
- Every count up to the advertised one meets the confidence for every scene on every card, and no
  larger count within the burst does.
- The extra memory is enough for the target for every scene on every card, and no smaller number of
  steps is. A floating-point estimate only picks where the exact search looks first.

Reading the description, refusing its mistakes, converting it to ticks, and laying out and rounding
the report are only tested. So is the model's meaning: tests compare it with a list of every history,
and test/reference.py compares whole reports with a separate calculation in megabytes and seconds.
Arithmetic on machine integers is checked at run time wherever it isn't proved to fit.
