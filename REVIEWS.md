# Reviews

The owner has since settled every question below. README.md and NOTES.md say what holds today.

## 2027-01-09, at 29cd25d: no bug found
This one looked where the review below didn't. Its four questions are still open.

### For the owner to decide
README.md or NOTES.md names each of these, so none counts as a bug. Each could still hurt a user.
The worst is first.

1. **Should the count hold if the scene changes during a burst?** Each scene lasts for the whole
   burst, which only NOTES.md says. A change from one listed scene to another can be worse than
   either. This camera is told that a buffer of 120 MB gives it 20 frames at 99%. With that buffer,
   15 frames of `steady` and then 5 of `mixed` have a chance of 96.96%, by my own calculation.

       buffer 100 MB
       frame-rate 10 fps
       ticks-per-frame 1
       burst 60
       confidence 99%
       target 20
       scene steady
         size 14 MB 100%
       scene mixed
         size 2 MB 90%
         size 40 MB 10%
       card c
         speed 100 MB/s

2. **Should the report say that it draws sizes independently?** The owner has settled this for the
   model, but the pictures of one burst tend to be alike. If each picture repeats the last one's
   size 9 times in 10, and is otherwise drawn afresh, the sports camera's 34 frames have a chance of
   95.0%, and its count is 30. With repeats half of the time, the 34 still hold.
3. **Is a count in the thousands worth two minutes?** A grain doesn't stop the time from growing
   with the square of the burst. This camera takes 21 s for 1,000 frames and 114 s for 2,000, and
   prints nothing meanwhile, to say that it gets the whole burst.

       buffer 2 GB
       frame-rate 29.97 fps
       ticks-per-frame 4
       burst 2000
       confidence 99%
       target 100
       grain 8 MB
       scene jpeg
         size 7 MB 30%
         size 8 MB 45%
         size 11 MB 25%
       card cfexpress
         speed 900 MB/s
         writes-for 4.7 s
         pauses-for 85 ms

### What I tried
- 11,155 command lines without `--card`, against a build of 0184c12, from before that option. Only
  the help and a "Did you mean --card?" hint differ. Also 29 odd ways to give `--card`.
- 20,000 descriptions with one to three slips of a character or a line, against a reader that I
  wrote from README.md and NOTES.md. We refused the same 15,729. Each of 4,270 others gave the same
  report when rewritten in plain units, with its shots as sizes. I skipped one for its size.
- 1,657 fractions from `--exact`, with denominators of up to 3,444 digits. All were in lowest
  terms, and each table totaled exactly one.
- 38 odd card names. Each that was accepted could be copied from the report into `--card`.
- Closed input and output, a pipe that's slow or doesn't block, a file size limit, a description
  that arrives in pieces or is replaced during the run, an interrupt, and one core in place of four.
- README.md's table of grains, and its figures for starting states, only large pictures and 5 ticks
  per frame. All the counts and amounts matched.
- Time: `--exact` with bursts of up to 4,000 frames, the pocket camera with 40,000 (17 s), and
  amounts in powers of two.

### Too small to call bugs
- A no-break space is part of a name. A card that's pasted in as `budget SD` with one looks the same
  in the report, but `--card "budget SD"`, typed with a plain space, is refused.
- In `--card --exact FILE`, the missing NAME is reported as `no card "--exact"`, as NOTES.md implies.

## 2027-01-09, at 76f3371: no bug found

### For the owner to decide
README.md or NOTES.md names each of these, so none counts as a bug. Each could still hurt a user.
The worst is first.

1. **Should a report with no caution still mention the tick?** Its count can be too high to print.
   This camera gets 42 frames and no caution. With `ticks-per-frame 10` it gets 40, and the 42 have
   a chance of 98.92%, below the confidence. Of 500 small random cameras whose pauses were exactly
   10 ticks, 89 lost frames with a tick four times as fine.

       buffer 300 MB
       frame-rate 10 fps
       ticks-per-frame 1
       burst 200
       confidence 99%
       target 20
       scene s
         size 10 MB 100%
       card c
         speed 200 MB/s
         writes-for 10 s
         pauses-for 1 s

2. **Should a run that's bound to be huge warn first?** examples/measured.camera without its `grain`
   line had taken over 10 GB after 20 seconds, and had printed nothing, when I stopped it. That's
   what a user gets who pastes in measured shots and doesn't know about the grain.
3. **Should a `--card` report say that its last lines cover every card?** With `--card fast`,
   examples/sports.camera shows counts of 200 and 77, and then advertises 34 frames and asks for
   1679 MB. Nothing in the report says that those come from a hidden card. With the other card
   deleted, they're 77 frames and 242 MB, so a reader could buy seven times the memory that this
   card needs. The count errs on the safe side. This is the open question in NOTES.md.
4. **Does the real camera free memory bit by bit?** The owner has settled this for the model, but
   the report doesn't mention it. In my simulation of a camera that frees only whole pictures, the
   sports camera's 34 frames had a chance of about 98.96%, just below its 99%, as README.md says.

### What I tried
- 1,200 random cameras with `--exact`, against a calculation of my own in fractions: every row,
  count, extra memory and `--card` cut, and that the ranges hold the unrounded answers. They mixed
  units, shots, grains that divide nothing, shuffled lines, and confidences equal to a chance.
- All 23 cases in examples.jsonl and ticket.jsonl, and most of README.md's counts for the pocket,
  sports and street cameras. All matched.
- About 60 odd descriptions: wrong units, other line endings, a byte order mark, UTF-16, names in
  other scripts, amounts on both sides of 2^60, and a spell on both sides of one tick.
- The pocket camera twice over, through a link and a pipe, and cut short at every byte. A cut is
  refused unless what's left is a whole description. One that ends after `speed` is a card that
  never pauses, which raises the count from 3 to 4.
- About 20 odd command lines, a full disk, and the report piped back in.
- Time: a memory step of 1 B, confidences of 100% and 10^-30, 5,000 cards, and bursts of up to
  10,000 frames. It grew as README.md says. A fine tick costs the most: the pocket camera takes
  0.1 s with 100 ticks per frame, and hadn't finished after 70 s with 1,000.

### Too small to call bugs
- Counts from 1,000 up are printed as `1,200 frames` in sentences and as `1200` in tables, and a
  description can't have the comma.
- `confidence 90 %` is accepted, but `size 10 MB 100 %` is refused, with the right form shown.
- `card SD #1` is a card named `SD`, since `#` begins a comment.
