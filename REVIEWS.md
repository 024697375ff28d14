# Reviews

## 2027-01-09, at 76f3371: no bug found

### For the owner to decide
README.md or NOTES.md names each of these, so none counts as a bug. Each could still hurt a user.
The worst is first.

1. **Should a report with no caution still mention the tick?** Its count can be too high to print.
   This camera gets 42 frames and no caution. With `ticks-per-frame 10` it gets 40, and the 42 have
   a chance of 98.92%, below the confidence. Of 500 small random cameras whose pauses were exactly
   10 ticks, 89 lost frames with a tick four times as fine.

       buffer 300 MB
       frame-rate 10 fps
       ticks-per-frame 1
       burst 200
       confidence 99%
       target 20
       scene s
         size 10 MB 100%
       card c
         speed 200 MB/s
         writes-for 10 s
         pauses-for 1 s

2. **Should a run that's bound to be huge warn first?** examples/measured.camera without its `grain`
   line had taken over 10 GB after 20 seconds, and had printed nothing, when I stopped it. That's
   what a user gets who pastes in measured shots and doesn't know about the grain.
3. **Should a `--card` report say that its last lines cover every card?** With `--card fast`,
   examples/sports.camera shows counts of 200 and 77, and then advertises 34 frames and asks for
   1679 MB. Nothing in the report says that those come from a hidden card. With the other card
   deleted, they're 77 frames and 242 MB, so a reader could buy seven times the memory that this
   card needs. The count errs on the safe side. This is the open question in NOTES.md.
4. **Does the real camera free memory bit by bit?** The owner has settled this for the model, but
   the report doesn't mention it. In my simulation of a camera that frees only whole pictures, the
   sports camera's 34 frames had a chance of about 98.96%, just below its 99%, as README.md says.

### What I tried
- 1,200 random cameras with `--exact`, against a calculation of my own in fractions: every row,
  count, extra memory and `--card` cut, and that the ranges hold the unrounded answers. They mixed
  units, shots, grains that divide nothing, shuffled lines, and confidences equal to a chance.
- All 23 cases in examples.jsonl and ticket.jsonl, and most of README.md's counts for the pocket,
  sports and street cameras. All matched.
- About 60 odd descriptions: wrong units, other line endings, a byte order mark, UTF-16, names in
  other scripts, amounts on both sides of 2^60, and a spell on both sides of one tick.
- The pocket camera twice over, through a link and a pipe, and cut short at every byte. A cut is
  refused unless what's left is a whole description. One that ends after `speed` is a card that
  never pauses, which raises the count from 3 to 4.
- About 20 odd command lines, a full disk, and the report piped back in.
- Time: a memory step of 1 B, confidences of 100% and 10^-30, 5,000 cards, and bursts of up to
  10,000 frames. It grew as README.md says. A fine tick costs the most: the pocket camera takes
  0.1 s with 100 ticks per frame, and hadn't finished after 70 s with 1,000.

### Too small to call bugs
- Counts from 1,000 up are printed as `1,200 frames` in sentences and as `1200` in tables, and a
  description can't have the comma.
- `confidence 90 %` is accepted, but `size 10 MB 100 %` is refused, with the right form shown.
- `card SD #1` is a card named `SD`, since `#` begins a comment.
