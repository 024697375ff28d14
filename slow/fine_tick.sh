#!/bin/sh
# Shows that a count with no caution can still fall with a finer tick, as README.md says. This
# camera gets 45 frames with 10 ticks per frame. It takes two minutes among the gate's scripts, so
# run it by hand, on a release, where it takes about 20 seconds:
#
#     PROGRAM=out/stutter slow/fine_tick.sh
set -eu

"$PROGRAM" - <<'END' | grep -xF 'Advertised count at 99% confidence: 41 frames'
buffer 30 MB
frame-rate 10 fps
ticks-per-frame 50
burst 200 frames
confidence 99%
target 100 frames
scene street
  size 5 MB 60%
  size 10 MB 40%
card quick
  speed 150 MB/s
  writes-for 10 s
  pauses-for 100 ms
END
