# An invented sports camera, with two scenes and two cards.
buffer 1 GB
frame-rate 20 fps
ticks-per-frame 2
burst 200 frames
confidence 99%
target 100 frames

scene plain
  size 18 MB 25%
  size 20 MB 50%
  size 23 MB 25%

scene detailed
  size 26 MB 10%
  size 29 MB 25%
  size 31 MB 35%
  size 34 MB 20%
  size 40 MB 10%

card fast
  speed 450 MB/s
  writes-for 3 s
  pauses-for 100 ms

card budget
  speed 170 MB/s
  writes-for 1.5 s
  pauses-for 250 ms
