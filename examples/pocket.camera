# A camera that's small enough to check by hand. The card can write 10 MB between two frames.
buffer 40 MB
frame-rate 10 fps
ticks-per-frame 1
burst 5 frames
confidence 90%
target 4 frames

scene plain
  size 10 MB 100%

scene detailed
  size 10 MB 50%
  size 20 MB 50%

card budget
  speed 100 MB/s
  writes-for 400 ms
  pauses-for 200 ms
  starts writing
