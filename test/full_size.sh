#!/bin/sh
# Runs cameras of a realistic size, and some extreme ones, through the built program.
set -eu

examples=$(dirname "$0")/../examples

expect_line() {
  grep -qxF -- "$1" out || { echo "expected '$1', but the report ends: $(tail -n 2 out)"; exit 1; }
}

"$PROGRAM" "$examples/sports.camera" > out
expect_line 'Advertised count at 99% confidence: 34 frames'
expect_line 'Extra memory to advertise 100 frames: 1679 MB, for a buffer of 2679 MB'
expect_line 'Caution: card fast has a spell that averages fewer than 10 ticks'
expect_line 'Bursts may be shorter than shown, so raise ticks-per-frame to 5 or more'

# The fast card's report is the whole one, less the budget card's tables and rows, and with a line
# that says what the answers cover. Only the widths of the summary's columns may differ.
sed -e '/^Scene .*, card budget$/,/^$/d' -e '/^[a-z]*  *budget /d' -e '/^Advertised count/i\
The lines below cover every card, including those not shown' out | tr -s ' ' > expected
"$PROGRAM" --card fast "$examples/sports.camera" | tr -s ' ' | diff expected -

# An unknown card is refused without waiting for the odds, which would take minutes here.
code=0
sed 's/^ticks-per-frame .*/ticks-per-frame 100/' "$examples/sports.camera" \
  | timeout 20 "$PROGRAM" --card slow - > out 2>&1 || code=$?
[ "$code" = 2 ] || { echo "expected exit code 2 for an unknown card, but got $code"; exit 1; }
expect_line 'stutter: --card: the description has no card "slow"'

# Certainty needs room for 100 of the largest pictures, with a card that never gets to write.
sed 's/^confidence .*/confidence 100%/' "$examples/sports.camera" | "$PROGRAM" - > out
expect_line 'Advertised count at 100% confidence: 25 frames'
expect_line 'Extra memory to advertise 100 frames: 3000 MB, for a buffer of 4000 MB'

# This camera gets its whole burst with 1 tick per frame, and a caution that suggests 10.
"$PROGRAM" - > out <<'END'
buffer 30 MB
frame-rate 10 fps
ticks-per-frame 10
burst 200 frames
confidence 99%
target 100 frames
scene street
  size 5 MB 60%
  size 10 MB 40%
card quick
  speed 150 MB/s
  writes-for 10 s
  pauses-for 100 ms
END
expect_line 'Advertised count at 99% confidence: 45 frames'
if grep Caution out; then exit 1; fi

# A long burst, whose fractions have thousands of digits.
sed 's/^burst .*/burst 5000/' "$examples/pocket.camera" | "$PROGRAM" - > out
expect_line 'Advertised count at 90% confidence: 3 frames'

# A buffer costs nothing for the room that's never used.
sed 's/^buffer .*/buffer 1000000000 GB/' "$examples/pocket.camera" | "$PROGRAM" - > out
expect_line 'Extra memory to advertise 4 frames: none'
