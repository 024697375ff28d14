// Whole reports, with and without a caution.

// Returns the report without its last line ending, which the expected texts can't show.
fn written(text: Str, style: Style = :percentages) -> Text {
  report = write(read_description(text, none), style)
  report.strip_suffix("\n") else panic("a report ends with a line ending")
}

const quick = """
  buffer 30 MB
  frame-rate 10 fps
  ticks-per-frame 1
  burst 200 frames
  confidence 99%
  target 100 frames
  scene street
    size 5 MB 60%
    size 10 MB 40%
  card quick
    speed 150 MB/s
    writes-for 10 s
    pauses-for 100 ms
  """

test "a count that comes from a coarse tick is followed by a caution" {
  expect written(quick) == """
    Bursts of 200 frames at 10 fps, with a buffer of 30 MB

    Scene street, card quick
    Frame  First delayed  None delayed yet
      1-7             0%              100%
    8-200       <0.0001%         >99.9999%
     none      >99.9999%

    Scene   Card   Count  Reaches 100
    street  quick    200    >99.9999%

    Advertised count at 99% confidence: 200 frames, which is the whole burst
    Extra memory to advertise 100 frames: none

    Caution: card quick has a spell that averages fewer than 10 ticks
    Bursts may be shorter than shown, so raise ticks-per-frame to 10 or more
    """
}

const budget = """
  buffer 40 MB
  frame-rate 10 fps
  ticks-per-frame 4
  burst 5 frames
  confidence 90%
  target 4 frames
  scene detailed
    size 10 MB 50%
    size 20 MB 50%
  card budget
    speed 100 MB/s
    writes-for 400 ms
    pauses-for 200 ms
    starts writing
  """

test "a pause of 8 ticks gets a caution" {
  expect written(budget) == """
    Bursts of 5 frames at 10 fps, with a buffer of 40 MB

    Scene detailed, card budget
    Frame  First delayed  None delayed yet
      1-2             0%              100%
        3        8.5549%          91.4451%  ###########
        4       20.8711%          70.5741%  ############################
        5       22.1303%          48.4439%  ##############################
     none       48.4439%

    Scene     Card    Count  Reaches 4
    detailed  budget      3   70.5741%

    Advertised count at 90% confidence: 3 frames
    Extra memory to advertise 4 frames: 13 MB, for a buffer of 53 MB

    Caution: card budget has a spell that averages fewer than 10 ticks
    Bursts may be shorter than shown, so raise ticks-per-frame to 5 or more
    """
}

test "a pause of exactly 10 ticks gets no caution" {
  expect written(budget.replace("ticks-per-frame 4", "ticks-per-frame 5")) == """
    Bursts of 5 frames at 10 fps, with a buffer of 40 MB

    Scene detailed, card budget
    Frame  First delayed  None delayed yet
      1-2             0%              100%
        3        8.9032%          91.0968%  ############
        4       20.9967%          70.1002%  ############################
        5       22.0058%          48.0944%  ##############################
     none       48.0944%

    Scene     Card    Count  Reaches 4
    detailed  budget      3   70.1002%

    Advertised count at 90% confidence: 3 frames
    Extra memory to advertise 4 frames: 12 MB, for a buffer of 52 MB
    """
}

const four_cards = """
  buffer 30 MB
  frame-rate 12.5 fps
  ticks-per-frame 1
  burst 3
  confidence 75%
  target 3
  scene plain
    size 15 MB 100%
  card worn
    speed 125 MB/s
    writes-for 240 ms
    pauses-for 800 ms
  card steady
    speed 125 MB/s
  card calm
    speed 125 MB/s
    writes-for 8 s
    pauses-for 800 ms
  card brisk
    speed 125 MB/s
    writes-for 4 s
    pauses-for 400 ms
  """

test "the caution names just the coarse cards, in order, with --exact too" {
  expect written(four_cards, :fractions) == """
    Bursts of 3 frames at 12.5 fps, with a buffer of 30 MB

    Scene plain, card worn
    Frame  First delayed  None delayed yet
      1-2  0              1
        3  11/13          2/13
     none  2/13

    Scene plain, card steady
    Frame  First delayed  None delayed yet
      1-3  0              1
     none  1

    Scene plain, card calm
    Frame  First delayed  None delayed yet
      1-2  0              1
        3  1/10           9/10
     none  9/10

    Scene plain, card brisk
    Frame  First delayed  None delayed yet
      1-2  0              1
        3  6/55           49/55
     none  49/55

    Scene  Card    Count  Reaches 3
    plain  worn        2  2/13
    plain  steady      3  1
    plain  calm        3  9/10
    plain  brisk       3  49/55

    Advertised count at 75% confidence: 2 frames
    Extra memory to advertise 3 frames: 15 MB, for a buffer of 45 MB

    Caution: card worn has a spell that averages fewer than 10 ticks
    Caution: card brisk has a spell that averages fewer than 10 ticks
    Bursts may be shorter than shown, so raise ticks-per-frame to 4 or more
    """
}

// README.md gives these figures, for a scene that changes during a burst.
const two_scenes = """
  buffer 100 MB
  frame-rate 10 fps
  ticks-per-frame 1
  burst 20 frames
  confidence 99/100
  target 20 frames
  scene steady
    size 14 MB 1
  scene mixed
    size 2 MB 9/10
    size 40 MB 1/10
  card c
    speed 100 MB/s
  """

test "each scene lasts for the whole burst" {
  expect written(two_scenes) == """
    Bursts of 20 frames at 10 fps, with a buffer of 100 MB

    Scene steady, card c
    Frame  First delayed  None delayed yet
     1-20             0%              100%
     none           100%

    Scene mixed, card c
    Frame  First delayed  None delayed yet
      1-3             0%              100%
        4        0.0100%          99.9900%  #
        5        0.0360%          99.9540%  #####
        6        0.0810%          99.8730%  ############
        7        0.1458%          99.7272%  ######################
        8        0.1313%          99.5959%  ###################
        9        0.1280%          99.4680%  ###################
       10        0.1365%          99.3316%  ####################
       11        0.1568%          99.1748%  #######################
       12        0.1890%          98.9859%  ############################
       13        0.1787%          98.8072%  ###########################
       14        0.1740%          98.6333%  ##########################
       15        0.1754%          98.4580%  ##########################
       16        0.1833%          98.2748%  ###########################
       17        0.1981%          98.0767%  ##############################
       18        0.1923%          97.8845%  #############################
       19        0.1889%          97.6956%  ############################
       20        0.1885%          97.5072%  ############################
     none       97.5072%

    Scene   Card  Count  Reaches 20
    steady  c        20        100%
    mixed   c        11    97.5072%

    Advertised count at 99% confidence: 11 frames
    Extra memory to advertise 20 frames: 20 MB, for a buffer of 120 MB
    """
}

// Returns the chance, in 100,000, that 15 frames of `steady` and then 5 of `mixed` all fit.
fn changing_chance(buffer: Int) -> Int {
  var total = 0
  for large_frames in 0..1 << 5 {
    var used = 15 * (14 - 10), chance = 1
    for frame in 0..5 {
      (size, tenths) = if ((large_frames >> frame) & 1) == 1 { (40, 1) } else { (2, 9) }
      chance *= if used + size <= buffer { tenths } else { 0 }
      used += size - 10
    }

    total += chance
  }

  total
}

test "a burst that changes scene is covered by a scene that's as likely to exceed any size" {
  expect changing_chance(120) == 96_957
  expect written("{two_scenes}\nscene changing\nsize 14 MB 90%\nsize 40 MB 10%")
    .ends_with("\nExtra memory to advertise 20 frames: 146 MB, for a buffer of 246 MB")
  expect changing_chance(246) >= 99_000
}

test "a count of 1,000 or more is written the same way everywhere" {
  text = """
    buffer 1109 MB
    frame-rate 10 fps
    ticks-per-frame 1
    burst 1200 frames
    confidence 99/100
    target 1150 frames
    grain 1 MB
    scene plain
      size 10 MB 1
    card steady
      speed 90 MB/s
    """

  expect written(text) == """
    Bursts of 1200 frames at 10 fps, with a buffer of 1109 MB
    Rounded up to a grain of 1 MB

    Scene plain, card steady
     Frame  First delayed  None delayed yet
    1-1100             0%              100%
      1101           100%                0%  ##############################
      none             0%

    Scene  Card    Count  At most  Reaches 1150
    plain  steady   1100     1100            0%

    Advertised count at 99% confidence: 1100 frames
    Extra memory to advertise 1150 frames: 50 MB, for a buffer of 1159 MB
    Without the grain, the count would be 1100
    Without the grain, the extra memory would be 50 MB
    """
}
