// Whole reports, with and without a caution.

// Returns the report without its last line ending, which the expected texts can't show.
fn written(text: Str, style: Style = :percentages) -> Text {
  write(text, style).strip_suffix("\n") else panic("a report ends with a line ending")
}

const quick = """
  buffer 30 MB
  frame-rate 10 fps
  ticks-per-frame 1
  burst 200 frames
  confidence 99%
  target 100 frames
  scene street
    size 5 MB 60%
    size 10 MB 40%
  card quick
    speed 150 MB/s
    writes-for 10 s
    pauses-for 100 ms
  """

test "a count that comes from a coarse tick is followed by a caution" {
  expect written(quick) == """
    Bursts of 200 frames at 10 fps, with a buffer of 30 MB

    Scene street, card quick
    Frame  First delayed  None delayed yet
      1-7             0%              100%
    8-200       <0.0001%         >99.9999%
     none      >99.9999%

    Scene   Card   Count  Reaches 100
    street  quick    200    >99.9999%

    Advertised count at 99% confidence: 200 frames, which is the whole burst
    Extra memory to advertise 100 frames: none

    Caution: card quick has a spell that averages fewer than 10 ticks
    Bursts may be shorter than shown, so raise ticks-per-frame to 10 or more
    """
}

const budget = """
  buffer 40 MB
  frame-rate 10 fps
  ticks-per-frame 4
  burst 5 frames
  confidence 90%
  target 4 frames
  scene detailed
    size 10 MB 50%
    size 20 MB 50%
  card budget
    speed 100 MB/s
    writes-for 400 ms
    pauses-for 200 ms
    starts writing
  """

test "a pause of 8 ticks gets a caution" {
  expect written(budget) == """
    Bursts of 5 frames at 10 fps, with a buffer of 40 MB

    Scene detailed, card budget
    Frame  First delayed  None delayed yet
      1-2             0%              100%
        3        8.5549%          91.4451%  ###########
        4       20.8711%          70.5741%  ############################
        5       22.1303%          48.4439%  ##############################
     none       48.4439%

    Scene     Card    Count  Reaches 4
    detailed  budget      3   70.5741%

    Advertised count at 90% confidence: 3 frames
    Extra memory to advertise 4 frames: 13 MB, for a buffer of 53 MB

    Caution: card budget has a spell that averages fewer than 10 ticks
    Bursts may be shorter than shown, so raise ticks-per-frame to 5 or more
    """
}

test "a pause of exactly 10 ticks gets no caution" {
  expect written(budget.replace("ticks-per-frame 4", "ticks-per-frame 5")) == """
    Bursts of 5 frames at 10 fps, with a buffer of 40 MB

    Scene detailed, card budget
    Frame  First delayed  None delayed yet
      1-2             0%              100%
        3        8.9032%          91.0968%  ############
        4       20.9967%          70.1002%  ############################
        5       22.0058%          48.0944%  ##############################
     none       48.0944%

    Scene     Card    Count  Reaches 4
    detailed  budget      3   70.1002%

    Advertised count at 90% confidence: 3 frames
    Extra memory to advertise 4 frames: 12 MB, for a buffer of 52 MB
    """
}

const four_cards = """
  buffer 30 MB
  frame-rate 12.5 fps
  ticks-per-frame 1
  burst 3
  confidence 75%
  target 3
  scene plain
    size 15 MB 100%
  card worn
    speed 125 MB/s
    writes-for 240 ms
    pauses-for 800 ms
  card steady
    speed 125 MB/s
  card calm
    speed 125 MB/s
    writes-for 8 s
    pauses-for 800 ms
  card brisk
    speed 125 MB/s
    writes-for 4 s
    pauses-for 400 ms
  """

test "the caution names just the coarse cards, in order, with --exact too" {
  expect written(four_cards, :fractions) == """
    Bursts of 3 frames at 12.5 fps, with a buffer of 30 MB

    Scene plain, card worn
    Frame  First delayed  None delayed yet
      1-2  0              1
        3  11/13          2/13
     none  2/13

    Scene plain, card steady
    Frame  First delayed  None delayed yet
      1-3  0              1
     none  1

    Scene plain, card calm
    Frame  First delayed  None delayed yet
      1-2  0              1
        3  1/10           9/10
     none  9/10

    Scene plain, card brisk
    Frame  First delayed  None delayed yet
      1-2  0              1
        3  6/55           49/55
     none  49/55

    Scene  Card    Count  Reaches 3
    plain  worn        2  2/13
    plain  steady      3  1
    plain  calm        3  9/10
    plain  brisk       3  49/55

    Advertised count at 75% confidence: 2 frames
    Extra memory to advertise 3 frames: 15 MB, for a buffer of 45 MB

    Caution: card worn has a spell that averages fewer than 10 ticks
    Caution: card brisk has a spell that averages fewer than 10 ticks
    Bursts may be shorter than shown, so raise ticks-per-frame to 4 or more
    """
}

test "shots are exact to the byte if there's no grain" {
  text = """
    buffer 40 MB
    frame-rate 10 fps
    ticks-per-frame 1
    burst 4 frames
    confidence 90%
    target 4 frames
    scene street
      shot 10000000 B
      shot 20000001 B
      shot 10 MB
    card steady
      speed 100000000 B/s
    """

  expect written(text, :fractions) == """
    Bursts of 4 frames at 10 fps, with a buffer of 40 MB

    Scene street, card steady
    Frame  First delayed  None delayed yet
      1-2  0              1
        3  1/27           26/27
        4  2/27           8/9
     none  8/9

    Scene   Card    Count  Reaches 4
    street  steady      3  8/9

    Advertised count at 90% confidence: 3 frames
    Extra memory to advertise 4 frames: 1 MB, for a buffer of 41 MB
    """
}

test "the second line gives the grain, as the first gives the buffer" {
  (grain, shown) = each(("2500 kB", "2.5 MB"), ("1 B", "0.000001 MB"), ("1/3 GB", "1000/3 MB"))
  expect written("{budget}\ngrain {grain}").lines()[1] == "Rounded up to a grain of {shown}"
}
