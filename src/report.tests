// Tests what a report says, through the whole command. grain.tests and one_card.tests have what a
// grain and --card do to it.
import server/scenarios
import ./command { report_for, run }
import ./fraction { ratio, whole }
import ./sketch { Sketch, detailed, four_cards, pausing_card, plain, scene, steady, steady_card }

with scenarios

test "--exact prints fractions" {
  report = report_for(Sketch {}, "--exact")

  // Frame 3 is delayed by three large pictures (1/8) and a pause in the second tick (1/4).
  expect report.contains("\n    3  1/32           31/32\n")
  expect report.contains("\n none  557/1024\n")
  expect report.contains("\ndetailed  budget      3  25/32\n")
}

// Returns the two lines that come before the pocket camera's caution.
fn answer_lines(report: Str) -> Text {
  (above, _) = report.cut_text("\nCaution: ")
  above.lines().last_items(2).join("\n")
}

test "a camera that finishes the burst needs no more memory" {
  expect answer_lines(report_for(Sketch { confidence: "557/1024" })) == """
    Advertised count at 54.39453125% confidence: 5 frames, which is the whole burst
    Extra memory to advertise 4 frames: none
    """
}

test "a buffer that can't hold one picture advertises nothing" {
  report = report_for(Sketch { buffer: "9.5 MB", memory_step: "16 MB" })
  expect report.contains("\ndetailed  budget      0         0%\n")
  expect answer_lines(report) == """
    Advertised count at 90% confidence: 0 frames
    Extra memory to advertise 4 frames: 48 MB, for a buffer of 57.5 MB
    """
}

test "a number whose decimal places would never end is written as a fraction" {
  camera = Sketch {
    buffer: "100/3 MB",
    frame_rate: "30000/1001 fps",
    burst: 3,
    confidence: "1",
    target: 2,
    memory_step: "1/3 MB",
    scenes: [scene("plain", ["size 20 MB 1"])],
    cards: [pausing_card("rare", "900 MB/s", "1000 s", "1 s")],
  }

  expect report_for(camera) == """
    Bursts of 3 frames at 30000/1001 fps, with a buffer of 100/3 MB

    Scene plain, card rare
    Frame  First delayed  None delayed yet
        1             0%              100%
        2        0.1000%          99.9000%  ##############################
        3        0.0034%          99.8967%  #
     none       99.8967%

    Scene  Card  Count  Reaches 2
    plain  rare      1   99.9000%

    Advertised count at 100% confidence: 1 frame
    Extra memory to advertise 2 frames: 20/3 MB, for a buffer of 40 MB
    """
}

test "frames whose chances are too small to show share rows, which part at the count" {
  camera = Sketch {
    buffer: "10 MB",
    burst: 11,
    confidence: "999999/1000000",
    target: 3,
    scenes: [scene("rare", ["size 10 MB 1999999/2000000", "size 20 MB 1/2000000"])],
    cards: [steady],
  }

  expect report_for(camera) == """
    Bursts of 11 frames at 10 fps, with a buffer of 10 MB

    Scene rare, card steady
    Frame  First delayed  None delayed yet
      1-2       <0.0001%         >99.9999%  ######
     3-11        0.0005%          99.9994%  ##############################
     none       99.9994%

    Scene  Card    Count  Reaches 3
    rare   steady      2   99.9998%

    Advertised count at 99.9999% confidence: 2 frames
    Extra memory to advertise 3 frames: 10 MB, for a buffer of 20 MB
    """
}

test "a count that comes from a coarse tick is followed by a caution" {
  camera = Sketch {
    buffer: "30 MB",
    burst: 200,
    confidence: "99%",
    target: 100,
    scenes: [scene("street", ["size 5 MB 60%", "size 10 MB 40%"])],
    cards: [pausing_card("quick", "150 MB/s", "10 s", "100 ms")],
  }

  expect report_for(camera) == """
    Bursts of 200 frames at 10 fps, with a buffer of 30 MB

    Scene street, card quick
    Frame  First delayed  None delayed yet
      1-7             0%              100%
    8-200       <0.0001%         >99.9999%
     none      >99.9999%

    Scene   Card   Count  Reaches 100
    street  quick    200    >99.9999%

    Advertised count at 99% confidence: 200 frames, which is the whole burst
    Extra memory to advertise 100 frames: none

    Caution: card quick has a spell that averages fewer than 10 ticks
    Bursts may be shorter than shown, so raise ticks-per-frame to 10 or more
    """
}

test "a pause of 8 ticks gets a caution" {
  expect report_for(Sketch { ticks_per_frame: 4, scenes: [detailed] }) == """
    Bursts of 5 frames at 10 fps, with a buffer of 40 MB

    Scene detailed, card budget
    Frame  First delayed  None delayed yet
      1-2             0%              100%
        3        8.5549%          91.4451%  ###########
        4       20.8711%          70.5741%  ############################
        5       22.1303%          48.4439%  ##############################
     none       48.4439%

    Scene     Card    Count  Reaches 4
    detailed  budget      3   70.5741%

    Advertised count at 90% confidence: 3 frames
    Extra memory to advertise 4 frames: 13 MB, for a buffer of 53 MB

    Caution: card budget has a spell that averages fewer than 10 ticks
    Bursts may be shorter than shown, so raise ticks-per-frame to 5 or more
    """
}

test "a pause of exactly 10 ticks gets no caution" {
  expect report_for(Sketch { ticks_per_frame: 5, scenes: [detailed] }) == """
    Bursts of 5 frames at 10 fps, with a buffer of 40 MB

    Scene detailed, card budget
    Frame  First delayed  None delayed yet
      1-2             0%              100%
        3        8.9032%          91.0968%  ############
        4       20.9967%          70.1002%  ############################
        5       22.0058%          48.0944%  ##############################
     none       48.0944%

    Scene     Card    Count  Reaches 4
    detailed  budget      3   70.1002%

    Advertised count at 90% confidence: 3 frames
    Extra memory to advertise 4 frames: 12 MB, for a buffer of 52 MB
    """
}

test "the caution names just the coarse cards, in order, with --exact too" {
  expect report_for(four_cards(), "--exact") == """
    Bursts of 3 frames at 12.5 fps, with a buffer of 30 MB

    Scene plain, card worn
    Frame  First delayed  None delayed yet
      1-2  0              1
        3  11/13          2/13
     none  2/13

    Scene plain, card steady
    Frame  First delayed  None delayed yet
      1-3  0              1
     none  1

    Scene plain, card calm
    Frame  First delayed  None delayed yet
      1-2  0              1
        3  1/10           9/10
     none  9/10

    Scene plain, card brisk
    Frame  First delayed  None delayed yet
      1-2  0              1
        3  6/55           49/55
     none  49/55

    Scene  Card    Count  Reaches 3
    plain  worn        2  2/13
    plain  steady      3  1
    plain  calm        3  9/10
    plain  brisk       3  49/55

    Advertised count at 75% confidence: 2 frames
    Extra memory to advertise 3 frames: 15 MB, for a buffer of 45 MB

    Caution: card worn has a spell that averages fewer than 10 ticks
    Caution: card brisk has a spell that averages fewer than 10 ticks
    Bursts may be shorter than shown, so raise ticks-per-frame to 4 or more
    """
}

test "a count of 1,000 or more is written the same way everywhere" {
  camera = Sketch {
    buffer: "1109 MB",
    burst: 1200,
    confidence: "99%",
    target: 1150,
    grain: "1 MB",
    scenes: [plain],
    cards: [steady_card("steady", "90 MB/s")],
  }

  expect report_for(camera) == """
    Bursts of 1200 frames at 10 fps, with a buffer of 1109 MB
    Rounded up to a grain of 1 MB

    Scene plain, card steady
     Frame  First delayed  None delayed yet
    1-1100             0%              100%
      1101           100%                0%  ##############################
      none             0%

    Scene  Card    Count  At most  Reaches 1150
    plain  steady   1100     1100            0%

    Advertised count at 99% confidence: 1100 frames
    Extra memory to advertise 1150 frames: 50 MB, for a buffer of 1159 MB
    Without the grain, the count would be 1100
    Without the grain, the extra memory would be 50 MB
    """
}

// Returns true if two digits have just a comma, or any other mark that groups digits, between them.
fn has_separator(text: Str) -> Bool {
  chars = text.char_list()
  any at in 2..chars.size {
    chars[at - 2].is_digit()
      and chars[at].is_digit()
      and chars[at - 1] is ',' | '_' | '\'' | '\u{a0}' | '\u{202f}'
  }
}

type Thousands = Int where 1000 <= it <= 1200

test "no number in a report or a message has a separator, so a count can be a target" (
  count: Thousands,
  more_frames: u32,
  has_grain: Bool,
) {
  // The card writes nothing, so the buffer holds just `count` pictures. Every number is large, as
  // are those of the lines.
  camera = Sketch {
    buffer: "{count} GB",
    frame_rate: "{count} fps",
    burst: 2 * count + more_frames,
    confidence: "100%",
    target: count + 1,
    grain: if has_grain { "1 GB" } else { none },
    scenes: [scene("plain", ["size 1 GB 100%"])],
    cards: [steady_card("stuck", "0 MB/s")],
  }

  text = "\n".repeat(count) + camera.text()
  report = run("-", text).stdout
  expect not has_separator(report)

  target_line = "target {camera.target} frames"
  (_, some(rest)) = report.cut_text("confidence: ") else panic("a report has a count")
  expect run("-", text.replace(target_line, "target {rest.cut('\n').0}")).stdout
    .contains("\nExtra memory to advertise {count} frames: none\n")

  for wrong in [
    text.replace(target_line, "target {camera.burst + 1}"),
    text.replace(target_line, "target 1,000"),
    text + "target 1",
    text + scene("odd", ["size 1 MB 1/{count}"]),
  ] {
    refusal = run("-", wrong)
    expect refusal.exit_code == 1 and not has_separator(refusal.stderr)
  }
}

// README.md gives this camera's figures, for a scene that changes during a burst.
fn two_scenes() -> Sketch {
  Sketch {
    buffer: "100 MB",
    burst: 20,
    confidence: "99%",
    target: 20,
    scenes: [
      scene("steady", ["size 14 MB 100%"]),
      scene("mixed", ["size 2 MB 90%", "size 40 MB 10%"]),
    ],
    cards: [steady_card("c", "100 MB/s")],
  }
}

test "each scene lasts for the whole burst" {
  expect report_for(two_scenes()) == """
    Bursts of 20 frames at 10 fps, with a buffer of 100 MB

    Scene steady, card c
    Frame  First delayed  None delayed yet
     1-20             0%              100%
     none           100%

    Scene mixed, card c
    Frame  First delayed  None delayed yet
      1-3             0%              100%
        4        0.0100%          99.9900%  #
        5        0.0360%          99.9540%  #####
        6        0.0810%          99.8730%  ############
        7        0.1458%          99.7272%  ######################
        8        0.1313%          99.5959%  ###################
        9        0.1280%          99.4680%  ###################
       10        0.1365%          99.3316%  ####################
       11        0.1568%          99.1748%  #######################
       12        0.1890%          98.9859%  ############################
       13        0.1787%          98.8072%  ###########################
       14        0.1740%          98.6333%  ##########################
       15        0.1754%          98.4580%  ##########################
       16        0.1833%          98.2748%  ###########################
       17        0.1981%          98.0767%  ##############################
       18        0.1923%          97.8845%  #############################
       19        0.1889%          97.6956%  ############################
       20        0.1885%          97.5072%  ############################
     none       97.5072%

    Scene   Card  Count  Reaches 20
    steady  c        20        100%
    mixed   c        11    97.5072%

    Advertised count at 99% confidence: 11 frames
    Extra memory to advertise 20 frames: 20 MB, for a buffer of 120 MB
    """
}

// The same camera in megabytes, for a burst that has 15 frames of `steady` and then 5 of `mixed`.
data Picture { megabytes: Int, percent: u64 }
const steady_pictures: List<Picture> = [Picture { megabytes: 14, percent: 100 }]

const mixed_pictures: List<Picture> = [
  Picture { megabytes: 2, percent: 90 },
  Picture { megabytes: 40, percent: 10 },
]

const changing_burst = List.filled(15, steady_pictures) + List.filled(5, mixed_pictures)
const written_per_frame = 10  // The card writes 100 MB/s, and there are 10 frames a second.

// Returns the chance that all these frames fit, by trying every picture that each may have.
fn chance_of_fitting(frames: [List<Picture>], buffer: Int, used: Int = 0) -> Fraction {
  pictures = frames.first() else return whole(1)
  var total = whole(0)
  for picture in pictures {
    filled = used + picture.megabytes
    if filled > buffer { continue }

    rest = chance_of_fitting(frames[1..], buffer, used: max(filled - written_per_frame, 0))
    total = total.add(ratio(picture.percent, 100).mul(rest))
  }

  total
}

test "a burst that changes scene is covered by a scene that's as likely to exceed any size" {
  // The report above asks for 120 MB, which isn't enough for 99%.
  expect chance_of_fitting(changing_burst, buffer: 120) == ratio(96_957, 100_000)

  var camera = two_scenes()
  camera.scenes.push(scene("changing", ["size 14 MB 90%", "size 40 MB 10%"]))
  expect report_for(camera)
    .ends_with("\nExtra memory to advertise 20 frames: 146 MB, for a buffer of 246 MB")
  expect chance_of_fitting(changing_burst, buffer: 246).compare(ratio(99, 100)) >= 0
}
