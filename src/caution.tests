// Describes a camera whose cards are named a, b, c and so on, and have these lines.
fn camera_with(frame_rate: Str, ticks_per_frame: Int, cards: [Text]) -> Description {
  var text = """
    buffer 40 MB
    frame-rate {frame_rate} fps
    ticks-per-frame {ticks_per_frame}
    burst 5
    confidence 90%
    target 4
    scene plain
    size 20 MB 100%
    """
  for index, lines in cards { text.add("\ncard {"abcd"[index..index + 1]}\n{lines}") }
  description.parse(text)
}

const steady = "speed 100 MB/s"

fn spells(writes_for: Str, pauses_for: Str) -> Text {
  "{steady}\nwrites-for {writes_for}\npauses-for {pauses_for}"
}

// Returns the coarse cards' names and the suggestion, as in "a c: 12".
fn advice(frame_rate: Str, ticks_per_frame: Int, cards: [Text]) -> Text {
  found = find(camera_with(frame_rate, ticks_per_frame, cards)) else return "none"
  "{found.coarse_cards.join(" ")}: {found.ticks_per_frame}"
}

test "either spell makes a card coarse, if it's less than 10 ticks by any amount" {
  expect advice("10", 2, [spells("500 ms", "500 ms")]) == "none"
  expect advice("10", 2, [spells("499.999999999999999999 ms", "500 ms")]) == "a: 3"
  expect advice("10", 2, [spells("500 ms", "499.999999999999999999 ms")]) == "a: 3"
  expect advice("29.97", 1, [spells("1000/2997 s", "1 s")]) == "none"
  expect advice("29.97", 1, [spells("1/3 s", "1 s")]) == "a: 2"
}

test "a card that never pauses isn't coarse" {
  expect advice(each("1/1000", "1000"), 1, [steady]) == "none"
}

test "a card's speed and start make no difference" {
  start = each("", "\nstarts writing", "\nstarts paused", "\nstarts either")
  card = spells("10 s", "100 ms").replace("100 MB/s", each("0 MB/s", "1000 GB/s")) + start
  expect advice("10", 9, [card]) == "a: 10"
  expect advice("10", 10, [card]) == "none"
}

test "the shortest spell sets the suggestion, wherever its card is" {
  (worst, coarse, fine) = (spells("300 ms", "1 s"), spells("1 s", "500 ms"), spells("1 s", "1 s"))
  expect advice("10", 1, [worst, steady, fine, coarse]) == "a d: 4"
  expect advice("10", 1, [fine, coarse, worst, steady]) == "b c: 4"
  expect advice("10", 1, [worst, worst]) == "a b: 4"
}

test "the suggestion may be too large for an Int" {
  most = 1 << 60
  expect advice("1", most, [spells("1/{most} s", "1 s")]) == "a: 11529215046068469760"
}

type Small = u8 where 1 <= it <= 60
data Spells { writing: Small, pausing: Small }  // These are in hundredths of a second.
type Cards = List<Spells?> where 1 <= it.size <= 4

test "the suggestion is where raising ticks-per-frame one at a time ends the caution" (
  frame_rate: Small,
  ticks_per_frame: Small,
  cards: Cards,
) {
  lines = cards.map(card => match card {
    some(given) => spells("{given.writing}/100 s", "{given.pausing}/100 s")
    none => steady
  })

  names = coarse_names(cards, Int(frame_rate) * ticks_per_frame)
  var least = 1
  while not coarse_names(cards, frame_rate * least).is_empty() { least += 1 }

  expected = if names.is_empty() { "none" } else { "{names.join(" ")}: {least}" }
  expect advice("{frame_rate}", ticks_per_frame, lines) == expected
  expect advice("{frame_rate}", least, lines) == "none"
}

fn coarse_names(cards: [Spells?], ticks_per_second: Int) -> List<Text> {
  var names = List<Text>()
  for index, card in cards {
    if card is some(given) and min(given.writing, given.pausing) * ticks_per_second < 1000 {
      names.push("abcd"[index..index + 1])
    }
  }

  names
}
