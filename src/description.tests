import ./sketch { Sketch, plain, steady }

// This has no optional line, and is written loosely, as a person might.
const sample = """
  buffer 0.5 GB  # A comment.
  frame-rate 29.97 fps
  ticks-per-frame 2
  burst 60 frames
  confidence 99.5%

  scene plain sky
    size 18MB 1/4
    size 500 kB 75%
    size 90 MB 0%
  card slow
    speed 90 MB/s
    writes-for 2 s
    pauses-for 250 ms
  target 40
  """

// This has every kind of line, with no blank ones. Each card has all of a card's lines.
const complete = """
  buffer 40 MB
  frame-rate 12 fps
  ticks-per-frame 1
  burst 5
  confidence 90%
  target 4
  memory-step 2 MB
  grain 3 MB
  scene plain
  size 20 MB 100%
  card budget
  speed 200 MB/s
  writes-for 10 s
  pauses-for 1 s
  starts writing
  scene detailed
  size 10 MB 50%
  size 30 MB 50%
  card fast
  starts either
  pauses-for 2 s
  writes-for 20 s
  speed 400 MB/s
  scene measured
  shot 24113456 B
  """

fn complete_lines() -> List<Text> { complete.lines().map(line => line) }

fn first_word(line: Str) -> Str { line.cut(' ').0 }

// Returns "accepted", or the mistake after its line's number, which is 0 if it has none.
fn outcome(lines: [Text]) -> Text {
  _ = parse(lines.join("\n")) catch mistake { return "{mistake.line else 0}: {mistake.message}" }
  "accepted"
}

// Returns the outcome for the sample, once `right` has been changed to `wrong`.
fn outcome_with(right: Str, wrong: Str) -> Text { outcome([sample.replace(right, wrong)]) }

// A camera whose only scene has these lines, from line 8 on.
fn with_scene(lines: [Text]) -> Text {
  Sketch { scenes: [sketch.scene("plain", lines)], cards: [steady] }.text()
}

// A camera whose only card has these lines, under its heading on line 9.
fn with_card(lines: [Text]) -> Text {
  Sketch { scenes: [plain], cards: ["card budget\n{lines.join("\n")}"] }.text()
}

test "every part of a description is read, in megabytes and seconds" {
  found = parse(sample.replace("\n", each("\n", "\r\n", "\r\r\n", "\n\u{c}")))
  expect found.buffer == whole(500) and found.frame_rate == ratio(2997, 100)
  expect (found.ticks_per_frame, found.burst, found.target) == (2, 60, 40)
  expect found.confidence == ratio(199, 200) and found.memory_step == whole(1)
  expect found.grain is none

  sizes: List<DescribedSize> = [
    DescribedSize { megabytes: whole(18), chance: ratio(1, 4) },
    DescribedSize { megabytes: ratio(1, 2), chance: ratio(3, 4) },
  ]
  expect found.scenes == [DescribedScene { name: "plain sky", line: 7, sizes }]

  pausing = Pausing { writes_for: whole(2), pauses_for: ratio(1, 4), start: :either }
  expect found.cards == [DescribedCard { name: "slow", line: 11, speed: whole(90), pausing }]
}

test "the optional lines are read" {
  found =
    parse("{sample}\nstarts paused\nmemory-step 64 MB\ncard steady\nspeed 0 GB/s\ngrain 2500 kB")
  expect found.memory_step == whole(64) and found.grain == ratio(5, 2)
  expect found.cards[0].pausing?.start == :paused
  expect found.cards[1]
    == DescribedCard { name: "steady", line: 18, speed: whole(0), pausing: none }
}

test "a million bytes are a megabyte" {
  in_bytes = sample.replace("0.5 GB", "500000000 B").replace("18MB", "18000000B")
  expect parse("{in_bytes.replace("90 MB/s", "90000000 B/s")}\nmemory-step 1000 B")
    == parse("{sample}\nmemory-step 1 kB")
}

test "a bad value is refused" {
  expect outcome_with("0.5 GB", each("500", "500 Mb", "-1 MB", "1,000 MB", "MB", "", "1 GB 1 GB"))
    == `1: buffer should be written as in "buffer 512 MB"`
  expect outcome_with("0.5 GB", "0 GB") == "1: buffer has to be more than 0"
  expect outcome_with("29.97", "0") == "2: frame-rate has to be more than 0"
  expect outcome_with("frame 2", "frame 0") == "3: ticks-per-frame has to be more than 0"
  expect outcome_with("60", "60.5") == "4: burst has to be a whole number"
  expect outcome_with("60", "99999999999999999999") == "4: burst is too large to count"
  expect outcome_with("99.5%", each("99.5", "100.1%"))
    == "5: confidence has a chance of more than 100%"
  expect outcome_with("99.5%", "0%") == "5: confidence has to be more than 0"
  expect outcome_with(" 1/4", "") == `8: size should be written as in "size 24 MB 60%"`
  expect outcome_with("75%", "70%")
    == `7: scene "plain sky" has chances that total 19/20, and not 1`
  expect outcome_with("MB/s", "MB") == `12: speed should be written as in "speed 160 MB/s"`
  expect outcome_with("250 ms", "0 ms") == "14: pauses-for has to be more than 0"
  expect outcome_with("ms", "ms\nstarts now") == "15: starts has to be writing, paused or either"
  expect outcome_with("40", "61") == "15: target can't be more than the burst, of 60"
}

test "a line that's missing, repeated or out of place is refused" {
  expect outcome_with("buffer", "#") == `0: the camera needs a line such as "buffer 512 MB"`
  expect outcome_with("size", "#") == `7: scene "plain sky" needs a line such as "size 24 MB 60%"`
  expect outcome_with("speed", "#") == `11: card "slow" needs a line such as "speed 160 MB/s"`
  expect outcome_with("pauses", "#") == `11: card "slow" needs a line such as "pauses-for 250 ms"`
  expect outcome_with("writes", "#") == `11: card "slow" needs a line such as "writes-for 2 s"`
  expect outcome_with("target", "burst") == "15: burst was already given, on line 4"
  expect outcome_with("target 40", "card slow") == `15: card "slow" was already given, on line 11`
  expect outcome_with("scene", "#") == "8: size belongs under a scene"
  expect outcome_with("card", "#") == "12: speed belongs under a card"
  expect outcome_with("slow", each("", "\u{1b}[2J")) == "11: a card needs a printable name"
  expect outcome_with("burst", "brust").starts_with(`4: "brust" isn't one of buffer, frame-rate, `)
}

test "a camera needs a scene and a card" {
  expect outcome([Sketch { scenes: [] }.text()])
    == `0: the camera needs a scene, as in "scene plain"`
  expect outcome([Sketch { cards: [] }.text()]) == `0: the camera needs a card, as in "card fast"`
}

test "a slip in any one line is refused, and that line is named" {
  text = "{sample}\nstarts paused\nmemory-step 64 MB\ngrain 1 MB"
  var lines: List<Text> = text.lines().map(line => "{line.cut('#').0.trim()}")
  index = each(0..lines.size)
  (word, some(value)) = lines[index].cut(' ') else return
  if word == "scene" or word == "card" { return }  // Any words make a name.

  lines[index] = each(
    "{word}",
    "{word}s {value}",
    "{word}: {value}",
    "{word} -{value}",
    "{word} ~{value}",
    "{word} 1,{value}",
    "{word} 1 {value}",
    "{word} {value}s",
    "{word} {value} 1",
  )

  expect outcome(lines).starts_with("{index + 1}: ")
}

test "chances that miss 100% by a hair are refused" {
  wrong = each("74.999999999999999999999999%", "75.000000000000000000000001%")
  expect outcome_with("75%", wrong).starts_with(`7: scene "plain sky" has chances that total `)
}

test "a count may be 2^60, and no more" {
  expect parse(sample.replace("60", "{1 << 60}")).burst == 1 << 60
  expect outcome_with("60", "{(1 << 60) + 1}") == "4: burst is too large to count"
}

test "a card that follows a comment and a lone CR isn't left out" {
  expect outcome_with("target 40", "target 40  # A comment.\rcard slower\rspeed 1 MB/s")
    == "15: a line has to end with LF or CR LF"
}

// These are all the other characters that Unicode says end a line.
const other_endings: List<Text> = ["\r", "\u{b}", "\u{c}", "\u{85}", "\u{2028}", "\u{2029}"]

test "two lines with any other ending between them are refused, and never read as one" {
  text = "{sample}\nstarts paused\nmemory-step 64 MB".replace("\n\n", "\n")
  var lines: List<Text> = text.lines().map(line => line)
  index = each(0..lines.size - 1)
  below = lines.remove(index + 1)
  lines[index].add("{each("", " # A comment.")}{each(other_endings)}{below}")
  expect outcome(lines).starts_with("{index + 1}: ")
}

// Returns "scene" or "card" for the heading that a line at this position is under.
fn heading_above(lines: [Text], position: Int) -> Text? {
  lines[..position].map(line => "{first_word(line)}").last_where(word => word is "scene" | "card")
}

// Returns the heading that README.md says a line has to be under, or none for the camera's own.
table heading_for(word: Str) -> Text? {
  "size" or "shot" => "scene"
  "speed" or "writes-for" or "pauses-for" or "starts" => "card"
  else             => none
}

test "a card's second speed is refused" {
  text = with_card(["speed 200 MB/s", "writes-for 10 s", "pauses-for 1 s", "starts writing"])
  expect outcome([text + "speed 50 MB/s"]) == "14: speed was already given, on line 10"
}

// Returns what should become of the scene that has a line at this position, if each of its lines is
// right in itself.
fn scene_outcome(lines: [Text], position: Int) -> Text {
  heading =
    lines[..position].find_last_where(line => line.starts_with("scene ")) else panic("a scene")
  words = lines[heading + 1..].map(line => "{first_word(line)}")
  other = words.find_where(word => word != words[0]) else return "accepted"
  if words[other] is "scene" | "card" { return "accepted" }
  "{heading + other + 2}: {words[other]} can't share a scene with the {words[0]} on line {heading + 2}"
}

test "one more line of any kind, anywhere, is refused unless it joins its own kind in a scene" {
  var lines = complete_lines()
  (word, position) = (each(Key.all).word, each(0..=lines.size))
  needed = heading_for(word)
  is_misplaced = needed is not none and needed != heading_above(lines, position)

  // A card's line repeats the one under its own heading, and the camera's repeats the only one.
  heading = lines[..position].find_last_where(line => line.starts_with("card ")) else 0
  start = if needed == "card" { heading } else { 0 }
  twin = start + (lines[start..].find_where(line => first_word(line) == word) else panic("a twin"))

  if needed == "scene" {
    lines.insert(position, if word == "size" { "size 1 MB 0%" } else { "shot 1 MB" })
  } else {
    lines.insert(position, each(lines[twin], "{word} 7"))
  }

  (first, second) = if twin < position {
    (twin + 1, position + 1)
  } else {
    (position + 1, twin + 2)
  }

  expect outcome(lines)
    == if is_misplaced and needed is some(place) {
      "{position + 1}: {word} belongs under a {place}"
    } else if needed == "scene" {
      scene_outcome(lines, position)
    } else {
      "{second}: {word} was already given, on line {first}"
    }
}

test "a size that's given twice counts twice" {
  found = parse(complete.replace("size 30 MB", "size 10 MB"))
  half = DescribedSize { megabytes: whole(10), chance: ratio(1, 2) }
  expect found.scenes[1].sizes == [half, half]
}

test "shots are equally likely, and a repeated one counts each time" {
  found = parse("{complete}\nshot 10 MB\nshot 10000 kB")
  sizes = [ratio(24_113_456, 1_000_000).reduced(), whole(10), whole(10)]
  expect found.scenes[2].sizes
    == sizes.map(megabytes => DescribedSize { megabytes, chance: ratio(1, 3) })
}

test "a shot has a size, and no chance" {
  expect outcome([complete, "shot {each("", "10", "-1 B", "10 MB 50%", "10 MB 1", "1 B 2 B")}"])
    == `26: shot should be written as in "shot 24113456 B"`
}

test "a scene with sizes and shots is refused at the first line of the second kind" {
  expect outcome([with_scene(["size 20 MB 100%", "shot 20 MB", "shot 30 MB"])])
    == "9: shot can't share a scene with the size on line 8"

  // The camera's own lines don't end a scene, and the kinds are compared before a value is read.
  expect outcome(["scene a", "shot lots", "burst 5", "shot 1 MB", "size 1 MB 0%", "size 2 MB 1"])
    == "5: size can't share a scene with the shot on line 2"
}

test "a card with just a speed and a start is refused" {
  expect outcome([with_card(["speed 100 MB/s", "starts paused"])])
    == `9: card "budget" needs a line such as "writes-for 2 s"`
}

test "a card has a speed alone, or both spells too and perhaps a start, in any order" {
  (speed, start) = (each(0, 100), each(Start.all))
  var unused: List<Text> = [
    "speed {speed} MB/s",
    "writes-for 3 s",
    "pauses-for 1 s",
    "starts {start.name}",
  ]
  var lines = List<Text>()
  for _ in 0..each(0..=4) { lines.push(unused.remove(each(0..unused.size))) }

  missing = unused.map(line => "{first_word(line)}").join(" ")
  pausing = Pausing { writes_for: whole(3), pauses_for: whole(1), start }
  expected: Pausing? = match missing {
    "" => pausing
    "starts" => Pausing { ..pausing, start: :either }
    "writes-for pauses-for starts" => none
    else => {
      expect outcome([with_card(lines)])
        .starts_with("9: card \"budget\" needs a line such as \"{first_word(missing)} ")
      return
    }
  }

  expect parse(with_card(lines)).cards
    == [DescribedCard { name: "budget", line: 9, speed: whole(u64(speed)), pausing: expected }]
}

test "only memory-step, grain and starts may be left out" {
  var lines = complete_lines()
  removed = lines.remove(each(0..lines.size))
  match first_word(removed) {
    "memory-step" | "grain" | "starts" => expect outcome(lines) == "accepted"
    "scene" | "card" => expect outcome(lines).contains(" belongs under a ")
    "shot" => expect outcome(lines).ends_with(`"measured" needs a line such as "size 24 MB 60%"`)
    "size" if removed.ends_with("50%") => expect outcome(lines).ends_with("total 1/2, and not 1")
    else => expect outcome(lines).contains(" needs a line such as \"{first_word(removed)} ")
  }
}

test "a scene and a card may both be called studio" {
  found =
    parse(with_card(["speed 100 MB/s"]).replace("plain", "studio").replace("budget", "studio"))
  expect found.scenes.map(scene => scene.name) == ["studio"]
  expect found.cards.map(card => card.name) == ["studio"]
}

test "a name is refused just when an earlier heading of the same kind has the same words" {
  var lines = complete_lines(), headings = Map<Text, Int>()
  for _ in 0..3 {
    (kind, body) = each(("scene", "size 1 MB 1"), ("card", "speed 1 MB/s"))
    name = each("studio", "Studio", "studio 2", "studio \t 2")
    lines.push("{kind} {name}")
    line = lines.size
    lines.push(body)

    heading = "{kind} \"{name.replace(" \t ", " ")}\""
    if headings.get(heading) is some(first) {
      expect outcome(lines) == "{line}: {heading} was already given, on line {first}"
      return
    }

    headings[heading] = line
    expect outcome(lines) == "accepted"
  }
}

test "a scene needs a printable name, as a card does" {
  expect outcome_with("plain sky", each("", "\u{1b}[2J")) == "7: a scene needs a printable name"
}

// Every unit of every kind of line, no unit at all, and some near misses.
const units: List<Text> = [
  "kB", "MB", "GB", "kB/s", "MB/s", "GB/s", "ms", "s", "fps", "frames", "frame", "%", "", "KB",
  "mb", "MiB", "B", "B/s", "b", "b/s", "Mb/s", "/s", "S", "min", "Hz", "ticks",
]

table units_for(word: Str) -> List<Text> {
  "buffer" or "memory-step" or "grain" or "size" or "shot" => ["B", "kB", "MB", "GB"]
  "speed"                      => ["B/s", "kB/s", "MB/s", "GB/s"]
  "writes-for" or "pauses-for" => ["ms", "s"]
  "frame-rate"                 => ["fps"]
  "burst" or "target"          => ["frames", "frame", ""]
  "confidence"                 => ["%", ""]
  "ticks-per-frame"            => [""]
  else                         => []
}

test "each line takes its own units and no others, and only a speed may be 0" {
  var lines = complete_lines()
  lines[5] = "target 1"  // A burst of 1 has to allow it.
  word = each(Key.all).word
  if word == "starts" { return }

  index = lines.find_where(line => first_word(line) == word) else panic("every kind is there")
  (number, unit) = (each(0, 1), each(units))
  lines[index] = "{word} {number} {unit}{if word == "size" { " 100%" } else { "" }}"
  if not units_for(word).has(unit) {
    expect outcome(lines).starts_with("{index + 1}: {word} should be written as in ")
  } else if number == 0 and word != "speed" {
    expect outcome(lines) == "{index + 1}: {word} has to be more than 0"
  } else {
    expect outcome(lines) == "accepted"
  }
}

test "on every line, space between a number and its unit makes no difference" {
  var lines = complete_lines()
  index = each(0..lines.size)
  words = lines[index].replace("%", " %").words().map(word => "{word}")
  lines[index] = words[0]
  for at in 1..words.size {
    follows_number = words[at - 1].to_int() is not none
    lines[index].add("{if follows_number { each("", " ", " \t ") } else { " " }}{words[at]}")
  }

  expect parse(lines.join("\n")) == parse(complete)
}

test "a size that lacks any part but its percent sign, or has one twice, is refused at its line" {
  var parts: List<Text> = ["20", "MB", "1", "%"]
  index = each(0..parts.size)
  if each(false, true) {
    parts.insert(index, parts[index])
  } else if parts.remove(index) == "%" {
    return
  }

  size = parts.join(" ").replace(" %", each(" %", "%"))
  expect outcome([with_scene(["size {size}"])])
    == `8: size should be written as in "size 24 MB 60%"`
}

test "a word in capitals, or a heading for the camera, isn't guessed at" {
  var lines = complete_lines()
  index = each(0..lines.size)
  lines[index] = each(lines[index].upper_ascii(), "camera pocket")
  expect outcome(lines).starts_with("{index + 1}: \"{first_word(lines[index])}\" isn't one of ")
}

test "a start in capitals isn't guessed at" {
  expect outcome_with("ms", "ms\nstarts Paused") == "15: starts has to be writing, paused or either"
}
