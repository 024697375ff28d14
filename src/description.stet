// Reads the engineer's description of a camera. README.md gives the format.
import ./camera { Confidence, Count }
import ./fraction { Fraction, ratio, whole }

// Memory is in megabytes, and time is in seconds. camera.stet has the same things in whole numbers,
// as the calculation sees them.
pub data Description {
  buffer: Fraction,
  frame_rate: Positive,
  ticks_per_frame: Count,
  burst: Count,
  confidence: Confidence,
  target: Count,
  memory_step: Positive,
  grain: Positive?,
  scenes: List<DescribedScene>,
  cards: List<DescribedCard>,
}

pub type Positive = Fraction where not it.is_zero()

pub type DescribedScene {
  pub readonly name: Text,
  pub readonly line: Int,
  pub readonly sizes: List<DescribedSize>,
}
  claim total_top(@sizes) == total_bottom(@sizes)  // Its chances total exactly one.

pub data DescribedSize { megabytes: Fraction, chance: Positive }

// The numerator and the denominator of the sum of some sizes' chances.
pub spec fn total_top(sizes: [DescribedSize]) -> Int {
  last = sizes.last() else return 0
  others = sizes[..sizes.size - 1]
  total_top(others) * last.chance.bottom() + last.chance.top() * total_bottom(others)
}

pub spec fn total_bottom(sizes: [DescribedSize]) -> Int {
  claim result > 0

  last = sizes.last() else return 1
  total_bottom(sizes[..sizes.size - 1]) * last.chance.bottom()
}

pub data DescribedCard { name: Text, line: Int, speed: Fraction, pausing: Pausing? }
pub data Pausing { writes_for: Positive, pauses_for: Positive, start: Start }
pub type Start = writing | paused | either

pub data Mistake { line: Int?, message: Text }

type Place = camera | scene | card

table Key         | word: Str         | place: Place | example: Str {
  buffer          | "buffer"          | :camera      | "512 MB"
  frame_rate      | "frame-rate"      | :camera      | "10 fps"
  ticks_per_frame | "ticks-per-frame" | :camera      | "2"
  burst           | "burst"           | :camera      | "60 frames"
  confidence      | "confidence"      | :camera      | "99%"
  target          | "target"          | :camera      | "40 frames"
  memory_step     | "memory-step"     | :camera      | "64 MB"
  grain           | "grain"           | :camera      | "1 MB"
  picture_size    | "size"            | :scene       | "24 MB 60%"
  shot            | "shot"            | :scene       | "24113456 B"
  speed           | "speed"           | :card        | "160 MB/s"
  writes_for      | "writes-for"      | :card        | "2 s"
  pauses_for      | "pauses-for"      | :card        | "250 ms"
  starts          | "starts"          | :card        | "paused"
}

fn Key.may_repeat(self) -> Bool { self is :picture_size | :shot }

// One line, such as "buffer 512 MB".
data Entry { line: Int, key: Key, value: Text }

// The lines about the camera itself, or those under the heading of a scene or a card.
data Section { place: Place, name: Text, line: Int, entries: List<Entry> = [] }

// A heading begins a section, which has no entries yet.
type Line = blank | heading(Section) | entry(Entry)

pub fn parse(text: Str) -> Description {
  claim if succeeds {
    result.scenes.size >= 1
      and result.cards.size >= 1
      and result.target <= result.burst
      and 0 < result.confidence.top() <= result.confidence.bottom()
  }

  sections = split_sections(text)
  top = sections[0]
  description = Description {
    buffer: top.required(:buffer).megabytes(),
    frame_rate: top.required(:frame_rate).frame_rate(),
    ticks_per_frame: top.required(:ticks_per_frame).count([""]),
    burst: top.required(:burst).count(frame_words),
    confidence: top.required(:confidence).confidence(),
    target: top.required(:target).count(frame_words),
    memory_step: if top.find(:memory_step) is some(entry) { entry.megabytes() } else { whole(1) },
    grain: if top.find(:grain) is some(entry) { entry.megabytes() } else { none },
    scenes: sections.filter(section => section.place == :scene).map(section => section.scene()),
    cards: sections.filter(section => section.place == :card).map(section => section.card()),
  }

  if description.scenes.is_empty() { fail top.mistake("needs a scene, as in \"scene plain\"") }
  if description.cards.is_empty() { fail top.mistake("needs a card, as in \"card fast\"") }
  if description.target > description.burst {
    fail top.required(:target).mistake("can't be more than the burst, of {description.burst}")
  }

  description
}

// The camera's own section comes first, and gathers its lines from anywhere in the text.
fn split_sections(text: Str) -> List<Section> {
  var sections: List<Section> = [Section { place: :camera, name: "", line: 0 }]
  for index, content in text.lines() {
    match take read_line(content, index + 1) {
      :blank => {}
      :heading(section) => {
        section.check_name_is_new(sections)
        sections.push(section)
      }
      :entry(entry) => {
        position = if entry.key.place == :camera { 0 } else { sections.size - 1 }
        sections[position].add(entry)
      }
    }
  }

  sections
}

// Reads one line by itself, with no regard to the others.
fn read_line(content: Str, line: Int) -> Line {
  if content.trim().chars.any(is_line_ending) {
    fail Mistake { line, message: "a line has to end with LF or CR LF" }
  }

  words = content.cut('#').0.words().list()
  word = words.first() else return :blank
  value = words[1..].join(" ")
  if Place.from_name(word) is some(place) and place != :camera {
    return :heading(new_section(place, value, line))
  }

  key = Key.all.first_where(key => key.word == word) else fail unknown_word(word, line)
  :entry(Entry { line, key, value })
}

// An editor may begin a new line at any of these. What follows one would be lost in a comment or a
// name, although it looks like a line of its own.
fn is_line_ending(c: Char) -> Bool {
  c is '\r' | '\u{b}' | '\u{c}' | '\u{85}' | '\u{2028}' | '\u{2029}'
}

fn new_section(place: Place, name: Str, line: Int) -> Section {
  if name.is_empty() or name.chars.any(c => c.is_unsafe_to_print()) {
    fail Mistake { line, message: "a {place.name} needs a printable name" }
  }

  Section { place, name, line }
}

fn unknown_word(word: Str, line: Int) -> Mistake {
  known = Key.all.map(key => key.word).join(", ")
  Mistake { line, message: "\"{word}\" isn't one of {known}, scene or card" }
}

// Two scenes or two cards can't share a name, but a scene may share one with a card.
fn Section.check_name_is_new(self, earlier: [Section]) {
  if earlier.first_where(other => other.place == @place and other.name == @name) is some(first) {
    fail @mistake("was already given, on line {first.line}")
  }
}

fn Section.add(edit self, take entry: Entry) {
  @check_place(entry)
  @check_one_kind(entry)
  @check_not_repeated(entry)
  @entries.push(entry)
}

fn Section.check_place(self, entry: Entry) {
  if entry.key.place != @place { fail entry.mistake("belongs under a {entry.key.place.name}") }
}

// A scene has sizes or shots, and not both.
fn Section.check_one_kind(self, entry: Entry) {
  if @place == :scene and @entries.first() is some(first) and first.key != entry.key {
    fail entry.mistake("can't share a scene with the {first.key.word} on line {first.line}")
  }
}

fn Section.check_not_repeated(self, entry: Entry) {
  if not entry.key.may_repeat() and @find(entry.key) is some(first) {
    fail entry.mistake("was already given, on line {first.line}")
  }
}

fn Section.find(self, key: Key) -> Entry? { @entries.first_where(entry => entry.key == key) }

fn Section.has(self, key: Key) -> Bool { @find(key) is not none }

fn Section.required(self, key: Key) -> Entry { @find(key) else fail @missing(key) }

fn Section.missing(self, key: Key) -> Mistake {
  @mistake("needs a line such as \"{key.word} {key.example}\"")
}

fn Section.mistake(self, problem: Str) -> Mistake {
  if @place == :camera {
    return Mistake { line: none, message: "the camera {problem}" }
  }

  Mistake { line: @line, message: "{@place.name} \"{@name}\" {problem}" }
}

fn Section.scene(self) -> DescribedScene {
  if @entries.is_empty() { fail @missing(:picture_size) }

  sizes = if @has(:shot) { equally_likely(@entries) } else { possible_sizes(@entries) }
  total = total_chance(sizes)
  if total.compare(whole(1)) != 0 {
    fail @mistake("has chances that total {total.exact_text()}, and not 1")
  }

  DescribedScene { name: @name, line: @line, sizes }
}

fn equally_likely(shots: [Entry]) -> List<DescribedSize> {
  shots.map(shot => DescribedSize {
    megabytes: shot.megabytes(),
    chance: ratio(1, u64(shots.size)),
  })
}

// A size with a chance of 0% is read, and then left out.
fn possible_sizes(entries: [Entry]) -> List<DescribedSize> {
  var sizes = List<DescribedSize>()
  for entry in entries {
    (megabytes, chance) = entry.size_and_chance()
    if not chance.is_zero() { sizes.push(DescribedSize { megabytes, chance }) }
  }

  sizes
}

fn total_chance(sizes: [DescribedSize]) -> Fraction {
  claim result.equals(total_top(sizes), total_bottom(sizes))

  var total = whole(0)
  for at, size in sizes {
    // `total` is in lowest terms, so it has the value of the plain sum but not its digits.
    invariant total.equals(total_top(sizes[..at]), total_bottom(sizes[..at]))

    sum = total.add(size.chance)
    proof fraction.sum_equals(
      sum,
      total,
      size.chance,
      total_top(sizes[..at]),
      total_bottom(sizes[..at]),
    )
    total = sum
  }

  total
}

fn Section.card(self) -> DescribedCard {
  DescribedCard { name: @name, line: @line, speed: @required(:speed).speed(), pausing: @pausing() }
}

// A card with none of the lines about pausing never pauses. One with any of them needs both spells.
fn Section.pausing(self) -> Pausing? {
  if not (@has(:writes_for) or @has(:pauses_for) or @has(:starts)) { return none }

  Pausing {
    writes_for: @required(:writes_for).seconds(),
    pauses_for: @required(:pauses_for).seconds(),
    start: if @find(:starts) is some(entry) { entry.start() } else { :either },
  }
}

fn Entry.mistake(self, problem: Str) -> Mistake {
  Mistake { line: @line, message: "{@key.word} {problem}" }
}

fn Entry.misspelled(self) -> Mistake {
  @mistake("should be written as in \"{@key.word} {@key.example}\"")
}

const number_characters = ascii_set("0123456789./")
const frame_words: List<Text> = ["frames", "frame", ""]

// Reads a number and its unit from `text`, which is all or part of the entry's value. `worth` gives
// the size of each unit that's allowed.
fn Entry.measure(self, text: Str, worth: fn(Str) -> Fraction?) -> Fraction {
  unit_start = text.skip(0, number_characters)
  number = fraction.parse(text[..unit_start]) else fail @misspelled()
  number.mul(worth(text[unit_start..].trim()) else fail @misspelled())
}

fn Entry.positive(self, text: Str, worth: fn(Str) -> Fraction?) -> Positive {
  Positive.of(@measure(text, worth)) else fail @mistake("has to be more than 0")
}

table megabytes_in(unit: Str) -> Fraction? {
  "B"  => ratio(1, 1_000_000)
  "kB" => ratio(1, 1000)
  "MB" => whole(1)
  "GB" => whole(1000)
  else => none
}

table seconds_in(unit: Str) -> Fraction? {
  "ms" => ratio(1, 1000)
  "s"  => whole(1)
  else => none
}

table share_in(unit: Str) -> Fraction? {
  "%"  => ratio(1, 100)
  ""   => whole(1)
  else => none
}

fn Entry.megabytes(self) -> Positive { @positive(@value, megabytes_in) }

fn Entry.seconds(self) -> Positive { @positive(@value, seconds_in) }

fn Entry.speed(self) -> Fraction {
  @measure(@value, unit => megabytes_in(try unit.strip_suffix("/s")))
}

fn Entry.frame_rate(self) -> Positive {
  @positive(@value, unit => if unit == "fps" { whole(1) } else { none })
}

fn Entry.count(self, units: [Text]) -> Count {
  number = @positive(@value, unit => if units.has(unit) { whole(1) } else { none }).reduced()
  if number.denominator.to_u64() != 1 { fail @mistake("has to be a whole number") }
  camera.small_number(number.numerator) else fail @mistake("is too large to count")
}

fn Entry.chance(self, text: Str) -> Fraction {
  claim if succeeds { result.top() <= result.bottom() }

  chance = @measure(text, share_in)
  if chance.compare(whole(1)) > 0 { fail @mistake("has a chance of more than 100%") }
  chance
}

fn Entry.size_and_chance(self) -> (Positive, Fraction) {
  space = space_before_chance(@value) else fail @misspelled()
  (@positive(@value[..space], megabytes_in), @chance(@value[space + 1..]))
}

// A size ends at the last space, not counting one that comes before a percent sign.
fn space_before_chance(value: Str) -> Int? {
  for at in reverse 0..value.size {
    if value[at] == ' ' and value.get(at + 1) != '%' { return at }
  }

  none
}

fn Entry.confidence(self) -> Confidence {
  Confidence.of(@chance(@value)) else fail @mistake("has to be more than 0")
}

fn Entry.start(self) -> Start {
  Start.from_name(@value) else fail @mistake("has to be writing, paused or either")
}
