// A tick is 1/24 s, in which the card writes 25/6 MB. So the unit of memory is 1/6 MB.
const sample = """
  buffer 100 MB
  frame-rate 12 fps
  ticks-per-frame 2
  burst 9
  confidence 99%
  target 9
  scene a
    size 10.5 MB 40%
    size 20 MB 60%
  card b
    speed 100 MB/s
    writes-for 1 s
    pauses-for 250 ms
  """

fn plan_of(text: Str) -> Plan { make(description.parse(text)) }

test "a description becomes whole numbers" {
  sizes: List<PictureSize> = [
    PictureSize { amount: 63, weight: 2 },
    PictureSize { amount: 120, weight: 3 },
  ]

  card = Card {
    name: "b",
    ticks_per_frame: 2,
    written_per_tick: 25,
    first_tick: StateOdds { writing: 4, paused: 1 },
    after_writing: StateOdds { writing: 23, paused: 1 },
    after_pausing: StateOdds { writing: 4, paused: 20 },
  }

  expect plan_of(sample) == Plan {
    camera: Camera { buffer: 600, scenes: [Scene { name: "a", sizes }], cards: [card] },
    memory_step: 6,
    per_megabyte: Nat.from_u64(6),
    tick: fraction.ratio(1, 24),
  }
}

test "a card may start in a given state" {
  expect plan_of("{sample}\nstarts writing").camera.cards[0].first_tick
    == StateOdds { writing: 1, paused: 0 }
  expect plan_of("{sample}\nstarts paused").camera.cards[0].first_tick
    == StateOdds { writing: 0, paused: 1 }
}

type Ticks = u8 where it >= 1

test "by default, a card is as likely to be paused at first as at any later tick" (
  writes: Ticks,
  pauses: Ticks,
) {
  text = sample.replace("1 s", "{writes}/24 s").replace("250 ms", "{pauses}/24 s")
  card = plan_of(text).camera.cards[0]
  first = card.first_tick
  paused_next = first.writing * card.after_writing.paused + first.paused * card.after_pausing.paused
  expect paused_next == first.paused * card.after_writing.total_weight()
}

test "a spell shorter than a tick is refused" {
  expect plan_of(sample.replace(each("1 s", "250 ms"), "41 ms")) fails Mistake {
    line: 10,
    message: `card "b" writes or pauses for less than a tick, so raise ticks-per-frame`,
  }
}

test "numbers that don't fit are refused" {
  memory = each("1000000000000000000 MB", "1.000000000000000000001 MB")
  expect plan_of(sample.replace(each("100 MB", "20 MB"), memory)) fails Mistake { line: none, .. }

  fine_odds =
    sample.replace("40%", "40.00000000000000000001%").replace("60%", "59.99999999999999999999%")
  expect plan_of(fine_odds) fails Mistake { line: 7, .. }
  expect plan_of(sample.replace("1 s", "1.00000000000000000001 s")) fails Mistake { line: 10, .. }
}

test "a spell of exactly one tick is accepted, and always ends" {
  card = plan_of(sample.replace("1 s", "1/24 s").replace("250 ms", "1/24 s")).camera.cards[0]
  expect card.after_writing == StateOdds { writing: 0, paused: 1 }
  expect card.after_pausing == StateOdds { writing: 1, paused: 0 }
}

fn with_buffer(units: Int) -> Text { sample.replace("buffer 100", "buffer {units}/6") }

fn with_odds(total: Int) -> Text {
  sample.replace("40%", "1/{total}").replace("60%", "{total - 1}/{total}")
}

fn with_spells(ticks: Int) -> Text {
  sample.replace("1 s", "{ticks}/24 s").replace("250 ms", "1/24 s") + "\nstarts writing"
}

test "an amount or a common denominator may be 2^60, and no more" {
  most = 1 << 60
  expect plan_of(with_buffer(most)).camera.buffer == most
  expect plan_of(with_buffer(most + 1)) fails Mistake { line: none, .. }
  expect plan_of(with_odds(most)).camera.scenes[0].total_weight() == most
  expect plan_of(with_odds(most + 1)) fails Mistake { line: 7, .. }
  expect plan_of(with_spells(most)).camera.cards[0].after_writing.total_weight() == most
  expect plan_of(with_spells(most + 1)) fails Mistake { line: 10, .. }
}

test "a grain is counted in the same unit as the rest, and changes no size in the plan" {
  planned = plan_of("{sample}\ngrain 2.25 MB")
  expect planned.per_megabyte == Nat.from_u64(12) and planned.camera.rounding == :up(27)
  expect planned.camera.scenes[0].sizes.map(size => size.amount) == [126, 240]
}

test "a grain may be 2^60 units, like any amount" {
  expect plan_of("{sample}\ngrain {1 << 60}/6 MB").camera.rounding == :up(1 << 60)
  expect plan_of("{sample}\ngrain {(1 << 60) + 1}/6 MB") fails Mistake { line: none, .. }
}
