// Draws the distribution of the first delayed frame as a table.
import big { Nat }
import unicode
import ./advertised { Outlook }
import ./burst { Frame }
import ./fraction { Fraction }
import ./numbers

const longest_bar = 30

pub type Style = percentages | fractions

// Whether `text` gives a stall's chance exactly, or makes it look a little likelier than it is.
pub spec fn Style.shows_stall(self, text: [u8], chance: Fraction) -> Bool {
  match self {
    :fractions => chance.is_written_as(text)
    :percentages => numbers.is_percent_for(text, chance, rounds_up: true)
  }
}

// Whether `text` gives the chance of lasting exactly, or makes it look a little less likely.
pub spec fn Style.shows_lasting(self, text: [u8], chance: Fraction) -> Bool {
  match self {
    :fractions => chance.is_written_as(text)
    :percentages => numbers.is_percent_for(text, chance, rounds_up: false)
  }
}

pub fn Style.stall_text(self, chance: Fraction) -> Text {
  claim @shows_stall(result, chance)

  if self == :fractions { chance.exact_text() } else { numbers.percent(chance, rounds_up: true) }
}

pub fn Style.lasting_text(self, chance: Fraction) -> Text {
  claim @shows_lasting(result, chance)

  if self == :fractions { chance.exact_text() } else { numbers.percent(chance, rounds_up: false) }
}

// The frames from `first` to `last`, counting from 1.
data Row { first: Int, last: Int, stall: Fraction, lasting: Fraction }

pub fn draw(outlook: Outlook, style: Style) -> Text {
  rows = make_rows(outlook, style)
  tallest = rows.map(row => height(row)).max() else panic("a burst has a frame")
  var cells: List<List<Text>> = [["Frame", "First delayed", "None delayed yet"]]
  for row in rows {
    var line: List<Text> = [
      if row.first == row.last { "{row.first}" } else { "{row.first}-{row.last}" },
      style.stall_text(row.stall),
      style.lasting_text(row.lasting),
    ]

    bar = if tallest == 0 { 0 } else { height(row) * longest_bar / tallest }
    if style == :percentages and bar > 0 { line.push("#".repeat(bar)) }
    cells.push(line)
  }

  cells.push(["none", style.lasting_text(rows[rows.size - 1].lasting)])

  // Fractions are too long to read if they're lined up on the right.
  align: unicode.Align = if style == :fractions { :left } else { :right }
  unicode.format_table(cells, [:right, align, align])
}

fn height(row: Row) -> Int { numbers.millionths(row.stall, rounds_up: false) }

fn make_rows(outlook: Outlook, style: Style) -> List<Row> {
  var rows = List<Row>(), start = 0
  frames = outlook.frames
  for end in 1..=frames.size {
    // The last frame that meets the confidence always ends a row, so that its chance is shown.
    if end < frames.size
        and end != outlook.count
        and share_a_row(frames[end - 1], frames[end], style) {
      continue
    }

    rows.push(Row {
      first: start + 1,
      last: end,
      stall: total_stall_chance(frames[start..end]),
      lasting: frames[end - 1].lasting_chance(),
    })

    start = end
  }

  rows
}

// Frames that can't stall share a row, and so do those whose chances are too small to show.
fn share_a_row(a: Frame, b: Frame, style: Style) -> Bool {
  if a.first_delayed.is_zero() or b.first_delayed.is_zero() {
    return a.first_delayed.is_zero() and b.first_delayed.is_zero()
  }

  style == :percentages
    and numbers.is_negligible(a.stall_chance())
    and numbers.is_negligible(b.stall_chance())
}

fn total_stall_chance(frames: [Frame]) -> Fraction {
  // Each frame's denominator is a multiple of those before it.
  denominator = frames[frames.size - 1].all_ways
  var numerator = Nat.zero()
  for frame in frames {
    numerator = numerator.add(frame.stall_chance().numerator_over(denominator))
  }

  Fraction { numerator, denominator }
}
