// Draws the distribution of the first delayed frame as a table.
part proofs/distribution

import big { Nat }
import unicode
import ./advertised { Outlook }
import ./burst { Frame, are_odds_of }
import ./camera { Trial }
import ./fraction { Fraction }
import ./model
import ./numbers

const longest_bar = 30

pub type Style = percentages | fractions

// Whether `text` gives a stall's chance exactly, or makes it look a little likelier than it is.
pub spec fn Style.shows_stall(self, text: [u8], chance: Fraction) -> Bool {
  match self {
    :fractions => chance.is_written_as(text)
    :percentages => numbers.is_percent_for(text, chance, rounds_up: true)
  }
}

// Whether `text` gives the chance of lasting exactly, or makes it look a little less likely.
pub spec fn Style.shows_lasting(self, text: [u8], chance: Fraction) -> Bool {
  match self {
    :fractions => chance.is_written_as(text)
    :percentages => numbers.is_percent_for(text, chance, rounds_up: false)
  }
}

pub fn Style.stall_text(self, chance: Fraction) -> Text {
  claim @shows_stall(result, chance)

  if self == :fractions { chance.exact_text() } else { numbers.percent(chance, rounds_up: true) }
}

pub fn Style.lasting_text(self, chance: Fraction) -> Text {
  claim @shows_lasting(result, chance)

  if self == :fractions { chance.exact_text() } else { numbers.percent(chance, rounds_up: false) }
}

// Fractions are too long to read if they're lined up on the right.
pub fn Style.align(self) -> unicode.Align {
  if self == :fractions { :left } else { :right }
}

// The frames from `first` to `last`, counting from 1.
data Row { first: Int, last: Int, stall: Fraction, lasting: Fraction }

pub fn draw(outlook: Outlook, style: Style) -> Text {
  align = style.align()
  unicode.format_table(make_cells(make_rows(outlook, style), style), [:right, align, align])
}

// Whether a line of the table has the row's two chances, each in its own column.
spec fn Style.shows_row(self, line: [Text], row: Row) -> Bool {
  line.size >= 3 and @shows_stall(line[1], row.stall) and @shows_lasting(line[2], row.lasting)
}

// Whether a line's bar is to 30 marks as `stall` is to `likeliest`, rounded down. If even that is
// below 0.0001%, or the chances are fractions, there's no bar.
spec fn Style.shows_bar(self, line: [Text], stall: Fraction, likeliest: Fraction) -> Bool {
  if self == :fractions or likeliest.top() * 1_000_000 < likeliest.bottom() {
    return line.size == 3
  }

  marks = if line.size > 3 { line[3].size } else { 0 }
  (part, all) = (stall.top() * likeliest.bottom(), likeliest.top() * stall.bottom())
  marks * all <= 30 * part < (marks + 1) * all
}

spec fn is_likeliest(stall: Fraction, rows: [Row]) -> Bool {
  every row in rows {
    row.stall.top() * stall.bottom() <= stall.top() * row.stall.bottom()
  }
}

// Returns the headings, a line for each row, and the chance of finishing the burst.
fn make_cells(rows: [Row], style: Style) -> List<List<Text>> {
  claim rows.size >= 1 and result.size == rows.size + 2
  claim every index, row in rows { style.shows_row(result[index + 1], row) }
  claim result[rows.size + 1] is [_, finishing]
    and style.shows_lasting(finishing, rows[rows.size - 1].lasting)
  claim any likeliest in rows {
    is_likeliest(likeliest.stall, rows) and every index, row in rows {
      style.shows_bar(result[index + 1], row.stall, likeliest.stall)
    }
  }

  likeliest_stall = rows[find_likeliest(rows)].stall
  var cells: List<List<Text>> = [["Frame", "First delayed", "None delayed yet"]]
  for row in rows { cells.push(make_line(row, likeliest_stall, style)) }
  cells.push(["none", style.lasting_text(rows[rows.size - 1].lasting)])
  cells
}

fn find_likeliest(rows: [Row]) -> Int {
  require rows.size >= 1
  claim 0 <= result < rows.size and is_likeliest(rows[result].stall, rows)

  var found = 0
  for index, row in rows {
    invariant 0 <= found < rows.size and is_likeliest(rows[found].stall, rows[..index])

    if row.stall.compare(rows[found].stall) > 0 { found = index }
  }

  found
}

fn make_line(row: Row, likeliest: Fraction, style: Style) -> List<Text> {
  claim style.shows_row(result, row) and style.shows_bar(result, row.stall, likeliest)

  var line: List<Text> = [
    if row.first == row.last { "{row.first}" } else { "{row.first}-{row.last}" },
    style.stall_text(row.stall),
    style.lasting_text(row.lasting),
  ]

  if style == :percentages and not numbers.is_negligible(likeliest) {
    marks = bar_marks(row.stall, likeliest)
    if marks > 0 { line.push("#".repeat(marks)) }
  }

  line
}

// It doesn't use `Fraction.div`, since lowest terms are slow to find.
fn bar_marks(stall: Fraction, likeliest: Fraction) -> Int {
  part = stall.numerator.mul(likeliest.denominator)
  all = likeliest.numerator.mul(stall.denominator)
  division =
    part.mul(Nat.from_u64(longest_bar)).div_rem(all) else panic("the likeliest row has a chance")
  Int(division.quotient.to_u64() else panic("no row is likelier than the likeliest"))
}

// Whether each of the first `count` frames is in just one row, in order.
spec fn cover_frames(rows: [Row], count: Int) -> Bool {
  (rows.last()?.last else 0) == count and every index, row in rows {
    1 <= row.first <= row.last
      and row.first == if index == 0 { 1 } else { rows[index - 1].last + 1 }
  }
}

spec fn Row.has_odds_of(self, trial: Trial) -> Bool {
  all = model.all_ways(trial, @last)
  @stall.equals(model.delayed_between(trial, @first, @last), all)
    and @lasting.equals(model.lasting_ways(trial, @last), all)
}

// A row's two chances total the one that's left from the row above, so nothing is lost or counted
// twice. The chances of stalling in each row and of finishing therefore total exactly one.
spec fn add_up(rows: [Row]) -> Bool {
  every index, row in rows {
    if index == 0 {
      row.totals(1, 1)
    } else {
      row.totals(rows[index - 1].lasting.top(), rows[index - 1].lasting.bottom())
    }
  }
}

spec fn Row.totals(self, top: Int, bottom: Int) -> Bool {
  (@stall.top() * @lasting.bottom() + @lasting.top() * @stall.bottom()) * bottom
    == top * (@stall.bottom() * @lasting.bottom())
}

// Whether a row of several frames hides neither the pair's count nor a chance that could be shown.
spec fn Row.hides_nothing(self, outlook: Outlook, style: Style) -> Bool {
  not (@first <= outlook.count < @last) and every index, frame in outlook.frames {
    if @first < @last and @first <= index + 1 <= @last { style.has_nothing_to_show(frame) }
  }
}

spec fn Style.has_nothing_to_show(self, frame: Frame) -> Bool {
  match self {
    :fractions => frame.first_delayed.value() == 0
    :percentages => frame.first_delayed.value() * 1_000_000 < frame.all_ways.value()
  }
}

fn make_rows(outlook: Outlook, style: Style) -> List<Row> {
  claim cover_frames(result, outlook.frames.size)
  claim every row in result { row.hides_nothing(outlook, style) }
  claim every trial: Trial {
    if are_odds_of(outlook.frames, trial) {
      every row in result { row.has_odds_of(trial) }
    }
  }

  claim every trial: Trial {
    if are_odds_of(outlook.frames, trial) { add_up(result) }
  } by {
    if are_odds_of(outlook.frames, trial) { rows_add_up(result, outlook.frames.size, trial) }
  }

  var rows = List<Row>(), start = 0
  frames = outlook.frames
  for end in 1..=frames.size {
    invariant 0 <= start < end and cover_frames(rows, start)

    // The rows that are done are right, and the frames that wait for a row may share one.
    invariant every trial: Trial {
      if are_odds_of(frames, trial) {
        every row in rows { row.has_odds_of(trial) }
      }
    }

    invariant not (start < outlook.count < end)
    invariant start + 1 == end
      or every index in start..min(end, frames.size) { style.has_nothing_to_show(frames[index]) }

    // The last frame that meets the confidence always ends a row, so that its chance is shown.
    if end < frames.size
        and end != outlook.count
        and share_a_row(frames[end - 1], frames[end], style) {
      continue
    }

    rows.push(make_row(frames, start + 1, end))
    start = end
  }

  rows
}

// Frames that can't stall share a row, and so do those whose chances are too small to show.
fn share_a_row(a: Frame, b: Frame, style: Style) -> Bool {
  claim if result {
    style.has_nothing_to_show(a) and style.has_nothing_to_show(b)
  }

  if a.first_delayed.is_zero() or b.first_delayed.is_zero() {
    return a.first_delayed.is_zero() and b.first_delayed.is_zero()
  }

  style == :percentages
    and numbers.is_negligible(a.stall_chance())
    and numbers.is_negligible(b.stall_chance())
}

fn make_row(frames: [Frame], first: Int, last: Int) -> Row {
  require 1 <= first <= last <= frames.size
  claim result.first == first and result.last == last
  claim every trial: Trial {
    if are_odds_of(frames, trial) { result.has_odds_of(trial) }
  }

  // Each frame's denominator is a multiple of those before it.
  denominator = frames[last - 1].all_ways
  var numerator = Nat.zero()
  for index in first - 1..last {
    invariant every trial: Trial {
      if are_odds_of(frames, trial) {
        numerator.value() * model.all_ways(trial, index)
          == model.delayed_between(trial, first, index) * denominator.value()
      }
    }

    numerator = numerator.add(frames[index].stall_chance().numerator_over(denominator))
  }

  stall = Fraction { numerator, denominator }
  Row { first, last, stall, lasting: frames[last - 1].lasting_chance() }
}
