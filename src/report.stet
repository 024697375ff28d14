// Writes up the answers for a description.
import unicode
import ./advertised { Outlook, Rating }
import ./answers { Answers, Findings }
import ./camera { Count }
import ./caution { Caution, enough_ticks }
import ./description { Description }
import ./distribution { Style }
import ./fraction { Fraction, whole }
import ./numbers

// What was worked out for one scene on one card.
data Pair { scene: Str, card: Str, outlook: read Outlook, at_most: Int? }

// A value in the summary, with its column's heading and alignment.
data Cell { heading: Text, align: unicode.Align, text: Text }

// With `only_card`, the other cards' tables and summary rows are left out. The lines after the
// summary are still about every card, since a count has to hold for them all.
pub fn write(given: Description, answers: Answers, style: Style, only_card: Str?) -> Text {
  require given.cards.any(card => is_shown(card.name, only_card))

  pairs = all_pairs(given, answers).filter(pair => is_shown(pair.card, only_card))
  var report = opening_lines(given)
  for pair in pairs {
    report.add("\nScene {pair.scene}, card {pair.card}\n{distribution.draw(pair.outlook, style)}")
  }

  report.add("\n{summary(pairs, given.target, style)}\n")
  if given.cards.any(card => not is_shown(card.name, only_card)) {
    report.add("The lines below cover every card, including those not shown\n")
  }

  report.add(count_line(given, answers.as_planned.rating))
  report.add(memory_line(given, answers.as_planned))
  if answers.rounded_down is some(down) { report.add(range_lines(answers.as_planned, down)) }
  if answers.caution is some(caution) { report.add("\n{caution_lines(caution).join("")}") }
  report
}

fn is_shown(card: Str, only_card: Str?) -> Bool { only_card is none or only_card == card }

fn all_pairs(given: Description, answers: Answers) -> List<Pair> {
  var pairs = List<Pair>()
  for scene_index, scene in given.scenes {
    for card_index, card in given.cards {
      pairs.push(Pair {
        scene: scene.name,
        card: card.name,
        outlook: answers.as_planned.rating.outlooks[scene_index][card_index],
        at_most: answers.rounded_down?.rating.outlooks[scene_index][card_index].count,
      })
    }
  }

  pairs
}

fn opening_lines(given: Description) -> Text {
  var lines = "Bursts of {frames(given.burst)} at {numbers.decimal(given.frame_rate)} fps, "
  lines.add("with a buffer of {megabytes(given.buffer)}\n")
  if given.grain is some(grain) { lines.add("Rounded up to a grain of {megabytes(grain)}\n") }
  lines
}

fn summary(pairs: [Pair], target: Count, style: Style) -> Text {
  rows = pairs.map(pair => summary_row(pair, target, style))
  columns = rows[0]  // Every row has the same ones.
  var lines: List<List<Text>> = [columns.map(cell => cell.heading)]
  for row in rows { lines.push(row.map(cell => cell.text)) }
  unicode.format_table(lines, columns.map(cell => cell.align))
}

fn summary_row(pair: Pair, target: Count, style: Style) -> List<Cell> {
  claim if pair.at_most is some(count) {
    result.size == 5 and result[3].text == signed_decimal(count)
  } else {
    result.size == 4
  }

  claim result[2].text == signed_decimal(pair.outlook.count)
  claim if pair.outlook.chance_of_reaching(target) returns chance {
    style.shows_lasting(result[result.size - 1].text, chance)
  }

  var row: List<Cell> = [
    Cell { heading: "Scene", align: :left, text: pair.scene },
    Cell { heading: "Card", align: :left, text: pair.card },
    Cell { heading: "Count", align: :right, text: "{pair.outlook.count}" },
  ]

  if pair.at_most is some(count) {
    row.push(Cell { heading: "At most", align: :right, text: "{count}" })
  }

  reaches = style.lasting_text(pair.outlook.chance_of_reaching(target))
  row.push(Cell { heading: "Reaches {target}", align: style.align(), text: reaches })
  row
}

fn count_line(given: Description, rating: Rating) -> Text {
  confidence = numbers.decimal(given.confidence.mul(whole(100)))
  limit = if rating.count == given.burst { ", which is the whole burst" } else { "" }
  "Advertised count at {confidence}% confidence: {frames(rating.count)}{limit}\n"
}

fn memory_line(given: Description, findings: Findings) -> Text {
  answer = if findings.extra_megabytes.is_zero() {
    "none"
  } else {
    "{megabytes(findings.extra_megabytes)}, for a buffer of {megabytes(findings.total_megabytes)}"
  }

  "Extra memory to advertise {frames(given.target)}: {answer}\n"
}

// Rounding up gives the smaller count, and rounding down needs the less memory.
fn range_lines(up: Findings, down: Findings) -> Text {
  counts = range("{up.rating.count}", "{down.rating.count}")
  memory = range(numbers.decimal(down.extra_megabytes), numbers.decimal(up.extra_megabytes))
  "Without the grain, the count would be {counts}\n"
    + "Without the grain, the extra memory would be {memory} MB\n"
}

fn range(low: Str, high: Str) -> Text {
  if low == high { low } else { "from {low} to {high}" }
}

fn caution_lines(caution: Caution) -> List<Text> {
  claim result.size == caution.coarse_cards.size + 1
  claim every index, name in caution.coarse_cards {
    result[index] == "Caution: card {name} has a spell that averages fewer than 10 ticks\n"
  }

  claim result[result.size - 1]
    == "Bursts may be shorter than shown, so raise ticks-per-frame to "
      + decimal(caution.ticks_per_frame.value())
      + " or more\n"

  var lines = caution.coarse_cards.map(name => {
    "Caution: card {name} has a spell that averages fewer than {enough_ticks} ticks\n"
  })

  advice = "raise ticks-per-frame to {caution.ticks_per_frame} or more"
  lines.push("Bursts may be shorter than shown, so {advice}\n")
  lines
}

// `with_noun` would write 1,100, which a description refuses.
fn frames(count: Int) -> Text {
  if count == 1 { "1 frame" } else { "{count} frames" }
}

fn megabytes(amount: Fraction) -> Text { "{numbers.decimal(amount)} MB" }
