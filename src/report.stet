// Writes up the answers for a description.
import unicode
import ./advertised { Outlook, Rating }
import ./answers { Findings }
import ./camera { Count }
import ./caution { Caution, enough_ticks }
import ./description { Description }
import ./distribution { Style }
import ./fraction { Fraction, whole }
import ./numbers

// With `only_card`, the other cards' tables and summary rows are left out. The lines after the
// summary are still about every card, since a count has to hold for them all.
pub fn write(given: Description, style: Style, only_card: Str? = none) -> Text {
  found = answers.work_out(given)

  var report = "Bursts of {frames(given.burst)} at {numbers.decimal(given.frame_rate)} fps, "
  report.add("with a buffer of {megabytes(given.buffer)}\n")
  if given.grain is some(grain) { report.add("Rounded up to a grain of {megabytes(grain)}\n") }
  var summary: List<List<Text>> = [["Scene", "Card", "Count", "Reaches {given.target}"]]
  var aligns: List<unicode.Align> = [
    :left,
    :left,
    :right,
    if style == :fractions { :left } else { :right },
  ]
  if found.rounded_down is not none {
    summary[0].insert(3, "At most")
    aligns.insert(3, :right)
  }

  for scene_index, scene in given.scenes {
    for card_index, card in given.cards {
      if only_card is some(name) and card.name != name { continue }

      outlook = found.shown.rating.outlooks[scene_index][card_index]
      at_most = found.rounded_down?.rating.outlooks[scene_index][card_index].count
      report.add("\nScene {scene.name}, card {card.name}\n{distribution.draw(outlook, style)}")
      summary.push(summary_line(scene.name, card.name, outlook, at_most, given.target, style))
    }
  }

  report.add("\n{unicode.format_table(summary, aligns)}\n")
  if only_card is not none and given.cards.size > 1 {
    report.add("The lines below cover every card, including those not shown\n")
  }

  report.add(count_line(given, found.shown.rating))
  report.add(memory_line(given, found.shown))
  if found.rounded_down is some(down) { report.add(range_lines(found.shown, down)) }
  if found.caution is some(coarse) { report.add("\n{caution_lines(coarse).join("")}") }
  report
}

fn summary_line(
  scene: Str,
  card: Str,
  outlook: Outlook,
  at_most: Int?,
  target: Count,
  style: Style,
) -> List<Text> {
  claim if at_most is some(count) {
    result.size == 5 and result[3] == signed_decimal(count)
  } else {
    result.size == 4
  }

  claim result[2] == signed_decimal(outlook.count)
  claim if outlook.chance_of_reaching(target) returns chance {
    style.shows_lasting(result[result.size - 1], chance)
  }

  var line: List<Text> = [scene, card, "{outlook.count}"]
  if at_most is some(count) { line.push("{count}") }
  line.push(style.lasting_text(outlook.chance_of_reaching(target)))
  line
}

fn count_line(given: Description, rating: Rating) -> Text {
  confidence = numbers.decimal(given.confidence.mul(whole(100)))
  limit = if rating.count == given.burst { ", which is the whole burst" } else { "" }
  "Advertised count at {confidence}% confidence: {frames(rating.count)}{limit}\n"
}

fn memory_line(given: Description, found: Findings) -> Text {
  answer = if found.extra_megabytes.is_zero() {
    "none"
  } else {
    "{megabytes(found.extra_megabytes)}, for a buffer of {megabytes(found.total_megabytes)}"
  }

  "Extra memory to advertise {frames(given.target)}: {answer}\n"
}

// Rounding up gives the smaller count, and rounding down needs the less memory.
fn range_lines(up: Findings, down: Findings) -> Text {
  counts = range("{up.rating.count}", "{down.rating.count}")
  memory = range(numbers.decimal(down.extra_megabytes), numbers.decimal(up.extra_megabytes))
  "Without the grain, the count would be {counts}\n"
    + "Without the grain, the extra memory would be {memory} MB\n"
}

fn range(low: Str, high: Str) -> Text {
  if low == high { low } else { "from {low} to {high}" }
}

fn caution_lines(found: Caution) -> List<Text> {
  claim result.size == found.coarse_cards.size + 1
  claim every index, name in found.coarse_cards {
    result[index] == "Caution: card {name} has a spell that averages fewer than 10 ticks\n"
  }

  claim result[result.size - 1]
    == "Bursts may be shorter than shown, so raise ticks-per-frame to "
      + decimal(found.ticks_per_frame.value())
      + " or more\n"

  var lines = found.coarse_cards.map(name => {
    "Caution: card {name} has a spell that averages fewer than {enough_ticks} ticks\n"
  })

  advice = "raise ticks-per-frame to {found.ticks_per_frame} or more"
  lines.push("Bursts may be shorter than shown, so {advice}\n")
  lines
}

// `with_noun` would write 1,100, which a description refuses.
fn frames(count: Int) -> Text {
  if count == 1 { "1 frame" } else { "{count} frames" }
}

fn megabytes(amount: Fraction) -> Text { "{numbers.decimal(amount)} MB" }
