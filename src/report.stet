// Works out all of the answers for a description, and writes them up.
import unicode
import ./advertised { Rating }
import ./description { Description }
import ./distribution { Style }
import ./fraction { Fraction, whole }
import ./memory
import ./numbers
import ./plan

pub fn write(text: Str, style: Style) -> Text {
  given = description.parse(text)
  planned = plan.make(given)
  rating = advertised.rate(planned.camera, given.burst, given.confidence)
  steps = memory.extra_steps(planned.camera, planned.memory_step, given.target, given.confidence)
    else fail plan.too_much_memory()

  var report = "Bursts of {frames(given.burst)} at {numbers.decimal(given.frame_rate)} fps, "
  report.add("with a buffer of {megabytes(given.buffer)}\n")
  var summary: List<List<Text>> = [["Scene", "Card", "Count", "Reaches {given.target}"]]
  for scene_index, scene in given.scenes {
    for card_index, card in given.cards {
      outlook = rating.outlooks[scene_index][card_index]
      report.add("\nScene {scene.name}, card {card.name}\n{distribution.draw(outlook, style)}")
      reaches = style.lasting_text(outlook.chance_of_reaching(given.target))
      summary.push([scene.name, card.name, "{outlook.count}", reaches])
    }
  }

  align: unicode.Align = if style == :fractions { :left } else { :right }
  report.add("\n{unicode.format_table(summary, [:left, :left, :right, align])}\n")
  report.add(count_line(given, rating))
  report.add(memory_line(given, steps))
  report
}

fn count_line(given: Description, rating: Rating) -> Text {
  confidence = numbers.decimal(given.confidence.mul(whole(100)))
  limit = if rating.count == given.burst { ", which is the whole burst" } else { "" }
  "Advertised count at {confidence}% confidence: {frames(rating.count)}{limit}\n"
}

fn memory_line(given: Description, steps: Int) -> Text {
  extra = given.memory_step.mul(whole(u64(steps)))
  answer = if steps == 0 {
    "none"
  } else {
    "{megabytes(extra)}, for a buffer of {megabytes(given.buffer.add(extra))}"
  }

  "Extra memory to advertise {frames(given.target)}: {answer}\n"
}

fn frames(count: Int) -> Text { count.with_noun("frame", "frames") }

fn megabytes(amount: Fraction) -> Text { "{numbers.decimal(amount)} MB" }
