// stutter [--exact] [--card NAME] FILE
//
// Reads a camera's description, and prints how long its bursts last.
import cli
import io
import system
import ./answers
import ./description { Mistake }
import ./distribution { Style }
import ./reading { UnknownCard }
import ./report
import ./warning { warn_about }

// Prints the exact odds of how long a camera's burst lasts before its buffer fills, the count to
// advertise, and the extra memory that a target count needs.
data Options {
  file: cli.FileOrDash,  // the camera's description, or - for standard input
  exact: List<Bool>,     // print each chance as a fraction
  card: cli.AnyText?,    // show only this card's tables and rows; the answers cover every card
}

Options is cli.Cli { file as "FILE", card as "--card NAME" }

fn make_report(input: [u8], options: Options) -> Text {
  // Nobody waits for the odds, or gets a report with no tables, for a name that no card has.
  claim before answers.work_out(described) {
    if options.card?.text() is some(name) {
      any card in described.cards { card.name == name }
    }
  }

  // By the time that the wait begins, a scene that needs a grain has had its one warning.
  claim before answers.work_out(described) {
    if warning.scene_needing_grain(described) is some(scene) {
      warn_about(scene) returned _
    } else {
      warn_about never called
    }
  }

  claim before warn_about(_) { warn_about never called and answers.work_out never called }

  // A description that can't be read, or lacks the card, gets no warning.
  claim before warn_about(_) { reading.read_input returned _ }

  only_card = options.card?.text()
  given = reading.read_input(input, only_card)
  warning.warn_if_needed(given)
  style: Style = if options.exact.is_empty() { :percentages } else { :fractions }
  report.write(given, answers.work_out(given), style, only_card)
}

fn refuse(code: u8, message: Str) -> u8 {
  io.report(code, "stutter: {system.unquoted_line(message)}")
}

// If NAME is left out, --card takes the next argument, and the mistake would be blamed on FILE.
fn refuse_options(error: cli.Error) -> u8 {
  if error.reason is :too_few | :too_many and Env.args().any(argument => argument == "--card") {
    return refuse(2, "expected one NAME after --card, and one FILE (see --help)")
  }

  cli.report(error)
}

fn main() -> u8 {
  // A second --card is refused. `exact` is a list so that a second --exact isn't.
  options = cli.read<Options>("stutter", reject_repeats: true) catch e { return refuse_options(e) }
  input = io.reader_or_stdin(options.file.path()).read_all() catch e {
    return io.report(2, "stutter: {e}")
  }

  output = make_report(input, options) catch e {
    return match e {
      Mistake(mistake) => {
        place = if mistake.line is some(line) { "line {line}: " } else { "" }
        refuse(1, "{place}{mistake.message}")
      }
      UnknownCard(card) => refuse(2, "--card: the description has no card \"{card.name}\"")
    }
  }

  io.with_stdout(add => add(output)) catch e {
    return io.report(3, "stutter: the output is incomplete: {e}")
  }

  0
}
