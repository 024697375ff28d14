// stutter [--exact] FILE
//
// Reads a camera's description, and prints how long its bursts last.
import cli
import io
import system
import ./description { Mistake }
import ./report

// Prints the exact odds of how long a camera's burst lasts before its buffer fills, the count to
// advertise, and the extra memory that a target count needs.
data Options {
  file: cli.FileOrDash,  // the camera's description, or - for standard input
  exact: Bool,           // print each chance as a fraction
}

Options is cli.Cli { file as "FILE" }

fn make_report(input: [u8], options: Options) -> Text {
  text = input.utf8() else fail Mistake { line: none, message: "the description isn't UTF-8" }
  report.write(text.trim_prefix("\u{feff}"), if options.exact { :fractions } else { :percentages })
}

fn main() -> u8 {
  options = cli.read<Options>("stutter") catch e { return cli.report(e) }
  input = io.reader_or_stdin(options.file.path()).read_all() catch e {
    return io.report(2, "stutter: {e}")
  }

  output = make_report(input, options) catch mistake {
    place = if mistake.line is some(line) { "line {line}: " } else { "" }
    return io.report(1, "stutter: {system.unquoted_line("{place}{mistake.message}")}")
  }

  io.with_stdout(add => add(output)) catch e {
    return io.report(3, "stutter: the output is incomplete: {e}")
  }

  0
}
