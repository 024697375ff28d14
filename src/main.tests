// These tests run the real main on a simulated machine.
import server/scenarios { CommandResult, run_command, start_command, write_file }

const pocket_bytes: [u8] = embed "../examples/pocket.camera"
const pocket_report: [u8] = embed "../test/pocket.out"

fn pocket() -> Text { pocket_bytes.utf8_lossy() }

fn with_tool(scene: fn()) {
  scenarios.run(main, autostart: false, files: [("pocket", pocket())], scene)
}

// Runs the pocket camera with one part of its description changed.
fn run_changed(before: Str, after: Str) -> CommandResult {
  run_command("-", input: pocket().replace(before, after))
}

test "the report for a file or standard input" with scenarios {
  with_tool(() => {
    expected = CommandResult { stdout: pocket_report.utf8_lossy() }
    expect run_command("pocket") == expected
    expect run_command("-", input: "\u{feff}{pocket()}") == expected
  })
}

test "--exact may be repeated" with scenarios {
  with_tool(() => {
    expect run_command("--exact pocket --exact") == run_command("--exact pocket")
  })
}

test "a mistake in the description exits with 1, and prints no report" with scenarios {
  with_tool(() => {
    expect run_changed("40 MB", "40") == CommandResult {
      exit_code: 1,
      stderr: "stutter: line 2: buffer should be written as in \"buffer 512 MB\"\n",
    }

    expect run_changed("20 MB", "1000000000000000000 MB") == CommandResult {
      exit_code: 1,
      stderr: "stutter: the amounts of memory are too large to count, or need too fine a unit\n",
    }

    write_file("binary", [u8(0xff)])
    expect run_command("binary")
      == CommandResult { exit_code: 1, stderr: "stutter: the description isn't UTF-8\n" }
  })
}

test "a size's percent sign may follow a space, but the size still needs a unit" with scenarios {
  text = """
    buffer 40 MB
    frame-rate 10 fps
    ticks-per-frame 1
    burst 4 frames
    confidence 90 %
    target 4 frames
    scene detailed
      size 10 MB 50 %
      size 20 MB 50%
    card steady
      speed 100 MB/s
    """

  with_tool(() => {
    expect_report(run_command("-", input: text), """
      Bursts of 4 frames at 10 fps, with a buffer of 40 MB

      Scene detailed, card steady
      Frame  First delayed  None delayed yet
        1-3             0%              100%
          4        6.2500%          93.7500%  ##############################
       none       93.7500%

      Scene     Card    Count  Reaches 4
      detailed  steady      4   93.7500%

      Advertised count at 90% confidence: 4 frames, which is the whole burst
      Extra memory to advertise 4 frames: none
      """)
    expect run_command("-", input: text.replace("10 MB", "10")) == CommandResult {
      exit_code: 1,
      stderr: "stutter: line 8: size should be written as in \"size 24 MB 60%\"\n",
    }
  })
}

test "a target that needs more memory than can be counted is refused" with scenarios {
  with_tool(() => {
    expect run_changed("20 MB", "{1 << 59} MB") == CommandResult {
      exit_code: 1,
      stderr: "stutter: the amounts of memory are too large to count, or need too fine a unit\n",
    }
  })
}

test "a wrong command line or a missing file exits with 2" with scenarios {
  with_tool(() => {
    expect run_command("x")
      == CommandResult { exit_code: 2, stderr: "stutter: \"x\": no such file or folder\n" }
    expect run_command("").exit_code == 2
    expect run_command("--help").stdout.contains("usage")
  })
}

// Expects a run to print this report, with a last line ending, and nothing else.
fn expect_report(run: CommandResult, lines: Str) {
  expect run == CommandResult { stdout: "{lines}\n" }
}

test "a reader that goes away ends the tool with 141" with scenarios {
  with_tool(() => {
    process = start_command("pocket")
    process.close_output()
    expect process.wait_for_exit(1m) == 141
  })
}

// Changes one byte of a valid description, or truncates it there.
test "a damaged description gets a report or a complaint" (position: u16, new_byte: u8?) {
  var input = copy pocket_bytes
  index = Int(position) % input.size
  if new_byte is some(byte) { input[index] = byte } else { input.truncate(index) }
  text = report.write(description.parse(input.utf8_lossy()), :percentages) catch Mistake(mistake) {
    expect not mistake.message.is_empty()
    return
  }

  expect text.contains("\nAdvertised count at ")
}
