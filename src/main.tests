// Tests the command's input, output and exit codes. Each test runs the real main.
import server/scenarios { CommandResult, start_command }
import ./command { report_for, run, wrong_command, wrong_description }
import ./sketch { Sketch, scene, steady }

with scenarios

const pocket: [u8] = embed "../examples/pocket.camera"
const pocket_report: [u8] = embed "../test/pocket.out"

// Runs examples/pocket.camera with one part of its text changed.
fn run_changed(before: Str, after: Str) -> CommandResult { run("-", pocket.replace(before, after)) }

test "the report for a file or standard input" {
  expected = CommandResult { stdout: pocket_report.utf8_lossy() }
  expect run("a.camera", file: pocket) == expected
  expect run("-", concat(["\u{feff}", pocket])) == expected
}

test "a file may have a byte order mark, CR LF, comments, and the camera's lines anywhere" {
  text = """
    \u{feff}# The camera's lines may come anywhere.
    scene coin  toss  # Two sizes.
    size 10MB 0.5
    buffer 0.03 GB
    size 20000 kB 1/2
    size 90 MB 0%

    card stuck
    frame-rate 10 fps
    speed 0 MB/s
    ticks-per-frame 1
    burst 4
    confidence 75%
    target 3
    """
  report = """
    Bursts of 4 frames at 10 fps, with a buffer of 30 MB

    Scene coin toss, card stuck
    Frame  First delayed  None delayed yet
        1             0%              100%
        2       25.0000%          75.0000%  ############
        3       62.5000%          12.5000%  ##############################
        4       12.5000%                0%  ######
     none             0%

    Scene      Card   Count  Reaches 3
    coin toss  stuck      2   12.5000%

    Advertised count at 75% confidence: 2 frames
    Extra memory to advertise 3 frames: 20 MB, for a buffer of 50 MB
    """
  expect run("a.camera", file: "{text}\n".replace("\n", "\r\n"))
    == CommandResult { stdout: "{report}\n" }
}

test "a sketch that changes nothing is the pocket camera" {
  expect run("-", Sketch {}.text()) == run("-", pocket)
}

test "--exact may be repeated" {
  expect run("--exact - --exact", pocket) == run("--exact -", pocket)
}

test "a mistake in the description exits with 1, and prints no report" {
  expect run_changed("40 MB", "40")
    == wrong_description(`line 2: buffer should be written as in "buffer 512 MB"`)
  short = scene("street", ["size 10 MB 50 %", "size 20 MB 45%"])
  expect run("-", Sketch { burst: 4, target: 3, scenes: [short], cards: [steady] }.text())
    == wrong_description(`line 7: scene "street" has chances that total 19/20, and not 1`)
  expect run("a.camera", file: [0xff]) == wrong_description("the description isn't UTF-8")
}

test "a size, or the buffer that the target needs, may be too large to count" {
  refusal =
    wrong_description("the amounts of memory are too large to count, or need too fine a unit")
  expect run_changed("20 MB", each("1000000000000000000 MB", "{1 << 59} MB")) == refusal

  // One of these pictures can be counted, but three of them can't.
  huge = scene("huge", ["size {1 << 59} MB 100%"])
  expect run("-", Sketch { burst: 4, target: 3, scenes: [huge], cards: [steady] }.text()) == refusal
}

test "a size's percent sign may follow a space, but the size still needs a unit" {
  camera = Sketch {
    burst: 4,
    confidence: "90 %",
    scenes: [scene("detailed", ["size 10 MB 50 %", "size 20 MB 50%"])],
    cards: [steady],
  }

  expect report_for(camera) == """
    Bursts of 4 frames at 10 fps, with a buffer of 40 MB

    Scene detailed, card steady
    Frame  First delayed  None delayed yet
      1-3             0%              100%
        4        6.2500%          93.7500%  ##############################
     none       93.7500%

    Scene     Card    Count  Reaches 4
    detailed  steady      4   93.7500%

    Advertised count at 90% confidence: 4 frames, which is the whole burst
    Extra memory to advertise 4 frames: none
    """
  expect run("-", camera.text().replace("10 MB", "10"))
    == wrong_description(`line 8: size should be written as in "size 24 MB 60%"`)
}

test "a wrong command line or a missing file exits with 2" {
  expect run("x") == wrong_command(`"x": no such file or folder`)
  expect run("").exit_code == 2
  expect run("--help").stdout.contains("usage")
}

test "a reader that goes away ends the tool with 141" {
  scenarios.run(main, autostart: false, files: [("a.camera", pocket)], () => {
    process = start_command("a.camera")
    process.close_output()
    expect process.wait_for_exit(1m) == 141
  })
}

// Changes one byte of a valid description, or truncates it there.
test "a damaged description gets a report or a complaint" (position: u16, new_byte: u8?) {
  var input = copy pocket
  index = Int(position) % input.size
  if new_byte is some(byte) { input[index] = byte } else { input.truncate(index) }

  // Bytes that aren't UTF-8 are refused at once, so it's also tried with those replaced.
  result = if each(false, true) { run("-", input) } else { run("-", input.utf8_lossy()) }
  if result.exit_code == 0 {
    expect result.stdout.contains("\nAdvertised count at ")
  } else {
    expect (result.exit_code, result.stdout) == (1, "")
    expect result.stderr.starts_with("stutter: ") and not result.stderr.ends_with(": \n")
  }
}
