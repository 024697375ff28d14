// Tests the command's input, output and exit codes. Each test runs the real main.
import server/scenarios { CommandResult, start_command }
import ./command { report_for, run, wrong_command, wrong_description }
import ./sketch { Sketch, scene, steady }

with scenarios

const pocket: [u8] = embed "../examples/pocket.camera"
const pocket_report: [u8] = embed "../test/pocket.out"

// Runs examples/pocket.camera with one part of its text changed.
fn run_changed(before: Str, after: Str) -> CommandResult { run("-", pocket.replace(before, after)) }

test "the report for a file or standard input" {
  expected = CommandResult { stdout: pocket_report.utf8_lossy() }
  expect run("a.camera", file: pocket) == expected
  expect run("-", concat(["\u{feff}", pocket])) == expected
}

test "a sketch that changes nothing is the pocket camera" {
  expect run("-", Sketch {}.text()) == run("-", pocket)
}

test "--exact may be repeated" {
  expect run("--exact - --exact", pocket) == run("--exact -", pocket)
}

test "a mistake in the description exits with 1, and prints no report" {
  expect run_changed("40 MB", "40")
    == wrong_description(`line 2: buffer should be written as in "buffer 512 MB"`)
  expect run("a.camera", file: [0xff]) == wrong_description("the description isn't UTF-8")
}

test "a size, or the buffer that the target needs, may be too large to count" {
  expect run_changed("20 MB", each("1000000000000000000 MB", "{1 << 59} MB"))
    == wrong_description("the amounts of memory are too large to count, or need too fine a unit")
}

test "a size's percent sign may follow a space, but the size still needs a unit" {
  camera = Sketch {
    burst: 4,
    confidence: "90 %",
    scenes: [scene("detailed", ["size 10 MB 50 %", "size 20 MB 50%"])],
    cards: [steady],
  }

  expect report_for(camera) == """
    Bursts of 4 frames at 10 fps, with a buffer of 40 MB

    Scene detailed, card steady
    Frame  First delayed  None delayed yet
      1-3             0%              100%
        4        6.2500%          93.7500%  ##############################
     none       93.7500%

    Scene     Card    Count  Reaches 4
    detailed  steady      4   93.7500%

    Advertised count at 90% confidence: 4 frames, which is the whole burst
    Extra memory to advertise 4 frames: none
    """
  expect run("-", camera.text().replace("10 MB", "10"))
    == wrong_description(`line 8: size should be written as in "size 24 MB 60%"`)
}

test "a wrong command line or a missing file exits with 2" {
  expect run("x") == wrong_command(`"x": no such file or folder`)
  expect run("").exit_code == 2
  expect run("--help").stdout.contains("usage")
}

test "a reader that goes away ends the tool with 141" {
  scenarios.run(main, autostart: false, files: [("a.camera", pocket)], () => {
    process = start_command("a.camera")
    process.close_output()
    expect process.wait_for_exit(1m) == 141
  })
}

// Changes one byte of a valid description, or truncates it there.
test "a damaged description gets a report or a complaint" (position: u16, new_byte: u8?) {
  var input = copy pocket
  index = Int(position) % input.size
  if new_byte is some(byte) { input[index] = byte } else { input.truncate(index) }

  // Bytes that aren't UTF-8 are refused at once, so it's also tried with those replaced.
  result = if each(false, true) { run("-", input) } else { run("-", input.utf8_lossy()) }
  if result.exit_code == 0 {
    expect result.stdout.contains("\nAdvertised count at ")
  } else {
    expect (result.exit_code, result.stdout) == (1, "")
    expect result.stderr.starts_with("stutter: ") and not result.stderr.ends_with(": \n")
  }
}
