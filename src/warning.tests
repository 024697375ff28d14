// Tests the warning about a fine scene, through the whole command.
import server/scenarios { CommandResult }
import ./command { report_for, run, wrong_command, wrong_description }
import ./sketch { Sketch, pausing_card, plain, scene, steady, steady_card }

with scenarios

// The sizes of its second scene are multiples of 4 kB, which goes into the buffer 10,000 times.
fn street() -> Sketch {
  Sketch {
    burst: 4,
    target: 3,
    scenes: [plain, scene("street", ["shot 20000000 B", "shot 20004000 B"])],
    cards: [steady],
  }
}

pub fn warning_about(name: Str) -> Text {
  "stutter: scene \"{name}\" has fine sizes and no grain, so this may take minutes and gigabytes; "
    + "try a line such as \"grain 1 MB\"\n"
}

test "a fine scene with no grain gets a warning, and then its report" {
  expect report_for(street(), warning: warning_about("street")) == """
    Bursts of 4 frames at 10 fps, with a buffer of 40 MB

    Scene plain, card steady
    Frame  First delayed  None delayed yet
      1-4             0%              100%
     none           100%

    Scene street, card steady
    Frame  First delayed  None delayed yet
      1-2             0%              100%
        3       87.5000%          12.5000%  ##############################
        4       12.5000%                0%  ####
     none             0%

    Scene   Card    Count  Reaches 3
    plain   steady      4       100%
    street  steady      2   12.5000%

    Advertised count at 90% confidence: 2 frames
    Extra memory to advertise 3 frames: 1 MB, for a buffer of 41 MB
    """
}

test "sizes whose divisor goes into the buffer 9,999 times get no warning" {
  expect report_for(Sketch { ..street(), buffer: "39.996 MB" }) == """
    Bursts of 4 frames at 10 fps, with a buffer of 39.996 MB

    Scene plain, card steady
    Frame  First delayed  None delayed yet
      1-4             0%              100%
     none           100%

    Scene street, card steady
    Frame  First delayed  None delayed yet
      1-2             0%              100%
        3           100%                0%  ##############################
     none             0%

    Scene   Card    Count  Reaches 3
    plain   steady      4       100%
    street  steady      2         0%

    Advertised count at 90% confidence: 2 frames
    Extra memory to advertise 3 frames: 1 MB, for a buffer of 40.996 MB
    """
}

type Units = u8 where 1 <= it <= 12
type SomeSizes = List<Units> where 1 <= it.size <= 4

// A scene of shots, or of equally likely sizes that follow one with a chance of 0%.
data DrawnScene { sizes: SomeSizes, impossible_size: Units? }
type DrawnScenes = List<DrawnScene> where 1 <= it.size <= 3

fn DrawnScene.lines(self, unit: Str) -> List<Text> {
  impossible = @impossible_size else return @sizes.map(size => "shot {size}{unit}")
  var lines = @sizes.map(size => "size {size}{unit} 1/{@sizes.size}")
  lines.insert(0, "size {impossible}{unit} 0%")
  lines
}

// Tries every number of units that could divide all the sizes.
fn DrawnScene.is_fine(self, buffer: Int) -> Bool {
  var largest = 1
  for divisor in 1..=12 {
    if @sizes.all(size => Int(size) % divisor == 0) { largest = divisor }
  }

  Set.of(@sizes).size >= 2 and buffer / largest >= 10_000
}

test "the first fine scene is warned about if there's no grain, and nothing else is" (
  drawn: DrawnScenes,
  has_grain: Bool,
) {
  // In sixths of a megabyte, the sizes have different denominators.
  unit = each(" B", "/6 MB")
  for buffer in [9_999, 10_000, 19_999, 20_000, 29_999, 30_000, 120_000] {
    camera = Sketch {
      buffer: "{buffer}{unit}",
      burst: 2,
      target: 2,
      grain: if has_grain { "1{unit}" } else { none },
      scenes: List.filled_by(drawn.size, index => scene("s{index}", drawn[index].lines(unit))),
      cards: [steady_card("steady", "1 B/s")],
    }

    first = drawn.find_where(sizes => sizes.is_fine(buffer))
    warning = if first is some(index) and not has_grain { warning_about("s{index}") } else { "" }
    expect report_for(camera, warning: warning).starts_with("Bursts of 2 frames")
  }
}

test "a mistake in reading, or an unknown card, is refused with no warning" {
  expect run("-", Sketch { ..street(), target: 5 }.text())
    == wrong_description("line 6: target can't be more than the burst, of 4")
  expect run("--card slow -", street().text())
    == wrong_command(`--card: the description has no card "slow"`)
}

test "a refusal that takes a calculation comes after the warning" {
  pauses_for = each("1 ms", "99 ms")  // A tick is 100 ms.
  camera = Sketch { ..street(), cards: [pausing_card("brief", "100 MB/s", "1 s", pauses_for)] }
  expect run("-", camera.text()) == CommandResult {
    exit_code: 1,
    stderr: warning_about("street")
      + "stutter: line 12: card \"brief\" writes or pauses for less than a tick, "
      + "so raise ticks-per-frame\n",
  }
}
