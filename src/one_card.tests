// Tests --card, through the whole command.
import server/scenarios { CommandResult }
import ./command { report_for, run, wrong_command, wrong_description }
import ./sketch { Sketch, budget, detailed, four_cards, pausing_card, scene, steady_card }

with scenarios

fn two_cards() -> Sketch {
  Sketch {
    cards: [
      steady_card("professional", "200 MB/s"),
      pausing_card("budget", "100 MB/s", "2 s", "1 s", starts: "writing"),
    ],
  }
}

test "--card shows that card's tables and rows, in columns that fit them" {
  expect report_for(two_cards(), "--card budget") == """
    Bursts of 5 frames at 10 fps, with a buffer of 40 MB

    Scene plain, card budget
    Frame  First delayed  None delayed yet
      1-5             0%              100%
     none           100%

    Scene detailed, card budget
    Frame  First delayed  None delayed yet
      1-2             0%              100%
        3        0.6250%          99.3750%  #
        4        9.7500%          89.6250%  ##################
        5       16.2149%          73.4101%  ##############################
     none       73.4101%

    Scene     Card    Count  Reaches 4
    plain     budget      5       100%
    detailed  budget      3   89.6250%

    The lines below cover every card, including those not shown
    Advertised count at 90% confidence: 3 frames
    Extra memory to advertise 4 frames: 10 MB, for a buffer of 50 MB
    """
}

test "--card may come before or after the file" {
  text = two_cards().text()
  expect run("- --card budget", text) == run("--card budget -", text)
}

test "--card takes a whole name with its spaces and capitals, and works with --exact" {
  camera = Sketch {
    cards: [
      steady_card("Budget", "150 MB/s"),
      steady_card("budget SD", "50 MB/s"),
      steady_card("budget", "100 MB/s"),
    ],
  }

  report = """
    Bursts of 5 frames at 10 fps, with a buffer of 40 MB

    Scene plain, card budget SD
    Frame  First delayed  None delayed yet
      1-5  0              1
     none  1

    Scene detailed, card budget SD
    Frame  First delayed  None delayed yet
      1-2  0              1
        3  1/8            7/8
        4  9/16           5/16
        5  1/8            3/16
     none  3/16

    Scene     Card       Count  Reaches 4
    plain     budget SD      5  1
    detailed  budget SD      2  5/16

    The lines below cover every card, including those not shown
    Advertised count at 90% confidence: 2 frames
    Extra memory to advertise 4 frames: 15 MB, for a buffer of 55 MB
    """
  expect run("a.camera --exact --card 'budget SD'", file: camera.text())
    == CommandResult { stdout: "{report}\n" }
  expect report_for(camera, "--card budget").count("\nScene plain, card ") == 1
}

test "a card's name may begin with a dash, or be a scene's too" {
  name = each("-x", "plain")
  camera = Sketch { cards: [steady_card(name, "200 MB/s"), budget] }
  report = report_for(camera, "--card {name}")
  expect report.lines().filter(line => line.contains(", card ")).join("\n")
    == "Scene plain, card {name}\nScene detailed, card {name}"
}

test "--card leaves a report on one card whole, with its caution" {
  expect report_for(Sketch { scenes: [detailed] }, "--card budget") == """
    Bursts of 5 frames at 10 fps, with a buffer of 40 MB

    Scene detailed, card budget
    Frame  First delayed  None delayed yet
      1-2             0%              100%
        3        3.1250%          96.8750%  ###
        4       18.7500%          78.1250%  #######################
        5       23.7305%          54.3945%  ##############################
     none       54.3945%

    Scene     Card    Count  Reaches 4
    detailed  budget      3   78.1250%

    Advertised count at 90% confidence: 3 frames
    Extra memory to advertise 4 frames: 10 MB, for a buffer of 50 MB

    Caution: card budget has a spell that averages fewer than 10 ticks
    Bursts may be shorter than shown, so raise ticks-per-frame to 5 or more
    """
}

test "--card says that the answers and the caution cover a card that isn't shown" {
  camera = Sketch { scenes: [detailed], cards: [steady_card("fast", "200 MB/s"), budget] }
  expect report_for(camera, "--card fast") == """
    Bursts of 5 frames at 10 fps, with a buffer of 40 MB

    Scene detailed, card fast
    Frame  First delayed  None delayed yet
      1-5             0%              100%
     none           100%

    Scene     Card  Count  Reaches 4
    detailed  fast      5       100%

    The lines below cover every card, including those not shown
    Advertised count at 90% confidence: 3 frames
    Extra memory to advertise 4 frames: 10 MB, for a buffer of 50 MB

    Caution: card budget has a spell that averages fewer than 10 ticks
    Bursts may be shorter than shown, so raise ticks-per-frame to 5 or more
    """
}

// On its own, this card would get all 3 frames, with no extra memory and no caution.
test "the count, the memory and the caution cover the cards that aren't shown" {
  expect report_for(four_cards(), "--exact --card calm") == """
    Bursts of 3 frames at 12.5 fps, with a buffer of 30 MB

    Scene plain, card calm
    Frame  First delayed  None delayed yet
      1-2  0              1
        3  1/10           9/10
     none  9/10

    Scene  Card  Count  Reaches 3
    plain  calm      3  9/10

    The lines below cover every card, including those not shown
    Advertised count at 75% confidence: 2 frames
    Extra memory to advertise 3 frames: 15 MB, for a buffer of 45 MB

    Caution: card worn has a spell that averages fewer than 10 ticks
    Caution: card brisk has a spell that averages fewer than 10 ticks
    Bursts may be shorter than shown, so raise ticks-per-frame to 4 or more
    """
}

fn measured(burst: Int, target: Int, shots: [Text]) -> Sketch {
  Sketch {
    buffer: "30 MB",
    burst,
    confidence: "75%",
    target,
    grain: "2 MB",
    scenes: [scene("field", shots.map(size => "shot {size}"))],
    cards: [steady_card("slow", "55 MB/s"), steady_card("fast", "160 MB/s")],
  }
}

test "--card works with a grain" {
  shots: List<Text> = ["7500000 B", "9200000 B", "9200000 B", "12000000 B"]
  expect report_for(measured(burst: 8, target: 6, shots), "--card slow") == """
    Bursts of 8 frames at 10 fps, with a buffer of 30 MB
    Rounded up to a grain of 2 MB

    Scene field, card slow
    Frame  First delayed  None delayed yet
      1-3             0%              100%
        4       14.4532%          85.5468%  ######
        5       68.3594%          17.1875%  ##############################
        6       16.8702%           0.3173%  #######
        7        0.3174%                0%
     none             0%

    Scene  Card  Count  At most  Reaches 6
    field  slow      4        8    0.3173%

    The lines below cover every card, including those not shown
    Advertised count at 75% confidence: 4 frames
    Extra memory to advertise 6 frames: 12 MB, for a buffer of 42 MB
    Without the grain, the count would be from 4 to 8
    Without the grain, the extra memory would be from 0 to 12 MB
    """
}

test "--card says that the ranges cover a card that isn't shown" {
  camera = measured(burst: 6, target: 5, shots: ["7500000 B", "12000000 B"])
  expect report_for(camera, "--exact --card fast") == """
    Bursts of 6 frames at 10 fps, with a buffer of 30 MB
    Rounded up to a grain of 2 MB

    Scene field, card fast
    Frame  First delayed  None delayed yet
      1-6  0              1
     none  1

    Scene  Card  Count  At most  Reaches 5
    field  fast      6        6  1

    The lines below cover every card, including those not shown
    Advertised count at 75% confidence: 3 frames
    Extra memory to advertise 5 frames: 6 MB, for a buffer of 36 MB
    Without the grain, the count would be from 3 to 6
    Without the grain, the extra memory would be from 0 to 6 MB
    """
}

test "the ranges and then the caution both cover a card that isn't shown" {
  camera = Sketch {
    ..measured(burst: 5, target: 4, shots: ["7500000 B", "12000000 B"]),
    memory_step: "4 MB",
    cards: [
      pausing_card("slow", "55 MB/s", "2/5 s", "1/5 s", starts: "paused"),
      steady_card("fast", "160 MB/s"),
    ],
  }

  expect report_for(camera, "--card fast") == """
    Bursts of 5 frames at 10 fps, with a buffer of 30 MB
    Rounded up to a grain of 2 MB

    Scene field, card fast
    Frame  First delayed  None delayed yet
      1-5             0%              100%
     none           100%

    Scene  Card  Count  At most  Reaches 4
    field  fast      5        5       100%

    The lines below cover every card, including those not shown
    Advertised count at 75% confidence: 2 frames
    Extra memory to advertise 4 frames: 12 MB, for a buffer of 42 MB
    Without the grain, the count would be from 2 to 3
    Without the grain, the extra memory would be from 8 to 12 MB

    Caution: card slow has a spell that averages fewer than 10 ticks
    Bursts may be shorter than shown, so raise ticks-per-frame to 5 or more
    """
}

type Speed = u8 where it <= 20
type Speeds = List<Speed> where 1 <= it.size <= 4

test "a report says that it covers cards not shown just if it leaves one out" (
  speeds: Speeds,
  has_two_scenes: Bool,
  has_grain: Bool,
  is_exact: Bool,
) {
  names = List.filled_by(speeds.size, index => "c{index}")
  var camera = Sketch {
    buffer: "30 MB",
    frame_rate: "1 fps",
    burst: 4,
    confidence: "100%",
    scenes: [scene("plain", ["size 15 MB 100%"])],
    cards: List.filled_by(speeds.size, index => steady_card(names[index], "{speeds[index]} MB/s")),
  }

  if has_two_scenes { camera.scenes.push(scene("detailed", ["size 20 MB 100%"])) }
  if has_grain { camera.grain = "2 MB" }
  var options = if is_exact { "--exact" } else { "" }
  if each(false, true) { options.add(" --card {each(names)}") }

  report = report_for(camera, options)
  if names.all(name => report.contains(", card {name}\n")) {
    expect not report.contains("not shown") and report.contains("\n\nAdvertised count")
  } else {
    expect report.count("not shown") == 1
    expect report.contains(
      "\n\nThe lines below cover every card, including those not shown\nAdvertised count"
    )
  }
}

test "a name that no card has exits with 2" {
  name = each("Budget", "detailed", "budge", "budget SD", " budget", "", "--exact")
  expect run("--card '{name}' -", two_cards().text())
    == wrong_command("--card: the description has no card \"{name}\"")
}

test "a mistake in reading comes before an unknown card" {
  expect run("--card missing -", Sketch { ..two_cards(), buffer: "40" }.text())
    == wrong_description(`line 1: buffer should be written as in "buffer 512 MB"`)
}

test "a mistake in a card that isn't shown is still refused" {
  text = two_cards().text().replace("pauses-for 1 s", each("pauses-for 1", "pauses-for 1 ms"))
  refusal = run("-", text)
  expect refusal.exit_code == 1
  expect run("--card professional -", text) == refusal
}

test "--card can't be repeated" {
  second = each("--card budget", "--card=budget", "--card professional")
  expect run("--card budget {second} -", two_cards().text())
    == wrong_command("--card was given twice (see --help)")
}

test "--card needs a name" {
  expect run("a.camera --card") == wrong_command("--card needs a value after it: NAME (see --help)")
}

test "a wrong number of arguments names --card, if it was given" {
  arguments = each("--card a.camera", "--card -", "--card --card budget -", "--card budget SD -")
  expect run(arguments, Sketch { cards: [steady_card("budget SD", "100 MB/s")] }.text())
    == wrong_command("expected one NAME after --card, and one FILE (see --help)")
  expect run("--exact") == wrong_command("too few arguments for FILE: expected 1 (see --help)")
}

test "--help says that --card takes a name, and that the answers cover every card" {
  help = run("--help").stdout
  expect help.contains("\n  --card NAME  show only this card's")
  expect help.contains("the answers cover every card")
}
