// Descriptions for tests, which name only what they change in examples/pocket.camera.

pub data Sketch {
  buffer: Text = "40 MB",
  frame_rate: Text = "10 fps",
  ticks_per_frame: Int = 1,
  burst: Int = 5,
  confidence: Text = "90%",
  target: Int = 4,
  memory_step: Text? = none,
  grain: Text? = none,
  scenes: List<Text> = [plain, detailed],
  cards: List<Text> = [budget],
}

pub const plain = scene("plain", ["size 10 MB 100%"])
pub const detailed = scene("detailed", ["size 10 MB 50%", "size 20 MB 50%"])
pub const budget = pausing_card("budget", "100 MB/s", "400 ms", "200 ms", starts: "writing")
pub const steady = steady_card("steady", "100 MB/s")

// The lines are in the order of the fields, so the first scene is on line 7 if nothing's added.
pub fn Sketch.text(self) -> Text {
  var lines: List<Text> = [
    "buffer {@buffer}",
    "frame-rate {@frame_rate}",
    "ticks-per-frame {@ticks_per_frame}",
    "burst {@burst} frames",
    "confidence {@confidence}",
    "target {@target} frames",
  ]

  if @memory_step is some(step) { lines.push("memory-step {step}") }
  if @grain is some(grain) { lines.push("grain {grain}") }
  (lines + @scenes + @cards).join("\n") + "\n"
}

pub fn scene(name: Str, lines: [Text]) -> Text { "scene {name}\n  {lines.join("\n  ")}" }

pub fn steady_card(name: Str, speed: Str) -> Text { "card {name}\n  speed {speed}" }

pub fn pausing_card(
  name: Str,
  speed: Str,
  writes_for: Str,
  pauses_for: Str,
  starts: Str? = none,
) -> Text {
  card = "{steady_card(name, speed)}\n  writes-for {writes_for}\n  pauses-for {pauses_for}"
  if starts is some(state) { "{card}\n  starts {state}" } else { card }
}

// The first and the last are coarse at 1 tick per frame, and the first sets the answers.
pub fn four_cards() -> Sketch {
  Sketch {
    buffer: "30 MB",
    frame_rate: "12.5 fps",
    burst: 3,
    confidence: "75%",
    target: 3,
    scenes: [scene("plain", ["size 15 MB 100%"])],
    cards: [
      pausing_card("worn", "125 MB/s", "240 ms", "800 ms"),
      steady_card("steady", "125 MB/s"),
      pausing_card("calm", "125 MB/s", "8 s", "800 ms"),
      pausing_card("brisk", "125 MB/s", "4 s", "400 ms"),
    ],
  }
}
