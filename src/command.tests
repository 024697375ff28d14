// Runs the real main on a simulated machine, for the tests of the whole command.
import server/scenarios { CommandResult, run_command }
import ./main
import ./sketch { Sketch }

// `input` is standard input, and `file` is what a.camera holds.
pub fn run(arguments: Str, input: [u8] = [], file: [u8] = []) -> CommandResult {
  var result = CommandResult {}
  scenarios.run(main.main, autostart: false, files: [("a.camera", file)], () => {
    result = run_command(arguments, input)
  })

  result
}

// Expects a run to succeed, with just this warning on standard error. Returns its report without
// the last line ending, which the expected texts can't show.
pub fn report_for(camera: Sketch, options: Str = "", warning: Str = "") -> Text {
  result = run("{options} -", camera.text())
  expect (result.exit_code, result.stderr) == (0, warning)
  result.stdout.strip_suffix("\n") else panic("a report ends with a line ending")
}

pub fn wrong_description(message: Str) -> CommandResult {
  CommandResult { exit_code: 1, stderr: "stutter: {message}\n" }
}

pub fn wrong_command(message: Str) -> CommandResult {
  CommandResult { exit_code: 2, stderr: "stutter: {message}\n" }
}
