// The tests in this folder run the real main on a simulated machine, and share these helpers.
import server/scenarios { CommandResult, read_file_bytes, run_command }
import /src/main

pub fn on_new_machine(scene: fn()) { scenarios.run(main.main, autostart: false, scene) }

// The image "w" has one record and one spare. A page has room for just one color patch.
pub fn with_watch(scene: fn()) {
  on_new_machine(() => {
    _ = ok("format w --blocks 2 --block-size 77")
    _ = ok("create w face steps:counter dark:flag accent:color")
    scene()
  })
}

// Runs a command that has to succeed, and returns what it prints.
pub fn ok(arguments: Str, input: Str = "") -> Text {
  outcome = run_command(arguments, input)
  expect (outcome.exit_code, outcome.stderr) == (0, "")
  outcome.stdout
}

pub fn failure(exit_code: Int, message: Str) -> CommandResult {
  CommandResult { exit_code, stderr: "flashrec: {message}\n" }
}

pub const power_cut = failure(3, "the power was cut")

pub fn bytes_of(file: Str) -> List<u8> { read_file_bytes(file) else panic("{file} is missing") }
