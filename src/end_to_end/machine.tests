// Helpers for main.tests and the tests in this folder, which run the real main on a simulated
// machine.
import server/scenarios { CommandResult, read_file_bytes, run_command }
import /src/main

pub fn on_new_machine(scene: fn()) { scenarios.run(main.main, autostart: false, scene) }

// The image "w" has one record and one spare. A page has room for just one color patch.
pub fn with_watch(scene: fn()) {
  on_new_machine(() => {
    _ = ok("format w --blocks 2 --block-size 77")
    _ = ok("create w face steps:counter dark:flag accent:color")
    scene()
  })
}

// Runs a command that has to succeed, and returns what it prints.
pub fn ok(arguments: Str, input: Str = "") -> Text {
  outcome = run_command(arguments, input)
  expect (outcome.exit_code, outcome.stderr) == (0, "")
  outcome.stdout
}

pub fn failure(exit_code: Int, message: Str) -> CommandResult {
  CommandResult { exit_code, stderr: "flashrec: {message}\n" }
}

pub const power_cut = failure(3, "the power was cut")

pub fn bytes_of(file: Str) -> List<u8> { read_file_bytes(file) else panic("{file} is missing") }

pub type DiskOperation = change | sync

// The disk lets so many operations of that kind through, and fails the next.
pub fn break_disk(failing: DiskOperation, after: Size) {
  scenarios.main_host().edit_disk(disk => {
    match failing {
      :change => disk.failing_changes = [after]
      :sync => disk.syncs_before_failure = after
    }
  })
}

pub fn mend_disk() {
  scenarios.main_host().edit_disk(disk => {
    disk.failing_changes = []
    disk.syncs_before_failure = none
  })
}

// The disk loses power. The seed picks what's left of the writes that weren't synced.
pub fn restart_disk(seed: Size = 0) { scenarios.main_host().edit_disk(disk => disk.restart(seed)) }
