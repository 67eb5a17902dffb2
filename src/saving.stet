// Makes edits to the store in an image file. This decides what's saved, and where a signal or the
// disk stops a script.
import io
import unix { SignalKind }
import ./chip { Change }
import ./commands { Refused }
import ./image { Image, SaveFailed }
import ./interrupts { Interrupts }
import ./power { Power, PowerCut }
import ./progress { Progress }
import ./script { CutAtLine }
import ./store { Damaged, Store }

// A script was stopped while it saved. Every line before this one is saved, and none after it.
pub type Stopped = by_signal(line_number: Int, SignalKind) | by_disk(line_number: Int, io.Error)

fn mount(opened: Image, power: Power) -> Store {
  var flash = Store.mount(opened.read_chip())
  flash.set_power(power)
  flash
}

// Every command that makes a single edit goes through here.
pub fn edit_store(
  path: Path,
  power: Power,
  change: fn(edit Store) fails Refused | PowerCut | Damaged,
) {
  // It only succeeds once it has saved the chip's changes.
  claim if succeeds { Image.save returned _ }

  opened = image.open_to_edit(path)
  var flash = mount(opened, power)
  change(edit flash) catch failure {
    // After a power cut the image keeps the half-finished work, as a chip would.
    if failure is PowerCut(_) { opened.save(flash.take_changes()) }
    fail failure
  }

  opened.save(flash.take_changes())
}

pub fn run_script(path: Path, power: Power) {
  // It only succeeds once it has carried out every line, and saved the chip's changes.
  claim if succeeds { script.run returned _ and save_lines returned _ }

  // This comes before the lock, so that a slow writer doesn't hold up other runs.
  lines = io.read_stdin()
  opened = image.open_to_edit(path) catch SaveFailed(failure) {
    fail Stopped.by_disk(1, failure.reason)
  }

  var flash = mount(opened, power), progress = Progress()

  // After a refusal nothing is saved, so a script with a mistake can be mended and run again.
  script.run(edit flash, lines, edit progress) catch CutAtLine(cut) {
    save_lines(opened, flash.take_changes(), progress, was_cut: true)
    fail cut
  }

  save_lines(opened, flash.take_changes(), progress, was_cut: false)
}

fn save_lines(opened: Image, changes: [Change], progress: Progress, was_cut: Bool) {
  claim if succeeds { Image.save_until returned changes.size }

  interrupts = Interrupts.hold()
  var received: SignalKind? = none
  saved = opened.save_until(changes, so_far => {
    if progress.is_between_lines(so_far) { received = interrupts.next() }
    received is not none
  }) catch SaveFailed(failure) {
    fail Stopped.by_disk(progress.line_at(failure.saved), failure.reason)
  }

  // A signal in the last line is too late to stop anything, unless a power cut left that unsaved.
  if was_cut and received is none { received = interrupts.next() }
  if received is some(signal) { fail Stopped.by_signal(progress.line_at(saved), signal) }
}
