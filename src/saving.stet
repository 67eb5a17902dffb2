// Carries out a job on the store in an image file. This decides what's saved, and where a signal or
// the disk stops a script.
import io
import unix { SignalKind }
import ./chip { Change }
import ./image { Image, SaveFailed }
import ./interrupts { Interrupts }
import ./job { Ending, Job }
import ./power { Power }
import ./progress { Progress }
import ./store { Store }

// A script was stopped while it saved. Every line before this one is saved, and none after it.
pub type Stopped = by_signal(line_number: Int, SignalKind) | by_disk(line_number: Int, io.Error)

pub fn edit_image(path: Path, power: Power, job: Job) {
  // It only succeeds once it has carried out the whole job, and saved the chip's changes.
  claim if succeeds { Job.carry_out returned :finished and save returned _ }

  var progress = Progress()
  {
    opened = image.open_to_edit(path)
    var flash = Store.mount(opened.read_chip())
    flash.set_power(power)

    // After a refusal nothing is saved, so a script with a mistake can be mended and run again.
    // After a power cut the image keeps the half-finished work, as a chip would.
    ending = job.carry_out(edit flash, edit progress)

    // A single edit has no lines to stop between, so a signal just ends it.
    interrupts = if job.is_script() { Interrupts.hold() } else { Interrupts.not_held() }
    save(opened, flash.take_changes(), progress, interrupts)
    fail_if_cut(ending, interrupts)
  } catch SaveFailed(failure) {
    if not job.is_script() { fail failure.reason }
    fail Stopped.by_disk(progress.line_at(failure.saved), failure.reason)
  }
}

fn save(opened: Image, changes: [Change], progress: Progress, interrupts: Interrupts) {
  claim if succeeds { Image.save_until returned changes.size }

  var received: SignalKind? = none
  saved = opened.save_until(changes, so_far => {
    if progress.is_between_lines(so_far) { received = interrupts.next() }
    received is not none
  })

  if received is some(signal) { fail Stopped.by_signal(progress.line_at(saved), signal) }
}

fn fail_if_cut(ending: Ending, interrupts: Interrupts) {
  match ending {
    :finished => {}
    :edit_cut(cut) => fail cut
    :script_cut(cut) => {
      // The cut has left this line unsaved, so a signal that came during it isn't too late.
      if interrupts.next() is some(signal) { fail Stopped.by_signal(cut.line_number, signal) }
      fail cut
    }
  }
}
