// flashrec COMMAND IMAGE ...
//
// Reads the command line, runs one command on the store in an image file, and reports how it ended.
import cli
import io
import sockets
import system
import ./chip { BlockSize, Chip }
import ./commands { Refused }
import ./image { BlockCount, CountTooHigh, NotAnImage }
import ./job { Job }
import ./name { NewName }
import ./power { Power, PowerCut }
import ./report
import ./saving { Stopped }
import ./script { CutAtLine }
import ./store { Damaged, Store }

// The rules about when a block may be erased are on `install`, so nothing else may erase one.
claim never uses Chip.erase except [Store.install]

// A page is only replaced through `rewrite`, which stops at the last generation.
claim never uses Store.install except [Store.create, store.rewrite]

// An image is only edited through a store, by the function that claims to save it.
claim never uses image.open_to_edit except [saving.edit_image]

// Keeps records on a simulated flash chip, and erases only when it must.
type Command =
  // make the image of a blank chip
  | format(image: cli.File, Geometry)
  // add a record, with each field as NAME:counter, NAME:flag or NAME:color
  | create(image: cli.File, record: NewName, fields: List<Text>, Supply)
  // change a record's fields, by add:NAME:KIND, drop:NAME and rename:OLD:NEW
  | alter(image: cli.File, record: Text, changes: List<Text>, Supply)
  // remove a record
  | remove(image: cli.File, record: Text, Supply)
  // print a field's value
  | get(image: cli.File, record: Text, field: Text)
  // change a field
  | set(image: cli.File, record: Text, field: Text, value: Text, Supply)
  // add to a counter, by default 1
  | add(image: cli.File, record: Text, field: Text, amount: Text?, Supply)
  // set the named fields to zero, or all of the record's if none is named
  | reset(image: cli.File, record: Text, fields: List<Text>, Supply)
  // carry out the create, alter, remove, set, add and reset lines on standard input
  | run(image: cli.File, Supply)
  // print every value, and each block's erase count
  | show(image: cli.File)
  // print each field's room, and how much of it is used
  | layout(image: cli.File)

data Geometry {
  blocks: BlockCount = 8,        // how many erase blocks the chip has
  block_size: BlockSize = 4096,  // the bytes in each
}

data Supply {
  cut_after: Size?,  // cut the power once this many bits have flipped
  seed: Int = 0,     // picks which bits of the interrupted write or erase those are
}

Command is cli.Cli

fn Supply.power(self) -> Power {
  if @cut_after is some(flips) { Power.cut_after(flips, @seed) } else { :steady }
}

fn run(command: Command) {
  match command {
    :format(file, geometry) => image.create(file.path(), geometry.blocks, geometry.block_size)
    :create(file, record, fields, supply) => run_job(file, supply, :create(record, fields))
    :alter(file, record, changes, supply) => run_job(file, supply, :alter(record, changes))
    :remove(file, record, supply) => run_job(file, supply, :remove(record))
    :get(file, record, field) => print(commands.get(read_store(file.path()), record, field) + "\n")
    :set(file, record, field, value, supply) => run_job(file, supply, :set(record, field, value))
    :add(file, record, field, amount, supply) =>
      run_job(file, supply, :add(record, field, amount else "1"))
    :reset(file, record, fields, supply) => run_job(file, supply, :reset(record, fields))
    // The script is read before the image is locked, so a slow writer doesn't hold up other runs.
    :run(file, supply) => run_job(file, supply, :script(io.read_stdin()))
    :show(file) => print(report.values_and_erases(read_store(file.path())))
    :layout(file) => print(report.layouts(read_store(file.path())))
  }
}

fn run_job(file: cli.File, supply: Supply, job: Job) {
  saving.edit_image(file.path(), supply.power(), job)
}

fn print(text: Str) { io.with_stdout(add => add(text)) }

fn read_store(path: Path) -> Store { Store.mount(image.load(path)) }

fn report_error(exit_code: u8, message: Str) -> u8 {
  io.report(exit_code, "flashrec: {system.unquoted_line(message)}")
}

fn report_stop(stopped: Stopped) -> u8 {
  match stopped {
    :by_signal(line_number, signal) => {
      exit_code =
        report_error(signal.exit_code(), "stopped at line {line_number}, which isn't saved")
      Signals.exit_with_signal(signal)
      exit_code
    }
    :by_disk(line_number, reason) =>
      report_error(2, "stopped at line {line_number}, which may or may not be saved: {reason}")
  }
}

pub fn main() -> u8 {
  command = cli.read<Command>("flashrec") catch e { return cli.report(e) }
  run(command) catch failure {
    return match failure {
      Refused(refused) => report_error(1, refused.message)
      io.Error(reason) => report_error(2, "{reason}")
      Stopped(stopped) => report_stop(stopped)
      NotAnImage(_) => report_error(2, "that file isn't a flash image")
      CountTooHigh(worn) => report_error(2, "block {worn.block}'s erase count can't go any higher")
      Damaged(damaged) =>
        report_error(2, "block {damaged.block} is damaged, and not by a power cut")
      PowerCut(_) => report_error(3, "the power was cut")
      CutAtLine(cut) => report_error(3, "the power was cut at line {cut.line_number}")
    }
  }

  0
}
