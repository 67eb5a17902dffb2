// flashrec COMMAND IMAGE ...
//
// Reads the command line, runs one command on the store in an image file, and reports how it ended.
import cli
import io
import system
import ./chip { BlockSize, Chip }
import ./commands { Refused }
import ./image { BlockCount, CountTooHigh, NotAnImage }
import ./name { NewName }
import ./power { Power, PowerCut }
import ./report
import ./script { CutAtLine }
import ./store { Damaged, Store }

// The rules about when a block may be erased are on `install`, so nothing else may erase one.
claim never uses Chip.erase except [Store.install]

// An image is only edited through a store, and saved by one function.
claim never uses image.open_to_edit except [edit_store]

// Keeps records on a simulated flash chip, and erases only when it must.
type Command =
  // make the image of a blank chip
  | format(image: cli.File, Geometry)
  // add a record, with each field as NAME:counter, NAME:flag or NAME:color
  | create(image: cli.File, record: NewName, fields: List<Text>, Supply)
  // change a record's fields, by add:NAME:KIND, drop:NAME and rename:OLD:NEW
  | alter(image: cli.File, record: Text, changes: List<Text>, Supply)
  // remove a record
  | remove(image: cli.File, record: Text, Supply)
  // print a field's value
  | get(image: cli.File, record: Text, field: Text)
  // change a field
  | set(image: cli.File, record: Text, field: Text, value: Text, Supply)
  // add to a counter, by default 1
  | add(image: cli.File, record: Text, field: Text, amount: Text?, Supply)
  // set the named fields to zero, or all of the record's if none is named
  | reset(image: cli.File, record: Text, fields: List<Text>, Supply)
  // carry out the create, alter, remove, set, add and reset lines on standard input
  | run(image: cli.File, Supply)
  // print every value, and each block's erase count
  | show(image: cli.File)
  // print each field's room, and how much of it is used
  | layout(image: cli.File)

data Geometry {
  blocks: BlockCount = 8,        // how many erase blocks the chip has
  block_size: BlockSize = 4096,  // the bytes in each
}

data Supply {
  cut_after: Size?,  // cut the power once this many bits have flipped
  seed: Int = 0,     // picks which bits of the interrupted write or erase those are
}

Command is cli.Cli

fn run(command: Command) {
  match command {
    :format(file, geometry) => image.create(file.path(), geometry.blocks, geometry.block_size)
    :create(file, record, fields, supply) => edit_store(file.path(), supply, (edit flash) => {
      commands.create(edit flash, record, fields)
    })
    :alter(file, record, changes, supply) => edit_store(file.path(), supply, (edit flash) => {
      commands.alter(edit flash, record, changes)
    })
    :remove(file, record, supply) =>
      edit_store(file.path(), supply, (edit flash) => { commands.remove(edit flash, record) })
    :get(file, record, field) => print(commands.get(read_store(file.path()), record, field) + "\n")
    :set(file, record, field, value, supply) => edit_store(file.path(), supply, (edit flash) => {
      commands.set(edit flash, record, field, value)
    })
    :add(file, record, field, amount, supply) => edit_store(file.path(), supply, (edit flash) => {
      commands.add(edit flash, record, field, amount else "1")
    })
    :reset(file, record, fields, supply) => edit_store(file.path(), supply, (edit flash) => {
      commands.reset(edit flash, record, fields)
    })
    :run(file, supply) => {
      // This comes before the lock, so that a slow writer doesn't hold up other runs.
      lines = io.read_stdin()
      edit_store(file.path(), supply, (edit flash) => script.run(edit flash, lines))
    }
    :show(file) => print(report.values_and_erases(read_store(file.path())))
    :layout(file) => print(report.layouts(read_store(file.path())))
  }
}

fn print(text: Str) { io.with_stdout(add => add(text)) }

fn read_store(path: Path) -> Store { Store.mount(image.load(path)) }

// Every command that edits an image goes through here.
fn edit_store(
  path: Path,
  supply: Supply,
  change: fn(edit Store) fails Refused | PowerCut | CutAtLine | Damaged,
) {
  // It only succeeds once it has saved the chip's changes.
  claim if succeeds { image.Image.save returned _ }

  opened = image.open_to_edit(path)
  var flash = Store.mount(opened.read_chip())
  if supply.cut_after is some(flips) { flash.set_power(Power.cut_after(flips, supply.seed)) }

  change(edit flash) catch failure {
    // After a power cut the image keeps the half-finished work, as a chip would. After a refusal it
    // keeps nothing, so a script with a mistake can be mended and run again.
    if failure is PowerCut(_) | CutAtLine(_) { opened.save(flash.take_changes()) }
    fail failure
  }

  opened.save(flash.take_changes())
}

fn report_error(exit_code: u8, message: Str) -> u8 {
  io.report(exit_code, "flashrec: {system.unquoted_line(message)}")
}

fn main() -> u8 {
  command = cli.read<Command>("flashrec") catch e { return cli.report(e) }
  run(command) catch failure {
    return match failure {
      Refused(refused) => report_error(1, refused.message)
      io.Error(reason) => report_error(2, "{reason}")
      NotAnImage(_) => report_error(2, "that file isn't a flash image")
      CountTooHigh(worn) => report_error(2, "block {worn.block}'s erase count can't go any higher")
      Damaged(damaged) =>
        report_error(2, "block {damaged.block} is damaged, and not by a power cut")
      PowerCut(_) => report_error(3, "the power was cut")
      CutAtLine(cut) => report_error(3, "the power was cut at line {cut.line_number}")
    }
  }

  0
}
