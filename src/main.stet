// flashrec COMMAND IMAGE ...
//
// Reads the command line, runs one command on the store in an image file, and reports how it ended.
import cli
import io
import system
import ./chip { BlockSize }
import ./commands { Refused }
import ./image { BlockCount, NotAnImage }
import ./name { Name }
import ./power { PowerCut }
import ./store { Damaged, Store }

// Keeps records on a simulated flash chip, and erases only when it must.
type Command =
  | format(image: cli.File, Geometry)  // make the image of a blank chip
  // add a record, with each field as NAME:counter, NAME:flag or NAME:color
  | create(image: cli.File, record: Name, fields: List<Text>)
  | get(image: cli.File, record: Text, field: Text)               // print a field's value
  | set(image: cli.File, record: Text, field: Text, value: Text)  // change a field
  // add to a counter, by default 1
  | add(image: cli.File, record: Text, field: Text, amount: Text?)

data Geometry {
  blocks: BlockCount = 8,        // how many erase blocks the chip has
  block_size: BlockSize = 4096,  // the bytes in each
}

Command is cli.Cli

fn run(command: Command) {
  match command {
    :format(file, geometry) => image.create(file.path(), geometry.blocks, geometry.block_size)
    :create(file, record, fields) =>
      edit_store(file.path(), (edit flash) => commands.create(edit flash, record, fields))
    :get(file, record, field) => Console.print(commands.get(read_store(file.path()), record, field))
    :set(file, record, field, value) =>
      edit_store(file.path(), (edit flash) => commands.set(edit flash, record, field, value))
    :add(file, record, field, amount) => edit_store(
      file.path(),
      (edit flash) => commands.add(edit flash, record, field, amount else "1"),
    )
  }
}

fn read_store(path: Path) -> Store { Store.mount(image.load(path)) }

// Every command that edits an image goes through here.
fn edit_store(path: Path, change: fn(edit Store) fails Refused | PowerCut) {
  opened = image.open_to_edit(path)
  var flash = Store.mount(opened.read_chip())
  change(edit flash)
  opened.save(flash.take_changes())
}

fn report(exit_code: u8, message: Str) -> u8 {
  io.report(exit_code, "flashrec: {system.unquoted_line(message)}")
}

fn main() -> u8 {
  command = cli.read<Command>("flashrec") catch e { return cli.report(e) }
  run(command) catch failure {
    return match failure {
      Refused(refused) => report(1, refused.message)
      io.Error(reason) => report(2, "{reason}")
      NotAnImage(_) => report(2, "that file isn't a flash image")
      Damaged(damaged) => report(2, "block {damaged.block} is damaged, and not by a power cut")
      PowerCut(_) => report(3, "the power was cut")
    }
  }

  0
}
