import random
import ./chip { Block, BlockSize, Chip }
import ./kind { Kind }
import ./power { Power }
import ./report

fn blocks_after(script: [u8]) -> List<Block> {
  var flash = Store.mount(Chip.blank(2, 64)), progress = Progress()
  run(edit flash, script, edit progress)
  flash.chip.blocks
}

test "a comment changes nothing, whatever is in it" (comment: List<u8>) {
  line = concat([each("#", " \t#"), comment.filter(byte => byte is not '\n' | '\r'), "\n"])
  expect blocks_after(concat([line, "create f n:counter\n", line, "add f n\n", line]))
    == blocks_after("create f n:counter\nadd f n\n")
}

// A plain model of what the lines do, with no pages or power cuts.

data Cell { name: Text, kind: Kind, value: u32 = 0 }
data Model { blocks: Size, block_size: Size, records: Map<Text, List<Cell>> = Map() }

// Returns none if the line is refused.
fn Model.after(self, line: Str) -> Model? {
  words = line.words().list()
  (command, record) = (words[0], words[1])
  var next = copy self
  if command == "create" {
    if @records.has(record) or @records.size == @blocks - 1 { return none }
    next.records[record] = []
  }

  var cells = try next.records.swap_remove(record)
  match command {
    "remove" => return next
    "create" => for word in words[2..] { cells = try changed(cells, "add:{word}") }
    "alter" => for word in words[2..] { cells = try changed(cells, word) }
    "reset" => cells = try zeroed(cells, words[2..])
    else => {
      at = try cells.find_where(cell => cell.name == words[2])
      cells[at].value = try cells[at].kind.parse(words[3])
    }
  }

  needed = 17 + record.size + cells.sum(cell => 10 + cell.name.size + cell.kind.min_room)
  if cells.is_empty() or needed > @block_size { return none }
  next.records[record] = cells
  next
}

fn changed(take cells: List<Cell>, change: Str) -> List<Cell>? {
  match change.split(':').list() {
    ["add", name, kind] if cells.all(cell => cell.name != name) =>
      cells.push(Cell { name, kind: try Kind.from_name(kind) })
    ["drop", name] => _ = cells.remove(try cells.find_where(cell => cell.name == name))
    ["rename", from, to] if cells.all(cell => cell.name != to) => {
      at = try cells.find_where(cell => cell.name == from)
      cells[at].name = to
    }
    else => return none
  }

  cells
}

fn zeroed(cells: [Cell], names: [Str]) -> List<Cell>? {
  if cells.count(cell => names.has(cell.name)) != names.size { return none }
  cells.map(cell => if names.is_empty() or names.has(cell.name) {
    Cell { ..cell, value: 0 }
  } else {
    cell
  })
}

fn Model.shown(self) -> Text {
  var text = ""
  for record in @records.keys().sorted() {
    for cell in @records.get(record) else panic("it's a key") {
      text.add("{record} {cell.name} {cell.kind.format(cell.value)}\n")
    }
  }

  text
}

// There are few names, so that each is removed or dropped and used again many times.
fn random_line(edit rng: random.Rng, records: Size) -> Text {
  (record, kind) = ("r{rng.below(records)}", Kind.all[rng.below(3)])
  match rng.below(18) {
    0 => "remove {record}"
    1 | 2 => "create {record} f0:{kind.name} f{rng.below(4)}:counter"
    3..=8 =>
      "alter {record} " + List.filled_by(1 + rng.below(3), _ => random_change(edit rng)).join(" ")
    9 | 10 => "reset {record} " + List.filled_by(rng.below(3), _ => "f{rng.below(4)}").join(" ")
    else => "set {record} f{rng.below(4)} {kind.format(u32.wrap(rng.next()) & kind.max)}"
  }
}

fn random_change(edit rng: random.Rng) -> Text {
  match rng.below(3) {
    0 => "add:f{rng.below(4)}:{Kind.all[rng.below(3)].name}"
    1 => "drop:f{rng.below(4)}"
    else => "rename:f{rng.below(4)}:f{rng.below(4)}"
  }
}

test "a long history of lines and cuts agrees with the model" {
  (blocks, block_size) = each((2, 64), (3, 80), (4, 70), (7, 64))
  var rng = random.new(blocks), model = Model { blocks, block_size }
  var flash = Store.mount(Chip.blank(blocks, block_size))
  for _ in 0..7000 {
    line = random_line(edit rng, records: blocks + 1)
    (wanted, before) = (model.after(line), copy flash.chip.blocks)
    flips = rng.below(if rng.chance(0.5) { 4 } else { 700 })
    flash.set_power(if rng.chance(0.4) { Power.cut_after(flips, rng.below(1000)) } else { :steady })

    is_idle = wanted is none or wanted == model
    {
      var progress = Progress()
      run(edit flash, "{line}\n", edit progress)
      model = wanted else panic("{line} should be refused")
    } catch failure {
      expect if wanted is none { failure is Refused(_) } else { failure is CutAtLine(_) }
    }

    restarted = Store.mount(Chip.new(block_size, flash.chip.blocks))
    expect restarted.pages == flash.pages
    expect report.values_and_erases(restarted).starts_with(model.shown() + "erases: ")
    if is_idle { expect flash.chip.blocks == before }

    had_blank = before.any(block => block.cells.all(cell => cell == 0xff))
    erases = flash.chip.blocks.sum(block => block.erases) - before.sum(block => block.erases)
    expect erases <= if had_blank { 0 } else { 1 }

    // The next line may be in the same script, or in a new run.
    if rng.chance(0.3) { flash = restarted }
  }

  expect flash.chip.blocks.all(block => block.erases > 50)
}

// The lines of a script that a blank chip of two small blocks accepts.
fn accepted_lines(seed: Int) -> List<Text> {
  var rng = random.new(seed), model = Model { blocks: 2, block_size: 64 }
  var lines: List<Text> = ["# a day", ""]
  while lines.size < 8 {
    line = random_line(edit rng, records: 1)
    model = model.after(line) else continue
    lines.push(line)
  }

  lines + ["# the end"]
}

test "wherever a script is cut short, no part of a line is carried out" (seed: Int) {
  line_end = each("\n", "\r\n")
  whole = accepted_lines(seed).map(line => line + line_end).join("")
  for size in 0..=whole.size {
    start = whole.bytes[..size]
    if size == 0 or start.ends_with("\n") {
      expect blocks_after(start) succeeds
    } else {
      expect blocks_after(start) fails Refused { .. }
    }
  }
}

test "a script means the same with either line end, and after a byte order mark" (seed: Int) {
  var rng = random.new(seed)
  lines = accepted_lines(seed)[each(0..=2)..].map(line => line + "\n")
  mixed = lines.map(line => if rng.chance(0.5) { line.replace("\n", "\r\n") } else { line })
  expect blocks_after(each("", "\u{feff}") + mixed.join("")) == blocks_after(lines.join(""))
}

test "a carriage return is refused anywhere but just before a newline" (seed: Int) {
  whole = accepted_lines(seed).map(line => line + "\n").join("")
  for at in 0..=whole.size {
    (before, after) = (whole[..at], whole[at..])
    if after.starts_with("\n") { continue }
    message = "line {before.count("\n") + 1}: it has a carriage return with no newline after it"
    _ = blocks_after("{before}\r{after}") catch Refused(refused) {
      expect refused.message == message
      continue
    }

    panic("a carriage return was accepted at byte {at}")
  }
}
