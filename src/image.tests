import system { FakeDisk }
import ./power { Power, PowerCut }

with Fs, Disk, FileInfo, FileControl = FakeDisk.new()

fn Image.save(self, changes: [Change]) {
  saved = @save_until(changes, _ => false)
  expect saved == changes.size
}

test "the file follows the chip, even through a power cut" {
  create("chip", 2, 64)
  {
    opened = open_to_edit("chip")
    var flash = opened.read_chip()
    for _ in 0..3 { flash.erase(1) }
    flash.write(1, 62, [0x12, 0x34])
    flash.write(0, 0, [0, 0])
    flash.power = Power.cut_after(5, seed: 0)
    expect flash.erase(0) fails PowerCut {}

    opened.save(flash.take_changes())
    expect opened.read_chip().blocks == flash.blocks
  }

  // Images that are already saved depend on these bytes.
  saved = io.read("chip")
  expect saved[..17] == concat(["flashrec", [64, 0, 0, 0, 2, 0, 0, 0, 0]])
  expect (saved.load_le64(17), saved.load_le64(25)) == (0b01, 0b10)
  expect saved.size == 161 and saved[159..] == [0x12, 0x34]
  expect load("chip").blocks.map(block => block.erases) == [1, 3]
}

type Step = write(at: u8, bytes: List<u8>) | erase

test "the file follows any writes, erases and cuts" (steps: List<(Bool, Step, u8?)>, seed: Int) {
  create("chip", 2, 64)
  opened = open_to_edit("chip")
  var flash = opened.read_chip()
  for (is_second, step, cut_after) in steps {
    block = if is_second { 1 } else { 0 }
    flash.power = if cut_after is some(flips) { Power.cut_after(flips, seed) } else { :steady }
    match step {
      :write(start, bytes) => {
        at = Int(start) % 64
        cleared =
          List.filled_by(min(bytes.size, 64 - at), i => flash.cells(block)[at + i] & bytes[i])
        flash.write(block, at, cleared) catch PowerCut(_) {}
      }
      :erase => flash.erase(block) catch PowerCut(_) {}
    }

    opened.save(flash.take_changes())
    expect opened.read_chip().blocks == flash.blocks
  }
}

test "a crash while an erase is saved never leaves it uncounted" {
  create("chip", 2, 64)
  {
    opened = open_to_edit("chip")
    var flash = opened.read_chip()
    flash.erase(0)
    flash.write(0, 0, List.filled(64, 0))
    opened.save(flash.take_changes())

    flash.erase(0)
    Disk.power_loss_after = each(0..8)
    opened.save(flash.take_changes()) catch SaveFailed(_) {}
  }

  Disk.restart(each(0..10))
  block = load("chip").blocks[0]
  expect block.erases == 2 or block == Block { cells: List.filled(64, 0), erases: 1 }
}

test "a write that a failed sync lost is made durable before the next edit" {
  create("chip", 2, 64)
  {
    opened = open_to_edit("chip")
    Disk.syncs_before_failure = 1
    expect opened.save([:cells(0, 0, [0])]) fails SaveFailed { saved: 0, .. }
  }

  expect Disk.has_lost_writes()

  Disk.syncs_before_failure = none
  seen = open_to_edit("chip").read_chip()
  Disk.restart(each(0..10))
  expect seen.cells(0)[0] == 0 and load("chip").blocks == seen.blocks
}

test "a file of the wrong size or shape is refused" {
  create("chip", 2, 64)
  saved = io.read("chip")
  io.save("short", saved[..each(0, 16, 160)])
  expect load("short") fails NotAnImage {}

  // These are in the magic word, the block size, the number of blocks and an erase count.
  var odd = copy saved
  odd[each(0, 11, 12, 24)] = 0x7f
  io.save("odd", odd)
  expect load("odd") fails NotAnImage {}
}
