// Images that today's commands can't make: damaged ones, old ones, and ones at their last counts.
import server/scenarios { CommandResult, run_command, write_file }
import /src/chip
import /src/header { Header, last_generation }
import ./machine { bytes_of, failure, ok, on_new_machine, with_watch }

// These follow the file's format, which image.stet describes.
const block_size_at = 8
const block_count_at = 12
const counts_at = 17
const count_size = 8
const highest_count = 1 << 56

fn forge_cells(file: Str, block: Size, change: fn(edit [u8])) {
  var bytes = bytes_of(file)
  block_size = Int(bytes.load_le32(block_size_at))
  blocks_at = counts_at + count_size * Int(bytes.load_le32(block_count_at))
  change(edit bytes[blocks_at + block * block_size..][..block_size])
  write_file(file, bytes)
}

// The header is sealed again, so it reads as whole. The change has to keep its size.
fn forge_header(file: Str, block: Size, change: fn(edit Header)) {
  forge_cells(file, block, (edit cells) => {
    var forged = header.read(cells) else panic("the block has a page")
    change(edit forged)
    cells[..forged.size()].copy_from(forged.sealed())
  })
}

fn forge_erase_counts(file: Str, first_blocks: Size, erases: Size) {
  var bytes = bytes_of(file)
  gray_code = u64(erases ^ (erases >> 1))
  for block in 0..first_blocks { bytes.store_le64(counts_at + count_size * block, gray_code) }
  write_file(file, bytes)
}

fn damaged(block: Size) -> CommandResult {
  failure(2, "block {block} is damaged, and not by a power cut")
}

test "stray zeros in a header's seal are reported as damage" with scenarios {
  with_watch(() => {
    forge_cells("w", block: 0, (edit cells) => { cells[0] = 0 })
    expect run_command("get w face steps") == damaged(block: 0)
  })
}

test "a forged page at the last generation isn't replaced by one that can't be read"
    with scenarios {
  with_watch(() => {
    forge_header("w", block: 0, (edit page) => { page.generation = last_generation })
    forged = bytes_of("w")

    lines = each(
      "set face accent 000001\nset face accent 000002\n",
      "alter face drop:dark\n",
      "add face steps\nset face dark on\nreset face\n",
    )
    expect run_command("run w", lines) == damaged(block: 0)
    expect bytes_of("w") == forged
  })
}

test "a tombstone, and the record after it, stop at the last generation too" with scenarios {
  (generation, block) = each((last_generation, 0), (last_generation - 1, 1))
  with_watch(() => {
    forge_header("w", block: 0, (edit page) => { page.generation = generation })
    forged = bytes_of("w")

    expect run_command("run w", "remove face\ncreate face dark:flag\n") == damaged(block)
    expect bytes_of("w") == forged
  })
}

test "a forged page that repeats a field's name can be reset or removed, but not altered"
    with scenarios {
  with_watch(() => {
    _ = ok("set w face accent ff8800")
    _ = ok("alter w face rename:accent:tint")
    forge_header("w", block: 1, (edit page) => { page.entries[2].name = "dark" })
    forged = bytes_of("w")

    expect run_command("alter w face drop:dark") == damaged(block: 1)
    expect bytes_of("w") == forged

    _ = ok("run w", "set face dark on\nreset face dark\n")
    expect ok("show w").contains("face dark off\nface dark #ff8800\n")
    _ = ok("reset w face")
    expect ok("show w").contains("face dark off\nface dark #000000\n")
    _ = ok("run w", "set face dark on\nremove face\n")
  })
}

test "an erase count at its limit isn't replaced by one that can't be read" with scenarios {
  with_watch(() => {
    for color in 1..=3 { _ = ok("set w face accent 00000{color}") }
    forge_erase_counts("w", first_blocks: 1, highest_count)
    forged = bytes_of("w")

    expect run_command("run w", "add face steps\nset face accent 000004\n")
      == failure(2, "block 0's erase count can't go any higher")
    expect bytes_of("w") == forged
  })
}

test "show adds up erase counts of any size" with scenarios {
  with_watch(() => {
    _ = ok("format x --blocks 128 --block-size 64")
    forge_erase_counts("x", first_blocks: 128, highest_count)
    expect ok("show x").starts_with("erases: 9223372036854775808 (72057594037927936 ")
  })
}

// An image can hold any of these, though no real use comes near the large ones.
const edges: List<Size> = [0, 0xff, 0xffff, 0xffff_ffff, (1 << 56) - 1, 1 << 56]

test "whatever numbers an image holds, it stays readable and nothing crashes" with scenarios {
  (erases, generation, blocks) = (each(edges), each(edges), each(2, chip.max_blocks))
  on_new_machine(() => {
    _ = ok("format w --blocks {blocks} --block-size 77")
    _ = ok("create w face steps:counter dark:flag accent:color")
    forge_erase_counts("w", first_blocks: blocks, erases)
    forge_header("w", block: 0, (edit page) => { page.generation = generation })

    var saved = "#000000"
    for color in ["#000001", "#000002", "#000003", "#000004"] {
      before = bytes_of("w")
      outcome = run_command("set w face accent {color}")
      if outcome.exit_code == 0 {
        saved = color
      } else {
        expect outcome.exit_code == 2 and bytes_of("w") == before
        expect max(erases, generation) >= (1 << 56) - 1
      }

      expect ok("show w").contains("accent {saved}\n")
    }

    _ = ok("layout w")
  })
}

test "an old image's names that begin with a dash work in a script, or after --" with scenarios {
  with_watch(() => {
    forge_header("w", block: 0, (edit page) => {
      page.record = "--help"
      page.entries[0].name = "-h"
      page.entries[1].name = "--"
      page.entries[2].name = "highlight"
    })

    _ = ok("run w", "add --help -h 5\nset --help -- on\nset --help highlight ff8800\n")
    _ = ok("add w -- --help -h")
    expect ok("get w -- --help --") == "on\n"
    _ = ok("reset w -- --help --")
    _ = ok("alter w -- --help rename:-h:h")
    expect ok("show w") == "--help h 6\n--help -- off\n--help highlight #ff8800\nerases: 0 (0 0)\n"

    _ = ok("alter w -- --help drop:--")
    _ = ok("remove w -- --help")
    expect ok("show w") == "erases: 2 (1 1)\n"
  })
}
