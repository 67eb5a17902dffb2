// Keeps a simulated chip in a file, which is edited in place just as the chip is:
//
//     8 bytes             "flashrec"
//     4 bytes each        the block size and the number of blocks
//     1 byte              1 while changes are being saved, and otherwise 0
//     8 bytes per block   its erase count, as a Gray code
//     the rest            the blocks
//
// Numbers are little-endian. Each change is synced before the next is made, so a crash of this
// machine leaves the file as some simulated power cut would have.
import file_details
import io
import ./bits
import ./chip { Block, BlockSize, Change, Chip, max_blocks }

// A store needs a block and a spare.
pub type BlockCount = Int where 2 <= it <= max_blocks

pub data NotAnImage {}

// A block has been erased more often than an image can say. Only a forged count gets that far.
pub data CountTooHigh { block: Size }

// The disk failed once this many changes had been saved. The next may be on it too, or partly so.
pub data SaveFailed { saved: Size, reason: io.Error }

const magic = "flashrec"
const saving_at = 16
const counts_at = 17

// An open image, which other runs have to wait for.
pub type Image { file: io.File, block_size: BlockSize, block_count: BlockCount }

// Makes the image of a new, blank chip. It fails if the file exists.
pub fn create(path: Path, block_count: BlockCount, block_size: BlockSize) {
  var contents = copy magic.bytes
  contents.put_le32(u32(block_size))
  contents.put_le32(u32(block_count))
  contents.grow_by(1 + 8 * block_count, 0)
  contents.grow_by(block_count * block_size, bits.erased_byte)
  io.save_new(path, contents)
}

pub fn load(path: Path) -> Chip {
  file = io.open(path)
  file.lock(shared: true)
  Image.of(file).read_chip()
}

pub fn open_to_edit(path: Path) -> Image {
  file = io.open_to_write(path, create: false)
  file.lock()
  opened = Image.of(file)
  {
    if opened.read(saving_at, 1) != [0] { opened.make_durable() }

    // Whoever gave the file its name may have stopped before that was on the disk.
    io.sync_parent(file_details.resolve_link(path))
  } catch io.Error(reason) {
    fail SaveFailed { saved: 0, reason }
  }

  opened
}

// The last run stopped partway through saving. If that was at a failed sync, its bytes still read
// back, but no later sync would save them. So they're all written again before any is relied on.
fn Image.make_durable(self) {
  @file.write_at(0, @file.read_all())
  @file.sync()
}

fn Image.of(take file: io.File) -> Image {
  head = file.read_exact(0, counts_at) else fail NotAnImage {}
  if not head.starts_with(magic) { fail NotAnImage {} }
  block_size = BlockSize.of(head.load_le32(8)) else fail NotAnImage {}
  block_count = BlockCount.of(head.load_le32(12)) else fail NotAnImage {}
  if file.size() != counts_at + block_count * (8 + block_size) { fail NotAnImage {} }
  Image { file, block_size, block_count }
}

pub fn Image.read_chip(self) -> Chip {
  counts = @read(counts_at, 8 * @block_count)
  var blocks = List<Block>()
  for block in 0..@block_count {
    erases = Size.of(from_gray(counts.load_le64(8 * block))) else fail NotAnImage {}
    blocks.push(Block { cells: @read(@block_at(block), @block_size), erases })
  }

  Chip.new(@block_size, blocks)
}

// Returns how many of the changes it has saved. Before each, it gives that number to `should_stop`.
pub fn Image.save_until(self, changes: [Change], should_stop: fn(Size) -> Bool) -> Size {
  // Nothing is written until all before it is on the disk, and all that it counts is when it
  // returns.
  claim before io.File.write_at(_, _, _) {
    io.File.sync.calls.size == io.File.write_at.calls.size and io.File.sync never failed
  }

  claim if succeeds {
    result <= changes.size and io.File.sync.calls.size == 1 + result and io.File.sync never failed
  }

  // After a failure, all that it counts is on the disk, and at most one more write was begun.
  claim if fails SaveFailed(failure) {
    (failure.saved == 0 or io.File.sync.calls.size >= 1 + failure.saved)
      and io.File.write_at.calls.size <= 2 + failure.saved
  }

  // A count that `read_chip` would refuse stops the save before anything is written.
  for change in changes {
    if change is :erase_began(block, erases) and Size.of(erases) is none {
      fail CountTooHigh { block }
    }
  }

  var saved: Size = 0
  {
    @overwrite(saving_at, [1])
    while saved < changes.size and not should_stop(saved) {
      match changes[saved] {
        :cells(block, at, bytes) => @overwrite(@block_at(block) + at, bytes)
        :erase_began(block, erases) =>
          @overwrite(counts_at + 8 * block, to_gray(u64(erases)).le_bytes())
      }

      saved += 1
    }

    // This needs no sync. If it's lost, the next run only takes more care than it has to.
    @file.write_at(saving_at, [0])
  } catch reason {
    fail SaveFailed { saved, reason }
  }

  saved
}

fn Image.overwrite(self, at: Size, bytes: [u8]) {
  @file.write_at(at, bytes)
  @file.sync()
}

fn Image.read(self, at: Size, size: Size) -> List<u8> {
  @file.read_exact(at, size) else fail NotAnImage {}
}

fn Image.block_at(self, block: Size) -> Size { counts_at + 8 * @block_count + block * @block_size }

// Counting up in a Gray code changes one bit, so a torn write leaves the old count or the new one.
fn to_gray(count: u64) -> u64 {
  claim from_gray(result) == count by bits
  claim (result ^ (count +% 1) ^ ((count +% 1) >> 1)).count_ones() == 1 by bits

  count ^ (count >> 1)
}

fn from_gray(code: u64) -> u64 {
  var count = code
  for step in 0..6 { count ^= count >> (1 << step) }
  count
}
