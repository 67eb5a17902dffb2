// The simulated flash chip. This is the only module that can change a cell.
import ./bits { can_become, erased_byte, is_between }
import ./power { Power, PowerCut }

// A page describes its own parts with 16-bit sizes, which is what limits a block.
pub type BlockSize = Int where 64 <= it <= 65_536

// With the largest blocks, that's a chip of 2 gigabits.
pub const max_blocks = 4096

pub data Block { cells: List<u8>, erases: Int = 0 }

pub fn Block.blank(size: BlockSize) -> Block { Block { cells: List.filled(size, erased_byte) } }

// Something that has happened to the chip, and that its image file has to follow.
pub type Change =
  | cells(block: Size, at: Size, bytes: List<u8>)
  | erase_began(block: Size, erases: Int)

pub type Chip {
  pub readonly block_size: BlockSize,
  pub readonly blocks: List<Block>,
  pub power: Power = :steady,
  changes: List<Change> = [],
}
  claim every block in @blocks { block.cells.size == @block_size }
  claim every method { counts_its_erases(old @blocks, @blocks) }

// Whether a zero has become a one only in a block whose erase count has risen, and no count has
// fallen or risen by more than one.
pub spec fn counts_its_erases(before: [Block], after: [Block]) -> Bool {
  after.size == before.size and every i, block in before {
    after[i].erases == block.erases + 1
      or (after[i].erases == block.erases and can_become(block.cells, after[i].cells))
  }
}

pub fn Chip.new(block_size: BlockSize, take blocks: List<Block>) -> Chip {
  require blocks.all(block => block.cells.size == block_size)

  Chip { block_size, blocks }
}

pub fn Chip.blank(block_count: Size, block_size: BlockSize) -> Chip {
  Chip.new(block_size, List.filled(block_count, Block.blank(block_size)))
}

pub fn Chip.cells(self, block: Size) -> [u8] {
  require block < @blocks.size

  @blocks[block].cells
}

pub spec fn Chip.has_a_blank_block(self) -> Bool {
  any block in @blocks {
    every cell in block.cells { cell == erased_byte }
  }
}

pub fn Chip.change_count(self) -> Size { @changes.size }

// Returns what has happened since the last call, in order.
pub fn Chip.take_changes(edit self) -> List<Change> { replace(edit @changes, []) }

// Whether the chips' cells differ only in bytes `from..to` of one block.
pub spec fn differ_only_in(before: Chip, after: Chip, block: Int, from: Int, to: Int) -> Bool {
  after.block_size == before.block_size
    and after.blocks.size == before.blocks.size
    and 0 <= block < before.blocks.size
    and (every other in 0..before.blocks.size {
      other == block or after.blocks[other] == before.blocks[other]
    })
    and every i in 0..before.block_size {
      from <= i < to or after.blocks[block].cells[i] == before.blocks[block].cells[i]
    }
}

// Whether a step did no more than clear bits in this block, and was only cut by a failing supply.
pub spec fn only_wrote(before: Chip, after: Chip, block: Int, was_cut: Bool) -> Bool {
  0 <= block < min(before.blocks.size, after.blocks.size)
    and can_become(before.blocks[block].cells, after.blocks[block].cells)
    and after.blocks[block].erases == before.blocks[block].erases
    and (before.power is not :steady or (after.power is :steady and not was_cut))
}

pub fn Chip.write(edit self, block: Size, at: Size, bytes: [u8]) fails PowerCut {
  require block < @blocks.size, at + bytes.size <= @block_size

  // No write needs a zero to become a one. Every caller has to prove it, and the chip checks it
  // too.
  proved require can_become(@cells(block)[at..at + bytes.size], bytes)

  claim differ_only_in(old self, self, block, at, at + bytes.size)
  claim only_wrote(old self, self, block, was_cut: fails)
  claim if succeeds { @cells(block)[at..at + bytes.size] == bytes }
  claim if fails { @cells(block)[at..at + bytes.size] != bytes }
  claim @changes == old @changes + [:cells(block, at, @cells(block)[at..at + bytes.size])]
  claim every i in 0..bytes.size {
    is_between((old self).cells(block)[at + i], @cells(block)[at + i], bytes[i])
  }

  edit cells = @blocks[block].cells[at..at + bytes.size]
  if not can_become(cells, bytes) { panic("a write can't turn a zero into a one") }
  reached = @power.drive(cells, bytes)
  cells.copy_from(reached)
  @changes.push(:cells(block, at, reached))
  if reached != bytes { fail PowerCut {} }
}

// An erase that's interrupted has still worn the block, so it counts.
pub fn Chip.erase(edit self, block: Size) fails PowerCut {
  require block < @blocks.size
  claim differ_only_in(old self, self, block, 0, @block_size)
  claim if old @power is :steady { succeeds and @power is :steady }

  // Wherever the power fails, it has only turned zeros into ones.
  claim can_become(@cells(block), (old self).cells(block))
  claim if succeeds {
    every cell in @cells(block) { cell == erased_byte }
  }

  claim @blocks[block].erases
    == (old @blocks)[block].erases + if (old @power).is_off() { 0 } else { 1 }

  // The count is recorded first, so that a crash can't leave the file with an uncounted erase.
  claim if (old @power).is_off() {
    self == old self
  } else {
    @changes
      == old @changes
        + [:erase_began(block, @blocks[block].erases), :cells(block, 0, @cells(block))]
  }

  if @power.is_off() { fail PowerCut {} }
  @blocks[block].erases += 1
  @changes.push(:erase_began(block, @blocks[block].erases))

  blank = List.filled(@block_size, erased_byte)
  @blocks[block].cells = @power.drive(@blocks[block].cells, blank)
  @changes.push(:cells(block, 0, @blocks[block].cells))
  if @blocks[block].cells != blank { fail PowerCut {} }
}
