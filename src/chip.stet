// The simulated flash chip. This is the only module that can change a cell.
import ./bits { can_become, erased_byte }

// A page describes its own parts with 16-bit sizes, which is what limits a block.
pub type BlockSize = Int where 64 <= it <= 65_536

pub data Block { cells: List<u8>, erases: Int = 0 }

pub fn Block.blank(size: BlockSize) -> Block { Block { cells: List.filled(size, erased_byte) } }

pub type Chip { pub readonly block_size: BlockSize, pub readonly blocks: List<Block> }
  claim every block in @blocks { block.cells.size == @block_size }

pub fn Chip.new(block_size: BlockSize, take blocks: List<Block>) -> Chip {
  require blocks.all(block => block.cells.size == block_size)

  Chip { block_size, blocks }
}

pub fn Chip.blank(block_count: Size, block_size: BlockSize) -> Chip {
  Chip.new(block_size, List.filled(block_count, Block.blank(block_size)))
}

pub fn Chip.cells(self, block: Size) -> [u8] {
  require block < @blocks.size

  @blocks[block].cells
}

pub fn Chip.write(edit self, block: Size, at: Size, bytes: [u8]) {
  require block < @blocks.size, at + bytes.size <= @block_size

  // No write needs a zero to become a one. Every caller has to prove it.
  proved require can_become(@cells(block)[at..at + bytes.size], bytes)
  claim @cells(block)[at..at + bytes.size] == bytes

  // Like a real chip, this one would leave a zero as it is.
  for i, byte in bytes { @blocks[block].cells[at + i] &= byte }
}

pub fn Chip.erase(edit self, block: Size) {
  require block < @blocks.size
  claim every cell in @cells(block) { cell == erased_byte }
  claim @blocks[block].erases == (old @blocks)[block].erases + 1

  @blocks[block].erases += 1
  @blocks[block].cells.fill(erased_byte)
}
