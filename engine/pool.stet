// Short lists of 32-bit numbers, all kept in one long list so that they need no allocations.

// A block has a count, and then room for that many items and perhaps a few more. Blocks are an even
// number of words long, so this is half the position of the count.
pub type Block = distinct u32

const no_block: u32 = 0xffff_ffff

// Released blocks of each size are chained together by their first words.
pub type Pool { words: List<u32>, first_released: [u32; 40] }

pub fn Pool.new() -> Pool { Pool { words: [], first_released: [no_block; 40] } }

pub inline fn Pool.items(self, block: Block) -> edit [u32] {
  start = 2 * Int(block) + 1
  @words[start..start + @words[start - 1]]
}

pub inline fn Pool.prefetch(self, block: Block) { @words.prefetch(2 * Int(block)) }

// Returns a block of `count` items, which the caller has to set.
pub inline fn Pool.allocate(edit self, count: Size) -> Block {
  (class, word_count) = size_class(count)
  var block = @first_released[class]
  if block == no_block {
    block = u32(@words.size / 2)
    @words.grow_by(word_count, 0)
  } else {
    @first_released[class] = @words[2 * Int(block)]
  }

  @words[2 * Int(block)] = u32(count)
  Block(block)
}

pub fn Pool.release(edit self, block: Block) {
  class = size_class(@items(block).size).0
  @words[2 * Int(block)] = replace(edit @first_released[class], u32(block))
}

// Changes a block's count, and returns where it is now. It keeps the items that still fit.
pub fn Pool.resize(edit self, block: Block, count: Size) -> Block {
  before = @items(block).size
  if size_class(count).0 == size_class(before).0 {
    @words[2 * Int(block)] = u32(count)
    return block
  }

  moved = @allocate(count)
  for at in 0..min(before, count) { @items(moved)[at] = @items(block)[at] }
  @release(block)
  moved
}

// Returns the class of the blocks that hold this many items, and how many words those have.
inline fn size_class(count: Size) -> (Int, Int) {
  if count < 16 { return (count / 2, count / 2 * 2 + 2) }
  (count.bit_width() + 3, 1 << count.bit_width())
}
