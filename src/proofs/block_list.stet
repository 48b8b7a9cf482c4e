// How a block's items lie among all the others.
part of block_list

// Finds the items on each side of the start of a block, or of the end of the last.
proof fn around_block<T: Exact>(blocks: [List<T>], block: Int) {
  require 0 <= block <= blocks.size

  spec start = joined(blocks[..block]).size
  spec all = joined(blocks)
  claim start == blocks[..block].sum(items => items.size)
  claim if block > 0 {
    start == joined(blocks[..block - 1]).size + blocks[block - 1].size
      and start <= all.size
      and identical(all[start - blocks[block - 1].size..start], blocks[block - 1])
  }

  claim if block < blocks.size {
    start + blocks[block].size <= all.size
      and identical(all[start..start + blocks[block].size], blocks[block])
  } else {
    start == all.size
  }
}

// `after` has `count` blocks in the place of one of those in `before`.
proof fn replace_block<T: Exact>(before: [List<T>], after: [List<T>], block: Int, count: Int) {
  require 0 <= block < before.size and count >= 0 and after.size == before.size + count - 1
  require identical(after[..block], before[..block])
    and identical(after[block + count..], before[block + 1..])

  spec (lower, upper) = (joined(before[..block]), joined(before[block + 1..]))
  claim identical(joined(before), lower + before[block] + upper)
  claim identical(joined(after), lower + joined(after[block..block + count]) + upper)
}
