// A list that's kept in blocks, so that adding or removing an item in the middle of a long one
// moves only a block's worth of the others.

type BlockSize = Size where it >= 2

pub type BlockList<T: Copy + Owned> {
  blocks: List<List<T>> = [],  // None is empty.
  max_block_size: BlockSize,
}

pub fn BlockList.new(max_block_size: BlockSize = 2048) -> BlockList<T> {
  BlockList { max_block_size }
}

pub fn BlockList.get(self, index: Int) -> T? {
  (block, offset) = try @locate(index)
  @blocks[block][offset]
}

// Counts the items that pass the test, which have to come before those that don't.
pub fn BlockList.partition_point(self, passes: fn(T) -> Bool) -> Size {
  whole = @blocks.partition_point(items => passes(items[items.size - 1]))
  rest = if @blocks.get(whole) is some(items) {
    items.partition_point(item => passes(item))
  } else {
    0
  }

  @blocks[..whole].sum(items => items.size) + rest
}

pub fn BlockList.insert(edit self, index: Size, take item: T) {
  if @blocks.is_empty() { @blocks.push([]) }
  (block, previous) = if index == 0 {
    (0, -1)
  } else {
    @locate(index - 1) else panic("the index is past the end")
  }

  @blocks[block].insert(previous + 1, item)
  if @blocks[block].size > @max_block_size {
    upper_half = @blocks[block].split_off(@max_block_size / 2)
    @blocks.insert(block + 1, upper_half)
  }
}

pub fn BlockList.remove(edit self, index: Size) {
  (block, offset) = @locate(index) else panic("the index is past the end")
  _ = @blocks[block].remove(offset)
  if @blocks[block].is_empty() { _ = @blocks.remove(block) }
}

// Returns an item's block, and its place in that.
fn BlockList.locate(self, index: Int) -> (Int, Int)? {
  var offset = index
  for block, items in @blocks {
    if 0 <= offset < items.size { return (block, offset) }
    offset -= items.size
  }

  none
}
