// A list that's kept in blocks, so that adding or removing an item in the middle of a long one
// moves only a block's worth of the others.
part proofs/block_list

type BlockSize = Size where it >= 2

pub type BlockList<T: Copy + Owned> { blocks: List<List<T>> = [], max_block_size: BlockSize }
  claim every items in @blocks { items.size > 0 }

// The plain list that it stands for.
pub spec fn BlockList.items(self) -> [T] { joined(@blocks) }

spec fn joined<T: Exact>(blocks: [List<T>]) -> [T] { blocks.flat_map(items => items) }

pub fn BlockList.new(max_block_size: BlockSize = 2048) -> BlockList<T> {
  claim result.items().size == 0

  BlockList { max_block_size }
}

pub fn BlockList.get(self, index: Int) -> T? {
  claim identical(result, @items().get(index))

  (block, offset) = try @locate(index)
  @blocks[block][offset]
}

// Counts the items that pass the test, which have to come before those that don't.
pub fn BlockList.partition_point(self, passes: fn(T) -> Bool) -> Size {
  claim result <= @items().size
  claim result == 0 or passes(@items()[result - 1])
  claim result == @items().size or not passes(@items()[result])

  whole = @blocks.partition_point(items => passes(items[items.size - 1]))
  rest = if @blocks.get(whole) is some(items) {
    items.partition_point(item => passes(item))
  } else {
    0
  }

  proof around_block(@blocks, whole)
  @blocks[..whole].sum(items => items.size) + rest
}

pub fn BlockList.insert(edit self, index: Size, take item: T) {
  spec before = (old self).items()
  claim index <= before.size and identical(@items(), before[..index] + [item] + before[index..])

  if @blocks.is_empty() and index == 0 { return @blocks.push([item]) }
  (block, previous) = if index == 0 {
    (0, -1)
  } else {
    @locate(index - 1) else panic("the index is past the end")
  }

  @blocks[block].insert(previous + 1, item)
  proof replace_block(old @blocks, @blocks, block, 1)
  spec unsplit = @blocks
  if @blocks[block].size > @max_block_size {
    upper_half = @blocks[block].split_off(@max_block_size / 2)
    @blocks.insert(block + 1, upper_half)
    proof replace_block(unsplit, @blocks, block, 2)
  }
}

pub fn BlockList.remove(edit self, index: Size) {
  spec before = (old self).items()
  claim index < before.size and identical(@items(), before.without(index))

  (block, offset) = @locate(index) else panic("the index is past the end")
  _ = @blocks[block].remove(offset)
  if @blocks[block].is_empty() { _ = @blocks.remove(block) }
  proof replace_block(old @blocks, @blocks, block, @blocks.size + 1 - old @blocks.size)
}

// Returns an item's block, and its place in that.
fn BlockList.locate(self, index: Int) -> (Int, Int)? {
  claim (result is not none) == (0 <= index < @items().size)
  claim if result is some((block, at)) {
    0 <= block < @blocks.size
      and 0 <= at < @blocks[block].size
      and index == joined(@blocks[..block]).size + at
  }

  var offset = index
  for block, items in @blocks {
    if 0 <= offset < items.size { return (block, offset) }
    offset -= items.size
  }

  none
}
