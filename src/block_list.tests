type Item = Int where 0 <= it < 12

test "it agrees with a plain list, as items are toggled in a sorted set" (items: List<Item>) {
  var blocks = BlockList<Int>(max_block_size: 2), plain = List<Int>()
  for item in items {
    at = blocks.partition_point(other => other < item)
    expect at == plain.count(other => other < item)

    if plain.has(item) {
      blocks.remove(at)
      _ = plain.remove(at)
    } else {
      blocks.insert(at, item)
      plain.insert(at, item)
    }

    for index in -1..=plain.size { expect blocks.get(index) == plain.get(index) }
  }
}
