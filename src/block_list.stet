// A list that's kept in short blocks, so that a change in the middle doesn't move all the rest.

// There's always a first block, and no other is ever empty.
pub type BlockList<T: Copy + Owned> { blocks: List<List<T>>, block_size: Int } where block_size > 0

// A gap between two items, or at either end. It's in the block of the item before it, if there is
// one. It's out of date once the list's items have been replaced.
pub type Place { block: Int, at: Int }

// A block is split once it has grown to twice `block_size`.
pub fn BlockList.new<T: Copy + Owned>(block_size: Int = 64) -> BlockList<T> {
  require block_size > 0

  BlockList { blocks: [[]], block_size }
}

// Returns the place after the items that match, all of which have to come before the others.
pub fn BlockList.partition_point(self, matches: fn(T) -> Bool) -> Place {
  block = @blocks[1..].partition_point(items => matches(items[0]))
  Place { block, at: @blocks[block].partition_point(matches) }
}

pub fn BlockList.before(self, place: Place) -> edit T? { @blocks[place.block].get(place.at - 1) }

pub fn BlockList.after(self, place: Place) -> read T? {
  @blocks[place.block].get(place.at) else @blocks.get(place.block + 1)?.first()
}

// The part of one block that's between the two places.
fn BlockList.range_in(self, block: Int, from: Place, to: Place) -> (Int, Int) {
  (
    if block == from.block { from.at } else { 0 },
    if block == to.block { to.at } else { @blocks[block].size },
  )
}

pub fn BlockList.between(self, from: Place, to: Place) -> List<T> {
  var items = List<T>()
  for block in from.block..=to.block {
    (start, end) = @range_in(block, from, to)
    items.extend(@blocks[block][start..end])
  }

  items
}

pub fn BlockList.replace_range(edit self, from: Place, to: Place, items: [T]) {
  for block in reverse from.block..=to.block {
    (start, end) = @range_in(block, from, to)
    @blocks[block].remove_range(start, end)
    if block > from.block and @blocks[block].is_empty() { _ = @blocks.remove(block) }
  }

  @blocks[from.block].replace_range(from.at, from.at, items)
  if @blocks[from.block].size >= 2 * @block_size {
    full = @blocks.remove(from.block)
    @blocks.replace_range(from.block, from.block, full.chunks(@block_size).map(part => copy part))
  }
}
