import random

type SmallBlock = Int where 1 <= it <= 4

// No item is in the list twice.
fn place_at(list: BlockList<Int>, model: [Int], position: Int) -> Place {
  list.partition_point(item => model[..position].has(item))
}

test "it acts as a plain list does, and its blocks stay short" (seed: u64, size: SmallBlock) {
  var rng = random.new(seed), list = BlockList.new<Int>(size), model = List<Int>()
  for step in 0..40 {
    from = rng.between(0, model.size)
    to = rng.between(from, if rng.chance(0.2) { model.size } else { min(from + 2, model.size) })
    (start, end) = (place_at(list, model, from), place_at(list, model, to))
    expect list.before(start) == model.get(from - 1) and list.after(end) == model.get(to)
    expect list.between(start, end) == model[from..to]

    items = List.filled_by(rng.below(10), at => 10 * step + at)
    list.replace_range(start, end, items)
    model.replace_range(from, to, items)
    expect list.blocks.flatten() == model and list.blocks.all(block => block.size < 2 * size)
  }
}
