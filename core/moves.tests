import random

test "the filter hides no move, at any scale" (seed: u64) {
  var rng = random.new(seed), model = Map<Int, Int>()
  block_count = rng.between(1, 1 << rng.between(0, 56))
  var moves = Moves(block_count, 1000)
  for spare in 0..rng.below(1 << rng.below(10)) {
    block = rng.below(block_count)
    moves.set(block, spare)
    model[block] = spare
  }

  blocks = model.keys().sorted()
  for block, spare in model { expect moves.spare_of(block) == spare }
  for _ in 0..20 {
    reach = 1 << rng.between(0, block_count.bit_width())
    from = max((rng.choice(blocks) else 0) - rng.below(reach), 0)
    end = min(from + rng.between(1, reach), block_count)
    expect moves.spare_of(from) == model.get(from)
    expect moves.first_in(from, end)?.key == blocks.first_where(block => from <= block < end)
  }

  expect moves.filter.words.size <= model.size + 1
}

test "the filter rules out nearly all of the blocks that haven't moved" {
  var rng = random.new(1), moves = Moves(5_000_000_000, 1000)
  for spare in 0..1000 { moves.set(rng.below(5_000_000_000), spare) }
  var doubts = 0
  for _ in 0..10_000 {
    doubts += Int(moves.filter.may_have(rng.below(5_000_000_000)))
  }

  expect doubts < 200
}
