import random
import ../tests/slots { any_reach, any_slot_near, any_slots }

test "it agrees with searches of sorted lists, however the defects are bunched" (seed: u64) {
  var rng = random.new(seed), model = Map<Int, Int>()
  slot_count = rng.between(1, 1 << rng.between(0, 56))
  defects = any_slots(edit rng, slot_count)
  slipped = Set.of(defects).keys().sorted()
  var blocks = Blocks(defects, slot_count, 1000)
  expect blocks.count == slot_count - slipped.size
  if blocks.count == 0 { return }

  for spare in 0..rng.below(1 << rng.below(10)) {
    block = rng.below(blocks.count)
    blocks.move(block, spare)
    model[block] = spare
  }

  for block, spare in model { expect blocks.spare_of(block) == spare }
  moved = model.keys().sorted()
  moved_homes = moved.map(block => blocks.home_of(block))
  for _ in 0..100 {
    targets = if rng.chance(0.5) { slipped } else { moved_homes }
    reach = any_reach(edit rng, slot_count)
    slot = any_slot_near(edit rng, targets, reach, slot_count)
    passed = slipped.partition_point(other => other < slot)
    if slipped.get(passed) == slot {
      expect blocks.at_home_in(slot) is none and blocks.index.block_if_plain(slot) is none
      continue
    }

    block = slot - passed
    expect blocks.at_home_in(slot) == block and blocks.home_of(block) == slot
    expect blocks.spare_of(block) == model.get(block)
    if blocks.index.block_if_plain(slot) is some(found) {
      expect found == block and not model.has(block)
    }

    wanted = min(rng.between(1, any_reach(edit rng, slot_count)), blocks.count - block)
    next_moved: Int = moved.first_where(other => other >= block) else blocks.count
    count = min(wanted, min((slipped.get(passed) else slot_count) - slot, next_moved - block))
    expect blocks.placed_from(block, block + wanted) == match model.get(block) {
      some(spare) => PlacedBlocks { place: :spare(spare), count: 1 }
      none => PlacedBlocks { place: :slot(slot), count }
    }

    if blocks.index.count_if_plain(block, wanted - 1) is some(found) {
      expect found == passed and count == wanted
    }
  }
}

test "the index answers nearly every question by itself, even after it has grown" {
  slot_count = 5_000_000_000
  var rng = random.new(1)
  var blocks = Blocks(List.filled_by(2000, _ => rng.below(slot_count)), slot_count, 1000)
  for spare in 0..1000 { blocks.move(rng.below(blocks.count), spare) }
  var doubts = 0
  for _ in 0..5000 {
    doubts += Int(blocks.index.count_if_plain(rng.below(blocks.count - 256), 255) is none)
    doubts += Int(blocks.index.block_if_plain(rng.below(slot_count)) is none)
  }

  expect doubts < 200
}
