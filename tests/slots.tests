// Draws slots for the tests of the tables in core/.

import random { Rng }

// Clusters of any size and spread, so that some lines overflow and others are empty.
pub fn any_slots(edit rng: Rng, slot_count: Int) -> List<Int> {
  var slots = List<Int>()
  for _ in 0..rng.below(40) {
    first = rng.below(slot_count)
    spread = rng.between(1, any_reach(edit rng, slot_count))
    for _ in 0..rng.below(1 << rng.below(9)) {
      slots.push((first + rng.below(spread)) % slot_count)
    }
  }

  slots
}

// A power of two, of any scale up to `limit`'s.
pub fn any_reach(edit rng: Rng, limit: Int) -> Int { 1 << rng.between(0, limit.bit_width()) }

// A slot that's within `reach` of one of these.
pub fn any_slot_near(edit rng: Rng, slots: [Int], reach: Int, slot_count: Int) -> Int {
  ((rng.choice(slots) else 0) + rng.between(-reach, reach)).clamp(0, slot_count - 1)
}
