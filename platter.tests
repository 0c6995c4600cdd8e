import random
import ./support/pairs { add_defect_to_both, expect_same_map, plain_pair }
import ./support/plain { PlainDisk }
import ./support/samples { Recipe, at, small }

test "blocks fill each track, then each cylinder, and then each zone" {
  disk = Disk(small)
  expect disk.block_count == 63
  expect disk.locate(0) == at(0, 0, 0) and disk.locate(9) == at(0, 0, 9)

  // A head switch takes a sector and a half, so this track starts two sectors later.
  expect disk.locate(10) == at(0, 1, 2) and disk.locate(17) == at(0, 1, 9)
  expect disk.block_at(at(0, 1, each(0, 1))) is none  // These are the spares.

  // A seek takes three sectors.
  expect disk.locate(18) == at(1, 0, 3) and disk.locate(35) == at(1, 1, 2)

  // Block 35 ends 3 ms into a turn, so the head reaches the inner zone at 6 ms.
  expect disk.locate(36) == at(2, 0, 3)
}

test "what's off the disk translates to nothing" {
  disk = Disk(small)
  for block in [-1, 63, Int.min_value(), Int.max_value()] { expect disk.locate(block) is none }
  for bad in [-1, Int.min_value(), Int.max_value()] {
    for location in [at(bad, 0, 0), at(0, bad, 0), at(0, 0, bad)] {
      expect disk.block_at(location) is none
    }
  }

  for location in [at(5, 0, 0), at(0, 2, 0), at(0, 0, 10), at(2, 0, 5)] {
    expect disk.block_at(location) is none
  }
}

test "a flawless disk agrees with the plain one" (recipe: Recipe) {
  expect_same_map(Disk(recipe.geometry()), PlainDisk(recipe.geometry()))
}

test "the numbering slides past factory defects, and around spares" {
  disk = Disk(small, [at(0, 0, 4), at(0, 0, 3), at(0, 0, 4), at(0, 1, 0)])
  expect disk.block_count == 61
  expect disk.locate(2) == at(0, 0, 2) and disk.locate(3) == at(0, 0, 5)
  expect disk.locate(15) == at(0, 1, 9) and disk.locate(16) == at(1, 0, 3)
  expect disk.contents(each(at(0, 0, 3), at(0, 1, 0))) == :factory_defect
  expect disk.contents(at(0, 1, 1)) == :free_spare
}

test "a disk can be all defects" {
  disk = Disk(small, PlainDisk(small).sectors)
  expect disk.block_count == 0 and disk.locate(0) is none
}

test "a factory defect has to be on the disk" {
  expect Disk(small, [at(0, 0, 0), at(2, 0, 5)]) fails NotOnDisk { location: at(2, 0, 5) }
}

test "a disk with factory defects agrees with the plain one" (recipe: Recipe, picks: List<u16>) {
  (disk, model) = plain_pair(recipe, picks)
  expect_same_map(disk, model)
}

fn fail_block(edit disk: Disk, block: Int) -> Location {
  :moved(move) = disk.add_defect(disk.locate(block) else panic("no block")) else panic("no move")
  expect move.block == block and disk.locate(block) == move.to
  move.to
}

test "blocks move to their own cylinder, then to the nearest, with the outer winning a tie" {
  var disk = Disk(small)

  // These blocks are all on cylinder 2.
  moves = [36, 37, 38, 39, 40, 41, 42].map(block => fail_block(edit disk, block))
  expect moves.map(to => to.cylinder) == [2, 1, 1, 3, 0, 0, 4]
  expect moves[1] == at(1, 1, 3) and moves[2] == at(1, 1, 4)
  expect disk.add_defect(at(0, 0, 0)) fails NoFreeSpare { block: 0 }
  expect disk.locate(0) == at(0, 0, 0) and disk.free_spare_count() == 0
}

test "a block whose spare fails stays near its home" {
  var disk = Disk(small)
  expect [45, 45, 45, 45].map(block => fail_block(edit disk, block).cylinder) == [3, 2, 4, 1]
}

test "a defective spare is never used" {
  var disk = Disk(small, [at(0, 1, 0)])
  expect disk.add_defect(at(0, 1, 1)) == :spare_retired
  expect fail_block(edit disk, 0) == at(1, 1, 3)
}

test "a defect that's known already, or isn't on the disk, costs no spare" {
  var disk = Disk(small, [at(0, 0, 5)])
  _ = fail_block(edit disk, 0)
  expect disk.add_defect(each(at(0, 0, 0), at(0, 0, 5))) == :already_defective
  expect disk.add_defect(at(5, 0, 0)) fails NotOnDisk { location: at(5, 0, 0) }
  expect disk.free_spare_count() == 6
}

test "a disk that grows defects agrees with the plain one" (
  recipe: Recipe,
  factory: List<u16>,
  grown: List<u16>,
) {
  var (disk, model) = plain_pair(recipe, factory)
  for number in grown {
    _ = add_defect_to_both(edit disk, edit model, model.pick(number))
  }

  expect_same_map(disk, model)
}

// This doesn't rely on the plain disk's rules, and only uses it for a list of the sectors.
test "as every sector fails, no block is lost, shared or moved without cause" (
  recipe: Recipe,
  seed: u8,
) {
  var disk = Disk(recipe.geometry()), order = PlainDisk(recipe.geometry()).sectors
  var rng = random.new(seed), failed = Set<Location>()
  rng.shuffle(edit order)
  for location in order {
    before = List.filled_by(disk.block_count, block => disk.locate(block))
    _ = disk.add_defect(location) catch NoFreeSpare(_) {
      expect disk.free_spare_count() == 0
      continue
    }

    failed.add(location)
    for block, was in before {
      now = disk.locate(block) else panic("block {block} was lost")
      expect not failed.has(now) and disk.block_at(now) == block
      expect was == now or was == location
    }
  }

  expect disk.free_spare_count() == 0
}
