// Laying out a disk, translating in both directions, and reporting a defect.

import random { Rng }
import ./tests/generators { any_clusters, any_geometry, any_scale, any_sector }
import ./tests/pairs { add_defect_to_both, expect_same_changes, expect_same_map, plain_pair }
import ./tests/plain { PlainDisk }
import ./tests/samples {
  Recipe, at, error_text, instant, ms, one_zone, small, tiny, usual, with_defects,
}
import ./tests/sparse { SparseDisk }

test "blocks fill each track, then each cylinder, and then each zone" {
  disk = Disk(small)
  expect disk.block_count == 63
  expect disk.locate(0) == at(0, 0, 0) and disk.locate(9) == at(0, 0, 9)

  // A head switch takes a sector and a half, so this track starts two sectors later.
  expect disk.locate(10) == at(0, 1, 2) and disk.locate(17) == at(0, 1, 9)
  expect disk.block_at(at(0, 1, each(0, 1))) is none  // These are the spares.

  // A seek takes three sectors.
  expect disk.locate(18) == at(1, 0, 3) and disk.locate(35) == at(1, 1, 2)

  // Block 35 ends 3 ms into a turn, so the head reaches the inner zone at 6 ms.
  expect disk.locate(36) == at(2, 0, 3)
}

test "what's off the disk translates to nothing" {
  disk = Disk(small)
  for block in [-1, 63, Int.min_value(), Int.max_value()] { expect disk.locate(block) is none }
  for bad in [-1, Int.min_value(), Int.max_value()] {
    for location in [at(bad, 0, 0), at(0, bad, 0), at(0, 0, bad)] {
      expect disk.block_at(location) is none
    }
  }

  for location in [at(5, 0, 0), at(0, 2, 0), at(0, 0, 10), at(2, 0, 5)] {
    expect disk.block_at(location) is none
  }
}

test "a flawless disk agrees with the plain one" (recipe: Recipe) {
  expect_same_map(Disk(recipe.geometry()), PlainDisk(recipe.geometry()))
}

test "the numbering slides past factory defects, and around spares" {
  disk = Disk(small, [at(0, 0, 4), at(0, 0, 3), at(0, 0, 4), at(0, 1, 0)])
  expect disk.block_count == 61
  expect disk.locate(2) == at(0, 0, 2) and disk.locate(3) == at(0, 0, 5)
  expect disk.locate(15) == at(0, 1, 9) and disk.locate(16) == at(1, 0, 3)
  expect disk.contents(each(at(0, 0, 3), at(0, 1, 0))) == :factory_defect
  expect disk.contents(at(0, 1, 1)) == :free_spare
}

test "a disk can be all defects" {
  disk = Disk(small, PlainDisk(small).sectors)
  expect disk.block_count == 0 and disk.locate(0) is none
}

test "a factory defect has to be on the disk" {
  expect Disk(small, [at(0, 0, 0), at(2, 0, 5)]) fails NotOnDisk { location: at(2, 0, 5) }
}

test "a bad geometry is named before a bad defect, and the first bad defect before the others" {
  defects = [at(0, 0, 1), at(2, 0, 0), at(0, 0, 6)]
  expect error_text(() => Disk(tiny, defects)) == "the disk has no cylinder 2, head 0, sector 0"
  expect error_text(() => Disk(Geometry { ..tiny, heads: 0 }, defects))
    == "a disk needs at least one head"
}

test "a disk with no blocks left still answers every call" {
  homes =
    [0, 1, 2, 3].map(sector => at(0, 0, sector)) + [5, 0, 1, 2].map(sector => at(1, 0, sector))
  var disk = Disk(tiny, homes)
  expect disk.block_count == 0 and disk.free_spare_count() == 4
  expect disk.runs(0, 0, 1).is_empty() and disk.transfer(Arm {}, 0, 0).total_ns() == 0
  expect error_text(() => disk.transfer(Arm {}, 0, 1)) == "that isn't a range of the disk's blocks"
  expect disk.track_map(1, 0) == [
    Stretch { first_sector: 5, count: 4, usage: :factory_defects },
    Stretch { first_sector: 3, count: 2, usage: :free_spares },
  ]

  expect disk.add_track_defect(1, 0).is_empty()
  expect disk.free_spare_count() == 2
}

test "a disk with factory defects agrees with the plain one" (recipe: Recipe, picks: List<u16>) {
  (disk, model) = plain_pair(recipe, picks)
  expect_same_map(disk, model)
}

fn fail_block(edit disk: Disk, block: Int) -> Location {
  :moved(move) = disk.add_defect(disk.locate(block) else panic("no block")) else panic("no move")
  expect move.block == block and disk.locate(block) == move.to
  move.to
}

test "blocks move to their own cylinder, then to the nearest, with the outer winning a tie" {
  var disk = Disk(small)

  // These blocks are all on cylinder 2.
  moves = [36, 37, 38, 39, 40, 41, 42].map(block => fail_block(edit disk, block))
  expect moves.map(to => to.cylinder) == [2, 1, 1, 3, 0, 0, 4]
  expect moves[1] == at(1, 1, 3) and moves[2] == at(1, 1, 4)
  expect disk.add_defect(at(0, 0, 0)) fails NoFreeSpare { block: 0 }
  expect disk.locate(0) == at(0, 0, 0) and disk.free_spare_count() == 0
}

test "a block whose spare fails stays near its home" {
  var disk = Disk(small)
  expect [45, 45, 45, 45].map(block => fail_block(edit disk, block).cylinder) == [3, 2, 4, 1]
}

test "a defective spare is never used" {
  var disk = Disk(small, [at(0, 1, 0)])
  expect disk.add_defect(at(0, 1, 1)) == :spare_retired
  expect fail_block(edit disk, 0) == at(1, 1, 3)
}

test "a defect that's known already, or isn't on the disk, costs no spare" {
  var disk = Disk(small, [at(0, 0, 5)])
  _ = fail_block(edit disk, 0)
  expect disk.add_defect(each(at(0, 0, 0), at(0, 0, 5))) == :already_defective
  expect disk.add_defect(at(5, 0, 0)) fails NotOnDisk { location: at(5, 0, 0) }
  expect disk.free_spare_count() == 6
}

test "a defect that's refused is refused again, and its block is still read where it was" {
  var disk = with_defects(tiny, [], [at(0, 0, 4), at(0, 0, 5), at(1, 0, 3), at(1, 0, 4)])
  for _ in 0..2 {
    expect disk.add_defect(at(0, 0, 2)) fails NoFreeSpare { block: 2 }
  }

  transfer = disk.transfer(Arm {}, 2, 1)
  expect (transfer.seek_ns, transfer.latency_ns, transfer.media_ns) == (0, 2 * ms, 1 * ms)
}

test "a disk that grows defects agrees with the plain one" (
  recipe: Recipe,
  factory: List<u16>,
  grown: List<u16>,
) {
  var (disk, model) = plain_pair(recipe, factory)
  for number in grown {
    _ = add_defect_to_both(edit disk, edit model, model.pick(number))
  }

  expect_same_map(disk, model)
}

// This doesn't rely on the plain disk's rules, and only uses it for a list of the sectors.
test "as every sector fails, no block is lost, shared or moved without cause" (
  recipe: Recipe,
  seed: u8,
) {
  var disk = Disk(recipe.geometry()), order = PlainDisk(recipe.geometry()).sectors
  var rng = random.new(seed), failed = Set<Location>()
  rng.shuffle(edit order)
  for location in order {
    before = List.filled_by(disk.block_count, block => disk.locate(block))
    _ = disk.add_defect(location) catch NoFreeSpare(_) {
      expect disk.free_spare_count() == 0
      continue
    }

    failed.add(location)
    for block, was in before {
      now = disk.locate(block) else panic("block {block} was lost")
      expect not failed.has(now) and disk.block_at(now) == block
      expect was == now or was == location
    }
  }

  expect disk.free_spare_count() == 0
}

// The rest are disks that are too large to list. These would run out of memory or time if anything
// were stored or done for each block, cylinder or spare.

// Each has 2^56 sectors, with as many cylinders, heads, sectors per track or spares as it can.
fn largest() -> List<Geometry> {
  slowest = Mechanics { rpm: 1, head_switch: 20_000h, adjacent_seek: 20_000h, full_seek: 20_000h }
  [
    one_zone(1, Zone { cylinders: 1 << 55, sectors_per_track: 2, spares_per_cylinder: 1 }, usual),
    one_zone(
      1 << 50,
      Zone { cylinders: 1, sectors_per_track: 64, spares_per_cylinder: 1 << 55 },
      usual,
    ),
    one_zone(
      2,
      Zone { cylinders: 1 << 20, sectors_per_track: 1 << 35, spares_per_cylinder: 7 },
      slowest,
    ),
  ]
}

test "the largest disks translate both ways, and move blocks" {
  geometry = largest()[each(0..3)]
  zone = geometry.zones[0]
  var rng = random.new(1)
  defects = List.filled_by(100, _ => Location {
    cylinder: rng.below(zone.cylinders),
    head: rng.below(geometry.heads),
    sector: rng.below(zone.sectors_per_track),
  })

  var disk = Disk(geometry, defects)
  last = disk.block_count - 1
  for block in [0, last] + List.filled_by(100, _ => rng.below(last)) {
    home = disk.locate(block) else panic("no block")
    expect disk.block_at(home) == block and not defects.has(home)
    :moved(move) = disk.add_defect(home) else panic("no move")
    expect move.to.cylinder == home.cylinder and disk.block_at(move.to) == block
  }

  expect disk.transfer(Arm {}, last - 1, 2).total_ns() > 0
  expect disk.transfer(Arm {}, 0, disk.block_count) fails :time_out_of_range
}

test "a spare is found across 2^50 cylinders that have none" {
  zones: List<Zone> = [
    Zone { cylinders: 1 << 50, sectors_per_track: 8 },
    Zone { cylinders: 1 << 50, sectors_per_track: 4, spares_per_cylinder: 4 },
  ]

  var disk = Disk(Geometry { heads: 1, zones, mechanics: instant })
  _ = disk.add_defect(Location { cylinder: 0, head: 0, sector: 0 })
  expect disk.locate(0) == Location { cylinder: 1 << 50, head: 0, sector: 0 }
}

test "a block that keeps failing works outward from its home, on alternate sides" {
  zone = Zone { cylinders: 10_001, sectors_per_track: 2, spares_per_cylinder: 1 }
  var disk = Disk(one_zone(1, zone, usual))
  for failure in 0..4000 {
    _ = disk.add_defect(disk.locate(5000) else panic("no block"))
    offset = if failure % 2 == 0 { failure / 2 } else { -(failure + 1) / 2 }
    expect disk.locate(5000)?.cylinder == 5000 + offset
  }
}

fn expect_same_around(disk: Disk, model: SparseDisk, near: Int, edit rng: Rng) {
  if model.block_count == 0 { return }
  block = (near + 1 - any_scale(edit rng, 5)).clamp(0, model.block_count - 1)
  location = model.locate(block)
  expect disk.locate(block) == location and disk.block_at(location) == block

  track = if rng.chance(0.5) { location } else { any_sector(edit rng, model) }
  time_ns = match rng.below(8) {
    0 => Int.max_value() - any_scale(edit rng, 62)
    else => any_scale(edit rng, 62) - 1
  }

  arm = Arm { cylinder: track.cylinder, head: track.head, time_ns }
  count = min(any_scale(edit rng, 6), model.block_count - block)
  match model.transfer(arm, block, count) {
    some(transfer) => expect disk.transfer(arm, block, count) == transfer
    none => expect disk.transfer(arm, block, count) fails :time_out_of_range
  }
}

fn expect_same_answers(geometry: Geometry, factory_count: Int, grown_count: Int, edit rng: Rng) {
  factory = any_clusters(edit rng, SparseDisk(geometry), factory_count)
  var disk = Disk(geometry, factory), model = SparseDisk(geometry, factory)
  grown = any_clusters(edit rng, model, grown_count)
  for location in grown {
    // Some failures are of the spare that the last one's block was moved to.
    var failing = location
    loop {
      repair = add_defect_to_both(edit disk, edit model, failing)
      if repair is some(:moved(move)) and rng.chance(0.1) { failing = move.to } else { break }
    }
  }

  expect_same_changes(disk, model)

  moved = model.moved.keys()
  for _ in 0..40 {
    sector = any_sector(edit rng, model)
    expect disk.contents(sector) == model.contents(sector)
    expect_same_around(disk, model, rng.between(0, model.block_count), edit rng)
    expect_same_around(disk, model, rng.choice(moved) else model.block_count, edit rng)
    if model.slipped.is_empty() { continue }
    index = rng.below(model.slipped.size)
    expect_same_around(disk, model, model.slipped[index] - index, edit rng)
  }

  for placed in model.zones {
    slipped = model.slipped.count(slot => slot < placed.first_slot)
    expect_same_around(disk, model, placed.first_slot - slipped, edit rng)
  }
}

test "a disk of any scale agrees with the sparse one" (seed: u64) {
  var rng = random.new(seed)
  geometry = any_geometry(edit rng)
  expect_same_answers(geometry, any_scale(edit rng, 10) - 1, any_scale(edit rng, 7) - 1, edit rng)
}

test "a disk of real size agrees with the sparse one" {
  set_time_limit(120s)
  zones = List.filled_by(40, zone => Zone {
    cylinders: 12_500,
    sectors_per_track: 750 - 10 * zone,
    spares_per_cylinder: 4,
  })

  var rng = random.new(1)
  expect_same_answers(Geometry { heads: 18, zones, mechanics: usual }, 20_000, 1000, edit rng)
}
