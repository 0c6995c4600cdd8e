// Compares disks of every scale with the sparse one.

import random { Rng }
import ./platter { Arm, Disk, Geometry, Zone }
import ./support/generators { any_clusters, any_geometry, any_scale, any_sector }
import ./support/pairs { add_defect_to_both, expect_same_changes, picked_sectors }
import ./support/plain { PlainDisk }
import ./support/samples { Recipe, usual }
import ./support/sparse { SparseDisk }

test "the sparse disk agrees with the plain one" (
  recipe: Recipe,
  factory: List<u16>,
  grown: List<u16>,
) {
  defects = picked_sectors(recipe, factory)
  var sparse = SparseDisk(recipe.geometry(), defects), plain = PlainDisk(recipe.geometry(), defects)
  for number in grown {
    expect sparse.add_defect(plain.pick(number)) == plain.add_defect(plain.pick(number))
  }

  for location in plain.sectors { expect sparse.contents(location) == plain.contents(location) }
  expect sparse.transfer(Arm {}, 0, sparse.block_count)
    == plain.transfer(Arm {}, 0, plain.blocks.size)
}

fn expect_same_around(disk: Disk, model: SparseDisk, near: Int, edit rng: Rng) {
  if model.block_count == 0 { return }
  block = (near + 1 - any_scale(edit rng, 5)).clamp(0, model.block_count - 1)
  location = model.locate(block)
  expect disk.locate(block) == location and disk.block_at(location) == block

  track = if rng.chance(0.5) { location } else { any_sector(edit rng, model) }
  time_ns = match rng.below(8) {
    0 => Int.max_value() - any_scale(edit rng, 62)
    else => any_scale(edit rng, 62) - 1
  }

  arm = Arm { cylinder: track.cylinder, head: track.head, time_ns }
  count = min(any_scale(edit rng, 6), model.block_count - block)
  match model.transfer(arm, block, count) {
    some(transfer) => expect disk.transfer(arm, block, count) == transfer
    none => expect disk.transfer(arm, block, count) fails :time_out_of_range
  }
}

fn expect_same_answers(geometry: Geometry, factory_count: Int, grown_count: Int, edit rng: Rng) {
  factory = any_clusters(edit rng, SparseDisk(geometry), factory_count)
  var disk = Disk(geometry, factory), model = SparseDisk(geometry, factory)
  grown = any_clusters(edit rng, model, grown_count)
  for location in grown {
    // Some failures are of the spare that the last one's block was moved to.
    var failing = location
    loop {
      repair = add_defect_to_both(edit disk, edit model, failing)
      if repair is some(:moved(move)) and rng.chance(0.1) { failing = move.to } else { break }
    }
  }

  expect_same_changes(disk, model)

  moved = model.moved.keys()
  for _ in 0..40 {
    sector = any_sector(edit rng, model)
    expect disk.contents(sector) == model.contents(sector)
    expect_same_around(disk, model, rng.between(0, model.block_count), edit rng)
    expect_same_around(disk, model, rng.choice(moved) else model.block_count, edit rng)
    if model.slipped.is_empty() { continue }
    index = rng.below(model.slipped.size)
    expect_same_around(disk, model, model.slipped[index] - index, edit rng)
  }

  for placed in model.zones {
    slipped = model.slipped.count(slot => slot < placed.first_slot)
    expect_same_around(disk, model, placed.first_slot - slipped, edit rng)
  }
}

test "a disk of any scale agrees with the sparse one" (seed: u64) {
  var rng = random.new(seed)
  geometry = any_geometry(edit rng)
  expect_same_answers(geometry, any_scale(edit rng, 10) - 1, any_scale(edit rng, 7) - 1, edit rng)
}

test "a disk of real size agrees with the sparse one" {
  set_time_limit(120s)
  zones = List.filled_by(40, zone => Zone {
    cylinders: 12_500,
    sectors_per_track: 750 - 10 * zone,
    spares_per_cylinder: 4,
  })

  var rng = random.new(1)
  expect_same_answers(Geometry { heads: 18, zones, mechanics: usual }, 20_000, 1000, edit rng)
}
