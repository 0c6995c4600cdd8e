// Compares disks of every scale with the sparse one. The probes favor the blocks and sectors beside
// defects and zones' edges, where a shortcut is likeliest to be wrong.

import random { Rng }
import ./plain { PlainDisk }
import ./platter { Arm, Disk, Geometry, Location, Mechanics, NoFreeSpare, Zone }
import ./samples { Recipe }
import ./sparse { SparseDisk }

test "the sparse disk agrees with the plain one" (
  recipe: Recipe,
  factory: List<u16>,
  grown: List<u16>,
) {
  flawless = PlainDisk(recipe.geometry())
  defects = factory.map(number => flawless.pick(number))
  var sparse = SparseDisk(recipe.geometry(), defects), plain = PlainDisk(recipe.geometry(), defects)
  for number in grown {
    expect sparse.add_defect(plain.pick(number)) == plain.add_defect(plain.pick(number))
  }

  for location in plain.sectors { expect sparse.contents(location) == plain.contents(location) }
  expect sparse.transfer(Arm {}, 0, sparse.block_count)
    == plain.transfer(Arm {}, 0, plain.blocks.size)
}

// A number from 1 to 2^bits, with each width about as likely as the others.
fn any_scale(edit rng: Rng, bits: Int) -> Int { rng.between(1, 1 << rng.between(0, bits)) }

fn any_geometry(edit rng: Rng) -> Geometry {
  track_bits = rng.between(0, 35)
  head_bits = rng.between(0, 52 - track_bits) / rng.between(1, 8)
  heads = any_scale(edit rng, head_bits)
  zones = List.filled_by(rng.between(1, 16), _ => {
    sectors_per_track = rng.between(1, 1 << track_bits)
    cylinder_size = heads * sectors_per_track
    spares = [0, 1, 4, rng.between(0, cylinder_size), cylinder_size][rng.below(5)]
    Zone {
      cylinders: any_scale(edit rng, 52 - track_bits - head_bits),
      sectors_per_track,
      spares_per_cylinder: min(spares, cylinder_size),
    }
  })

  move_bits = rng.between(0, 45)
  seek_micros = any_scale(edit rng, move_bits) - 1
  mechanics = Mechanics {
    rpm: any_scale(edit rng, 35 - track_bits),
    head_switch: (any_scale(edit rng, move_bits) - 1) * 1us,
    adjacent_seek: seek_micros * 1us,
    full_seek: (seek_micros + any_scale(edit rng, move_bits) - 1) * 1us,
  }

  Geometry { heads, zones: zones.sorted_by(zone => -zone.sectors_per_track), mechanics }
}

// Each cluster is one sector, a burst along a track, or a scratch across cylinders.
fn any_defects(edit rng: Rng, model: SparseDisk, count: Int) -> List<Location> {
  var defects = List<Location>()
  while defects.size < count {
    start = any_sector(edit rng, model)
    is_scratch = rng.chance(0.5)
    for step in 0..if rng.chance(0.95) { 1 } else { any_scale(edit rng, 7) } {
      cylinder = (start.cylinder + if is_scratch { step } else { 0 }) % model.cylinder_count
      sector = (start.sector + step) % model.track_size(cylinder)
      defects.push(Location { cylinder, head: start.head, sector })
    }
  }

  defects
}

fn any_sector(edit rng: Rng, model: SparseDisk) -> Location {
  placed = model.zones[rng.below(model.zones.size)]
  cylinder = if rng.chance(0.8) {
    rng.below(model.cylinder_count)
  } else {
    placed.first_cylinder + rng.below(2) * (placed.zone.cylinders - 1)
  }

  Location {
    cylinder,
    head: rng.below(model.geometry.heads),
    sector: rng.below(model.track_size(cylinder)),
  }
}

fn expect_same_around(disk: Disk, model: SparseDisk, near: Int, edit rng: Rng) {
  if model.block_count == 0 { return }
  block = (near + 1 - any_scale(edit rng, 5)).clamp(0, model.block_count - 1)
  location = model.locate(block)
  expect disk.locate(block) == location and disk.block_at(location) == block

  track = if rng.chance(0.5) { location } else { any_sector(edit rng, model) }
  time_ns = match rng.below(8) {
    0 => Int.max_value() - any_scale(edit rng, 62)
    else => any_scale(edit rng, 62) - 1
  }

  arm = Arm { cylinder: track.cylinder, head: track.head, time_ns }
  count = min(any_scale(edit rng, 6), model.block_count - block)
  match model.transfer(arm, block, count) {
    some(transfer) => expect disk.transfer(arm, block, count) == transfer
    none => expect disk.transfer(arm, block, count) fails :time_out_of_range
  }
}

fn expect_same_answers(geometry: Geometry, factory_count: Int, grown_count: Int, edit rng: Rng) {
  factory = any_defects(edit rng, SparseDisk(geometry), factory_count)
  var disk = Disk(geometry, factory), model = SparseDisk(geometry, factory)
  grown = any_defects(edit rng, model, grown_count)
  for location in grown {
    // Some failures are of the spare that the last one's block was moved to.
    var failing = location
    loop {
      repair = model.add_defect(failing) else {
        expect disk.add_defect(failing) fails NoFreeSpare { .. }
        break
      }

      expect disk.add_defect(failing) == repair
      if repair is :moved(move) and rng.chance(0.1) { failing = move.to } else { break }
    }
  }

  expect disk.block_count == model.block_count and disk.free_spare_count() == model.free_spare_count
  for location, contents in model.changed { expect disk.contents(location) == contents }
  for block, location in model.moved { expect disk.locate(block) == location }

  moved = model.moved.keys()
  for _ in 0..40 {
    sector = any_sector(edit rng, model)
    expect disk.contents(sector) == model.contents(sector)
    expect_same_around(disk, model, rng.between(0, model.block_count), edit rng)
    expect_same_around(disk, model, rng.choice(moved) else model.block_count, edit rng)
    if model.slipped.is_empty() { continue }
    index = rng.below(model.slipped.size)
    expect_same_around(disk, model, model.slipped[index] - index, edit rng)
  }

  for placed in model.zones {
    slipped = model.slipped.count(slot => slot < placed.first_slot)
    expect_same_around(disk, model, placed.first_slot - slipped, edit rng)
  }
}

test "a disk of any scale agrees with the sparse one" (seed: u64) {
  var rng = random.new(seed)
  geometry = any_geometry(edit rng)
  expect_same_answers(geometry, any_scale(edit rng, 10) - 1, any_scale(edit rng, 7) - 1, edit rng)
}

test "a disk of real size agrees with the sparse one" {
  set_time_limit(120s)
  zones = List.filled_by(40, zone => Zone {
    cylinders: 12_500,
    sectors_per_track: 750 - 10 * zone,
    spares_per_cylinder: 4,
  })

  mechanics = Mechanics { rpm: 7200, head_switch: 700us, adjacent_seek: 1ms, full_seek: 16ms }
  var rng = random.new(1)
  expect_same_answers(Geometry { heads: 18, zones, mechanics }, 20_000, 1000, edit rng)
}

// Blocks on either side of a change of zone, cylinder or head, in a disk with no defects.
fn any_edge(edit rng: Rng, model: SparseDisk) -> Int {
  placed = model.zones[rng.below(model.zones.size)]
  cylinders_in = rng.below(2) * rng.below(placed.zone.cylinders)
  position = rng.below(2) * rng.below(model.geometry.heads) * placed.zone.sectors_per_track
  placed.first_slot + cylinders_in * placed.room + min(position, placed.room)
}

// This only uses the sparse disk to find the edges, so it doesn't share its rules for the stagger.
test "a flawless disk of any scale never waits for more than a sector after a move" (seed: u64) {
  var rng = random.new(seed)
  geometry = any_geometry(edit rng)
  disk = Disk(geometry)
  model = SparseDisk(geometry)
  for _ in 0..50 {
    block = any_edge(edit rng, model)
    if not (0 < block < disk.block_count) { continue }
    transfer = disk.transfer(disk.transfer(Arm {}, block - 1, 1).end, block, 1)
    expect transfer.latency_ns <= transfer.media_ns + 1
  }
}

// The arm after a transfer, or none if the clock runs out.
fn end_of(disk: Disk, arm: Arm, first_block: Int, count: Int) -> Arm? {
  transfer = disk.transfer(arm, first_block, count) catch e {
    expect e == :time_out_of_range
    return none
  }

  transfer.end
}

// The models read a block at a time, so they can't check a transfer of millions.
test "a transfer of any length takes as long as its two parts do" (seed: u64) {
  var rng = random.new(seed)
  geometry = any_geometry(edit rng)
  model = SparseDisk(geometry)
  var disk = Disk(geometry, any_defects(edit rng, model, any_scale(edit rng, 7) - 1))
  for location in any_defects(edit rng, model, any_scale(edit rng, 5) - 1) {
    _ = disk.add_defect(location) catch NoFreeSpare(_) { break }
  }

  for _ in 0..20 {
    first = rng.between(0, disk.block_count)
    count = min(any_scale(edit rng, disk.block_count.bit_width()), disk.block_count - first)
    cut = min(if rng.chance(0.5) { rng.between(0, count) } else { any_scale(edit rng, 6) }, count)
    arm = Arm { time_ns: any_scale(edit rng, 40) - 1 }
    in_parts = if end_of(disk, arm, first, cut) is some(middle) {
      end_of(disk, middle, first + cut, count - cut)
    } else {
      none
    }

    expect end_of(disk, arm, first, count) == in_parts
  }
}
