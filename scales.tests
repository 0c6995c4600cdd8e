// Compares disks of every scale with the sparse one.

import random { Rng }
import ./platter { Arm, Disk, Geometry, Location, NoFreeSpare, Run, Transfer, Usage, Zone }
import ./support/generators {
  any_clusters, any_edge, any_geometry, any_range, any_scale, any_sector, any_worn_sparse_pair,
}
import ./support/pairs { add_defect_to_both, expect_same_changes, picked_sectors }
import ./support/plain { PlainDisk }
import ./support/samples { Recipe, end_of, usual }
import ./support/sparse { SparseDisk }

test "the sparse disk agrees with the plain one" (
  recipe: Recipe,
  factory: List<u16>,
  grown: List<u16>,
) {
  defects = picked_sectors(recipe, factory)
  var sparse = SparseDisk(recipe.geometry(), defects), plain = PlainDisk(recipe.geometry(), defects)
  for number in grown {
    expect sparse.add_defect(plain.pick(number)) == plain.add_defect(plain.pick(number))
  }

  for location in plain.sectors { expect sparse.contents(location) == plain.contents(location) }
  expect sparse.transfer(Arm {}, 0, sparse.block_count)
    == plain.transfer(Arm {}, 0, plain.blocks.size)
}

fn expect_same_around(disk: Disk, model: SparseDisk, near: Int, edit rng: Rng) {
  if model.block_count == 0 { return }
  block = (near + 1 - any_scale(edit rng, 5)).clamp(0, model.block_count - 1)
  location = model.locate(block)
  expect disk.locate(block) == location and disk.block_at(location) == block

  track = if rng.chance(0.5) { location } else { any_sector(edit rng, model) }
  time_ns = match rng.below(8) {
    0 => Int.max_value() - any_scale(edit rng, 62)
    else => any_scale(edit rng, 62) - 1
  }

  arm = Arm { cylinder: track.cylinder, head: track.head, time_ns }
  count = min(any_scale(edit rng, 6), model.block_count - block)
  match model.transfer(arm, block, count) {
    some(transfer) => expect disk.transfer(arm, block, count) == transfer
    none => expect disk.transfer(arm, block, count) fails :time_out_of_range
  }
}

fn expect_same_answers(geometry: Geometry, factory_count: Int, grown_count: Int, edit rng: Rng) {
  factory = any_clusters(edit rng, SparseDisk(geometry), factory_count)
  var disk = Disk(geometry, factory), model = SparseDisk(geometry, factory)
  grown = any_clusters(edit rng, model, grown_count)
  for location in grown {
    // Some failures are of the spare that the last one's block was moved to.
    var failing = location
    loop {
      repair = add_defect_to_both(edit disk, edit model, failing)
      if repair is some(:moved(move)) and rng.chance(0.1) { failing = move.to } else { break }
    }
  }

  expect_same_changes(disk, model)

  moved = model.moved.keys()
  for _ in 0..40 {
    sector = any_sector(edit rng, model)
    expect disk.contents(sector) == model.contents(sector)
    expect_same_around(disk, model, rng.between(0, model.block_count), edit rng)
    expect_same_around(disk, model, rng.choice(moved) else model.block_count, edit rng)
    if model.slipped.is_empty() { continue }
    index = rng.below(model.slipped.size)
    expect_same_around(disk, model, model.slipped[index] - index, edit rng)
  }

  for placed in model.zones {
    slipped = model.slipped.count(slot => slot < placed.first_slot)
    expect_same_around(disk, model, placed.first_slot - slipped, edit rng)
  }
}

test "a disk of any scale agrees with the sparse one" (seed: u64) {
  var rng = random.new(seed)
  geometry = any_geometry(edit rng)
  expect_same_answers(geometry, any_scale(edit rng, 10) - 1, any_scale(edit rng, 7) - 1, edit rng)
}

test "a disk of real size agrees with the sparse one" {
  set_time_limit(120s)
  zones = List.filled_by(40, zone => Zone {
    cylinders: 12_500,
    sectors_per_track: 750 - 10 * zone,
    spares_per_cylinder: 4,
  })

  var rng = random.new(1)
  expect_same_answers(Geometry { heads: 18, zones, mechanics: usual }, 20_000, 1000, edit rng)
}

// This only uses the sparse disk to find the edges, so it doesn't share its rules for the stagger.
test "a flawless disk of any scale never waits for more than a sector after a move" (seed: u64) {
  var rng = random.new(seed)
  geometry = any_geometry(edit rng)
  disk = Disk(geometry)
  model = SparseDisk(geometry)
  for _ in 0..50 {
    block = any_edge(edit rng, model)
    if not (0 < block < disk.block_count) { continue }
    transfer = disk.transfer(disk.transfer(Arm {}, block - 1, 1).end, block, 1)
    expect transfer.latency_ns <= transfer.media_ns + 1
  }
}

// The models read a block at a time, so they can't check a transfer of millions.
test "a transfer of any length takes as long as its two parts do" (seed: u64) {
  var rng = random.new(seed)
  geometry = any_geometry(edit rng)
  model = SparseDisk(geometry)
  var disk = Disk(geometry, any_clusters(edit rng, model, any_scale(edit rng, 7) - 1))
  for location in any_clusters(edit rng, model, any_scale(edit rng, 5) - 1) {
    _ = disk.add_defect(location) catch NoFreeSpare(_) { break }
  }

  for _ in 0..20 {
    first = rng.between(0, disk.block_count)
    count = min(any_scale(edit rng, disk.block_count.bit_width()), disk.block_count - first)
    cut = min(if rng.chance(0.5) { rng.between(0, count) } else { any_scale(edit rng, 6) }, count)
    arm = Arm { time_ns: any_scale(edit rng, 40) - 1 }
    in_parts = if end_of(disk, arm, first, cut) is some(middle) {
      end_of(disk, middle, first + cut, count - cut)
    } else {
      none
    }

    expect end_of(disk, arm, first, count) == in_parts
  }
}

// Steps into `count` sectors, which may be too many to try. They reach both ends, one at random,
// and each defect or used spare.
fn probes(edit rng: Rng, model: SparseDisk, first: Location, count: Int) -> List<Int> {
  var steps: List<Int> = [0, count - 1, rng.below(count)]
  for location, _ in model.changed {
    if (location.cylinder, location.head) != (first.cylinder, first.head) { continue }
    step = (location.sector - first.sector).floor_mod(model.track_size(first.cylinder))
    if step < count { steps.push(step) }
  }

  steps
}

// True if the block that's `step` into a run lies where the run would have it.
fn fits_run(model: SparseDisk, run: Run, step: Int) -> Bool {
  model.locate(run.first_block + step) == model.sector_ahead(run.location, step)
    and model.moved.has(run.first_block + step) == run.has_moved
}

test "runs of any scale are true, and as long as they can be" (seed: u64) {
  var rng = random.new(seed)
  (disk, model) = any_worn_sparse_pair(edit rng)
  for _ in 0..10 {
    (first, count) = any_range(edit rng, model)
    limit = rng.below(12)
    runs = disk.runs(first, count, limit)
    var block = first
    for run in runs {
      expect run.first_block == block and 0 < run.count <= first + count - block
      for step in probes(edit rng, model, run.location, run.count) {
        expect fits_run(model, run, step)
      }

      block += run.count
      expect block == first + count or not fits_run(model, run, run.count)
    }

    expect runs.size == limit or (runs.size < limit and block == first + count)
  }
}

// True if the sector that's `step` after `first` has the use that the stretch would give it.
fn fits_stretch(model: SparseDisk, first: Location, usage: Usage, step: Int) -> Bool {
  usage == match model.contents(model.sector_ahead(first, step)) {
    :block(block) if model.moved.has(block) => :moved_blocks(block - step)
    :block(block) => :unmoved_blocks(block - step)
    :free_spare => :free_spares
    :factory_defect => :factory_defects
    :grown_defect => :grown_defects
  }
}

test "maps of any scale are true, and their stretches are as long as they can be" (seed: u64) {
  var rng = random.new(seed)
  (disk, model) = any_worn_sparse_pair(edit rng)
  tracks = model.changed.keys() + [any_sector(edit rng, model)]
  for _ in 0..5 {
    Location { cylinder, head, .. } = tracks[rng.below(tracks.size)]
    var first = model.track_start(cylinder, head), left = model.track_size(cylinder)
    for stretch in disk.track_map(cylinder, head) else panic("no such track") {
      expect stretch.first_sector == first.sector and 0 < stretch.count <= left
      for step in probes(edit rng, model, first, stretch.count) {
        expect fits_stretch(model, first, stretch.usage, step)
      }

      left -= stretch.count
      expect left == 0 or not fits_stretch(model, first, stretch.usage, stretch.count)
      first = model.sector_ahead(first, stretch.count)
    }

    expect left == 0
  }
}

fn expect_timeline_is_transfer(disk: Disk, arm: Arm, first: Int, count: Int, limit: Int) {
  runs = disk.runs(first, count, limit)
  transfer = disk.transfer(arm, first, runs.sum(run => run.count)) catch :time_out_of_range {
    expect disk.timeline(arm, first, count, limit) fails :time_out_of_range
    return
  }

  timeline = disk.timeline(arm, first, count, limit)
  expect timeline.map(timed => timed.run) == runs
  var whole = Transfer { end: arm }
  for index, timed in timeline {
    part = Transfer {
      seek_ns: timed.move_ns,
      latency_ns: timed.wait_ns,
      media_ns: timed.read_ns,
      end: timed.end,
    }

    expect part == disk.transfer(whole.end, timed.run.first_block, timed.run.count)
    whole = if index == 0 {
      part
    } else {
      Transfer { ..whole, media_ns: whole.media_ns + part.total_ns(), end: part.end }
    }
  }

  expect whole == transfer
}

test "a timeline of any scale agrees with its transfer, up to the end of the clock" (seed: u64) {
  var rng = random.new(seed)
  (disk, model) = any_worn_sparse_pair(edit rng)
  for _ in 0..10 {
    (first, count) = any_range(edit rng, model)
    track = any_sector(edit rng, model)
    for time_ns in [any_scale(edit rng, 62) - 1, Int.max_value() - any_scale(edit rng, 56)] {
      arm = Arm { cylinder: track.cylinder, head: track.head, time_ns }
      expect_timeline_is_transfer(disk, arm, first, count, rng.below(40))
    }
  }
}
