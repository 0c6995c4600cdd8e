// Runs, timelines and maps. work.tests limits the work and memory of those that are listed.

import random { Rng }
import ./tests/budget { with_budget_for }
import ./tests/generators {
  any_range, any_scale, any_sector, any_worn_plain_pair, any_worn_sparse_pair,
}
import ./tests/samples { Recipe, at, end_of, instant, long_tracks, ms, tiny, wide, with_defects }
import ./tests/sparse { SparseDisk }

const no_limit = 1 << 62

// It has 51 blocks, and a sector takes 1 ms.
const geometry = Geometry {
  heads: 2,
  zones: [Zone { cylinders: 3, sectors_per_track: 10, spares_per_cylinder: 3 }],
  mechanics: Mechanics { rpm: 6000, head_switch: 2ms, adjacent_seek: 3ms, full_seek: 9ms },
}

fn unmoved(first_block: Int, last_block: Int, location: Location) -> Run {
  Run { first_block, count: last_block - first_block + 1, location, has_moved: false }
}

fn moved(first_block: Int, last_block: Int, location: Location) -> Run {
  Run { ..unmoved(first_block, last_block, location), has_moved: true }
}

// Each run's move, wait and reading are given in ms.
fn expect_times(timeline: [TimedRun], times: [(Int, Int, Int)]) {
  expect timeline.map(timed => (timed.move_ns, timed.wait_ns, timed.read_ns))
    == times.map(time => (time.0 * ms, time.1 * ms, time.2 * ms))
}

// Each stretch's first sector, count and use.
fn map_of(disk: Disk, cylinder: Int, head: Int) -> List<(Int, Int, Usage)> {
  stretches = disk.track_map(cylinder, head) else panic("no such track")
  stretches.map(stretch => (stretch.first_sector, stretch.count, stretch.usage))
}

test "a run ends with its track, and not at sector 0" {
  disk = Disk(geometry)
  runs = [unmoved(5, 9, at(0, 0, 5)), unmoved(10, 16, at(0, 1, 2)), unmoved(17, 24, at(1, 0, 2))]
  expect disk.runs(5, 20, no_limit) == runs
  expect disk.runs(5, 20, 2) == runs[..2]
  expect disk.runs(17, 10, no_limit) == [unmoved(17, 26, at(1, 0, 2))]
}

test "each run of a timeline starts where the last one left the arm" {
  disk = Disk(geometry)
  timeline = disk.timeline(Arm {}, 5, 20, no_limit)
  expect timeline.map(timed => timed.run) == disk.runs(5, 20, no_limit)
  expect_times(timeline, [(0, 5, 5), (2, 0, 7), (3, 0, 8)])
  expect timeline.map(timed => (timed.end.cylinder, timed.end.head, timed.end.time_ns))
    == [(0, 0, 10 * ms), (0, 1, 19 * ms), (1, 0, 30 * ms)]
  expect disk.timeline(Arm {}, 5, 20, 2) == timeline[..2]
}

test "factory defects split a track" {
  disk = Disk(geometry, [at(0, 0, 3), at(0, 0, 4)])
  expect disk.runs(0, 10, no_limit)
    == [unmoved(0, 2, at(0, 0, 0)), unmoved(3, 7, at(0, 0, 5)), unmoved(8, 9, at(0, 1, 2))]
  expect_times(disk.timeline(Arm {}, 0, 10, no_limit), [(0, 0, 3), (0, 2, 5), (2, 0, 2)])
  expect map_of(disk, 0, 0)
    == [(0, 3, :unmoved_blocks(0)), (3, 2, :factory_defects), (5, 5, :unmoved_blocks(3))]
}

test "moved blocks join if their spares are in order" {
  disk = with_defects(geometry, [], [at(0, 0, 4), at(0, 0, 5)])
  expect disk.runs(2, 6, no_limit)
    == [unmoved(2, 3, at(0, 0, 2)), moved(4, 5, at(0, 1, 9)), unmoved(6, 7, at(0, 0, 6))]
  expect_times(disk.timeline(Arm {}, 2, 6, no_limit), [(0, 2, 2), (2, 3, 2), (2, 3, 2)])
  expect map_of(disk, 0, 1)
    == [(2, 7, :unmoved_blocks(10)), (9, 2, :moved_blocks(4)), (1, 1, :free_spares)]
}

test "moved blocks stay apart if their spares are in the other order" {
  disk = with_defects(geometry, [], [at(0, 0, 5), at(0, 0, 4)])
  expect disk.runs(4, 2, no_limit) == [moved(4, 4, at(0, 1, 0)), moved(5, 5, at(0, 1, 9))]
  expect_times(disk.timeline(Arm {}, 4, 2, no_limit), [(2, 8, 1), (0, 8, 1)])
  expect map_of(disk, 0, 1) == [
    (2, 7, :unmoved_blocks(10)),
    (9, 1, :moved_blocks(5)),
    (0, 1, :moved_blocks(4)),
    (1, 1, :free_spares),
  ]
}

test "a moved block never joins an unmoved one, even in the next sector" {
  disk = with_defects(geometry, [], [at(1, 1, 1), at(1, 1, 2), at(1, 1, 3), at(1, 0, 2)])
  expect disk.runs(16, 2, no_limit) == [unmoved(16, 16, at(0, 1, 8)), moved(17, 17, at(0, 1, 9))]
  expect_times(disk.timeline(Arm { head: 1 }, 16, 2, no_limit), [(0, 8, 1), (0, 0, 1)])
  expect map_of(disk, 0, 1)
    == [(2, 7, :unmoved_blocks(10)), (9, 1, :moved_blocks(17)), (0, 2, :free_spares)]
}

test "on a track of spares, a run goes on from the last to the first, and a stretch doesn't" {
  zone = Zone { cylinders: 1, sectors_per_track: 5, spares_per_cylinder: 5 }
  var disk = Disk(Geometry { ..geometry, zones: [zone] })
  for sector in [3, 4, 0, 1, 2] { _ = disk.add_defect(at(0, 0, sector)) }
  expect disk.runs(0, 5, 1) == [moved(0, 4, at(0, 1, 3))]
  expect map_of(disk, 0, 1) == [(1, 2, :moved_blocks(3)), (3, 3, :moved_blocks(0))]
}

test "neighboring defects of one kind join, whether or not they lie on spares" {
  defects = [at(0, 1, 8), at(0, 1, 9)]
  expect map_of(with_defects(geometry, [], defects), 0, 1) == [
    (2, 6, :unmoved_blocks(10)),
    (8, 2, :grown_defects),
    (0, 1, :moved_blocks(16)),
    (1, 1, :free_spares),
  ]

  expect map_of(Disk(geometry, defects), 0, 1)
    == [(2, 6, :unmoved_blocks(10)), (8, 2, :factory_defects), (0, 2, :free_spares)]
}

test "a map starts where its track does, even in the middle of some defects" {
  expect map_of(Disk(geometry, [at(1, 0, 1), at(1, 0, 2)]), 1, 0)
    == [(2, 1, :factory_defects), (3, 8, :unmoved_blocks(17)), (1, 1, :factory_defects)]
}

test "in a zone that's all spares, a map starts at sector 0" {
  spares = Zone { cylinders: 2, sectors_per_track: 10, spares_per_cylinder: 20 }
  disk = Disk(Geometry { ..geometry, zones: geometry.zones + [spares] })
  expect map_of(disk, each(3, 4), each(0, 1)) == [(0, 10, :free_spares)]
}

test "a track that's off the disk has no map" {
  disk = Disk(geometry)
  bad = each(-1, Int.min_value(), Int.max_value())
  for (cylinder, head) in [(3, 0), (0, 2), (bad, 0), (0, bad)] {
    expect disk.track_map(cylinder, head) is none
  }
}

test "a disk of 2^56 sectors answers at once" {
  size = 1 << 28
  half = 1 << 27
  zone = Zone { cylinders: 1 << 28, sectors_per_track: size, spares_per_cylinder: half }
  mechanics = Mechanics { ..instant, rpm: 60 }
  disk = Disk(Geometry { heads: 1, zones: [zone], mechanics }, [at(0, 0, size - 2)])
  expect disk.runs(0, disk.block_count, 2)
    == [unmoved(0, half - 1, at(0, 0, 0)), unmoved(half, size - 1, at(1, 0, half))]
  expect_times(disk.timeline(Arm {}, 0, disk.block_count, 2), [(0, 0, 500), (0, 0, 500)])
  expect map_of(disk, 0, 0) == [
    (0, half, :unmoved_blocks(0)),
    (half, half - 2, :free_spares),
    (size - 2, 1, :factory_defects),
    (size - 1, 1, :free_spares),
  ]
}

test "a bad range is refused, whatever the limit" {
  disk = Disk(geometry)
  (least, most) = (Int.min_value(), Int.max_value())
  (first, count) = each((50, 2), (52, 0), (-1, 1), (0, -1), (1, most), (most, most), (least, least))
  limit = each(least, 0, 1, most)
  expect disk.runs(first, count, limit) fails :blocks_not_on_disk
  arm = each(Arm {}, Arm { cylinder: 3 }, Arm { time_ns: -1 })
  expect disk.timeline(arm, first, count, limit) fails :blocks_not_on_disk
}

test "no blocks, or a limit of 0 or less, give no runs" {
  disk = Disk(geometry)
  (first, count, limit) = each((51, 0, no_limit), (0, 51, 0), (0, 51, -1), (0, 51, Int.min_value()))
  expect disk.runs(first, count, limit).is_empty()
  expect disk.timeline(Arm { time_ns: Int.max_value() }, first, count, limit).is_empty()
}

test "a timeline from a bad arm is refused, even if it would have no runs" {
  disk = Disk(geometry)
  (count, limit) = (each(0, 20), each(-1, 0, no_limit))
  arm = each(Arm { cylinder: 3 }, Arm { head: 2 }, Arm { cylinder: -1, time_ns: -1 })
  expect disk.timeline(arm, 5, count, limit) fails :arm_not_on_disk
  expect disk.timeline(Arm { time_ns: -1 }, 5, count, limit) fails :time_out_of_range
}

test "runs agree with the plain disk's, and asking again gives the rest" (
  recipe: Recipe,
  seed: u64,
) {
  var rng = random.new(seed)
  (disk, model) = any_worn_plain_pair(recipe, edit rng)
  expect disk.runs(0, disk.block_count, no_limit) == model.runs(0, disk.block_count, no_limit)
  for _ in 0..10 {
    first = rng.between(0, disk.block_count)
    count = rng.between(0, disk.block_count - first)
    limit = rng.between(-1, 8)
    runs = disk.runs(first, count, limit)
    expect runs == model.runs(first, count, limit)

    listed = runs.sum(run => run.count)
    rest = disk.runs(first + listed, count - listed, no_limit)
    expect runs + rest == disk.runs(first, count, no_limit)
  }
}

test "a timeline agrees with the plain disk's" (recipe: Recipe, seed: u64) {
  var rng = random.new(seed)
  (disk, model) = any_worn_plain_pair(recipe, edit rng)
  for limit in [no_limit, rng.between(-1, 8)] {
    track = model.sectors[rng.below(model.sectors.size)]
    arm = Arm { cylinder: track.cylinder, head: track.head, time_ns: rng.below(1 << 40) }
    first = rng.between(0, disk.block_count)
    count = rng.between(0, disk.block_count - first)
    expect disk.timeline(arm, first, count, limit) == model.timeline(arm, first, count, limit)
  }
}

test "every track's map agrees with the plain disk's" (recipe: Recipe, seed: u64) {
  var rng = random.new(seed)
  (disk, model) = any_worn_plain_pair(recipe, edit rng)
  for cylinder in 0..=model.track_sizes.size {
    for head in 0..=recipe.heads {
      expect disk.track_map(cylinder, head) == model.track_map(cylinder, head)
    }
  }
}

// Steps into `count` sectors, which may be too many to try. They reach both ends, one at random,
// and each defect or used spare.
fn probes(edit rng: Rng, model: SparseDisk, first: Location, count: Int) -> List<Int> {
  var steps: List<Int> = [0, count - 1, rng.below(count)]
  for location, _ in model.changed {
    if (location.cylinder, location.head) != (first.cylinder, first.head) { continue }
    step = (location.sector - first.sector).floor_mod(model.track_size(first.cylinder))
    if step < count { steps.push(step) }
  }

  steps
}

// True if the block that's `step` into a run lies where the run would have it.
fn fits_run(model: SparseDisk, run: Run, step: Int) -> Bool {
  model.locate(run.first_block + step) == model.sector_ahead(run.location, step)
    and model.moved.has(run.first_block + step) == run.has_moved
}

test "runs of any scale are true, and as long as they can be" (seed: u64) {
  var rng = random.new(seed)
  (disk, model) = any_worn_sparse_pair(edit rng)
  for _ in 0..10 {
    (first, count) = any_range(edit rng, model)
    limit = rng.below(12)
    runs = disk.runs(first, count, limit)
    var block = first
    for run in runs {
      expect run.first_block == block and 0 < run.count <= first + count - block
      for step in probes(edit rng, model, run.location, run.count) {
        expect fits_run(model, run, step)
      }

      block += run.count
      expect block == first + count or not fits_run(model, run, run.count)
    }

    expect runs.size == limit or (runs.size < limit and block == first + count)
  }
}

// True if the sector that's `step` after `first` has the use that the stretch would give it.
fn fits_stretch(model: SparseDisk, first: Location, usage: Usage, step: Int) -> Bool {
  usage == match model.contents(model.sector_ahead(first, step)) {
    :block(block) if model.moved.has(block) => :moved_blocks(block - step)
    :block(block) => :unmoved_blocks(block - step)
    :free_spare => :free_spares
    :factory_defect => :factory_defects
    :grown_defect => :grown_defects
  }
}

test "maps of any scale are true, and their stretches are as long as they can be" (seed: u64) {
  var rng = random.new(seed)
  (disk, model) = any_worn_sparse_pair(edit rng)
  tracks = model.changed.keys() + [any_sector(edit rng, model)]
  for _ in 0..5 {
    Location { cylinder, head, .. } = tracks[rng.below(tracks.size)]
    var first = model.track_start(cylinder, head), left = model.track_size(cylinder)
    for stretch in disk.track_map(cylinder, head) else panic("no such track") {
      expect stretch.first_sector == first.sector and 0 < stretch.count <= left
      for step in probes(edit rng, model, first, stretch.count) {
        expect fits_stretch(model, first, stretch.usage, step)
      }

      left -= stretch.count
      expect left == 0 or not fits_stretch(model, first, stretch.usage, stretch.count)
      first = model.sector_ahead(first, stretch.count)
    }

    expect left == 0
  }
}

// The rest are timelines at the end of the clock. Most would fill memory if their runs were listed
// before they were refused.

test "only the runs that are listed can run the clock out" {
  disk = Disk(geometry)
  arm = Arm { time_ns: 9_223_372_036_840_000_000 }
  expect disk.timeline(arm, 5, 20, each(2, no_limit)) fails :time_out_of_range
  expect_times(disk.timeline(arm, 5, 20, 1), [(0, 5, 5)])
}

test "moved blocks that share a run count once toward the limit, at the end of the clock" {
  disk = with_defects(tiny, [], [at(0, 0, 1), at(0, 0, 2)])
  arm = Arm { time_ns: 9_223_372_036_848_000_000 }
  timeline = disk.timeline(arm, 0, 4, 2)
  expect timeline.map(timed => timed.run) == [unmoved(0, 0, at(0, 0, 0)), moved(1, 2, at(0, 0, 4))]
  expect timeline[1].end.time_ns == 9_223_372_036_854_000_000
  expect disk.timeline(arm, 0, 4, 3) fails :time_out_of_range
}

fn expect_timeline_is_transfer(disk: Disk, arm: Arm, first: Int, count: Int, limit: Int) {
  runs = disk.runs(first, count, limit)
  transfer = disk.transfer(arm, first, runs.sum(run => run.count)) catch :time_out_of_range {
    expect disk.timeline(arm, first, count, limit) fails :time_out_of_range
    return
  }

  timeline = disk.timeline(arm, first, count, limit)
  expect timeline.map(timed => timed.run) == runs
  var whole = Transfer { end: arm }
  for index, timed in timeline {
    part = Transfer {
      seek_ns: timed.move_ns,
      latency_ns: timed.wait_ns,
      media_ns: timed.read_ns,
      end: timed.end,
    }

    expect part == disk.transfer(whole.end, timed.run.first_block, timed.run.count)
    whole = if index == 0 {
      part
    } else {
      Transfer { ..whole, media_ns: whole.media_ns + part.total_ns(), end: part.end }
    }
  }

  expect whole == transfer
}

test "a timeline of any scale agrees with its transfer, up to the end of the clock" (seed: u64) {
  var rng = random.new(seed)
  (disk, model) = any_worn_sparse_pair(edit rng)
  for _ in 0..10 {
    (first, count) = any_range(edit rng, model)
    track = any_sector(edit rng, model)
    for time_ns in [any_scale(edit rng, 62) - 1, Int.max_value() - any_scale(edit rng, 56)] {
      arm = Arm { cylinder: track.cylinder, head: track.head, time_ns }
      expect_timeline_is_transfer(disk, arm, first, count, rng.below(40))
    }
  }
}

// The range goes on to the end of the disk. Only what's within the limit counts.
fn expect_timeline_refused(disk: Disk, arm: Arm, first: Int, limit: Int, zones_and_defects: Int) {
  expect with_budget_for(
    zones_and_defects,
    () => disk.timeline(arm, first, disk.block_count - first, limit),
  ) fails :time_out_of_range
}

test "a timeline with no limit finds that the clock runs out without listing its runs" {
  expect_timeline_refused(Disk(long_tracks), Arm {}, 0, Int.max_value(), zones_and_defects: 0)
}

test "a timeline of a trillion runs is refused if it would run the clock out" {
  limit = each(Int.max_value(), 10_000_000_000_000, 1_018_071_413_630)
  expect_timeline_refused(Disk(wide), Arm {}, 0, limit, zones_and_defects: 1)
}

test "with a defect that splits a track, it takes one more run" {
  disk = Disk(wide, [at(0, 0, 3)])
  expect_timeline_refused(disk, Arm {}, 0, limit: 1_018_071_413_631, zones_and_defects: 2)
}

// These are a run short of those above, and far too long to list.
test "a trillion runs that the clock has room for aren't refused" {
  flawless = Disk(wide)
  expect flawless.check_clock(Arm {}, 0, flawless.block_count, 1_018_071_413_629) succeeds
  flawed = Disk(wide, [Location { cylinder: 0, head: 0, sector: 3 }])
  expect flawed.check_clock(Arm {}, 0, flawed.block_count, 1_018_071_413_630) succeeds
}

test "a long timeline is listed up to the last run that the clock has room for" {
  disk = Disk(wide, [at(0, 0, 3)])
  arm = Arm { time_ns: 9_223_371_130_890_140_007 }
  timeline = disk.timeline(arm, 0, disk.block_count, 100_001)
  expect timeline.size == 100_001 and timeline.last()?.end.time_ns == 9_223_372_036_854_272_062
  expect_timeline_refused(disk, arm, 0, limit: 100_002, zones_and_defects: 2)
}

test "a refused timeline doesn't pay for the zones and defects beyond its limit" {
  outer = Zone { cylinders: 1 << 40, sectors_per_track: 1024 }
  inner =
    List.filled(10_000, Zone { cylinders: 1, sectors_per_track: 1024, spares_per_cylinder: 1 })
  factory = List.filled_by(10_000, index => at((1 << 36) + index, 0, 0))
  var disk = Disk(Geometry { ..wide, zones: [outer] + inner }, factory)
  for defect in factory { _ = disk.add_defect(Location { ..defect, head: 1 }) }
  expect_timeline_refused(disk, Arm {}, 0, limit: 16 << 36, zones_and_defects: 1)
}

// How many zones and defects lie within the first `limit` runs from a block.
fn zones_and_defects_within(model: SparseDisk, first: Int, limit: Int) -> Int {
  left = model.block_count - first
  end = first + left.partition_point(ahead => model.run_count(first, first + ahead) <= limit)
  zone_starts = model.zones.map(placed => {
    placed.first_slot - model.slipped.count(slot => slot < placed.first_slot)
  })

  1 + (zone_starts + model.breaks() + model.moved.keys()).count(block => first <= block <= end)
}

fn expect_any_timelines_refused(seed: u64) {
  var rng = random.new(seed)
  (disk, model) = any_worn_sparse_pair(edit rng)
  for _ in 0..5 {
    (first, _) = any_range(edit rng, model)
    count = disk.block_count - first
    track = any_sector(edit rng, model)
    time_ns = Int.max_value() - rng.between(0, 1 << rng.between(30, 62))
    arm = Arm { cylinder: track.cylinder, head: track.head, time_ns }
    in_time = count.partition_point(ahead => end_of(disk, arm, first, ahead + 1) is not none)
    if in_time == count { continue }

    least = model.run_count(first, first + in_time)
    for limit in [least, least + any_scale(edit rng, 62)] {
      expect_timeline_refused(
        disk,
        arm,
        first,
        limit,
        zones_and_defects_within(model, first, limit),
      )
    }

    if least <= 5000 {
      expect disk.timeline(arm, first, count, least - 1).size == least - 1
    }
  }
}

test "a timeline of any length is refused with its transfer, at its defects' cost" (seed: u64) {
  expect_any_timelines_refused(seed)
}

test "a refused timeline that crosses 93 scattered moved blocks stays within their cost" {
  expect_any_timelines_refused(16_950_489_553_377_554_581)
}
