// The queries that answer with a list. scales.tests tries them on larger disks, and work.tests
// limits their work.

import random
import ./support/generators { any_worn_plain_pair }
import ./platter { Arm, Disk, Geometry, Location, Mechanics, Run, TimedRun, Usage, Zone }
import ./support/samples { Recipe, at, instant, ms, with_defects }

const no_limit = 1 << 62

// It has 51 blocks, and a sector takes 1 ms.
const geometry = Geometry {
  heads: 2,
  zones: [Zone { cylinders: 3, sectors_per_track: 10, spares_per_cylinder: 3 }],
  mechanics: Mechanics { rpm: 6000, head_switch: 2ms, adjacent_seek: 3ms, full_seek: 9ms },
}

fn unmoved(first_block: Int, last_block: Int, location: Location) -> Run {
  Run { first_block, count: last_block - first_block + 1, location, has_moved: false }
}

fn moved(first_block: Int, last_block: Int, location: Location) -> Run {
  Run { ..unmoved(first_block, last_block, location), has_moved: true }
}

// Each run's move, wait and reading are given in ms.
fn expect_times(timeline: [TimedRun], times: [(Int, Int, Int)]) {
  expect timeline.map(timed => (timed.move_ns, timed.wait_ns, timed.read_ns))
    == times.map(time => (time.0 * ms, time.1 * ms, time.2 * ms))
}

// Each stretch's first sector, count and use.
fn map_of(disk: Disk, cylinder: Int, head: Int) -> List<(Int, Int, Usage)> {
  stretches = disk.track_map(cylinder, head) else panic("no such track")
  stretches.map(stretch => (stretch.first_sector, stretch.count, stretch.usage))
}

test "a run ends with its track, and not at sector 0" {
  disk = Disk(geometry)
  runs = [unmoved(5, 9, at(0, 0, 5)), unmoved(10, 16, at(0, 1, 2)), unmoved(17, 24, at(1, 0, 2))]
  expect disk.runs(5, 20, no_limit) == runs
  expect disk.runs(5, 20, 2) == runs[..2]
  expect disk.runs(17, 10, no_limit) == [unmoved(17, 26, at(1, 0, 2))]
}

test "each run of a timeline starts where the last one left the arm" {
  disk = Disk(geometry)
  timeline = disk.timeline(Arm {}, 5, 20, no_limit)
  expect timeline.map(timed => timed.run) == disk.runs(5, 20, no_limit)
  expect_times(timeline, [(0, 5, 5), (2, 0, 7), (3, 0, 8)])
  expect timeline.map(timed => (timed.end.cylinder, timed.end.head, timed.end.time_ns))
    == [(0, 0, 10 * ms), (0, 1, 19 * ms), (1, 0, 30 * ms)]
  expect disk.timeline(Arm {}, 5, 20, 2) == timeline[..2]
}

test "factory defects split a track" {
  disk = Disk(geometry, [at(0, 0, 3), at(0, 0, 4)])
  expect disk.runs(0, 10, no_limit)
    == [unmoved(0, 2, at(0, 0, 0)), unmoved(3, 7, at(0, 0, 5)), unmoved(8, 9, at(0, 1, 2))]
  expect_times(disk.timeline(Arm {}, 0, 10, no_limit), [(0, 0, 3), (0, 2, 5), (2, 0, 2)])
  expect map_of(disk, 0, 0)
    == [(0, 3, :unmoved_blocks(0)), (3, 2, :factory_defects), (5, 5, :unmoved_blocks(3))]
}

test "moved blocks join if their spares are in order" {
  disk = with_defects(geometry, [], [at(0, 0, 4), at(0, 0, 5)])
  expect disk.runs(2, 6, no_limit)
    == [unmoved(2, 3, at(0, 0, 2)), moved(4, 5, at(0, 1, 9)), unmoved(6, 7, at(0, 0, 6))]
  expect_times(disk.timeline(Arm {}, 2, 6, no_limit), [(0, 2, 2), (2, 3, 2), (2, 3, 2)])
  expect map_of(disk, 0, 1)
    == [(2, 7, :unmoved_blocks(10)), (9, 2, :moved_blocks(4)), (1, 1, :free_spares)]
}

test "moved blocks stay apart if their spares are in the other order" {
  disk = with_defects(geometry, [], [at(0, 0, 5), at(0, 0, 4)])
  expect disk.runs(4, 2, no_limit) == [moved(4, 4, at(0, 1, 0)), moved(5, 5, at(0, 1, 9))]
  expect_times(disk.timeline(Arm {}, 4, 2, no_limit), [(2, 8, 1), (0, 8, 1)])
  expect map_of(disk, 0, 1) == [
    (2, 7, :unmoved_blocks(10)),
    (9, 1, :moved_blocks(5)),
    (0, 1, :moved_blocks(4)),
    (1, 1, :free_spares),
  ]
}

test "a moved block never joins an unmoved one, even in the next sector" {
  disk = with_defects(geometry, [], [at(1, 1, 1), at(1, 1, 2), at(1, 1, 3), at(1, 0, 2)])
  expect disk.runs(16, 2, no_limit) == [unmoved(16, 16, at(0, 1, 8)), moved(17, 17, at(0, 1, 9))]
  expect_times(disk.timeline(Arm { head: 1 }, 16, 2, no_limit), [(0, 8, 1), (0, 0, 1)])
  expect map_of(disk, 0, 1)
    == [(2, 7, :unmoved_blocks(10)), (9, 1, :moved_blocks(17)), (0, 2, :free_spares)]
}

test "on a track of spares, a run goes on from the last to the first, and a stretch doesn't" {
  zone = Zone { cylinders: 1, sectors_per_track: 5, spares_per_cylinder: 5 }
  var disk = Disk(Geometry { ..geometry, zones: [zone] })
  for sector in [3, 4, 0, 1, 2] { _ = disk.add_defect(at(0, 0, sector)) }
  expect disk.runs(0, 5, 1) == [moved(0, 4, at(0, 1, 3))]
  expect map_of(disk, 0, 1) == [(1, 2, :moved_blocks(3)), (3, 3, :moved_blocks(0))]
}

test "neighboring defects of one kind join, whether or not they lie on spares" {
  defects = [at(0, 1, 8), at(0, 1, 9)]
  expect map_of(with_defects(geometry, [], defects), 0, 1) == [
    (2, 6, :unmoved_blocks(10)),
    (8, 2, :grown_defects),
    (0, 1, :moved_blocks(16)),
    (1, 1, :free_spares),
  ]

  expect map_of(Disk(geometry, defects), 0, 1)
    == [(2, 6, :unmoved_blocks(10)), (8, 2, :factory_defects), (0, 2, :free_spares)]
}

test "a map starts where its track does, even in the middle of some defects" {
  expect map_of(Disk(geometry, [at(1, 0, 1), at(1, 0, 2)]), 1, 0)
    == [(2, 1, :factory_defects), (3, 8, :unmoved_blocks(17)), (1, 1, :factory_defects)]
}

test "in a zone that's all spares, a map starts at sector 0" {
  spares = Zone { cylinders: 2, sectors_per_track: 10, spares_per_cylinder: 20 }
  disk = Disk(Geometry { ..geometry, zones: geometry.zones + [spares] })
  expect map_of(disk, each(3, 4), each(0, 1)) == [(0, 10, :free_spares)]
}

test "a track that's off the disk has no map" {
  disk = Disk(geometry)
  bad = each(-1, Int.min_value(), Int.max_value())
  for (cylinder, head) in [(3, 0), (0, 2), (bad, 0), (0, bad)] {
    expect disk.track_map(cylinder, head) is none
  }
}

test "a disk of 2^56 sectors answers at once" {
  size = 1 << 28
  half = 1 << 27
  zone = Zone { cylinders: 1 << 28, sectors_per_track: size, spares_per_cylinder: half }
  mechanics = Mechanics { ..instant, rpm: 60 }
  disk = Disk(Geometry { heads: 1, zones: [zone], mechanics }, [at(0, 0, size - 2)])
  expect disk.runs(0, disk.block_count, 2)
    == [unmoved(0, half - 1, at(0, 0, 0)), unmoved(half, size - 1, at(1, 0, half))]
  expect_times(disk.timeline(Arm {}, 0, disk.block_count, 2), [(0, 0, 500), (0, 0, 500)])
  expect map_of(disk, 0, 0) == [
    (0, half, :unmoved_blocks(0)),
    (half, half - 2, :free_spares),
    (size - 2, 1, :factory_defects),
    (size - 1, 1, :free_spares),
  ]
}

test "a bad range is refused, whatever the limit" {
  disk = Disk(geometry)
  (least, most) = (Int.min_value(), Int.max_value())
  (first, count) = each((50, 2), (52, 0), (-1, 1), (0, -1), (1, most), (most, most), (least, least))
  limit = each(least, 0, 1, most)
  expect disk.runs(first, count, limit) fails :blocks_not_on_disk
  arm = each(Arm {}, Arm { cylinder: 3 }, Arm { time_ns: -1 })
  expect disk.timeline(arm, first, count, limit) fails :blocks_not_on_disk
}

test "no blocks, or a limit of 0 or less, give no runs" {
  disk = Disk(geometry)
  (first, count, limit) = each((51, 0, no_limit), (0, 51, 0), (0, 51, -1), (0, 51, Int.min_value()))
  expect disk.runs(first, count, limit).is_empty()
  expect disk.timeline(Arm { time_ns: Int.max_value() }, first, count, limit).is_empty()
}

test "a timeline from a bad arm is refused, even if it would have no runs" {
  disk = Disk(geometry)
  (count, limit) = (each(0, 20), each(-1, 0, no_limit))
  arm = each(Arm { cylinder: 3 }, Arm { head: 2 }, Arm { cylinder: -1, time_ns: -1 })
  expect disk.timeline(arm, 5, count, limit) fails :arm_not_on_disk
  expect disk.timeline(Arm { time_ns: -1 }, 5, count, limit) fails :time_out_of_range
}

test "only the runs that are listed can run the clock out" {
  disk = Disk(geometry)
  arm = Arm { time_ns: 9_223_372_036_840_000_000 }
  expect disk.timeline(arm, 5, 20, each(2, no_limit)) fails :time_out_of_range
  expect_times(disk.timeline(arm, 5, 20, 1), [(0, 5, 5)])
}

test "runs agree with the plain disk's, and asking again gives the rest" (
  recipe: Recipe,
  seed: u64,
) {
  var rng = random.new(seed)
  (disk, model) = any_worn_plain_pair(recipe, edit rng)
  expect disk.runs(0, disk.block_count, no_limit) == model.runs(0, disk.block_count, no_limit)
  for _ in 0..10 {
    first = rng.between(0, disk.block_count)
    count = rng.between(0, disk.block_count - first)
    limit = rng.between(-1, 8)
    runs = disk.runs(first, count, limit)
    expect runs == model.runs(first, count, limit)

    listed = runs.sum(run => run.count)
    rest = disk.runs(first + listed, count - listed, no_limit)
    expect runs + rest == disk.runs(first, count, no_limit)
  }
}

test "a timeline agrees with the plain disk's" (recipe: Recipe, seed: u64) {
  var rng = random.new(seed)
  (disk, model) = any_worn_plain_pair(recipe, edit rng)
  for limit in [no_limit, rng.between(-1, 8)] {
    track = model.sectors[rng.below(model.sectors.size)]
    arm = Arm { cylinder: track.cylinder, head: track.head, time_ns: rng.below(1 << 40) }
    first = rng.between(0, disk.block_count)
    count = rng.between(0, disk.block_count - first)
    expect disk.timeline(arm, first, count, limit) == model.timeline(arm, first, count, limit)
  }
}

test "every track's map agrees with the plain disk's" (recipe: Recipe, seed: u64) {
  var rng = random.new(seed)
  (disk, model) = any_worn_plain_pair(recipe, edit rng)
  for cylinder in 0..=model.track_sizes.size {
    for head in 0..=recipe.heads {
      expect disk.track_map(cylinder, head) == model.track_map(cylinder, head)
    }
  }
}
