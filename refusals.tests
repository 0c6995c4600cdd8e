// Calls that have to be refused, and that would fill memory if they were begun. Each runs under a
// limit on its work and memory, as in work.tests.

import random
import ./platter { Arm, Disk, Geometry, Location, Zone }
import ./support/budget { with_budget_for }
import ./support/generators { any_range, any_scale, any_sector, any_worn_sparse_pair }
import ./support/samples { at, end_of, wide }
import ./support/sparse { SparseDisk }

// The range goes on to the end of the disk. Only what's within the limit counts.
fn expect_timeline_refused(disk: Disk, arm: Arm, first: Int, limit: Int, zones_and_defects: Int) {
  expect with_budget_for(
    zones_and_defects,
    () => disk.timeline(arm, first, disk.block_count - first, limit),
  ) fails :time_out_of_range
}

test "a timeline of a trillion runs is refused if it would run the clock out" {
  limit = each(Int.max_value(), 10_000_000_000_000, 1_018_071_413_630)
  expect_timeline_refused(Disk(wide), Arm {}, 0, limit, zones_and_defects: 1)
}

test "with a defect that splits a track, it takes one more run" {
  disk = Disk(wide, [at(0, 0, 3)])
  expect_timeline_refused(disk, Arm {}, 0, limit: 1_018_071_413_631, zones_and_defects: 2)
}

test "a long timeline is listed up to the last run that the clock has room for" {
  disk = Disk(wide, [at(0, 0, 3)])
  arm = Arm { time_ns: 9_223_371_130_890_140_007 }
  timeline = disk.timeline(arm, 0, disk.block_count, 100_001)
  expect timeline.size == 100_001 and timeline.last()?.end.time_ns == 9_223_372_036_854_272_062
  expect_timeline_refused(disk, arm, 0, limit: 100_002, zones_and_defects: 2)
}

test "a refused timeline doesn't pay for the zones and defects beyond its limit" {
  outer = Zone { cylinders: 1 << 40, sectors_per_track: 1024 }
  inner =
    List.filled(10_000, Zone { cylinders: 1, sectors_per_track: 1024, spares_per_cylinder: 1 })
  factory = List.filled_by(10_000, index => at((1 << 36) + index, 0, 0))
  var disk = Disk(Geometry { ..wide, zones: [outer] + inner }, factory)
  for defect in factory { _ = disk.add_defect(Location { ..defect, head: 1 }) }
  expect_timeline_refused(disk, Arm {}, 0, limit: 16 << 36, zones_and_defects: 1)
}

// How many zones and defects lie within the first `limit` runs from a block.
fn zones_and_defects_within(model: SparseDisk, first: Int, limit: Int) -> Int {
  left = model.block_count - first
  end = first + left.partition_point(ahead => model.run_count(first, first + ahead) <= limit)
  zone_starts = model.zones.map(placed => {
    placed.first_slot - model.slipped.count(slot => slot < placed.first_slot)
  })

  1 + (zone_starts + model.breaks() + model.moved.keys()).count(block => first <= block <= end)
}

fn expect_any_timelines_refused(seed: u64) {
  var rng = random.new(seed)
  (disk, model) = any_worn_sparse_pair(edit rng)
  for _ in 0..5 {
    (first, _) = any_range(edit rng, model)
    count = disk.block_count - first
    track = any_sector(edit rng, model)
    time_ns = Int.max_value() - rng.between(0, 1 << rng.between(30, 62))
    arm = Arm { cylinder: track.cylinder, head: track.head, time_ns }
    in_time = count.partition_point(ahead => end_of(disk, arm, first, ahead + 1) is not none)
    if in_time == count { continue }

    least = model.run_count(first, first + in_time)
    for limit in [least, least + any_scale(edit rng, 62)] {
      expect_timeline_refused(
        disk,
        arm,
        first,
        limit,
        zones_and_defects_within(model, first, limit),
      )
    }

    if least <= 5000 {
      expect disk.timeline(arm, first, count, least - 1).size == least - 1
    }
  }
}

test "a timeline of any length is refused with its transfer, at its defects' cost" (seed: u64) {
  expect_any_timelines_refused(seed)
}

test "a refused timeline that crosses 93 scattered moved blocks stays within their cost" {
  expect_any_timelines_refused(16_950_489_553_377_554_581)
}
