// Calls that have to be refused, and that would fill memory if they were begun. Each runs under a
// limit on its work and memory, as in work.tests.

import random { Rng }
import ./platter { Arm, Disk, Geometry, Location, NoFreeSpare, Zone }
import ./support/budget { with_budget_for }
import ./support/generators {
  any_geometry, any_range, any_scale, any_sector, any_worn_sparse_pair, make_spares_scarce,
}
import ./support/pairs { add_defect_to_both }
import ./support/samples { at, end_of, instant, wide }
import ./support/sparse { SparseDisk }

// It reports the track on a copy of the disk, so `zones_and_defects` has to count all of them.
fn expect_track_refused(disk: Disk, cylinder: Int, head: Int, block: Int, zones_and_defects: Int) {
  (stranded, after) = with_budget_for(zones_and_defects, () => {
    var tried = copy disk
    var named: Int? = none
    _ = tried.add_track_defect(cylinder, head) catch NoFreeSpare(error) { named = error.block }
    (named, tried)
  })

  expect stranded == block
  expect after.free_spare_count() == disk.free_spare_count()
  expect after.track_map(cylinder, head) == disk.track_map(cylinder, head)
}

fn long_zone(cylinders: Int, spares: Int) -> Zone {
  Zone { cylinders, sectors_per_track: 1 << 35, spares_per_cylinder: spares }
}

fn long_disk(zones: [Zone], factory_defects: [Location] = []) -> Disk {
  Disk(Geometry { heads: 1, zones, mechanics: instant }, factory_defects)
}

test "with no spares, a long track is refused for its first block" {
  (cylinder, block) = each((0, 0), (1, 34_359_738_368))
  disk = long_disk([long_zone(cylinders: 2, spares: 0)])
  expect_track_refused(disk, cylinder, 0, block, zones_and_defects: 1)
}

test "a long track's own spares don't count" {
  disk = long_disk([long_zone(cylinders: 2, spares: 1 << 33)])
  expect disk.free_spare_count() == 1 << 34
  expect_track_refused(disk, 0, 0, block: 8_589_934_592, zones_and_defects: 1)
}

test "blocks that had moved to a long track count in the order of their numbers" {
  var disk = long_disk([long_zone(cylinders: 3, spares: 2)])
  for sector in [5, 6, 9, 7] { _ = disk.add_defect(at(0, 0, sector)) }
  expect_track_refused(disk, 1, 0, block: 34_359_738_366, zones_and_defects: 5)
  _ = disk.add_defect(at(0, 0, 20))
  expect_track_refused(disk, 1, 0, block: 9, zones_and_defects: 6)
}

test "a long track that's one spare short is refused for its last block" {
  zones = [long_zone(cylinders: 1, spares: 0), long_zone(cylinders: 1, spares: 1 << 35)]
  disk = long_disk(zones, [at(1, 0, 0)])
  expect_track_refused(disk, 0, 0, block: 34_359_738_367, zones_and_defects: 2)
}

// Bursts of sectors on the same tracks as these.
fn any_bursts(edit rng: Rng, model: SparseDisk, tracks: [Location]) -> List<Location> {
  var sectors = List<Location>()
  for _ in 1..any_scale(edit rng, 5) {
    first = model.sector_ahead(tracks[rng.below(tracks.size)], any_scale(edit rng, 36))
    for step in 0..any_scale(edit rng, 3) { sectors.push(model.sector_ahead(first, step)) }
  }

  sectors
}

fn expect_any_tracks_refused(edit rng: Rng) {
  var geometry = any_geometry(edit rng)
  make_spares_scarce(edit rng, edit geometry.zones)
  for edit zone in geometry.zones {
    zone.spares_per_cylinder = min(zone.spares_per_cylinder, any_scale(edit rng, 36))
  }

  // The defects are on two tracks. One has all the spares, so blocks move there in no order.
  flawless = SparseDisk(geometry)
  spared = flawless.zones.max_by(placed => placed.zone.spares_per_cylinder) else panic("no zone")
  tracks = [at(spared.first_cylinder, geometry.heads - 1, 0), any_sector(edit rng, flawless)]
  factory = any_bursts(edit rng, flawless, tracks)
  later = any_bursts(edit rng, flawless, tracks)
  var disk = Disk(geometry, factory), model = SparseDisk(geometry, factory)
  for location in later { _ = add_defect_to_both(edit disk, edit model, location) }

  zones_and_defects = geometry.zones.size + factory.size + later.size
  for track in tracks {
    block = model.first_stranded(track.cylinder, track.head) else continue

    // A block that has moved to the track counts as one more defect.
    moved_here =
      model.moved.count((_, to) => (to.cylinder, to.head) == (track.cylinder, track.head))
    expect_track_refused(disk, track.cylinder, track.head, block, zones_and_defects + moved_here)
  }
}

test "a track of any length is refused for the right block, at its defects' cost" (seed: u64) {
  var rng = random.new(seed)
  for _ in 0..50 { expect_any_tracks_refused(edit rng) }
}

// The range goes on to the end of the disk. Only what's within the limit counts.
fn expect_timeline_refused(disk: Disk, arm: Arm, first: Int, limit: Int, zones_and_defects: Int) {
  expect with_budget_for(
    zones_and_defects,
    () => disk.timeline(arm, first, disk.block_count - first, limit),
  ) fails :time_out_of_range
}

test "a timeline of a trillion runs is refused if it would run the clock out" {
  limit = each(Int.max_value(), 10_000_000_000_000, 1_018_071_413_630)
  expect_timeline_refused(Disk(wide), Arm {}, 0, limit, zones_and_defects: 1)
}

test "with a defect that splits a track, it takes one more run" {
  disk = Disk(wide, [at(0, 0, 3)])
  expect_timeline_refused(disk, Arm {}, 0, limit: 1_018_071_413_631, zones_and_defects: 2)
}

test "a long timeline is listed up to the last run that the clock has room for" {
  disk = Disk(wide, [at(0, 0, 3)])
  arm = Arm { time_ns: 9_223_371_130_890_140_007 }
  timeline = disk.timeline(arm, 0, disk.block_count, 100_001)
  expect timeline.size == 100_001 and timeline.last()?.end.time_ns == 9_223_372_036_854_272_062
  expect_timeline_refused(disk, arm, 0, limit: 100_002, zones_and_defects: 2)
}

test "a refused timeline doesn't pay for the zones and defects beyond its limit" {
  outer = Zone { cylinders: 1 << 40, sectors_per_track: 1024 }
  inner =
    List.filled(10_000, Zone { cylinders: 1, sectors_per_track: 1024, spares_per_cylinder: 1 })
  factory = List.filled_by(10_000, index => at((1 << 36) + index, 0, 0))
  var disk = Disk(Geometry { ..wide, zones: [outer] + inner }, factory)
  for defect in factory { _ = disk.add_defect(Location { ..defect, head: 1 }) }
  expect_timeline_refused(disk, Arm {}, 0, limit: 16 << 36, zones_and_defects: 1)
}

// How many zones and defects lie within the first `limit` runs from a block.
fn zones_and_defects_within(model: SparseDisk, first: Int, limit: Int) -> Int {
  left = model.block_count - first
  end = first + left.partition_point(ahead => model.run_count(first, first + ahead) <= limit)
  zone_starts = model.zones.map(placed => {
    placed.first_slot - model.slipped.count(slot => slot < placed.first_slot)
  })

  1 + (zone_starts + model.breaks() + model.moved.keys()).count(block => first <= block <= end)
}

fn expect_any_timelines_refused(seed: u64) {
  var rng = random.new(seed)
  (disk, model) = any_worn_sparse_pair(edit rng)
  for _ in 0..5 {
    (first, _) = any_range(edit rng, model)
    count = disk.block_count - first
    track = any_sector(edit rng, model)
    time_ns = Int.max_value() - rng.between(0, 1 << rng.between(30, 62))
    arm = Arm { cylinder: track.cylinder, head: track.head, time_ns }
    in_time = count.partition_point(ahead => end_of(disk, arm, first, ahead + 1) is not none)
    if in_time == count { continue }

    least = model.run_count(first, first + in_time)
    for limit in [least, least + any_scale(edit rng, 62)] {
      expect_timeline_refused(
        disk,
        arm,
        first,
        limit,
        zones_and_defects_within(model, first, limit),
      )
    }

    if least <= 5000 {
      expect disk.timeline(arm, first, count, least - 1).size == least - 1
    }
  }
}

test "a timeline of any length is refused with its transfer, at its defects' cost" (seed: u64) {
  expect_any_timelines_refused(seed)
}

test "a refused timeline that crosses 93 scattered moved blocks stays within their cost" {
  expect_any_timelines_refused(16_950_489_553_377_554_581)
}
