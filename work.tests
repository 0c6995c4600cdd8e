// Holds each call to the work and memory that README.md allows it.

import random { Rng }
import tasks
import ./platter { Arm, Disk, Geometry, Location, Zone }
import ./tests/budget { allowance, with_budget_for }
import ./tests/samples { at, long_tracks, usual, with_defects }

const heads = 18
const cylinder_bits = 19
const cylinders = 1 << cylinder_bits
const track_size = 600

// For each sector of a failed track. Reporting those singly takes 4 to 6 µs each.
const sector_allowance = 10us

fn geometry(zone_count: Size) -> Geometry {
  zone = Zone {
    cylinders: cylinders / zone_count,
    sectors_per_track: track_size,
    spares_per_cylinder: 4,
  }

  Geometry { heads, zones: List.filled(zone_count, zone), mechanics: usual }
}

test "a patch of factory defects doesn't slow a transfer that never crosses it" {
  // One surface is ruined at its outer edge.
  patch = List.filled_by(100_000, at => Location {
    cylinder: at / track_size,
    head: 3,
    sector: at % track_size,
  })

  var disk = Disk(geometry(1), patch)
  first = disk.block_count / 2
  for at in 0..1000 {
    _ = disk.add_defect(disk.locate(first + at * 1_000_000) else panic("no block"))
  }

  expect with_budget_for(
    1000,
    () => disk.transfer(Arm {}, first, disk.block_count - first),
  ) succeeds
}

// These sectors lie in a few patches, each anywhere from one cylinder to the whole disk wide.
fn any_patches(edit rng: Rng, count: Size) -> List<Location> {
  patches = List.filled_by(rng.between(1, 3), _ => {
    width = 1 << rng.between(0, cylinder_bits)
    (rng.between(0, cylinders - width), width)
  })

  List.filled_by(count, at => {
    (first, width) = patches[at % patches.size]
    cylinder = first + rng.below(width)
    Location { cylinder, head: rng.below(heads), sector: rng.below(track_size) }
  })
}

// The whole of each sector's track fails.
fn with_failed_tracks(geometry: Geometry, factory: [Location], sectors: [Location]) -> Disk {
  var disk = Disk(geometry, factory)
  for sector in sectors { _ = disk.add_track_defect(sector.cylinder, sector.head) }
  disk
}

fn cylinder_of(disk: Disk, block: Int) -> Int {
  disk.locate(block)?.cylinder else panic("no block")
}

test "no call does more work than it may, however the defects are bunched" (seed: u64) {
  var rng = random.new(seed)
  zone_count = 1 << rng.between(0, 10)
  factory = any_patches(edit rng, 1 << rng.between(12, 16))
  later = any_patches(edit rng, 1 << rng.between(0, 11))
  defects = factory + later
  disk = with_budget_for(zone_count + defects.size, () => {
    with_defects(geometry(zone_count), factory, later)
  })

  for _ in 0..20 {
    sector = Location { ..defects[rng.below(defects.size)], head: rng.below(heads) }
    block = with_budget_for(0, () => disk.block_at(sector)) else continue
    expect with_budget_for(0, () => disk.locate(block)) == sector
  }

  // A transfer crosses what's between its ends' homes, which is where a new disk has those blocks.
  new_disk = Disk(geometry(zone_count), factory)
  for _ in 0..5 {
    first = rng.below(disk.block_count)
    count = rng.between(1, disk.block_count - first)
    (from, to) = (cylinder_of(new_disk, first), cylinder_of(new_disk, first + count - 1))
    zones_crossed = to * zone_count / cylinders - from * zone_count / cylinders
    crossed = zones_crossed + defects.count(defect => from <= defect.cylinder <= to)
    expect with_budget_for(crossed, () => disk.transfer(Arm {}, first, count)) succeeds
  }
}

test "no query does more work than it may, however the defects are bunched" (seed: u64) {
  var rng = random.new(seed)
  zone_count = 1 << rng.between(0, 10)
  factory = any_patches(edit rng, 1 << rng.between(10, 14))
  later = any_patches(edit rng, 1 << rng.between(0, 11))
  defects = factory + later
  disk = with_defects(geometry(zone_count), factory, later)
  new_disk = Disk(geometry(zone_count), factory)
  for _ in 0..5 {
    sector = Location { ..defects[rng.below(defects.size)], head: rng.below(heads) }
    (cylinder, head) = (sector.cylinder, sector.head)
    stretches = disk.track_map(cylinder, head) else panic("no such track")
    on_track = defects.count(defect => defect.cylinder == cylinder and defect.head == head)
    expect with_budget_for(stretches.size + on_track, () => disk.track_map(cylinder, head)) succeeds

    // The range goes on to the end of the disk, but only what's listed is allowed for.
    first = new_disk.block_at(sector) else continue
    count = disk.block_count - first
    limit = rng.between(1, 1 << rng.below(8))
    listed = disk.runs(first, count, limit).sum(run => run.count)
    (from, to) = (cylinder_of(new_disk, first), cylinder_of(new_disk, first + listed - 1))
    work = limit + defects.count(defect => from <= defect.cylinder <= to)
    expect with_budget_for(work, () => disk.runs(first, count, limit)) succeeds
    expect with_budget_for(work, () => disk.timeline(Arm {}, first, count, limit)) succeeds
  }
}

test "a failed track's work is that of its sectors, however the defects are bunched" (seed: u64) {
  var rng = random.new(seed)
  factory = any_patches(edit rng, 1 << rng.between(0, 12))
  tracks = any_patches(edit rng, rng.between(1, 8))
  time = allowance * factory.size + sector_allowance * (tracks.size * track_size)
  limits = tasks.Limits { cpu: :total(time) }
  expect tasks.isolated(limits, () => with_failed_tracks(geometry(1), factory, tracks)) succeeds
}

test "a query doesn't pay for its sectors, a generous limit, or the defects beyond its limit" {
  // The second run is 10,000 moved blocks.
  later = List.filled_by(10_000, sector => Location { cylinder: 1, head: 0, sector })
  disk = with_defects(long_tracks, [], later)
  (count, limit) = each((disk.block_count, 1), (1 << 28, Int.max_value()))
  expect with_budget_for(1, () => disk.runs(0, count, limit)).size == 1
  expect with_budget_for(1, () => disk.timeline(Arm {}, 0, count, limit)).size == 1
  for head in 0..2 {
    expect with_budget_for(1, () => disk.track_map(0, head))?.size == 1
    expect with_budget_for(later.size, () => disk.track_map(1, head))?.size == 2
  }

  expect with_budget_for(later.size, () => disk.runs(0, disk.block_count, 2))[1].count == later.size
}

test "a disk's memory is in proportion to its zones and defects" (seed: u64) {
  var rng = random.new(seed)
  zone_count = 1 << rng.between(0, 10)
  factory = any_patches(edit rng, 1 << rng.between(0, 14))
  later = any_patches(edit rng, 1 << rng.between(0, 14))

  // These are about twice what building one needs at its peak.
  limits = tasks.Limits { memory: 4096 + 512 * zone_count + 64 * (factory.size + later.size) }
  expect tasks.isolated(limits, () => with_defects(geometry(zone_count), factory, later)) succeeds
}

test "a long track's failure takes work and memory in proportion to its sectors" {
  // Its spares are on the next track, or one to a cylinder. Those on head 1 then fail too.
  size = 1 << 15
  zone = Zone { cylinders: 1 << 30, sectors_per_track: size, spares_per_cylinder: each(size, 1) }
  scratched = Geometry { ..long_tracks, zones: [zone] }
  tracks = [0, 1].map(head => Location { cylinder: 1 << 29, head, sector: 0 })
  limits = tasks.Limits { cpu: :total(sector_allowance * 2 * size), memory: 64 * 2 * size }
  expect tasks.isolated(limits, () => with_failed_tracks(scratched, [], tracks)) succeeds
}
