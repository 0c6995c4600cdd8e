// Tracks that fail whole. work.tests limits the work and memory of those that are accepted.

import random { Rng }
import ./tests/budget { with_budget_for }
import ./tests/generators { any_geometry, any_scale, any_sector, make_spares_scarce, with_any_wear }
import ./tests/pairs {
  add_defect_to_both, add_track_defect_to_both, expect_same_changes, expect_same_map, plain_pair,
}
import ./tests/plain { PlainDisk }
import ./tests/samples { Recipe, at, error_text, instant, tiny }
import ./tests/sparse { SparseDisk }

// With 2 spares a cylinder it has 24 blocks. A sector takes 1 ms.
fn geometry(spares_per_cylinder: Int = 2) -> Geometry {
  Geometry {
    heads: 2,
    zones: [Zone { cylinders: 4, sectors_per_track: 4, spares_per_cylinder }],
    mechanics: Mechanics { rpm: 15_000, head_switch: 1ms, adjacent_seek: 2ms, full_seek: 3ms },
  }
}

// Each block that moves, and its new place.
fn fail_track(edit disk: Disk, cylinder: Int, head: Int) -> List<(Int, Location)> {
  disk.add_track_defect(cylinder, head).map(move => (move.block, move.to))
}

test "a staggered track's blocks get their spares in order, and only once" {
  var disk = Disk(geometry())
  expect fail_track(edit disk, 1, 0)
    == [(6, at(1, 1, 0)), (7, at(1, 1, 1)), (8, at(0, 1, 3)), (9, at(0, 1, 0))]
  expect disk.block_count == 24 and disk.free_spare_count() == 4
  expect disk.track_map(1, 0) == [Stretch { first_sector: 1, count: 4, usage: :grown_defects }]
  expect fail_track(edit disk, 1, 0).is_empty()
  expect disk.free_spare_count() == 4
}

test "a factory defect on a failed track stays one" {
  var disk = Disk(geometry(), [at(0, 0, 1)])
  expect fail_track(edit disk, 0, 0) == [(0, at(0, 1, 3)), (1, at(0, 1, 0)), (2, at(1, 1, 0))]
  expect disk.free_spare_count() == 5
  expect disk.track_map(0, 0) == [
    Stretch { first_sector: 0, count: 1, usage: :grown_defects },
    Stretch { first_sector: 1, count: 1, usage: :factory_defects },
    Stretch { first_sector: 2, count: 2, usage: :grown_defects },
  ]
}

test "a block that had left a track stays where it is" {
  var disk = Disk(geometry())
  expect disk.add_defect(at(1, 0, 2)) == :moved(Move { block: 7, to: at(1, 1, 0) })
  expect fail_track(edit disk, 1, 0) == [(6, at(1, 1, 1)), (8, at(0, 1, 3)), (9, at(0, 1, 0))]
  expect disk.locate(7) == at(1, 1, 0)
}

test "blocks that had moved to a track take their turns with its own" {
  var disk = Disk(geometry())
  expect disk.add_defect(at(0, 0, 2)) == :moved(Move { block: 2, to: at(0, 1, 3) })
  expect disk.add_defect(at(0, 0, 1)) == :moved(Move { block: 1, to: at(0, 1, 0) })
  expect fail_track(edit disk, 0, 1)
    == [(1, at(1, 1, 0)), (2, at(1, 1, 1)), (4, at(2, 1, 1)), (5, at(2, 1, 2))]
  expect disk.free_spare_count() == 2
}

test "a failed track's free spares are never used" {
  var disk = Disk(geometry(spares_per_cylinder: 4))
  expect fail_track(edit disk, 0, 1).is_empty()
  expect disk.free_spare_count() == 12
  expect disk.add_defect(at(0, 0, 0)) == :moved(Move { block: 0, to: at(1, 1, 3) })
}

test "a track's blocks don't move to its own spares" {
  var disk = Disk(geometry())
  expect fail_track(edit disk, 0, 1) == [(4, at(1, 1, 0)), (5, at(1, 1, 1))]
  expect disk.free_spare_count() == 4
}

test "a failed track has to be on the disk" {
  var disk = Disk(geometry())
  (cylinder, head) = each((4, 0), (0, -1), (-1, 0), (0, 2), (Int.max_value(), Int.min_value()))
  expect disk.add_track_defect(cylinder, head) fails NotOnDisk { location: at(cylinder, head, 0) }
}

test "a disk with no spares refuses a track's first block" {
  var disk = Disk(geometry(spares_per_cylinder: 0))
  expect disk.add_track_defect(1, 0) fails NoFreeSpare { block: 8 }
}

test "a refused track's error names the first block that the spares don't reach" {
  var disk = Disk(tiny)
  expect error_text(() => disk.add_track_defect(0, 0)) == "no spare is left for block 2"
}

test "a track that's a spare short changes nothing, and one that has just enough is accepted" {
  var disk = Disk(geometry(spares_per_cylinder: 1))
  _ = disk.add_defect(at(3, 0, 0))

  // The track has blocks 4 to 6, and one of the three free spares.
  map = disk.track_map(0, 1)
  expect disk.add_track_defect(0, 1) fails NoFreeSpare { block: 6 }
  expect disk.track_map(0, 1) == map and disk.free_spare_count() == 3

  expect fail_track(edit disk, 3, 0).size == 3
  expect fail_track(edit disk, 3, 0).is_empty()
  expect disk.free_spare_count() == 0
}

type Failure = sector(u16) | track(u16)

test "a disk that loses sectors and whole tracks agrees with the plain one" (
  recipe: Recipe,
  factory: List<u16>,
  failures: List<Failure>,
) {
  var (disk, model) = plain_pair(recipe, factory)
  for failure in failures {
    match failure {
      :sector(number) => {
        _ = add_defect_to_both(edit disk, edit model, model.pick(number))
      }
      :track(number) => add_track_defect_to_both(edit disk, edit model, model.pick(number))
    }
  }

  expect_same_map(disk, model)
}

// Each sector becomes a defect, so the tracks are short. The cylinders and heads are of any scale.
test "a disk of any scale loses whole tracks as the sparse one does" (seed: u64) {
  var rng = random.new(seed)
  var geometry = any_geometry(edit rng, max_track_bits: 6)
  if rng.chance(0.5) { make_spares_scarce(edit rng, edit geometry.zones) }
  var (disk, model) = with_any_wear(edit rng, geometry)
  for _ in 0..4 {
    // It's nearly always a track that has a defect or a moved block.
    tracks = model.changed.keys() + [any_sector(edit rng, model)]
    add_track_defect_to_both(edit disk, edit model, tracks[rng.below(tracks.size)])
  }

  expect_same_changes(disk, model)
}

// This doesn't rely on the plain disk's rules, and only uses it for a list of the sectors.
test "as every track fails, no block is lost, shared or moved unannounced" (
  recipe: Recipe,
  seed: u8,
) {
  plain = PlainDisk(recipe.geometry())
  var disk = Disk(recipe.geometry()), order = plain.sectors.filter(location => location.sector == 0)
  var rng = random.new(seed), failed = Set<Location>()
  rng.shuffle(edit order)
  for first in order {
    track = plain.track(first.cylinder, first.head)
    before = copy disk
    moves = disk.add_track_defect(first.cylinder, first.head) catch NoFreeSpare(_) {
      expect disk.free_spare_count() < track.size
      expect plain.sectors.all(location => disk.contents(location) == before.contents(location))
      continue
    }

    expect track.all(location => disk.contents(location) == :grown_defect)
    failed.extend(track)
    var seen = List<Move>()
    for block in 0..before.block_count {
      was = before.locate(block) else panic("no block")
      now = disk.locate(block) else panic("block {block} was lost")
      expect not failed.has(now) and disk.block_at(now) == block
      expect was == now or track.has(was)
      if was != now { seen.push(Move { block, to: now }) }
    }

    expect moves == seen
  }
}

// The tracks below have to be refused, and would fill memory if their sectors were listed.

// It reports the track on a copy of the disk, so `zones_and_defects` has to count all of them.
fn expect_track_refused(disk: Disk, cylinder: Int, head: Int, block: Int, zones_and_defects: Int) {
  (stranded, after) = with_budget_for(zones_and_defects, () => {
    var tried = copy disk
    var named: Int? = none
    _ = tried.add_track_defect(cylinder, head) catch NoFreeSpare(error) { named = error.block }
    (named, tried)
  })

  expect stranded == block
  expect after.free_spare_count() == disk.free_spare_count()
  expect after.track_map(cylinder, head) == disk.track_map(cylinder, head)
}

fn long_zone(cylinders: Int, spares: Int) -> Zone {
  Zone { cylinders, sectors_per_track: 1 << 35, spares_per_cylinder: spares }
}

fn long_disk(zones: [Zone], factory_defects: [Location] = []) -> Disk {
  Disk(Geometry { heads: 1, zones, mechanics: instant }, factory_defects)
}

test "with no spares, a long track is refused for its first block" {
  (cylinder, block) = each((0, 0), (1, 34_359_738_368))
  disk = long_disk([long_zone(cylinders: 2, spares: 0)])
  expect_track_refused(disk, cylinder, 0, block, zones_and_defects: 1)
}

test "a long track's own spares don't count" {
  disk = long_disk([long_zone(cylinders: 2, spares: 1 << 33)])
  expect disk.free_spare_count() == 1 << 34
  expect_track_refused(disk, 0, 0, block: 8_589_934_592, zones_and_defects: 1)
}

test "blocks that had moved to a long track count in the order of their numbers" {
  var disk = long_disk([long_zone(cylinders: 3, spares: 2)])
  for sector in [5, 6, 9, 7] { _ = disk.add_defect(at(0, 0, sector)) }
  expect_track_refused(disk, 1, 0, block: 34_359_738_366, zones_and_defects: 5)
  _ = disk.add_defect(at(0, 0, 20))
  expect_track_refused(disk, 1, 0, block: 9, zones_and_defects: 6)
}

test "a long track that's one spare short is refused for its last block" {
  zones = [long_zone(cylinders: 1, spares: 0), long_zone(cylinders: 1, spares: 1 << 35)]
  disk = long_disk(zones, [at(1, 0, 0)])
  expect_track_refused(disk, 0, 0, block: 34_359_738_367, zones_and_defects: 2)
}

// Bursts of sectors on the same tracks as these.
fn any_bursts(edit rng: Rng, model: SparseDisk, tracks: [Location]) -> List<Location> {
  var sectors = List<Location>()
  for _ in 1..any_scale(edit rng, 5) {
    first = model.sector_ahead(tracks[rng.below(tracks.size)], any_scale(edit rng, 36))
    for step in 0..any_scale(edit rng, 3) { sectors.push(model.sector_ahead(first, step)) }
  }

  sectors
}

fn expect_any_tracks_refused(edit rng: Rng) {
  var geometry = any_geometry(edit rng)
  make_spares_scarce(edit rng, edit geometry.zones)
  for edit zone in geometry.zones {
    zone.spares_per_cylinder = min(zone.spares_per_cylinder, any_scale(edit rng, 36))
  }

  // The defects are on two tracks. One has all the spares, so blocks move there in no order.
  flawless = SparseDisk(geometry)
  spared = flawless.zones.max_by(placed => placed.zone.spares_per_cylinder) else panic("no zone")
  tracks = [at(spared.first_cylinder, geometry.heads - 1, 0), any_sector(edit rng, flawless)]
  factory = any_bursts(edit rng, flawless, tracks)
  later = any_bursts(edit rng, flawless, tracks)
  var disk = Disk(geometry, factory), model = SparseDisk(geometry, factory)
  for location in later { _ = add_defect_to_both(edit disk, edit model, location) }

  zones_and_defects = geometry.zones.size + factory.size + later.size
  for track in tracks {
    block = model.first_stranded(track.cylinder, track.head) else continue

    // A block that has moved to the track counts as one more defect.
    moved_here =
      model.moved.count((_, to) => (to.cylinder, to.head) == (track.cylinder, track.head))
    expect_track_refused(disk, track.cylinder, track.head, block, zones_and_defects + moved_here)
  }
}

test "a track of any length is refused for the right block, at its defects' cost" (seed: u64) {
  var rng = random.new(seed)
  for _ in 0..50 { expect_any_tracks_refused(edit rng) }
}
