// Tracks that fail whole. platter.tests compares them with the plain disk's, scales.tests tries
// them on larger disks, and work.tests limits their work.

import random
import ./support/plain { PlainDisk }
import ./platter {
  Disk, Geometry, Location, Mechanics, Move, NoFreeSpare, NotOnDisk, Stretch, Zone,
}
import ./support/samples { Recipe, at }

// With 2 spares a cylinder it has 24 blocks. A sector takes 1 ms.
fn geometry(spares_per_cylinder: Int = 2) -> Geometry {
  Geometry {
    heads: 2,
    zones: [Zone { cylinders: 4, sectors_per_track: 4, spares_per_cylinder }],
    mechanics: Mechanics { rpm: 15_000, head_switch: 1ms, adjacent_seek: 2ms, full_seek: 3ms },
  }
}

// Each block that moves, and its new place.
fn fail_track(edit disk: Disk, cylinder: Int, head: Int) -> List<(Int, Location)> {
  disk.add_track_defect(cylinder, head).map(move => (move.block, move.to))
}

test "a staggered track's blocks get their spares in order, and only once" {
  var disk = Disk(geometry())
  expect fail_track(edit disk, 1, 0)
    == [(6, at(1, 1, 0)), (7, at(1, 1, 1)), (8, at(0, 1, 3)), (9, at(0, 1, 0))]
  expect disk.block_count == 24 and disk.free_spare_count() == 4
  expect disk.track_map(1, 0) == [Stretch { first_sector: 1, count: 4, usage: :grown_defects }]
  expect fail_track(edit disk, 1, 0).is_empty()
  expect disk.free_spare_count() == 4
}

test "a factory defect on a failed track stays one" {
  var disk = Disk(geometry(), [at(0, 0, 1)])
  expect fail_track(edit disk, 0, 0) == [(0, at(0, 1, 3)), (1, at(0, 1, 0)), (2, at(1, 1, 0))]
  expect disk.free_spare_count() == 5
  expect disk.track_map(0, 0) == [
    Stretch { first_sector: 0, count: 1, usage: :grown_defects },
    Stretch { first_sector: 1, count: 1, usage: :factory_defects },
    Stretch { first_sector: 2, count: 2, usage: :grown_defects },
  ]
}

test "a block that had left a track stays where it is" {
  var disk = Disk(geometry())
  expect disk.add_defect(at(1, 0, 2)) == :moved(Move { block: 7, to: at(1, 1, 0) })
  expect fail_track(edit disk, 1, 0) == [(6, at(1, 1, 1)), (8, at(0, 1, 3)), (9, at(0, 1, 0))]
  expect disk.locate(7) == at(1, 1, 0)
}

test "blocks that had moved to a track take their turns with its own" {
  var disk = Disk(geometry())
  expect disk.add_defect(at(0, 0, 2)) == :moved(Move { block: 2, to: at(0, 1, 3) })
  expect disk.add_defect(at(0, 0, 1)) == :moved(Move { block: 1, to: at(0, 1, 0) })
  expect fail_track(edit disk, 0, 1)
    == [(1, at(1, 1, 0)), (2, at(1, 1, 1)), (4, at(2, 1, 1)), (5, at(2, 1, 2))]
  expect disk.free_spare_count() == 2
}

test "a failed track's free spares are never used" {
  var disk = Disk(geometry(spares_per_cylinder: 4))
  expect fail_track(edit disk, 0, 1).is_empty()
  expect disk.free_spare_count() == 12
  expect disk.add_defect(at(0, 0, 0)) == :moved(Move { block: 0, to: at(1, 1, 3) })
}

test "a track's blocks don't move to its own spares" {
  var disk = Disk(geometry())
  expect fail_track(edit disk, 0, 1) == [(4, at(1, 1, 0)), (5, at(1, 1, 1))]
  expect disk.free_spare_count() == 4
}

test "a failed track has to be on the disk" {
  var disk = Disk(geometry())
  (cylinder, head) = each((4, 0), (0, -1), (-1, 0), (0, 2), (Int.max_value(), Int.min_value()))
  expect disk.add_track_defect(cylinder, head) fails NotOnDisk { location: at(cylinder, head, 0) }
}

test "a disk with no spares refuses a track's first block" {
  var disk = Disk(geometry(spares_per_cylinder: 0))
  expect disk.add_track_defect(1, 0) fails NoFreeSpare { block: 8 }
}

test "a track that's a spare short changes nothing, and one that has just enough is accepted" {
  var disk = Disk(geometry(spares_per_cylinder: 1))
  _ = disk.add_defect(at(3, 0, 0))

  // The track has blocks 4 to 6, and one of the three free spares.
  map = disk.track_map(0, 1)
  expect disk.add_track_defect(0, 1) fails NoFreeSpare { block: 6 }
  expect disk.track_map(0, 1) == map and disk.free_spare_count() == 3

  expect fail_track(edit disk, 3, 0).size == 3
  expect fail_track(edit disk, 3, 0).is_empty()
  expect disk.free_spare_count() == 0
}

// This doesn't rely on the plain disk's rules, and only uses it for a list of the sectors.
test "as every track fails, no block is lost, shared or moved unannounced" (
  recipe: Recipe,
  seed: u8,
) {
  plain = PlainDisk(recipe.geometry())
  var disk = Disk(recipe.geometry()), order = plain.sectors.filter(location => location.sector == 0)
  var rng = random.new(seed), failed = Set<Location>()
  rng.shuffle(edit order)
  for first in order {
    track = plain.track(first.cylinder, first.head)
    before = copy disk
    moves = disk.add_track_defect(first.cylinder, first.head) catch NoFreeSpare(_) {
      expect disk.free_spare_count() < track.size
      expect plain.sectors.all(location => disk.contents(location) == before.contents(location))
      continue
    }

    expect track.all(location => disk.contents(location) == :grown_defect)
    failed.extend(track)
    var seen = List<Move>()
    for block in 0..before.block_count {
      was = before.locate(block) else panic("no block")
      now = disk.locate(block) else panic("block {block} was lost")
      expect not failed.has(now) and disk.block_at(now) == block
      expect was == now or track.has(was)
      if was != now { seen.push(Move { block, to: now }) }
    }

    expect moves == seen
  }
}
