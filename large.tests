// Disks that are too large to list. These would run out of memory or time if anything were stored
// or done for each block, cylinder or spare.

import random
import ./platter { Arm, Disk, Geometry, Location, Mechanics, Zone }
import ./support/samples { instant, one_zone, usual }

// Each has 2^56 sectors, with as many cylinders, heads, sectors per track or spares as it can.
fn largest() -> List<Geometry> {
  slowest = Mechanics { rpm: 1, head_switch: 20_000h, adjacent_seek: 20_000h, full_seek: 20_000h }
  [
    one_zone(1, Zone { cylinders: 1 << 55, sectors_per_track: 2, spares_per_cylinder: 1 }, usual),
    one_zone(
      1 << 50,
      Zone { cylinders: 1, sectors_per_track: 64, spares_per_cylinder: 1 << 55 },
      usual,
    ),
    one_zone(
      2,
      Zone { cylinders: 1 << 20, sectors_per_track: 1 << 35, spares_per_cylinder: 7 },
      slowest,
    ),
  ]
}

test "the largest disks translate both ways, and move blocks" {
  geometry = largest()[each(0..3)]
  zone = geometry.zones[0]
  var rng = random.new(1)
  defects = List.filled_by(100, _ => Location {
    cylinder: rng.below(zone.cylinders),
    head: rng.below(geometry.heads),
    sector: rng.below(zone.sectors_per_track),
  })

  var disk = Disk(geometry, defects)
  last = disk.block_count - 1
  for block in [0, last] + List.filled_by(100, _ => rng.below(last)) {
    home = disk.locate(block) else panic("no block")
    expect disk.block_at(home) == block and not defects.has(home)
    :moved(move) = disk.add_defect(home) else panic("no move")
    expect move.to.cylinder == home.cylinder and disk.block_at(move.to) == block
  }

  expect disk.transfer(Arm {}, last - 1, 2).total_ns() > 0
  expect disk.transfer(Arm {}, 0, disk.block_count) fails :time_out_of_range
}

test "a spare is found across 2^50 cylinders that have none" {
  zones: List<Zone> = [
    Zone { cylinders: 1 << 50, sectors_per_track: 8 },
    Zone { cylinders: 1 << 50, sectors_per_track: 4, spares_per_cylinder: 4 },
  ]

  var disk = Disk(Geometry { heads: 1, zones, mechanics: instant })
  _ = disk.add_defect(Location { cylinder: 0, head: 0, sector: 0 })
  expect disk.locate(0) == Location { cylinder: 1 << 50, head: 0, sector: 0 }
}

test "a block that keeps failing works outward from its home, on alternate sides" {
  zone = Zone { cylinders: 10_001, sectors_per_track: 2, spares_per_cylinder: 1 }
  var disk = Disk(one_zone(1, zone, usual))
  for failure in 0..4000 {
    _ = disk.add_defect(disk.locate(5000) else panic("no block"))
    offset = if failure % 2 == 0 { failure / 2 } else { -(failure + 1) / 2 }
    expect disk.locate(5000)?.cylinder == 5000 + offset
  }
}
