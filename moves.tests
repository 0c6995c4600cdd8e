// Moves that change the cylinder, the head or both, whichever of their times is longer.

import random { Rng }
import ./platter { Arm, Disk, Geometry, Location, Mechanics, NoFreeSpare, Zone }

// It has one head, or else a head switch that's no slower than its adjacent seek.
fn any_geometry_with_no_slow_switch(edit rng: Rng) -> Geometry {
  heads = rng.between(1, 3)
  zones = List.filled_by(rng.between(1, 4), number => {
    size = 9 - 2 * number
    spares = rng.between(0, heads * size)
    Zone { cylinders: rng.between(1, 3), sectors_per_track: size, spares_per_cylinder: spares }
  })

  seek_steps = rng.below(20)
  mechanics = Mechanics {
    rpm: 7200,
    head_switch: rng.between(0, if heads == 1 { 40 } else { seek_steps }) * 500us,
    adjacent_seek: seek_steps * 500us,
    full_seek: 12ms,
  }

  Geometry { heads, zones, mechanics }
}

// The checksum was taken while every seek still included its head switch.
test "a disk with one head or a quick head switch keeps its answers" {
  var rng = random.new(1), checksum = 0
  for _ in 0..500 {
    geometry = any_geometry_with_no_slow_switch(edit rng)
    var disk = Disk(geometry, [Location { cylinder: 0, head: 0, sector: rng.below(9) }])
    var arm = Arm {}
    for _ in 0..disk.block_count {
      block = rng.below(disk.block_count)
      at = disk.locate(block) else panic("no block")
      transfer = disk.transfer(arm, block, rng.between(1, disk.block_count - block))
      arm = copy transfer.end
      answers = [at.cylinder, at.head, at.sector, transfer.seek_ns, transfer.media_ns, arm.time_ns]
      for answer in answers { checksum = checksum *% 1_000_003 +% answer }
      if rng.chance(0.2) {
        _ = disk.add_defect(at) catch NoFreeSpare(_) { continue }
      }
    }
  }

  expect checksum == -4_921_829_846_262_684_607
}
