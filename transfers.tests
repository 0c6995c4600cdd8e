// The times of transfers. work.tests limits their work.

import random { Rng }
import ./tests/generators { any_clusters, any_edge, any_geometry, any_scale }
import ./tests/pairs { add_defect_to_both, plain_pair }
import ./tests/samples { Recipe, at, end_of, error_text, instant, ms, one_zone, small, tiny }
import ./tests/sparse { SparseDisk }

test "a transfer is a seek, a wait, and the sectors that pass" {
  // Block 19 is sector 4 of cylinder 1.
  expect Disk(small).transfer(Arm {}, 19, 2) == Transfer {
    seek_ns: 3 * ms,
    latency_ns: 1 * ms,
    media_ns: 2 * ms,
    end: Arm { cylinder: 1, head: 0, time_ns: 6 * ms },
  }
}

test "a sector that's just missed costs almost a turn" {
  expect Disk(small).transfer(Arm {}, 0, 1).latency_ns == 0
  expect Disk(small).transfer(Arm { time_ns: 1 }, 0, 1).latency_ns == 10 * ms - 1
}

test "a turn and each sector's start are rounded down, and the errors don't add up" {
  disk = Disk(Geometry { ..tiny, mechanics: Mechanics { ..tiny.mechanics, rpm: 7200 } })
  expect [1, 2, 4].map(count => disk.transfer(Arm {}, 0, count).end.time_ns)
    == [1_388_888, 2_777_777, 5_555_555]
  expect disk.transfer(Arm { time_ns: 1 }, 0, 1).latency_ns == 8_333_332
}

test "a slipped sector costs its own time, and a moved block costs a detour" {
  defect = Location { cylinder: 0, head: 0, sector: 2 }
  var disk = Disk(small)
  expect disk.transfer(Arm {}, 0, 5).total_ns() == 5 * ms
  expect Disk(small, [defect]).transfer(Arm {}, 0, 5).total_ns() == 6 * ms

  // The spare is sector 0 under the other head, and there's just time to get back for sector 3.
  _ = disk.add_defect(defect)
  expect disk.transfer(Arm {}, 0, 5).total_ns() == 15 * ms
}

test "a transfer of no blocks leaves the arm alone" {
  arm = Arm { cylinder: 4, head: 1, time_ns: 7 }
  expect Disk(small).transfer(arm, each(0, 63), 0) == Transfer { end: arm }
}

test "a transfer has to be on the disk, and on the clock" {
  disk = Disk(small)
  most = Int.max_value()
  for (first, count) in [(-1, 1), (0, -1), (0, 64), (63, 1), (64, 0), (most, most), (1, most)] {
    expect disk.transfer(Arm {}, first, count) fails :blocks_not_on_disk
  }

  for (cylinder, head) in [(-1, 0), (5, 0), (0, -1), (0, 2)] {
    expect disk.transfer(Arm { cylinder, head }, 0, 1) fails :arm_not_on_disk
  }

  for time_ns in [-1, most - 50 * ms, most - 1, most] {
    expect disk.transfer(Arm { time_ns }, 18, 45) fails :time_out_of_range
  }
}

test "a transfer of no blocks is refused for its arm's track, and then for its time" {
  disk = Disk(tiny)
  expect error_text(() => disk.transfer(Arm { time_ns: -1 }, 0, 0))
    == "a transfer has to start and end between 0 and 2^63 - 1 ns"
  expect error_text(() => disk.transfer(Arm { cylinder: 2, time_ns: -1 }, 0, 0))
    == "the disk doesn't have the arm's cylinder or head"
}

test "a transfer can end at the clock's last nanosecond, and no later" {
  // Each block takes 1 ns, and the third is in another zone.
  short = Zone { cylinders: 2, sectors_per_track: 1 }
  mechanics = Mechanics { ..instant, rpm: 60_000_000_000 }
  disk = Disk(Geometry { heads: 1, zones: [short, short], mechanics })
  count = each(1..5)
  time_ns = Int.max_value() - count
  expect disk.transfer(Arm { time_ns }, 0, count).end.time_ns == Int.max_value()
  expect disk.transfer(Arm { time_ns: time_ns + 1 }, 0, count) fails :time_out_of_range
}

data Request { first: u8, count: u8, idle_ns: u32 }

test "a transfer takes as long as its blocks do one by one" (
  recipe: Recipe,
  factory: List<u16>,
  steps: List<(u16?, Request)>,
) {
  var (disk, model) = plain_pair(recipe, factory)
  var arm = Arm {}
  for (grown, request) in steps {
    if grown is some(number) {
      _ = add_defect_to_both(edit disk, edit model, model.pick(number))
    }

    first = Int(request.first) % (disk.block_count + 1)
    count = Int(request.count) % (disk.block_count - first + 1)
    arm.time_ns += request.idle_ns
    transfer = disk.transfer(arm, first, count)
    expect transfer == model.transfer(arm, first, count)
    arm = copy transfer.end
  }

  expect disk.transfer(arm, 0, disk.block_count) == model.transfer(arm, 0, disk.block_count)
}

test "reading straight through a flawless disk never waits for more than a sector" (
  recipe: Recipe,
) {
  disk = Disk(recipe.geometry())
  var arm = Arm {}
  for block in 0..disk.block_count {
    transfer = disk.transfer(arm, block, 1)

    // A sector's ends are rounded to nanoseconds, so two sectors' times can differ by 1.
    if block > 0 { expect transfer.latency_ns <= transfer.media_ns + 1 }
    arm = transfer.end
  }

  expect disk.transfer(Arm {}, 0, disk.block_count).end == arm
}

// This only uses the sparse disk to find the edges, so it doesn't share its rules for the stagger.
test "a flawless disk of any scale never waits for more than a sector after a move" (seed: u64) {
  var rng = random.new(seed)
  geometry = any_geometry(edit rng)
  disk = Disk(geometry)
  model = SparseDisk(geometry)
  for _ in 0..50 {
    block = any_edge(edit rng, model)
    if not (0 < block < disk.block_count) { continue }
    transfer = disk.transfer(disk.transfer(Arm {}, block - 1, 1).end, block, 1)
    expect transfer.latency_ns <= transfer.media_ns + 1
  }
}

// The models read a block at a time, so they can't check a transfer of millions.
test "a transfer of any length takes as long as its two parts do" (seed: u64) {
  var rng = random.new(seed)
  geometry = any_geometry(edit rng)
  model = SparseDisk(geometry)
  var disk = Disk(geometry, any_clusters(edit rng, model, any_scale(edit rng, 7) - 1))
  for location in any_clusters(edit rng, model, any_scale(edit rng, 5) - 1) {
    _ = disk.add_defect(location) catch NoFreeSpare(_) { break }
  }

  for _ in 0..20 {
    first = rng.between(0, disk.block_count)
    count = min(any_scale(edit rng, disk.block_count.bit_width()), disk.block_count - first)
    cut = min(if rng.chance(0.5) { rng.between(0, count) } else { any_scale(edit rng, 6) }, count)
    arm = Arm { time_ns: any_scale(edit rng, 40) - 1 }
    in_parts = if end_of(disk, arm, first, cut) is some(middle) {
      end_of(disk, middle, first + cut, count - cut)
    } else {
      none
    }

    expect end_of(disk, arm, first, count) == in_parts
  }
}

test "a transfer of 2^56 blocks is exact" {
  mechanics = Mechanics { ..instant, rpm: 60 }
  disk = Disk(one_zone(4, Zone { cylinders: 1 << 26, sectors_per_track: 1 << 28 }, mechanics))
  expect disk.transfer(Arm {}, 0, 1 << 56).total_ns() == (1 << 28) * 1_000_000_000
}

test "a transfer of 2^56 blocks pays for a slow head switch between all its tracks" {
  mechanics = Mechanics { ..instant, rpm: 60, head_switch: 500ms }
  disk = Disk(one_zone(4, Zone { cylinders: 1 << 26, sectors_per_track: 1 << 28 }, mechanics))
  tracks = 1 << 28
  expect disk.transfer(Arm {}, 0, 1 << 56).total_ns()
    == tracks * 1_000_000_000 + (tracks - 1) * 500_000_000
}

test "the slowest head switch runs the clock out, even if seeks take no time" {
  // The clock has room for 127 of these, with the tracks between them.
  mechanics = Mechanics { ..instant, head_switch: 72_057_594_037_927us }
  disk = Disk(one_zone(2, Zone { cylinders: 1 << 20, sectors_per_track: 1 << 35 }, mechanics))
  expect disk.transfer(Arm {}, 0, 128 << 35) succeeds
  expect disk.transfer(Arm {}, 0, each((128 << 35) + 1, 1 << 56)) fails :time_out_of_range
}

// The rest are about the arm's moves to another cylinder, another head or both, and the stagger
// that allows for them.

// A sector of this zone takes 1 ms.
const zone = Zone { cylinders: 6, sectors_per_track: 10 }
const slow_switch = Mechanics { rpm: 6000, head_switch: 3ms, adjacent_seek: 1ms, full_seek: 9ms }

fn disk_with(zones: [Zone], heads: Int = 2) -> Disk {
  Disk(Geometry { heads, zones: copy zones, mechanics: slow_switch })
}

fn times(transfer: Transfer) -> (Int, Int, Int) {
  (transfer.seek_ns, transfer.latency_ns, transfer.media_ns)
}

test "a move to another cylinder and head takes the longer of the seek and the switch" {
  disk = disk_with([zone])
  expect times(disk.transfer(Arm { cylinder: 1, head: 1 }, 2, 1)) == (3 * ms, 9 * ms, 1 * ms)
  expect times(disk.transfer(Arm { cylinder: 0, head: 1 }, 2, 1)) == (3 * ms, 9 * ms, 1 * ms)
  expect times(disk.transfer(Arm { cylinder: 1, head: 0 }, 2, 1)) == (1 * ms, 1 * ms, 1 * ms)
  expect times(disk.transfer(Arm { cylinder: 2, head: 1 }, 2, 1)) == (5 * ms, 7 * ms, 1 * ms)
}

test "on two cylinders, the only seek is an adjacent one" {
  disk = disk_with([Zone { ..zone, cylinders: 2 }])
  expect times(disk.transfer(Arm { cylinder: 1, head: 0 }, 2, 1)) == (1 * ms, 1 * ms, 1 * ms)
  expect times(disk.transfer(Arm { cylinder: 1, head: 1 }, 2, 1)) == (3 * ms, 9 * ms, 1 * ms)
}

test "a cylinder is staggered for the switch back to head 0" {
  disk = disk_with([zone])
  expect disk.locate(19) == at(0, 1, 2) and disk.locate(20) == at(1, 0, 6)
  expect disk.locate(40) == at(2, 0, 2)

  whole = disk.transfer(Arm {}, 0, 120)
  expect times(whole) == (0, 0, 153 * ms) and (whole.end.cylinder, whole.end.head) == (5, 1)
}

test "if only head 0 has blocks, a cylinder is staggered for the seek alone" {
  for disk in [disk_with([Zone { ..zone, spares_per_cylinder: 10 }]), disk_with([zone], heads: 1)] {
    expect disk.locate(10) == at(1, 0, 1)
    expect times(disk.transfer(Arm {}, 0, 60)) == (0, 0, 65 * ms)
  }
}

test "one block on another head is enough to need the switch" {
  disk = disk_with([Zone { ..zone, spares_per_cylinder: 9 }])
  expect disk.locate(10) == at(0, 1, 3) and disk.locate(11) == at(1, 0, 7)
  expect times(disk.transfer(Arm {}, 0, 66)) == (0, 0, 99 * ms)
}

test "the stagger allows for a switch even if a factory defect saves it" {
  zones: List<Zone> = [Zone { ..zone, spares_per_cylinder: 9 }]
  disk = Disk(Geometry { heads: 2, zones, mechanics: slow_switch }, [at(0, 1, 3)])
  expect disk.locate(9) == at(0, 0, 9) and disk.locate(10) == at(1, 0, 7)
}

test "a zone is staggered for the switch back to head 0" {
  disk = disk_with([Zone { ..zone, cylinders: 1 }, Zone { cylinders: 5, sectors_per_track: 5 }])
  expect disk.locate(20) == at(1, 0, 3)
  expect times(disk.transfer(Arm {}, 0, 21)) == (0, 0, 28 * ms)
}

test "a zone is staggered for the move across one that's all spares" {
  // The seek across takes 5 ms. The last block ends 8 ms into a turn on head 1, or at 0 on head 0.
  mechanics = Mechanics { ..slow_switch, head_switch: 8ms }
  for (spares, sector, total_ms) in [(0, 6, 37), (10, 5, 16)] {
    zones: List<Zone> = [
      Zone { ..zone, cylinders: 1, spares_per_cylinder: spares },
      Zone { ..zone, cylinders: 1, spares_per_cylinder: 20 },
      Zone { ..zone, cylinders: 4 },
    ]

    disk = Disk(Geometry { heads: 2, zones, mechanics })
    block = 20 - spares
    expect disk.locate(block) == at(2, 0, sector)
    expect times(disk.transfer(Arm {}, 0, block + 1)) == (0, 0, total_ms * ms)
  }
}

test "a detour to a spare on another cylinder and head waits for the switch" {
  var disk = disk_with([
    Zone { ..zone, cylinders: 1, spares_per_cylinder: 1 },
    Zone { ..zone, cylinders: 5 },
  ])

  expect disk.add_defect(at(1, 0, 0)) == :moved(Move { block: 24, to: at(0, 1, 2) })
  detour = disk.transfer(Arm { cylinder: 1 }, 23, 3)
  expect times(detour) == (0, 9 * ms, 23 * ms) and (detour.end.cylinder, detour.end.head) == (1, 0)
}

// This uses no model. A seek's time is what the disk charges an arm that has the right head.
test "no move is quicker than its head switch or its seek" (recipe: Recipe, failures: List<u8>) {
  geometry = recipe.geometry()
  var disk = Disk(geometry)
  for block in failures {
    failing = disk.locate(block) else continue
    _ = disk.add_defect(failing) catch NoFreeSpare(_) { break }
  }

  for block in 0..disk.block_count {
    to = disk.locate(block) else panic("no block")
    for cylinder in 0..geometry.zones.sum(each_zone => each_zone.cylinders) {
      seek_ns = disk.transfer(Arm { cylinder, head: to.head }, block, 1).seek_ns
      expect cylinder == to.cylinder or seek_ns >= geometry.mechanics.adjacent_seek.micros() * 1000
      for head in 0..geometry.heads {
        if head == to.head { continue }
        move_ns = disk.transfer(Arm { cylinder, head }, block, 1).seek_ns
        expect move_ns >= geometry.mechanics.head_switch.micros() * 1000 and move_ns >= seek_ns
      }
    }
  }
}

// An adjacent seek takes 1 ms, one across the middle zone nearly 7 ms, and a turn 10 ms.
test "reading straight through loses no turn, whichever head each zone ends on" {
  mechanics = Mechanics { ..slow_switch, head_switch: each(999us, 1ms, 1001us, 8ms, 25ms) }
  zones = List.filled_by(3, _ => {
    Zone { ..zone, cylinders: 2, spares_per_cylinder: each(0, 9, 10, 20) }
  })

  disk = Disk(Geometry { heads: 2, zones, mechanics })
  var arm = Arm {}
  for block in 0..disk.block_count {
    transfer = disk.transfer(arm, block, 1)
    if block > 0 { expect transfer.latency_ns < 1 * ms }
    arm = transfer.end
  }

  expect disk.transfer(Arm {}, 0, disk.block_count).end == arm
}

// It has one head, or else a head switch that's no slower than its adjacent seek.
fn any_geometry_with_no_slow_switch(edit rng: Rng) -> Geometry {
  heads = rng.between(1, 3)
  zones = List.filled_by(rng.between(1, 4), number => {
    size = 9 - 2 * number
    spares = rng.between(0, heads * size)
    Zone { cylinders: rng.between(1, 3), sectors_per_track: size, spares_per_cylinder: spares }
  })

  seek_steps = rng.below(20)
  mechanics = Mechanics {
    rpm: 7200,
    head_switch: rng.between(0, if heads == 1 { 40 } else { seek_steps }) * 500us,
    adjacent_seek: seek_steps * 500us,
    full_seek: 12ms,
  }

  Geometry { heads, zones, mechanics }
}

// The checksum was taken while every seek still included its head switch.
test "a disk with one head or a quick head switch keeps its answers" {
  var rng = random.new(1), checksum = 0
  for _ in 0..500 {
    geometry = any_geometry_with_no_slow_switch(edit rng)
    var disk = Disk(geometry, [Location { cylinder: 0, head: 0, sector: rng.below(9) }])
    var arm = Arm {}
    for _ in 0..disk.block_count {
      block = rng.below(disk.block_count)
      from = disk.locate(block) else panic("no block")
      transfer = disk.transfer(arm, block, rng.between(1, disk.block_count - block))
      arm = copy transfer.end
      answers = [
        from.cylinder,
        from.head,
        from.sector,
        transfer.seek_ns,
        transfer.media_ns,
        arm.time_ns,
      ]
      for answer in answers { checksum = checksum *% 1_000_003 +% answer }
      if rng.chance(0.2) {
        _ = disk.add_defect(from) catch NoFreeSpare(_) { continue }
      }
    }
  }

  expect checksum == -4_921_829_846_262_684_607
}
