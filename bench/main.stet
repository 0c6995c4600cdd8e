// Times each call on a disk of about 20 TB, with more and more defects.

import platter { Arm, Disk, Geometry, Location, Mechanics, Zone }
import random { Rng }

const heads = 18
const zone_count = 40
const zone_cylinders = 12_500
const calls = 1_000_000

fn track_size(zone: Int) -> Int { 750 - 10 * zone }

fn geometry() -> Geometry {
  zones = List.filled_by(zone_count, zone => Zone {
    cylinders: zone_cylinders,
    sectors_per_track: track_size(zone),
    spares_per_cylinder: 4,
  })

  mechanics = Mechanics { rpm: 7200, head_switch: 700us, adjacent_seek: 1ms, full_seek: 16ms }
  Geometry { heads, zones, mechanics }
}

fn random_sectors(edit rng: Rng, count: Size) -> List<Location> {
  List.filled_by(count, _ => {
    cylinder = rng.below(zone_count * zone_cylinders)
    sector = rng.below(track_size(cylinder / zone_cylinders))
    Location { cylinder, head: rng.below(heads), sector }
  })
}

// The checksum is printed so that the compiler can't drop the work.
fn time<E>(name: Str, count: Int, work: fn(Int) -> Int fails E) fails E {
  start = Clock.monotonic()
  var checksum = 0
  for index in 0..count { checksum ^= work(index) }
  each_ns = F64((Clock.monotonic() - start).micros()) * 1000.0 / F64(count)
  Console.print("  {name.pad_end(24)}{each_ns.to_fixed(1).pad_start(14)} ns  ({checksum})")
}

fn measure(factory_count: Size, grown_count: Size) {
  Console.print("{factory_count.with_commas()} factory defects, {grown_count.with_commas()} grown")
  var rng = random.new(1), disk = Disk(geometry())
  factory = random_sectors(edit rng, factory_count)
  time("new", 1, _ => {
    disk = Disk(geometry(), factory)
    disk.block_count
  })

  grown = random_sectors(edit rng, grown_count)
  if grown_count > 0 {
    time("add_defect", grown_count, index => Int(disk.add_defect(grown[index]) is :moved(_)))
  }

  blocks = List.filled_by(calls, _ => rng.below(disk.block_count - 256))
  sectors = random_sectors(edit rng, calls)
  time("locate, in order", calls, index => digest(disk.locate(index)))
  time("locate, at random", calls, index => digest(disk.locate(blocks[index])))
  time("block_at, at random", calls, index => disk.block_at(sectors[index]) else -1)
  var arm = Arm {}
  time("transfer, 256 blocks", calls, index => {
    arm = disk.transfer(arm, blocks[index], 256).end
    arm.time_ns
  })

  time("transfer, whole disk", 1, _ => disk.transfer(arm, 0, disk.block_count).total_ns())
  time("runs, 256 blocks", calls, index => disk.runs(blocks[index], 256, 256).size)
  time("timeline, 256 blocks", calls, index => disk.timeline(arm, blocks[index], 256, 256).size)
  time("track_map", calls, index => {
    disk.track_map(sectors[index].cylinder, sectors[index].head)?.size else panic("no such track")
  })

  time("add_track_defect", 1000, index => {
    disk.add_track_defect(sectors[index].cylinder, sectors[index].head).size
  })
}

fn digest(found: Location?) -> Int {
  location = found else panic("the block is on the disk")
  location.cylinder + location.head + location.sector
}

fn main() {
  measure(0, 0)
  measure(10_000, 1000)
  measure(1_000_000, 1_000_000)
}
