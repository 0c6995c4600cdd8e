# platter

Translates block numbers to cylinders, heads and sectors on an invented zoned disk, and back. It slides the numbering past factory defects, staggers tracks to allow for head movement, moves blocks to spares when their sectors fail, and estimates transfer times. It's a Stet package for authors of storage simulators.

Add it to a project with `stet add PATH/TO/THIS/FOLDER disks/platter`.

```stet
import disks/platter { Arm, Disk, Geometry, Location, Mechanics, Zone }

fn main() {
  geometry = Geometry {
    heads: 4,
    zones: [
      Zone { cylinders: 1000, sectors_per_track: 600, spares_per_cylinder: 2 },
      Zone { cylinders: 1000, sectors_per_track: 400, spares_per_cylinder: 2 },
    ],
    mechanics: Mechanics { rpm: 7200, head_switch: 700us, adjacent_seek: 1ms, full_seek: 16ms },
  }

  factory_defects = [Location { cylinder: 0, head: 0, sector: 3 }]
  var disk = Disk(geometry, factory_defects)
  location = disk.locate(1_000_000) else panic("the disk has almost 4 million blocks")
  Console.print("{location}")  // cylinder 417, head 0, sector 443

  if disk.add_defect(location) is :moved(move) {
    Console.print("{move.to}")  // cylinder 417, head 3, sector 559
  }

  // Each transfer starts from where the last one left the arm.
  first = disk.transfer(Arm {}, 5000, 64)
  second = disk.transfer(first.end, 5064, 64)
  Console.print("{first.total_ns()} ns, then {second.total_ns()} ns")  // 9958332 ns, then 888889 ns
}
```

demo/main.stet draws a tiny disk before and after two failures. Build it with `stet build demo/main.stet -o tmp/demo`, and run `tmp/demo`.

| Call | What it does |
|-|-|
| `Disk(geometry, factory_defects)` | Lays out a disk. It fails with a `GeometryError`, or with `NotOnDisk` for a defect. |
| `block_count`, `free_spare_count()` | The disk's capacity, which never changes, and how many spares are left. |
| `locate(block)` | The block's `Location`, or none if there's no such block. |
| `block_at(location)` | The sector's block, or none if it holds none. |
| `contents(location)` | `:block(n)`, `:free_spare`, `:factory_defect` or `:grown_defect`, or none if it's off the disk. |
| `add_defect(location)` | Records a failure, and returns `:moved(move)`, `:spare_retired` or `:already_defective`. It fails with `NotOnDisk` or `NoFreeSpare`. |
| `transfer(arm, first_block, count)` | The `seek_ns`, `latency_ns` and `media_ns` of reading those blocks in order, and the arm at its `end`. It fails with a `TransferError`. |

## The disk
- **Order.** Blocks go once around a track, then to the next head, and then to the next cylinder inward. Cylinder 0 is the outermost, and no zone has longer tracks than the one outside it. Sectors are physical, so sector 0 is at the same angle on every track.
- **Spares** are the last sectors of each cylinder, in that order. A zone may have none, or nothing else.
- **Stagger** comes from the mechanics. Each track starts late by the time of a head switch or a seek, rounded up to whole sectors.
- **A factory defect** pushes all the later blocks along by one sector, and costs a block of capacity. On a spare, it just costs the spare.
- **A later defect** sends its block to a free spare on the cylinder nearest the block's original one. The outer cylinder wins a tie, and within a cylinder the first spare does.
- **Time** is in nanoseconds, from a moment when sector 0 began to pass. A seek takes from `adjacent_seek` to `full_seek`, by the square root of its distance, and includes any head switch. A moved block costs a detour to its spare and back. There's no cache, bus or reordering, and writes take as long as reads.
- **Limits.** A disk can have 2^56 sectors, and each has to take at least 1 ns to pass. A move can take 2^56 ns, and the clock runs to 2^63 - 1 ns.

## Speed and memory
Memory grows only with the zones and defects. A translation takes constant time if those are spread out, and logarithmic time if they're bunched. A transfer's work grows with the zones and defects that it crosses. Now and then `add_defect` rebuilds an index at a larger size, and that call's work grows with the disk's defects.

Nearly every call reads just one cache line about the defects (core/index.stet), so on many disks at once its time is mostly one wait for memory. These are rough times on a shared Xeon, where that wait is about 150 ns.

bench/replay.stet replays 20 million requests on 24 disks of 5 billion sectors, each with 100,000 factory defects and 20,000 later ones. A request makes a call each to `locate`, `block_at` and `transfer`. The disks take 0.1 s to build and the trace takes 6 s, or 300 ns a request, and the program peaks at 32 MB.

bench/main.stet times each call on one such disk, at random places:

| Defects, factory and later | `locate` | `block_at` | `add_defect` | `transfer` of 256 blocks |
|-|-:|-:|-:|-:|
| None | 10 ns | 10 ns | | 50 ns |
| 10,000 and 1,000 | 15 ns | 30 ns | 0.5 µs | 50 ns |
| A million of each | 90 ns | 120 ns | 1.3 µs | 470 ns |

It peaks at about 70 MB, including its own inputs.

## What's proved
These hold for every call that returns.
- A defect that's refused changes nothing, and no defect changes the capacity. If a defect is accepted where `block_at` finds a block, that's the block that is reported as moved.
- `locate` has an answer for exactly the blocks from 0 to `block_count - 1`.
- The fast division, and the fast search of a sorted list that finds a zone, give the plain answers.

## What's only tested
- The whole round trip from a block to its own healthy sector and back, the slipping, the stagger, the choice of spare, and transfer times. They're compared exactly with a plain disk that lists every sector (plain.tests), and for disks of up to 2^56 sectors with one that lists only its defects (sparse.tests), on generated geometries and defects.
- That a new defect moves no other block, and that no block is lost or shared as every sector fails in turn.
- That the index is never wrong, and that the packed tables behind it agree with plain lists and maps.
- That reading straight through a flawless disk never waits longer than a sector after a move.
- That memory doesn't grow with a disk's size, by using disks of 2^56 sectors.
- That the answers to bench/replay.stet's whole trace have the checksum that they had before the package was tuned (test/replay.sh).

Indexes and arithmetic that aren't proved safe are checked at run time.
