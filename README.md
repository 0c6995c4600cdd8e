# platter

Translates block numbers to cylinders, heads and sectors on an invented zoned disk, and back. It slides the numbering past factory defects, staggers tracks to allow for head movement, moves blocks to spares when their sectors or whole tracks fail, and estimates transfer times. It also lists the runs of a range, a transfer's timeline and what a track holds. It's a Stet package for authors of storage simulators.

Add it to a project with `stet add PATH/TO/THIS/FOLDER disks/platter`. That takes a minute or two, since it checks the proof that the package never panics. Your first build and your first `stet prove` each repeat some of that, in about half a minute.

```stet
import disks/platter { Arm, Disk, Geometry, Location, Mechanics, Zone }

fn main() {
  geometry = Geometry {
    heads: 4,
    zones: [
      Zone { cylinders: 1000, sectors_per_track: 600, spares_per_cylinder: 2 },
      Zone { cylinders: 1000, sectors_per_track: 400, spares_per_cylinder: 2 },
    ],
    mechanics: Mechanics { rpm: 7200, head_switch: 700us, adjacent_seek: 1ms, full_seek: 16ms },
  }

  factory_defects = [Location { cylinder: 0, head: 0, sector: 3 }]
  var disk = Disk(geometry, factory_defects)
  location = disk.locate(1_000_000) else panic("the disk has almost 4 million blocks")
  Console.print("{location}")  // cylinder 417, head 0, sector 443

  if disk.add_defect(location) is :moved(move) {
    Console.print("{move.to}")  // cylinder 417, head 3, sector 559
  }

  // Each transfer starts from where the last one left the arm.
  first = disk.transfer(Arm {}, 5000, 64)
  second = disk.transfer(first.end, 5064, 64)
  Console.print("{first.total_ns()} ns, then {second.total_ns()} ns")  // 9958332 ns, then 888889 ns

  // A request splits at each track's end, and around the moved block. 10 is the most runs to list.
  for run in disk.runs(999_950, 256, limit: 10) {
    Console.print("{run.count} from block {run.first_block}, at {run.location}")
  }
  // 15 from block 999950, at cylinder 416, head 3, sector 320
  // 35 from block 999965, at cylinder 417, head 0, sector 408
  // 1 from block 1000000, at cylinder 417, head 3, sector 559
  // 205 from block 1000001, at cylinder 417, head 0, sector 444

  // The same runs, and when each one's data has arrived.
  for timed in disk.timeline(second.end, 999_950, 256, limit: 10) {
    Console.print("{timed.move_ns} + {timed.wait_ns} + {timed.read_ns} ns, to {timed.end.time_ns}")
  }
  // 7819751 + 2444138 + 208333 ns, to 21319443
  // 1000000 + 13889 + 486111 ns, to 22819443
  // 700000 + 911111 + 13889 ns, to 24444443
  // 700000 + 6022222 + 2847222 ns, to 34013887

  // What the moved block's new track holds.
  for stretch in disk.track_map(417, 3) else panic("the disk has that track") {
    Console.print("{stretch.count} from sector {stretch.first_sector}: {stretch.usage}")
  }
  // 598 from sector 561: unmoved_blocks(1001765)
  // 1 from sector 559: moved_blocks(1000000)
  // 1 from sector 560: free_spares

  // A scratch takes out that whole track, so the moved block has to move again.
  moves = disk.add_track_defect(417, 3)
  Console.print("{moves.size} blocks moved")  // 599 blocks moved
  for move in moves.first_items(2) { Console.print("block {move.block} to {move.to}") }
  // block 1000000 to cylinder 416, head 3, sector 335
  // block 1001765 to cylinder 416, head 3, sector 336
}
```

demo/main.stet draws a tiny disk before and after two failures. Build it with `stet build demo/main.stet -o tmp/demo`, and run `tmp/demo`.

| Call | What it does |
|-|-|
| `Disk(geometry, factory_defects)` | Lays out a disk. It fails with a `GeometryError`, or with `NotOnDisk` for a defect. |
| `block_count`, `free_spare_count()` | The disk's capacity, which never changes, and how many spares are left. |
| `locate(block)` | The block's `Location`, or none if there's no such block. |
| `block_at(location)` | The sector's block, or none if it holds none. |
| `contents(location)` | `:block(n)`, `:free_spare`, `:factory_defect` or `:grown_defect`, or none if it's off the disk. |
| `add_defect(location)` | Records a failure, and returns `:moved(move)`, `:spare_retired` or `:already_defective`. It fails with `NotOnDisk` or `NoFreeSpare`. |
| `add_track_defect(cylinder, head)` | Records that a whole track has failed, and returns a `Move` for each block that lay on it, lowest first. A `Move` has its `block`, and the place that it went `to`. It fails with `NotOnDisk`, for the track's sector 0, or `NoFreeSpare`, for the lowest block that can't have one. |
| `transfer(arm, first_block, count)` | The `seek_ns`, `latency_ns` and `media_ns` of reading those blocks in order, and the arm at its `end`. It fails with a `TransferError`. |
| `runs(first_block, count, limit)` | Up to `limit` of the range's runs, in order. A `Run` has its `first_block`, its `count`, the first block's `location`, and `has_moved`. It fails with `:blocks_not_on_disk`. |
| `timeline(arm, first_block, count, limit)` | The same runs with their times. A `TimedRun` has its `run`, its `move_ns`, `wait_ns` and `read_ns`, and the arm at its `end`. It fails with a `TransferError`. |
| `track_map(cylinder, head)` | The track's stretches, or none if it's off the disk. A `Stretch` has its `first_sector`, its `count` and its `usage`, which is `:unmoved_blocks(first)`, `:moved_blocks(first)`, `:free_spares`, `:factory_defects` or `:grown_defects`. |

## The disk
- **Order.** Blocks go once around a track, then to the next head, and then to the next cylinder inward. Cylinder 0 is the outermost, and no zone has longer tracks than the one outside it. Sectors are physical, so sector 0 is at the same angle on every track.
- **Spares** are the last sectors of each cylinder, in that order. A zone may have none, or nothing else.
- **Stagger** comes from the mechanics. Each track starts late by the time of the move to it, rounded up to whole sectors. For a cylinder's first track, that's the move from the last sector before it that isn't a spare, so it's the seek alone if that sector is on head 0. Defects have no effect on the stagger.
- **A factory defect** pushes all the later blocks along by one sector, and costs a block of capacity. On a spare, it just costs the spare.
- **A later defect** sends its block to a free spare on the cylinder nearest the block's original one. The outer cylinder wins a tie, and within a cylinder the first spare does.
- **A failed track** has a later defect at each sector, except that a factory defect stays one. Its free spares are lost first. Then its blocks go to spares by the same rule, lowest first, including any that had moved there. If the other tracks have too few free spares, it's refused and nothing changes. The error names one block, and the track's `track_map` gives all the blocks that are left on it. Reporting an accepted track again gives an empty answer.
- **Time** is in nanoseconds, from a moment when sector 0 began to pass. A seek takes from `adjacent_seek` to `full_seek`, by the square root of its distance. A move to another head takes `head_switch`, and one that changes both cylinder and head takes the longer of the two times. A moved block costs a detour to its spare and back. There's no cache, bus or reordering, and writes take as long as reads.
- **Limits.** A disk can have 2^56 sectors, and each has to take at least 1 ns to pass. A move can take 2^56 ns, and the clock runs to 2^63 - 1 ns.

## Runs, timelines and maps
- **A run** is as many consecutive blocks of the range as lie in consecutive sectors of one track. Passing sector 0 doesn't end it. Moved blocks can share a run with each other, but never with unmoved ones.
- **The limit** never shortens a run, so asking again from the next block gives exactly the rest. A limit of 0 or less gives no runs, and a generous one costs nothing. A range has at least a run for each of its tracks, so ask for a huge one in pieces, or the list won't fit in memory. A bad range is refused whatever the limit.
- **A timeline** agrees with the transfer of the blocks that it lists. Its first move and wait are that transfer's seek and latency, and the rest add up to its media time. Passing over a defect is part of the next run's move or wait. Once the range is good, it's refused just when that transfer would be, so runs beyond the limit can't run the clock out.
- **A map** goes once around its track, from the sector where the stagger starts it, even if that's a defect or a spare. In a zone that's all spares, that's sector 0. Each stretch is as long as it can be, but the last never joins the first. Its blocks have consecutive, rising numbers. Neighboring defects of one kind join, whether or not they lie on spares.

## Speed and memory
Memory grows only with the zones and defects. A translation takes constant time if those are spread out, and logarithmic time if they're bunched. A transfer's work is about that of a translation for each zone and defect that it crosses. So is that of `runs`, `timeline` and `track_map`, with a few more for each run or stretch that they list. A moved block counts as a defect, wherever its failed sector is. Their work never grows with the sectors that they cover, or with what's beyond the limit. A timeline that's refused lists nothing first, so it only pays for the zones and defects within its limit, however many tracks that has. Now and then `add_defect` rebuilds an index at a larger size, and that call's work grows with the disk's defects.

A track that `add_track_defect` refuses costs about as much work and memory as its map, however many sectors it has. If it's accepted, each of its sectors counts as one defect, so it may cost about as much as reporting them singly and keeping the answers. An accepted track of billions of sectors won't fit in memory.

Nearly every call reads just one cache line about the defects (core/index.stet), so on many disks at once its time is mostly one wait for memory. These are rough times on a shared Xeon, where that wait is about 150 ns.

bench/replay.stet replays 20 million requests on 24 disks of 5 billion sectors, each with 100,000 factory defects and 20,000 later ones. A request makes a call each to `locate`, `block_at` and `transfer`. The disks take 0.1 s to build and the trace takes 6 s, or 300 ns a request, and the program peaks at 32 MB.

bench/main.stet times each call on one such disk, at random places:

| Defects, factory and later | `locate` | `block_at` | `add_defect` | `transfer` of 256 blocks |
|-|-:|-:|-:|-:|
| None | 10 ns | 10 ns | | 50 ns |
| 10,000 and 1,000 | 15 ns | 30 ns | 0.5 µs | 50 ns |
| A million of each | 90 ns | 120 ns | 1.3 µs | 470 ns |

`runs` or `timeline` of 256 blocks, or a `track_map`, takes about 0.1 µs on the first two disks, and 0.5 to 1 µs on the last. `add_track_defect` takes about as long as an `add_defect` for each sector. The program peaks at about 75 MB, including its own inputs.

## What's proved
These hold on every disk, after any defects. The claims are in platter.stet, queries.stet and tracks.stet, and those that span several calls in proved.stet.
- **Every block has a healthy sector of its own.** `locate` has an answer for exactly the blocks from 0 to `block_count - 1`. That sector was never given as a factory defect or accepted as a later one, no other block has it, and `block_at` gives the block back. Whatever block `block_at` finds in a sector, `locate` finds it there. A failure that's refused for want of a spare isn't recorded, so its blocks stay where they were and still count as healthy.
- **Slipping.** A new disk has exactly its geometry's sectors, and only the given ones are defects. Every other sector is a free spare or holds a block, so the numbering has no gaps. Blocks that haven't moved lie in the order of their numbers.
- **A new defect moves no other block,** and never changes the capacity. The failed sector is recorded, and stays a defect for good. No other sector's use changes, except that of the spare that gets the block. The answer says truly whether the sector held a block, was a free spare or was a defect already.
- **A moved block is at the place that's reported.** That was a free spare, and no free one was on a cylinder nearer the block's original one. The outer cylinder wins a tie, and within a cylinder the first spare does.
- **Refusals.** A geometry is accepted exactly when it's valid, as `is_valid` in core/geometry.stet defines that, and its defects are on it. A later defect is refused only if it's off the disk, or if its sector holds a block and no spare is free. Then nothing changes, and the error names that sector or block.
- **A failed track is all defects,** once it's accepted. Its factory defects stay factory defects, and its other sectors become later defects. No block is lost or left on it, and the capacity and the stagger stay as they were. No other sector's use changes, except those of the spares that get its blocks.
- **A failed track's answer** lists the blocks that lay on it, once each and in rising order, with their new places. No other block moves. Lowest first, each gets the nearest free spare that's left on another track, with ties settled as above.
- **A track is refused** exactly when it's off the disk, or has more blocks than the other tracks have free spares. The error names its sector 0, or the lowest block that can't have a spare. Nothing changes, so all of its blocks stay on it, and not just the one that's named.
- **`free_spare_count`** is 0 exactly when no spare is free, and each sector that becomes a later defect takes 1 from it.
- **A transfer's times add up.** Its three parts aren't negative, their sum is the time that passes, and it leaves the arm on the disk.
- **Runs tell the truth.** They cover the range's blocks once each, in order, until the range ends or the limit is reached. Each block is in the sector that its run gives it, and `has_moved` says truly whether that's a spare. Each run is as long as it can be.
- **A timeline's runs** meet the same rules. Each starts from the arm that the one before it left, and ends on its own track. Its times add up as a transfer's do.
- **A bad range or arm is refused.** `transfer`, `runs` and `timeline` fail with `:blocks_not_on_disk` exactly when the range is off the disk. Otherwise `runs` succeeds, and the other two fail with `:arm_not_on_disk` exactly when the arm is off it.
- **Maps tell the truth.** Every track on the disk has one, and no other does. It covers each sector once, in order from the track's start, with its real use. Each stretch is as long as it can be, except that the last never joins the first.
- **No call panics or runs forever,** unless memory or the stack runs out. A call that isn't refused may need more memory than there is, for a huge failed track or a huge list, and no limit stops that. The other exception is `total_ns` on a `Transfer` that you made up, which requires that the sum fits in an Int.

Those rest on proofs that the index is never wrong (core/index.stet), and that the packed tables give back what was put in them (core/packed_list.stet, core/slips.stet and core/packed_map.stet).

The proofs stop short of these:
- **The stagger.** "Order" and "first" count from where each track starts. That it starts at the right sector is only tested.
- **Times.** That a transfer or a timeline has the right times is only tested, and so is the track where a transfer ends. So is `:time_out_of_range`: the proofs would allow it for any range and arm that are on the disk.
- **The limits on a geometry.** The proof takes their values from the code, so those are only tested.
- **Speed and memory** are only tested.

## What's only tested
- The stagger, and a transfer's times and the track where it ends. They're compared exactly with a plain disk that lists every sector (support/plain.tests), and for disks of up to 2^56 sectors with one that lists only its defects (support/sparse.tests), on generated geometries and defects. So is each of the answers above.
- A timeline's times, which are compared exactly with the plain disk's (queries.tests), and that it agrees with the transfer of its blocks, and runs the clock out just when that does.
- That a map starts at the right sector, against both of those disks.
- That a transfer of any length takes as long as its two parts do.
- That reading straight through a flawless disk, of any size, never waits longer than a sector after a move, whether a seek or a head switch is the slower.
- That no move to another head is quicker than a head switch, and no move to another cylinder is quicker than that seek (transfers.tests).
- That a disk with one head, or with a head switch no slower than its adjacent seek, has the answers that it had when every seek included its head switch. That's a checksum over 500 small disks (transfers.tests).
- The limits on a geometry, and which error each bad one gets.
- That the index answers nearly every question by itself.
- That no call does more work than is said above, however the defects are bunched (work.tests).
- That a refused track or timeline of any length stays within the work and memory that its zones and defects allow (tracks.tests and queries.tests).
- That memory is in proportion to the zones and defects (work.tests), and doesn't grow with a disk's size, by using disks of 2^56 sectors.
- That the answers to bench/replay.stet's whole trace have the checksum that they had before the package was tuned (test/replay.sh).
- That `stet add` reports no unproved guard, loop or panic, and that the example above prints what it says (slow/add.sh, which isn't part of the gate).

Some indexes and sums are still checked at run time, although those checks are proved never to fail.
