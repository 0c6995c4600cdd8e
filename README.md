# platter

platter is a Stet package for authors of storage simulators. You describe a spinning disk and its flaws, and it tells you where each block really lies and how long it takes to read. When a sector fails, it moves that sector's block to a healthy one nearby, as a real drive would.

Add it to a project with `stet add PATH/TO/THIS/FOLDER disks/platter`. That takes a minute or two, since it checks the proof that the package never panics. Your first build and your first `stet prove` each repeat some of that, in about half a minute.

## A first example
This program lays out a disk, finds a block, reports that the block's sector has failed, and times a transfer.

```stet
import disks/platter { Arm, Disk, Geometry, Mechanics, Zone }

fn main() {
  zone = Zone { cylinders: 1000, sectors_per_track: 600, spares_per_cylinder: 2 }
  mechanics = Mechanics { rpm: 7200, head_switch: 700us, adjacent_seek: 1ms, full_seek: 16ms }
  var disk = Disk(Geometry { heads: 4, zones: [zone], mechanics })

  location = disk.locate(1_000_000) else panic("the disk has over 2 million blocks")
  Console.print("The block is at {location}.")

  if disk.add_defect(location) is :moved(move) { Console.print("It moved to {move.to}.") }

  // Arm {} is over cylinder 0 and head 0, at time 0.
  transfer = disk.transfer(Arm {}, first_block: 5000, count: 64)
  Console.print("Reading 64 blocks takes {transfer.total_ns()} ns.")
}
```

```text
The block is at cylinder 417, head 0, sector 442.
It moved to cylinder 417, head 3, sector 559.
Reading 64 blocks takes 9944444 ns.
```

To time a series of transfers, give each one the arm that the last one left, which is its `end`.

demo/main.stet draws a tiny disk before and after two failures. Build it with `stet build demo/main.stet -o tmp/demo`, and run `tmp/demo`.

## How a disk works
A disk has a *head* for each of its surfaces, and one *arm* moves them all together. The circle under one head is a *track*, and the tracks under all the heads make a *cylinder*. A track is cut into *sectors*, and sector 0 is at the same angle on every track. A `Location` names a sector by its cylinder, head and sector. A *block* is a sector's worth of data, which programs know only by its number.

**Zones.** A *zone* is a group of neighboring cylinders whose tracks all have the same number of sectors. Cylinder 0 is the outermost, and no zone has longer tracks than the one outside it. Blocks are numbered once around a track, then on the next head, and then on the next cylinder inward.

**Spares.** The last sectors of each cylinder, in that order, are *spares*. They stay free until a block needs a new place. A zone may have no spares, or nothing else.

**Stagger.** The disk keeps turning while the heads move, so each track's first block is placed further around than the last track ended. This *stagger* is the time of the move, rounded up to whole sectors. For a cylinder's first track, that's the move from the last sector before it that isn't a spare, which needs no change of head if that sector is on head 0. Defects have no effect on the stagger.

**Factory defects.** A *factory defect* is a bad sector that you list when you lay out the disk. The numbering steps over it, which pushes all the later blocks along by one sector and costs a block of capacity. On a spare, it just costs the spare.

**Grown defects.** A *grown defect* is a sector that fails later, which you report with `add_defect`. The calls show it as `:grown_defect`. Its block moves to a free spare on the cylinder nearest the block's original one, even if the block has moved before. The outer cylinder wins a tie, and within a cylinder the first spare does. Reporting a known defect again changes nothing, and isn't an error. If a block needs a spare and none is free, the report is refused and nothing is recorded, so `locate` still gives that sector and `transfer` still reads it.

**Failed tracks.** `add_track_defect` makes every sector of a track a grown defect, except that a factory defect stays one. The track's free spares are lost first. Then its blocks go to spares by the same rule, lowest first, including any that had moved there. If the other tracks have too few free spares, the report is refused and nothing changes. The error names one block, and `track_map` gives all the blocks that are left on the track. Reporting an accepted track again gives an empty answer.

**Time.** Times are in nanoseconds, from a moment when sector 0 began to pass. A *seek* is a move to another cylinder, and takes from `adjacent_seek` to `full_seek`, by the square root of its distance. A move to another head takes `head_switch`, which may be slower than a seek. Any move that changes both takes the longer of the two times, whether it starts a transfer or comes in the middle of one. A moved block costs a detour to its spare and back. There's no cache, bus or reordering, and writes take as long as reads.

**Limits.** A disk can have 2^56 sectors, and each has to take at least 1 ns to pass. A move can take 2^56 ns, and the clock runs to 2^63 - 1 ns.

## Following a transfer piece by piece
A *run* is as many consecutive blocks of a range as lie in consecutive sectors of one track. Passing sector 0 doesn't end it. Moved blocks can share a run with each other, but never with unmoved ones. `runs` lists a range's runs, and `timeline` lists them with their times. Here a range is split by a moved block and by the end of a track.

```stet
import disks/platter { Arm, Disk, Geometry, Location, Mechanics, Zone }

fn main() {
  zone = Zone { cylinders: 3, sectors_per_track: 10, spares_per_cylinder: 4 }
  mechanics = Mechanics { rpm: 6000, head_switch: 2ms, adjacent_seek: 3ms, full_seek: 9ms }
  var disk = Disk(Geometry { heads: 2, zones: [zone], mechanics })
  _ = disk.add_defect(Location { cylinder: 0, head: 0, sector: 4 })

  for run in disk.runs(first_block: 2, count: 10, limit: 100) {
    Console.print("{run.count} from block {run.first_block}, at {run.location}")
  }

  for timed in disk.timeline(Arm {}, first_block: 2, count: 10, limit: 100) {
    Console.print("move {timed.move_ns}, wait {timed.wait_ns}, read {timed.read_ns}")
  }
}
```

```text
2 from block 2, at cylinder 0, head 0, sector 2
1 from block 4, at cylinder 0, head 1, sector 8
5 from block 5, at cylinder 0, head 0, sector 5
2 from block 10, at cylinder 0, head 1, sector 2
move 0, wait 2000000, read 2000000
move 2000000, wait 2000000, read 1000000
move 2000000, wait 4000000, read 5000000
move 2000000, wait 0, read 2000000
```

The `limit` is the most runs to list. It never shortens a run, so asking again from the next block gives exactly the rest. A limit of 0 or less gives no runs, and a generous one costs nothing. A range has at least a run for each of its tracks, so ask for a huge one in pieces, or the list won't fit in memory. A bad range is refused whatever the limit.

A timeline agrees with the transfer of the blocks that it lists. Its first move and wait are that transfer's seek and latency, and the rest add up to its media time. Passing over a defect is part of the next run's move or wait. Once the range is good, a timeline is refused just when that transfer would be, so runs beyond the limit can't run the clock out.

## Looking at a track
A *stretch* is as many consecutive sectors of a track as have one use, and `track_map` lists a track's stretches. This program maps a track that has a factory defect, and then reports that the whole track has failed.

```stet
import disks/platter { Disk, Geometry, Location, Mechanics, Zone }

fn main() {
  zone = Zone { cylinders: 3, sectors_per_track: 10, spares_per_cylinder: 4 }
  mechanics = Mechanics { rpm: 6000, head_switch: 2ms, adjacent_seek: 3ms, full_seek: 9ms }
  factory_defects = [Location { cylinder: 0, head: 1, sector: 4 }]
  var disk = Disk(Geometry { heads: 2, zones: [zone], mechanics }, factory_defects)

  for stretch in disk.track_map(cylinder: 0, head: 1) else panic("the disk has that track") {
    Console.print("{stretch.count} from sector {stretch.first_sector}: {stretch.usage}")
  }

  for move in disk.add_track_defect(cylinder: 0, head: 1) {
    Console.print("block {move.block} moved to {move.to}")
  }
}
```

```text
2 from sector 2: unmoved_blocks(10)
1 from sector 4: factory_defects
3 from sector 5: unmoved_blocks(12)
4 from sector 8: free_spares
block 10 moved to cylinder 1, head 1, sector 9
block 11 moved to cylinder 1, head 1, sector 0
block 12 moved to cylinder 1, head 1, sector 1
block 13 moved to cylinder 1, head 1, sector 2
block 14 moved to cylinder 2, head 1, sector 0
```

A map goes once around its track, from the sector where the stagger starts it, even if that's a defect or a spare. In a zone that's all spares, that's sector 0. The last stretch never joins the first. A stretch's blocks have consecutive, rising numbers. Neighboring defects of one kind join, whether or not they lie on spares.

## The calls
| Call | What it does |
|-|-|
| `Disk(geometry, factory_defects)` | It lays out a disk. It fails with a `GeometryError`, or with `NotOnDisk` for a defect. |
| `block_count`, `free_spare_count()` | These are the disk's capacity, which never changes, and the number of spares that are left. |
| `locate(block)` | It returns the block's `Location`, or none if there's no such block. |
| `block_at(location)` | It returns the sector's block, or none if it holds none. |
| `contents(location)` | It returns `:block(n)`, `:free_spare`, `:factory_defect` or `:grown_defect`, or none if the sector is off the disk. |
| `add_defect(location)` | It records a grown defect, and returns `:moved(move)`, `:spare_retired` or `:already_defective`. A `Move` has its `block`, and the place that it went `to`. It fails with `NotOnDisk` or `NoFreeSpare`. |
| `add_track_defect(cylinder, head)` | It records that a whole track has failed, and returns a `Move` for each block that lay on it, lowest first. It fails with `NotOnDisk`, for the track's sector 0, or `NoFreeSpare`, for the lowest block that can't have one. |
| `transfer(arm, first_block, count)` | It times the reading of those blocks in order. A `Transfer` has the `seek_ns` to reach the first block's track, the `latency_ns` until that block comes around, the `media_ns` from there on, and the arm at its `end`. It fails with `:blocks_not_on_disk`, `:arm_not_on_disk` or `:time_out_of_range`, which are the cases of `TransferError`. |
| `runs(first_block, count, limit)` | It returns up to `limit` of the range's runs, in order. A `Run` has its `first_block`, its `count`, the first block's `location`, and `has_moved`. It fails with `:blocks_not_on_disk`. |
| `timeline(arm, first_block, count, limit)` | It returns the same runs with their times. A `TimedRun` has its `run`, its `move_ns`, `wait_ns` and `read_ns`, and the arm at its `end`. It fails with a `TransferError`. |
| `track_map(cylinder, head)` | It returns the track's stretches, or none if the track is off the disk. A `Stretch` has its `first_sector`, its `count` and its `usage`, which is `:unmoved_blocks(first)`, `:moved_blocks(first)`, `:free_spares`, `:factory_defects` or `:grown_defects`. |

## Speed and memory
Memory grows only with the zones and defects. A translation, by `locate` or `block_at`, takes constant time if those are spread out, and logarithmic time if they're bunched. Now and then `add_defect` rebuilds an index at a larger size, and that call's work grows with the disk's defects.

A transfer's work is about that of a translation for each zone and defect that it crosses. So is that of `runs`, `timeline` and `track_map`, with a few more for each run or stretch that they list. A moved block counts as a defect, wherever its failed sector is. Their work never grows with the sectors that they cover, or with what's beyond the limit. A timeline that's refused lists nothing first, so it only pays for the zones and defects within its limit, however many tracks that has.

A track that `add_track_defect` refuses costs about as much work and memory as its map, however many sectors it has. If it's accepted, each of its sectors counts as one defect, so it may cost about as much as reporting them singly and keeping the answers. An accepted track of billions of sectors won't fit in memory.

Nearly every call reads just one cache line about the defects (core/index.stet), so on many disks at once its time is mostly one wait for memory. These are rough times on a shared Xeon, where that wait is about 150 ns.

bench/replay.stet replays 20 million requests on 24 disks of 5 billion sectors, each with 100,000 factory defects and 20,000 grown ones. A request makes a call each to `locate`, `block_at` and `transfer`. The disks take 0.1 s to build and the trace takes 6 s, or 300 ns a request, and the program peaks at 32 MB.

bench/main.stet times each call on one such disk, at random places:

| Defects, factory and grown | `locate` | `block_at` | `add_defect` | `transfer` of 256 blocks |
|-|-:|-:|-:|-:|
| None | 10 ns | 10 ns | | 50 ns |
| 10,000 and 1,000 | 15 ns | 30 ns | 0.5 µs | 50 ns |
| A million of each | 90 ns | 120 ns | 1.3 µs | 470 ns |

`runs` or `timeline` of 256 blocks, or a `track_map`, takes about 0.1 µs on the first two disks, and 0.5 to 1 µs on the last. `add_track_defect` takes about as long as an `add_defect` for each sector. The program peaks at about 75 MB, including its own inputs.

Your build may print a note about guards that stay in `simd` functions. It needs no action. Some indexes and sums are still checked as the program runs, although those checks are proved never to fail.

## What's proved
The compiler proves these for every disk, after any defects. The claims are in platter.stet, transfers.stet, queries.stet and tracks.stet, and those that span several calls are in proved.stet.
- **Every block has a healthy sector of its own.** `locate` has an answer for exactly the blocks from 0 to `block_count - 1`. That sector was never given as a factory defect or accepted as a grown one, no other block has it, and `block_at` gives the block back. Whatever block `block_at` finds in a sector, `locate` finds it there. A failure that's refused for want of a spare isn't recorded, so its blocks stay where they were and still count as healthy.
- **The numbering steps over factory defects.** A new disk has exactly its geometry's sectors, and only the given ones are defects. Every other sector is a free spare or holds a block, so the numbering has no gaps. Blocks that haven't moved lie in the order of their numbers.
- **A new defect moves no other block,** and never changes the capacity. The failed sector is recorded, and stays a defect for good. No other sector's use changes, except that of the spare that gets the block. The answer says truly whether the sector held a block, was a free spare or was a defect already.
- **A moved block is at the place that's reported.** That was a free spare, and no free one was on a cylinder nearer the block's original one. The outer cylinder wins a tie, and within a cylinder the first spare does.
- **A geometry or a defect is only refused with cause.** A geometry is accepted exactly when it's valid, as `is_valid` in core/geometry.stet defines that, and its defects are on it. A grown defect is refused only if it's off the disk, or if its sector holds a block and no spare is free. Then nothing changes, and the error names that sector or block.
- **A failed track is all defects,** once it's accepted. Its factory defects stay factory defects, and its other sectors become grown defects. No block is lost or left on it, and the capacity and the stagger stay as they were. No other sector's use changes, except those of the spares that get its blocks.
- **A failed track's answer** lists the blocks that lay on it, once each and in rising order, with their new places. No other block moves. Lowest first, each gets the nearest free spare that's left on another track, with ties settled as above.
- **A track is refused** exactly when it's off the disk, or has more blocks than the other tracks have free spares. The error names its sector 0, or the lowest block that can't have a spare. Nothing changes, so all of its blocks stay on it, and not just the one that's named.
- **`free_spare_count`** is 0 exactly when no spare is free, and each sector that becomes a grown defect takes 1 from it.
- **A transfer's times add up.** Its three parts aren't negative, their sum is the time that passes, and it leaves the arm on the disk.
- **Runs tell the truth.** They cover the range's blocks once each, in order, until the range ends or the limit is reached. Each block is in the sector that its run gives it, and `has_moved` says truly whether that's a spare. Each run is as long as it can be.
- **A timeline's runs** meet the same rules. Each starts from the arm that the one before it left, and ends on its own track. Its times add up as a transfer's do.
- **A bad range or arm is refused.** `transfer`, `runs` and `timeline` fail with `:blocks_not_on_disk` exactly when the range is off the disk. Otherwise `runs` succeeds, and the other two fail with `:arm_not_on_disk` exactly when the arm is off it.
- **Maps tell the truth.** Every track on the disk has one, and no other does. It covers each sector once, in order from the track's start, with its real use. Each stretch is as long as it can be, except that the last never joins the first.
- **No call panics or runs forever,** unless memory or the stack runs out. A call that isn't refused may need more memory than there is, for a huge failed track or a huge list, and no limit stops that. The other exception is `total_ns` on a `Transfer` that you made up, which requires that the sum fits in an Int.

Those rest on proofs that the index is never wrong (core/index.stet), and that the packed tables give back what was put in them (core/packed_list.stet, core/slips.stet and core/packed_map.stet).

## What's only tested
Many tests compare the package with two slow and obvious models, on generated geometries and defects. One lists every sector (tests/plain.tests), and the other lists only its defects, so that it can have 2^56 sectors (tests/sparse.tests). They check the proved answers again, and most of what follows.
- **The stagger is only tested.** In the proofs, "order" and "first" count from wherever each track starts. The models check that each track and its map start at the right sector. Other tests check that reading straight through a flawless disk, of any size, never waits longer than a sector after a move, whether a seek or a head switch is the slower.
- **Times are only tested,** and so is the track where a transfer ends. A transfer is compared exactly with both models, and a timeline with the first model and with the transfer of its blocks. Other tests check that a transfer of any length takes as long as its two parts do, and that no move is quicker than its head switch or its seek.
- **When the clock runs out is only tested.** The proofs would allow `:time_out_of_range` for any range and arm that are on the disk. The tests check that a transfer gets it just when the second model does, and a timeline just when its transfer does.
- **The limits on a geometry are only tested,** since the proof takes their values from the code. So is the error that each bad geometry gets.
- **Speed and memory are only tested.** Calls are held to the work and memory that are given above, however the defects are bunched (work.tests), and so are refused tracks and timelines of any length. Disks of 2^56 sectors show that memory doesn't grow with a disk's size. Another test checks that the index answers nearly every question by itself.
- **Two checksums guard against any change in the answers.** One covers 500 small disks (transfers.tests), and the other covers bench/replay.stet's whole trace (test/replay.sh).
- **This page's examples are tested** by slow/add.sh, which you run by hand. It adds the package to a new project, checks that `stet add` reports no unproved guard, loop or panic, and checks that each example prints what's shown below it.
