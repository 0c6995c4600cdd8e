# Reviews

## 2027-01-07, at 8e05c13
**No bug found.**

### What was tried
- Every call, on 8,000 small disks, against a new model that lists each sector and reads each block singly. All 1.1 million answers agreed. The disks had one to four heads, one-sector tracks, zones with no spares or only spares, many ties between spares, repeated and bunched factory defects, and moves from 0 to 2^56 ns. The calls mixed single defects with failed tracks until the spares ran out, and had extreme arguments and clocks near their end.
- Places and transfer times at the edges of tracks, cylinders and zones, on about 5,000 disks of up to 2^56 sectors with factory defects, against exact arithmetic. All 310,000 answers agreed.
- Time, with 3,000 tracks failing in three orders, the same blocks chased across 5,000 failing tracks of spares, a million factory defects in six patterns, a million zones, 2^56 heads, and every spare used. None took over 1.5 s.
- The demo, and README.md's example in a new project (slow/add.sh).

### For the owner to decide
Both are gaps that README.md or NOTES.md already names.
1. **Should a refused track say how many blocks it strands?** On the disk of the track ticket's cases, report track (1, 0), and then sectors (3, 1, 0) and (3, 1, 1), which leaves 2 spares. Track (2, 0) has blocks 12 to 15, and is refused with "no spare is left for block 14". Nothing moves, so blocks 12 and 13 stay on it too, and a transfer reads all four as if they were healthy. A simulator that marks just the named block as lost misses three. You settled that a refused single defect changes nothing, but all-or-nothing for a track is the programmer's reading (NOTES.md, rule 16).
2. **Should a huge track be refused before it's walked?** A valid disk has one head, 2 cylinders of 2^35 sectors, no spares and 1 rpm. `add_track_defect(0, 0)` can only be refused, but it had taken 3.9 GB when it was stopped after 6 s. With 2^27 sectors, the refusal takes 2 s and 1 GB. The ticket allows that cost, and real tracks are nowhere near that long, but the caller can run out of memory where it expected an error. NOTES.md's rule 8 has no exception for that.

## 2027-01-07, at de9a93e
**No bug found.** The last review compared later defects and the three queries with a model only on small disks. This one looked at large, badly damaged disks, from a project that had added the package.

### What was tried
- Every call, on 1,800 disks of up to 3 × 10^15 blocks, against a new model that times each block singly. All 15 million answers agreed, and 200 of the disks ran in a release build. They had radial and spiral scratches across zone edges, tracks that were dead from the factory or failed later, zones of spares, spares that failed in turn, and up to 31,000 moved blocks. Ranges began or ended beside defects and zone edges, runs and timelines were asked for in pieces, and some clocks were near their end. About 700 of the smaller disks were read from end to end.
- Copies of a disk: saving one and going back to it after more failures, and 32 tasks that each damaged a copy while reading the original. No copy affected another.
- Time, on a disk of 5 billion sectors: 3,600 tracks of one head failing, 2 million neighboring blocks failing in falling order, one block failing 2 million times, and 11 million shuffled factory defects followed by 1.9 million later ones. With a million moved blocks, the whole disk's timeline was asked for a run at a time, and its 11 million runs ended just as its transfer did. None took over 2.5 s.
- Memory, with a million later defects in scattered clumps on a disk of 2^56 sectors (32 MB). Both benchmarks are at least as quick as README.md says, and take about the memory that it gives.
- `stet prove deps` and `stet release` in the caller's project. Both pass.

### For the owner to decide
The last review's two questions are still open. This is another gap that README.md already names.
1. **Should a timeline that must be refused always be refused before it's listed?** A valid disk has 16 heads, 2^42 cylinders of 1,024-sector tracks, no spares, and the mechanics of README.md's example. A timeline of all its blocks from `Arm {}` fails at once with `:time_out_of_range` if the limit is 2^63 - 1. A limit of 10^13 runs the clock out too, since each run takes 8.3 ms, but that call had taken 2.3 GB when it was stopped after 3 s. So lowering the limit can turn an error into running out of memory. README.md says to ask for a huge range in pieces, and no real disk is that large.
