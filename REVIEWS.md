# Reviews

## 2027-01-07, at 8e05c13
**No bug found.**

### What was tried
- Every call, on 8,000 small disks, against a new model that lists each sector and reads each block singly. All 1.1 million answers agreed. The disks had one to four heads, one-sector tracks, zones with no spares or only spares, many ties between spares, repeated and bunched factory defects, and moves from 0 to 2^56 ns. The calls mixed single defects with failed tracks until the spares ran out, and had extreme arguments and clocks near their end.
- Places and transfer times at the edges of tracks, cylinders and zones, on about 5,000 disks of up to 2^56 sectors with factory defects, against exact arithmetic. All 310,000 answers agreed.
- Time, with 3,000 tracks failing in three orders, the same blocks chased across 5,000 failing tracks of spares, a million factory defects in six patterns, a million zones, 2^56 heads, and every spare used. None took over 1.5 s.
- The demo, and README.md's example in a new project (slow/add.sh).

### For the owner to decide
Both are gaps that README.md or NOTES.md already names.
1. **Should a refused track say how many blocks it strands?** On the disk of the track ticket's cases, report track (1, 0), and then sectors (3, 1, 0) and (3, 1, 1), which leaves 2 spares. Track (2, 0) has blocks 12 to 15, and is refused with "no spare is left for block 14". Nothing moves, so blocks 12 and 13 stay on it too, and a transfer reads all four as if they were healthy. A simulator that marks just the named block as lost misses three. You settled that a refused single defect changes nothing, but all-or-nothing for a track is the programmer's reading (NOTES.md, rule 16).
2. **Should a huge track be refused before it's walked?** A valid disk has one head, 2 cylinders of 2^35 sectors, no spares and 1 rpm. `add_track_defect(0, 0)` can only be refused, but it had taken 3.9 GB when it was stopped after 6 s. With 2^27 sectors, the refusal takes 2 s and 1 GB. The ticket allows that cost, and real tracks are nowhere near that long, but the caller can run out of memory where it expected an error. NOTES.md's rule 8 has no exception for that.
