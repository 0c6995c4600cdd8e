# Notes

## Open questions
None.

## Rules that must always hold
1. Every block has a healthy sector of its own, and translating that sector back gives the block's number.
2. Blocks are numbered in order, with no gaps, stepping over factory defects and spares.
3. A new defect moves only the block that was on it. That block gets a free spare on the nearest cylinder that has one, and ties are always settled the same way.
4. Once a track has been accepted as failed, each of its sectors is a defect, and those that were defects already keep their kind. The answer lists exactly the blocks that moved, once each and in rising order, where they now lie.
5. A defect or a track that's refused changes nothing, even if some of the track's blocks could have moved. If it's refused for want of a spare, its error names just the lowest block that can't have one.
6. No move to another head is quicker than a head switch, and no move to another cylinder is quicker than that seek. Reading straight through a flawless disk never loses a turn of the platter to either, whichever takes longer.
7. A transfer takes as long as reading its blocks one by one, from where they really are. A timeline agrees with the transfer of its blocks to the nanosecond, and is refused just when that is, unless its whole range is bad.
8. A range's runs cover its blocks once each, in order, as far as the limit allows, where they really lie. The limit never shortens a run.
9. A track's map covers each of its sectors once, with its real use.
10. No call on a disk panics or runs forever, whatever its arguments are. The exception is that a call that isn't refused may need more memory than there is, for a huge track or a huge list. No limit stops that.
11. Work and memory grow with zones and defects, and never with the number of blocks, cylinders or sectors.
    - A disk's memory grows with all of its zones and defects. Each sector of an accepted track counts as one defect, for work and for memory.
    - A transfer or a query works only on those that it crosses, and on the runs or stretches that it lists, and never on what's beyond its limit. The others add no more than a binary search to each, however they're bunched. A moved block counts as a defect where it lies, wherever its failed sector is.
    - A refusal's work and memory grow only with the defects and moved blocks on its track, or the zones and defects within its timeline's limit, however many tracks and sectors that has.

## Other rules
- One turn of the platter takes 60 / rpm seconds, rounded down to a nanosecond. A sector's start is rounded down too, without the errors adding up.
- Factory defects can be given in any order, and repeats count once. They can leave a disk with no blocks.
- A spare is never freed or reused.
- On a disk of two cylinders the only seek is an adjacent one. `full_seek` needn't equal it.
- A zone that's all spares isn't staggered, and the next zone's stagger allows for the move across it.
- A transfer of no blocks takes no time, and doesn't move the arm.
- An arm whose time is negative is refused, even for a transfer of no blocks or a timeline that would list no runs.
- A run of moved blocks can pass the sector where the stagger starts its track, if the track is all spares. The track's map shows that run as two stretches, its last and its first.
