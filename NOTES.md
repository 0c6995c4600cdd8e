# Notes

## Open questions
None.

## Rules that must always hold
1. Every block has a healthy sector of its own, and translating that sector back gives the block's number.
2. A new defect moves only the block that was on it. One that's refused changes nothing.
3. A moved block gets a free spare on the nearest cylinder that has one, and ties are always settled the same way.
4. Blocks are numbered in order, with no gaps, stepping over factory defects and spares.
5. Reading straight through a flawless disk never loses a turn of the platter to a head switch or a seek, whichever of the two takes longer.
6. A transfer takes as long as reading its blocks one by one, from where they really are.
7. Memory grows with the zones and defects, and never with the number of blocks or cylinders.
8. No call on a disk panics or runs forever, whatever its arguments are. The exception is that a call that isn't refused may need more memory than there is, for a huge track or a huge list. No limit stops that.
9. A transfer's work grows with the zones and defects that it crosses. The others add no more than a binary search to each of those, however they're bunched.
10. No move to another head is quicker than a head switch, and no move to another cylinder is quicker than that seek.
11. On a disk that has one head, or whose head switch is no slower than its adjacent seek, a move to another cylinder takes just its seek.
12. A range's runs cover its blocks once each, in order, as far as the limit allows, where they really lie. The limit never shortens a run.
13. A track's map covers each of its sectors once, with its real use.
14. A timeline agrees with the transfer of its blocks to the nanosecond, and is refused just when that is, unless its whole range is bad.
15. A query's work grows with the runs or stretches that it lists, and the zones and defects that those cross. It never grows with their sectors, or with what's beyond the limit. A moved block counts as a defect that a run or a map crosses, wherever its failed sector is. A refused timeline's work and memory grow with the zones and defects within its limit, and never with its tracks or sectors.
16. Once a track has been accepted as failed, each of its sectors is a defect, and those that were defects already keep their kind. A track that's refused changes nothing, even if some of its blocks could have moved, and its error names just the lowest block that can't have a spare.
17. A failed track's answer lists exactly the blocks that moved, once each and in rising order, where they now lie.
18. Each sector of an accepted track counts as one defect, for work and memory. A refused track's work and memory grow with the defects and moved blocks on it, and never with its sectors.

## Other rules
- One turn of the platter takes 60 / rpm seconds, rounded down to a nanosecond. A sector's start is rounded down too, without the errors adding up.
- Factory defects can be given in any order, and repeats count once. They can leave a disk with no blocks.
- Reporting a known defect again changes nothing, and isn't an error.
- A spare is never freed or reused.
- If a block's sector fails and no spare is left, the defect is refused, and no block is recorded as lost. `locate` still gives that sector, and `transfer` still reads it.
- When a spare that holds a block fails, "nearest" is still measured from the block's original cylinder.
- A failed track's free spares become defects before its blocks move. So no block is sent to one, and they don't count toward the spares that its blocks need.
- A head switch may be slower than a seek. A move that changes both cylinder and head takes the longer of the two. That holds for every move: a transfer's first, those between cylinders and zones, and the detours to a spare and back.
- On a disk of two cylinders the only seek is an adjacent one. `full_seek` needn't equal it.
- A cylinder's first track is staggered for the move from the last sector before it that isn't a spare. If that's on head 0, the move is the seek alone. Defects have no effect on the stagger.
- A zone that's all spares isn't staggered, and the next zone's stagger allows for the move across it.
- A transfer of no blocks takes no time, and doesn't move the arm.
- A run of moved blocks can pass the sector where the stagger starts its track, if the track is all spares. The track's map shows that run as two stretches, its last and its first.
- A timeline from an arm whose time is negative is refused even if it would list no runs, as a transfer of no blocks is.
