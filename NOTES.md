# Notes

## Open questions
- **When a spare that holds a block fails, what is "nearest" measured from?** From the cylinder where the block was first laid out, and not from the failed spare. Its neighbors are there, so repeated failures don't walk it across the disk.
- **Do factory defects use up spares?** No. The numbering slides across the whole disk, so each one costs a block of capacity. One that lies on a spare costs that spare.
- **What if a block's sector fails and no spare is left?** The defect is refused and isn't recorded, since the block would have no healthy sector. So `locate` still gives the failed sector, and `transfer` still reads it. The alternative is to record the block as lost.
- **May a head switch be slower than a seek?** It's accepted. A seek's time includes any head switch, so the arm then reaches another head sooner on the next cylinder than on its own. The alternatives are to refuse such a geometry, or to charge the longer of the two times.
- **On a disk of two cylinders, is the only seek an adjacent one or a full one?** An adjacent one, so `full_seek` has no effect there. The alternative is to require that the two are equal.

## Rules that must always hold
1. Every block has a healthy sector of its own, and translating that sector back gives the block's number.
2. A new defect moves only the block that was on it. One that's refused changes nothing.
3. A moved block gets a free spare on the nearest cylinder that has one, and ties are always settled the same way.
4. Blocks are numbered in order, with no gaps, stepping over factory defects and spares.
5. Reading straight through a flawless disk never loses a turn of the platter to a head switch or a seek.
6. A transfer takes as long as reading its blocks one by one, from where they really are.
7. Memory grows with the zones and defects, and never with the number of blocks or cylinders.
8. No call on a disk panics or runs forever, whatever its arguments are.
9. A transfer's work grows with the zones and defects that it crosses. The others add no more than a binary search to each of those, however they're bunched.

## Other rules
- One turn of the platter takes 60 / rpm seconds, rounded down to a nanosecond. A sector's start is rounded down too, without the errors adding up.
- Factory defects can be given in any order, and repeats count once. They can leave a disk with no blocks.
- Reporting a known defect again changes nothing, and isn't an error.
- A spare is never freed or reused.
- A zone that's all spares isn't staggered, and the next zone's stagger allows for the seek across it.
- A transfer of no blocks takes no time, and doesn't move the arm.
