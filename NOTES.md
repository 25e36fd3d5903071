# Notes

## Open questions about the spec
- **Does "upright" allow a box that's turned about the vertical?** We take it that it doesn't: each
  side is parallel to an axis. A skewed part has to be given as the box around it.
- **How is a clearance measured?** We take the shortest straight line between the two boxes, so
  parts that are diagonally apart get credit for the diagonal.
- **What is severity?** We put every overlap above every missed clearance. Overlaps go by depth, and
  missed clearances by how much room is missing.
- **Do trades change anything?** We only show them. Two parts of one trade clash like any others.
- **Does a join survive a move?** We keep it, however far apart or deep in each other the two end up.

## Rules that must always hold
1. No clash is missed and none is made up: the list is what comparing every pair would give.
2. No clash is listed twice.
3. Parts that are joined are exempt from each other, and from nothing else.
4. When two parts need different clearances, the larger one applies.
5. A worse clash is never listed below a lesser one.
6. After site measurements, I'm told just what checking the whole model again would tell me, though
   only the moved parts are rechecked.
7. A line that can't be understood is never skipped, so a damaged file can't pass for a clean model.
