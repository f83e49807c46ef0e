# Notes

## Open questions
None.

## Rules that must always hold
1. Tangent, nested and identical circles are recognized exactly, however large the numbers are. So is whether a rim touches a side of a plot, crosses it or passes through a corner.
2. The area at a depth is the true area of the ground that at least that many disks cover, so a disk wholly inside another adds nothing to the union, but still counts toward deeper coverage. With a plot, only ground in the plot counts, for outlines, losses and the deepest depth too.
3. Every area and loss is within a billionth of its own size, however thin the ground is. Where there's no such ground, as beyond the deepest depth, it's exactly 0, with no loops.
4. Every boundary loop closes, and has the ground that was asked for on its left, and other ground on its right.
5. At every depth, each bit of a plot is either covered or short, and never both, so the two areas add up to the plot's.
6. As the required depth rises, covered area never grows and short area never shrinks.
7. A disk's loss is what the area would shrink by if that disk alone were removed.
8. A patch whose true area is at least the minimum is never left out, and raising the minimum never brings a patch back.

## Other rules
- Each connected stretch of ground, covered or short, has one loop around it and one for each of its holes. Ground that meets only at points isn't connected, so tangent disks get a loop each. No loop touches itself, so a ring of overlapping disks keeps its hole if one of its links only touches, and loses it if two do.
- An outline is a flat list, so a hole doesn't say which loop it's in. Loops come in no promised order, and start at any of their pieces, but the same input always gives the same output.
- An arc goes on until the boundary leaves its circle, and a straight piece until the boundary leaves its line, even if it passes from one polygon to another. A whole circle is one arc, from angle 0, whichever way it runs.
- Where identical disks share a rim, its arcs name the one that was given first.
- A disk with radius 0 covers nothing, has no arcs, and its loss is 0. To `relation_to` it's a point, which is `tangent_outside` a disk whose rim it lies on.
- Cut-outs may split a plot or leave none of it. A faulty one is refused even if it lies off the plot.
- The measured area of a patch with no holes is exactly its loop's `area`, which can differ in its last digits from the short area when it's the only patch. But the area that's left out is exactly 0 if no patch is, and exactly the short area if they all are.
- The demo's "Dry" line counts all the dry ground, including the patches that it doesn't list.
