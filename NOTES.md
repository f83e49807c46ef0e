# Notes

## Open questions
None.

## Rules that must always hold
1. Tangent, nested and identical circles are recognized exactly, however large the numbers are. So is whether a rim touches a side of a plot, crosses it or passes through a corner.
2. The area at a depth is the true area of the ground that at least that many disks cover. With a plot, only ground in the plot counts, for outlines, losses and the deepest depth too.
3. Every area and loss is within a billionth of its own size, however thin the ground is. Where there's no such ground, it's exactly 0, with no loops.
4. Every boundary loop closes, and has the ground that was asked for on its left, and other ground on its right.
5. At every depth, each bit of a plot is either covered or short, and never both, so the two areas add up to the plot's.
6. As the required depth rises, covered area never grows and short area never shrinks.
7. A disk wholly inside another adds nothing to the union, but still counts toward deeper coverage.
8. A disk's loss is what the area would shrink by if that disk alone were removed.
9. A patch whose true area is at least the minimum is never left out, and raising the minimum never brings a patch back.
10. Programs that give no minimum build unchanged, and get the same loops as fast as they did before there was one, and the same areas and losses to within the accuracy of rule 3.

## Other rules
- A loss is offered at every depth, which is 1 (the union) unless another is given.
- Disks that only touch are separate shapes. Tangent disks get a loop each, and the gap in a ring of disks that only touch isn't a hole. A ring of overlapping disks keeps its hole if one of its links only touches, and loses it if two do.
- A loop's corners have the accuracy that README.md states, and needn't be as accurate as its area. A triangle of area 150 between disks of radius 2^60 may have all three corners at (0, 0).
- An outline is a flat list. A hole doesn't say which piece of ground it's in, even with a minimum.
- Every depth may be worked out at once, even for a caller who only wants the union.
- A disk with radius 0 is accepted. It covers nothing, has no arcs, and its loss is 0. To `relation_to` it's a point, which is `tangent_outside` a disk whose rim it lies on.
- Beyond the deepest depth, the area and every loss are 0, and the outline is empty. All of a plot is short there.
- Each piece of ground, covered or short, has one loop around it and one for each of its holes. Pieces that meet only at points get a loop each. No loop touches itself, so a hole that reaches the outside at a single point is still a hole.
- An arc goes on until the boundary leaves its circle, and a straight piece until the boundary leaves its line, even if it passes from one polygon to another. A whole circle is one arc, from angle 0, whichever way it runs.
- Where identical disks share a rim, its arcs name the one that was given first.
- Loops come in no promised order, and start at any of their arcs or straight pieces. The same input always gives the same output.
- A plot is the ground inside its fence and outside every cut-out. Cut-outs may touch or overlap each other, run along the fence or reach over it, and may split the plot or leave none. They don't block spray, and a disk's center may lie anywhere.
- A polygon may run in either direction, and may have a corner partway along a straight side. A corner that's repeated at once, or a last one that repeats the first, counts once.
- A polygon is refused if it has fewer than three different corners, or if its sides cross, overlap or touch anywhere but where one ends and the next begins. The refusal names the fence if that's faulty, and otherwise the first faulty cut-out, even one that lies off the plot.
- A patch is one connected piece of short ground. Its area is that of the loop around it, less its holes. A patch that lies in another's hole counts by itself, and neither adds to the other's area nor goes with it.
- With a minimum, the short outline leaves out each patch whose measured area falls short of it by more than two billionths of it, along with its holes. The area that's left out follows the same rule. The other loops come back as they do without one, in the same order. A hole is never left out for being small.
- The measured area of a patch with no holes is exactly its loop's `area`, which can differ in its last digits from the true area, or from the short area when it's the only patch.
- A minimum that isn't above 0, or is NaN, leaves nothing out. An infinite one leaves everything out.
- The area that's left out is exactly 0 if no patch is, and exactly the short area if they all are. It's never more than that.
- The demo's report counts all the dry ground on its "Dry" line, and then lists only the patches of 0.5 m² or more.
