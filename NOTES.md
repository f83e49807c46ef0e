# Notes

## Open questions
- **Is a removed disk's loss measured on the union, or at every depth?** The spec could mean either, so `loss` takes a depth, which is 1 (the union) unless another is given.
- **Are disks that only touch one shape?** The spec doesn't say. Here they aren't: tangent disks get a loop each, and the gap in a ring of disks that only touch isn't a hole. A ring of overlapping disks keeps its hole if one of its links only touches, and loses it if two do. Areas are the same either way.
- **Do a loop's corners have to be as accurate as its area?** The spec doesn't say. Here they're floats, whose error grows with the radius. A triangle of area 150 between disks of radius 2^60 gets that area, but all three of its corners come back as (0, 0). Each could be worked out in big integers instead, at a cost in time.
- **Should a hole say which piece of ground it's in?** The spec doesn't ask. Here an outline is a flat list, so a caller has to match holes to pieces, and for a very thin piece, subtracting their areas cancels.
- **Does every depth have to be worked out at once?** The spec asks for each, so `cover` traces them all. Tracing one on request would spare a caller who has many copies of each disk and only wants the union.

## Rules that must always hold
1. Tangent, nested and identical circles are recognized exactly, however large the numbers are.
2. The area at a depth is the true area of the ground that at least that many disks cover, to within a billionth, however thin that ground is.
3. Every boundary loop closes, and has its depth's ground on its left and shallower ground on its right.
4. Area never grows as the required depth rises.
5. A disk wholly inside another adds nothing to the union, but still counts toward deeper coverage.
6. A disk's loss is what the area would shrink by if that disk alone were removed.

## Other rules
- A disk with radius 0 is accepted. It covers nothing, has no arcs, and its loss is 0. To `relation_to` it's a point, which is `tangent_outside` a disk whose rim it lies on.
- Beyond the deepest depth, the area and every loss are 0, and the outline is empty.
- Each piece of ground has one loop around it and one for each of its holes. No loop touches itself, so a hole that reaches the outside at a single point is still a hole.
- An arc goes on until the boundary moves to another circle. A whole circle is one arc, from angle 0.
- Where identical disks share a rim, its arcs name the one that was given first.
- Loops come in no promised order, and start at any of their arcs. The same input always gives the same output.
