# Reviews

## 2027-01-07, at 6c515c9
One bug was found, and it's in speed. No wrong area or loop, and no panic, was seen.

### What was tried
- 1,450 generated layouts, against a separate strip model in 300-bit or 1,500-bit arithmetic. They were small and crowded, had many rims through one point, rings with islands, the largest Ints, or huge disks across a small plot. Refusals, areas, losses, the number of patches, arcs' ends and angles, and minimums all agreed, to the stated accuracy.
- The ticket's six cases, and the demo's report and picture.
- Large plots: a spiral fence, 1,000 crossing paths, 1,000 cut-outs that coincide or meet at one point, 1,000 rims through one point, and 2,000 tangent disks. Each took a few seconds at most.
- The same plot with x and y swapped, to compare answers and times.
- Two of the slow cases that README.md names, slanting teeth and 100,000 disks on 961 centers. Each took under 20 s.

### Bug: a long, thin plot takes minutes if it runs east to west, and seconds if it runs north to south
**Input.** A road verge, for some size k:
- The fence runs out through `(2000 * i, i % 2 * 100)` for i in `0..5000 * k`, and back through the same x's at `y = 1000 + i % 2 * 100`, counting i afresh.
- The cut-outs are the boxes `(10000 * i + 50, 400)` to `(10000 * i + 250, 600)`, for i in `0..1000 * k`.
- There are `100_000 * k` disks, scattered evenly over x in `0..10_000_000 * k` and y in `0..1100`, with radii in `50..300`.

A row of posts shows it with no disks. The fence is the box `(0, 0)` to `(1000 * n, 1000)`, and the cut-outs are the boxes `(1000 * i + 50, 400)` to `(1000 * i + 250, 600)`, for i in `0..n`.

**The right answer** is a few seconds at most. README.md gives 0.1 s and 2 s for as many corners, cut-outs and disks as k = 1 has, and says that time grows with the number of disks and overlapping pairs. None of the extra costs that it lists applies here. And swapping x and y throughout gives the same areas in seconds.

**What it did.**

| Input | Call | As given | With x and y swapped |
|-|-|-|-|
| Verge, k = 1 | `Plot` | 1.9 s | 0.08 s |
| | `cover_plot` | 19 s | 1.5 s |
| Verge, k = 3 | `Plot` | 21 s | 0.15 s |
| | `cover_plot` | 340 s | 5.4 s |
| 10,000 posts | `Plot` | 19 s | 0.15 s |
| 20,000 posts | `Plot` | 82 s | 0.28 s |

### For the owner to decide
**A patch whose true area is exactly the minimum can be left out, even with small whole numbers.** Take the fence (0, 0), (12, 0), (0, 9) and the disk (2, 5, 2). At depth 2 all of the plot is short, and both `plot.area()` and `short_area(2)` are exactly 54. But `short_outline(2, 54.0)` has no loops, and `left_out_area(2, 54.0)` is 54, because the one loop is measured as 53.99999999999999. With the disk at some other places, it stays.

README.md and NOTES.md allow this, and the ticket says to go by the area as it's measured. But a user who picks a round minimum can lose a patch of just that size. Should one that's within rounding of the minimum stay?
