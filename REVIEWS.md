# Reviews

## 2027-01-07, at 6c515c9
One bug was found, and it's in speed. No wrong area or loop, and no panic, was seen.

### What was tried
- 1,450 generated layouts, against a separate strip model in 300-bit or 1,500-bit arithmetic. They were small and crowded, had many rims through one point, rings with islands, the largest Ints, or huge disks across a small plot. Refusals, areas, losses, the number of patches, arcs' ends and angles, and minimums all agreed, to the stated accuracy.
- The ticket's six cases, and the demo's report and picture.
- Large plots: a spiral fence, 1,000 crossing paths, 1,000 cut-outs that coincide or meet at one point, 1,000 rims through one point, and 2,000 tangent disks. Each took a few seconds at most.
- The same plot with x and y swapped, to compare answers and times.
- Two of the slow cases that README.md names, slanting teeth and 100,000 disks on 961 centers. Each took under 20 s.

### Bug: a long, thin plot takes minutes if it runs east to west, and seconds if it runs north to south
**Input.** A road verge, for some size k:
- The fence runs out through `(2000 * i, i % 2 * 100)` for i in `0..5000 * k`, and back through the same x's at `y = 1000 + i % 2 * 100`, counting i afresh.
- The cut-outs are the boxes `(10000 * i + 50, 400)` to `(10000 * i + 250, 600)`, for i in `0..1000 * k`.
- There are `100_000 * k` disks, scattered evenly over x in `0..10_000_000 * k` and y in `0..1100`, with radii in `50..300`.

A row of posts shows it with no disks. The fence is the box `(0, 0)` to `(1000 * n, 1000)`, and the cut-outs are the boxes `(1000 * i + 50, 400)` to `(1000 * i + 250, 600)`, for i in `0..n`.

**The right answer** is a few seconds at most. README.md gives 0.1 s and 2 s for as many corners, cut-outs and disks as k = 1 has, and says that time grows with the number of disks and overlapping pairs. None of the extra costs that it lists applies here. And swapping x and y throughout gives the same areas in seconds.

**What it did.**

| Input | Call | As given | With x and y swapped |
|-|-|-|-|
| Verge, k = 1 | `Plot` | 1.9 s | 0.08 s |
| | `cover_plot` | 19 s | 1.5 s |
| Verge, k = 3 | `Plot` | 21 s | 0.15 s |
| | `cover_plot` | 340 s | 5.4 s |
| 10,000 posts | `Plot` | 19 s | 0.15 s |
| 20,000 posts | `Plot` | 82 s | 0.28 s |

### For the owner to decide
**A patch whose true area is exactly the minimum can be left out, even with small whole numbers.** Take the fence (0, 0), (12, 0), (0, 9) and the disk (2, 5, 2). At depth 2 all of the plot is short, and both `plot.area()` and `short_area(2)` are exactly 54. But `short_outline(2, 54.0)` has no loops, and `left_out_area(2, 54.0)` is 54, because the one loop is measured as 53.99999999999999. With the disk at some other places, it stays.

README.md and NOTES.md allow this, and the ticket says to go by the area as it's measured. But a user who picks a round minimum can lose a patch of just that size. Should one that's within rounding of the minimum stay?

## 2027-01-07, a second review, at cf20777
One more bug was found, in time and memory. No wrong area or loop, and no panic, was seen.

### What was tried
- 20,100 generated layouts, with up to about 70 disks and 80 cut-outs, against a separate strip model in floats. They were scattered or on lattices, some with no plot, some with tiles that meet at corners, and some with nested frames that touch at their leftmost points. Areas, losses, pieces of ground, arcs and ten minimums were compared at every depth. Each layout was then turned, mirrored, enlarged and moved, as far as the ends of the Ints. All agreed but five, in each of which a patch tied with the minimum, as in the review above. About 6,000 more layouts were refused, and weren't checked.
- A program with no minimum, built against b2cdfac and against today's package. It printed the same bytes for 1,500 layouts, and was as fast on a large surveyed plot.
- `stet add` into a new program, and README.md's three samples. The largest depth, NaN and infinite minimums, an empty label, and a plot with no ground left.
- About 50 large layouts for time, including ones that combine the costs that README.md lists.

### Bug: where rims cross sides and the cover is deep, `cover_plot` takes many gigabytes and most of a minute
**Input.** A field with 200 paths. The fence is the box `(0, 0)` to `(10000, 10000)`, and the cut-outs are the boxes `(50 * i + 10, 100)` to `(50 * i + 20, 9900)`, for i in `0..200`. The disks are one of these:
- *n beacons:* `(i * 7919 % 10007, i * i * 31 % 10009, 6000)`, for i in `0..n`.
- *Drippers:* `(50 * (i % 200) + 15, 200 + 19 * (i / 200), 9)`, for i in `0..100_000`. Each crosses a path, and none overlaps another.
- *A stack:* 1,000 copies of `(5000, 50, 40)`. It touches no side and no dripper.

**The right answer** is a few seconds, and a gigabyte or two at most. README.md says that a place where a rim crosses a side "counts like an overlapping pair", and that every side is traced at every depth. But there are only 804 sides, and 1,000 beacons have fewer crossings than overlapping pairs. With the paths cut short at y = 110, there are as many sides and depths, and it's quick. The answer isn't large either: for 1,000 beacons, all the outlines at all depths have 3 million pieces. And the drippers and the stack each take well under a second alone.

**What it did.** These are times for `cover_plot`, and the program's peak memory, with nothing else running.

| Disks | Crossings | Deepest | With the paths | With the paths cut short |
|-|-|-|-|-|
| 500 beacons | 165,000 | 480 | 4.3 s, 1.8 GB | 0.2 s, 0.1 GB |
| 1,000 beacons | 328,000 | 957 | 17 to 22 s, 6.6 GB | 0.9 s, 0.4 GB |
| 1,500 beacons | 496,000 | 1,429 | 45 s, 13 GB | |
| 2,000 beacons | 663,000 | 1,903 | I stopped it at 17 GB, after 47 s | 3.5 s, 1.6 GB |
| Drippers | 400,000 | 1 | 0.3 s, 0.3 GB | |
| The stack | 0 | 1,000 | 0.04 s, 0.04 GB | |
| Drippers and the stack | 400,000 | 1,000 | 22 s, 7.6 GB | |

### For the owner to decide
README.md names the kind of cost in each of these, but its figures are far lower. Are they acceptable? They were timed three at once.
- **Very large disks over a surveyed plot.** The fence is round, with radius 500,000 and 10,000 corners that are each drawn in by up to 2%. Disk i of 1,000 is centered at `(R cos i, R sin i)`, with a radius within 500,000 of R. `cover_plot` takes 1.5 s for R = 10^6, and 48 s for R = 10^10.
- **A minimum among slanting paths.** On a square 1,000,000 wide, with 5,000 paths at 45° and 100,000 disks of radius up to 30, each call with a minimum takes 22 s. `cover_plot` takes 0.9 s.
- **Cut-outs that lie on each other.** With the boxes `(0, 0)` to `(1000 + i, 1000 + i)`, for i in `0..5000`, `Plot` takes 29 s. With 10,000 copies of one box, it hadn't returned after 150 s.
