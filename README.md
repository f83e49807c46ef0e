# disks
A Stet package that computes the area and the arc-by-arc boundary of overlapping disks: of their union, with its holes, and of the ground that's covered at least twice, three times or more. It also says how much would be lost without any one disk. Given a plot, it measures only the ground on it, and finds the ground that stays dry.

Add it to a program with `stet add PATH/TO/THIS/FOLDER local/disks`, and then:

```stet
import local/disks { Disk }

fn main() {
  coverage = disks.cover([
    Disk { label: "west", x: 0, y: 0, radius: 5 },
    Disk { label: "east", x: 6, y: 0, radius: 5 },
    Disk { label: "spare", x: -2, y: 0, radius: 2 },
  ])

  Console.print("covered: {coverage.area().to_fixed(2)}")  // 134.71
  Console.print("covered twice: {coverage.area(2).to_fixed(2)}")  // 34.93
  if coverage.loss("east") is some(lost) {
    Console.print("lost without east: {lost.to_fixed(2)}")  // 56.18
  }

  for boundary in coverage.outline() {
    for arc in boundary.arcs {
      Console.print("{arc.disk.label}: ({arc.start.x}, {arc.start.y}) to ({arc.end.x}, {arc.end.y})")
    }
  }
}
```

| Call | What it returns |
|-|-|
| `cover(disks)` | A `Coverage`. It fails with `DuplicateLabel` if two disks have the same label. |
| `coverage.area(depth = 1)` | The area that at least `depth` disks cover. |
| `coverage.outline(depth = 1)` | The boundary of that ground, as a list of `Loop { arcs, area, is_hole }`. Each arc is an `Arc { disk, start, end, start_angle, sweep }`. |
| `coverage.loss(label, depth = 1)` | How much `area(depth)` would shrink without that disk, or none for an unknown label. |
| `coverage.max_depth()` | The most disks that cover any patch of ground. |
| `disk.relation_to(other)` | `:apart`, `:tangent_outside`, `:crossing`, `:tangent_inside`, `:nested` or `:identical`. |

A center can be any two Ints, and a radius any Int that isn't negative. Check a radius from outside with `Radius.of(n)`. In a `Loop`, every arc runs counterclockwise around its own disk (if y points up), so the covered ground is on its left.

## On a plot
A plot is the ground inside one fence and outside any number of cut-outs, such as a house or a drive.

```stet
import local/disks { Disk, Plot }

fn main() {
  fence = [(0, 0), (20, 0), (20, 20), (0, 20)]
  house = [(8, 8), (12, 8), (12, 12), (8, 12)]
  lawn = Plot(fence, [house])
  coverage = disks.cover_plot([Disk { label: "middle", x: 10, y: 10, radius: 5 }], lawn)

  Console.print("lawn: {lawn.area().to_fixed(2)}")  // 384.00
  Console.print("covered: {coverage.area().to_fixed(2)}")  // 62.54
  Console.print("dry: {coverage.short_area().to_fixed(2)}")  // 321.46

  for boundary in coverage.short_outline() {
    for piece in boundary.pieces {
      match piece {
        :arc(arc, direction) => Console.print("{direction.name} around {arc.disk.label}")
        :straight(start, end) => Console.print("({start.x}, {start.y}) to ({end.x}, {end.y})")
      }
    }
  }
}
```

| Call | What it returns |
|-|-|
| `Plot(fence, cut_outs = [])` | A `Plot`. It fails with a `FaultyPolygon`, which is `:fence`, or else `:cut_out(index)` for the first faulty one, counting from 0. |
| `plot.area()` | The plot's area. |
| `cover_plot(disks, plot)` | A `PlotCoverage`. It fails with `DuplicateLabel` as `cover` does. |
| `coverage.area(depth = 1)`, `loss(label, depth = 1)`, `max_depth()` | As above, counting only ground in the plot. |
| `coverage.outline(depth = 1)` | The boundary of the covered ground, as a list of `PlotLoop { pieces, area, is_hole }`. Each piece is `:arc(arc, direction)` or `:straight(start, end)`, and has `start()` and `end()`. |
| `coverage.short_area(depth = 1)` | The area of the plot that fewer than `depth` disks cover. At depth 1 that's the dry ground, and beyond the deepest depth it's the whole plot. |
| `coverage.short_outline(depth = 1, minimum = 0.0)` | The boundary of that ground, in the same form, without any patch whose area falls short of `minimum` by more than two billionths of it. |
| `coverage.left_out_area(depth = 1, minimum = 0.0)` | The total area of the patches that this leaves out. |

A polygon is a list of `(x, y)` corners, which can be any Ints. It may run either way and be concave. A corner may lie along a straight side, and one that's repeated at once, or a last one that repeats the first, counts once. A polygon is refused if it has fewer than three different corners, or if its sides cross, overlap or touch anywhere but end to end. Cut-outs may touch or overlap each other and the fence. They don't block spray, and a disk's center may lie anywhere.

The ground that you asked for is always on a loop's left. So `direction` is `:counterclockwise` for covered ground and `:clockwise` for short ground, and an arc ends at the angle `start_angle + direction.sign * sweep`.

### Leaving out specks
Give `short_outline` a minimum area to see only the patches that matter. Many specks can add up, so ask what was left out too.

```stet
import local/disks { Disk, Plot }

fn main() {
  lawn = Plot([(0, 0), (12, 0), (0, 9)])
  coverage = disks.cover_plot([Disk { label: "middle", x: 3, y: 3, radius: 3 }], lawn)

  // Each of the three corners stays dry, but one is too small to matter.
  for boundary in coverage.short_outline(minimum: 2.0) {
    Console.print("dry: {boundary.area.to_fixed(2)}")  // 15.76 and 8.04
  }

  Console.print("left out: {coverage.left_out_area(minimum: 2.0).to_fixed(2)}")  // 1.93
}
```

A patch is one connected piece of short ground, and pieces that meet only at points are separate patches. Its area is that of the loop around it less its holes, and its holes stay or go with it. A patch that lies in another's hole counts by itself. The loops that stay are just as they are without a minimum.

Rounding can't tell a tie from a near miss, so there's an allowance: a patch is left out just when its measured area falls short of the minimum by more than two billionths of the minimum. Areas are accurate to a billionth, so a patch whose true area is at least the minimum always stays. A minimum that isn't above 0, or isn't a number, leaves nothing out, and an infinite one leaves everything out. You can try any number of minimums on one coverage, and its other answers don't change.

### The demo
demo/main.stet reports on a lawn with a house, its sprinklers and its dry patches of 0.5 m² or more, and shows how to draw the loops as SVG. Build it with `stet build demo/main.stet -o tmp/demo`, and run `tmp/demo` or `tmp/demo svg > tmp/lawn.svg`.

## Accuracy and speed
Which circles touch, which crossings coincide and what order they come in are all decided exactly. So is whether a rim touches a side, crosses it or passes through a corner. Floats make the clear calls, and big integers make the close ones.

The numbers that come back are floats. Each depth's covered or short area, a plot's area, each loss, each loop's area and each area that's left out is within a billionth of its own size, even for a speck between huge disks, and is usually far closer. The area at a depth is that of its loops less its holes, but take it from `area`, since for a thin frame your own subtraction would cancel. A point's coordinate is off by at most 3e-16 of itself plus 2e-15 of its disk's radius, so a very short arc can seem to have no length. Corners can be a whole unit out once a radius passes 5e14. That goes for a straight piece's end on a rim too, but a plot's own corners, and points where two sides cross, are off by at most 3e-16 of themselves.

Time and memory grow with the number of disks and of overlapping pairs. `cover` takes about 2 s for 200,000 scattered disks with 1.6 million arcs, and 0.4 s for a heap of 1,000 with 1.1 million (test/large.stet). Three things cost more than that suggests:
- A small disk is also compared with each larger one that it's near, within about eleven of that one's radii. So 200,000 small disks just outside 5,000 nested ones take about 12 s, and 0.6 s if they're far away.
- Ground that's very small, thin or long for its disks' size has its corners placed in big integers. A grid of 200,000 disks that only just closes its gaps takes 4 s, and a chain of 3 million takes 9 s, where 1 million take 2 s. If that isn't enough, it's all measured in big integers, at about 10 µs an arc.
- `cover` traces every depth, and each copy of a disk adds one. So 100,000 disks of radius 5 on 961 crowded centers take 12 s and 0.9 GB, where one on each center takes 0.2 s.

A fence of 10,000 corners with 1,000 small cut-outs takes 0.1 s to make a plot of, and 1.5 s to cover with 100,000 scattered disks (test/large_plot.stet). Each place where a rim crosses a side counts like an overlapping pair, however deep the cover is, and it matters little which way the plot is turned. These times are for making a plot and covering it (test/costs.stet and test/large_plot.stet):

| Plot | Disks | Time |
|-|-|-|
| A field with 200 paths | 1,000 large ones, 957 deep | 1.5 s, in 0.5 GB |
| A verge with 30,000 corners and 3,000 cut-outs, either way round | 300,000 | 1 s |
| A strip with 20,000 posts, either way round | None | 0.3 s |
| A field with 5,000 paths at 45° | 90,000 | 0.7 s |
| A fence of 5,000 long, slanting teeth | 100,000 | 1.5 s |

Three more things cost time on a plot:
- **Where cut-outs all lie on each other, the time to make the plot grows with the square of their number.** 5,000 such boxes take about 30 s, and 3,000 copies of one take 15 s.
- Every side of the plot is traced at every depth. So that first plot takes 2 s under 1,000 nested disks.
- Rims that are far larger than the plot need big integers at their crossings. 1,000 that cross a fence of 10,000 corners take 1.4 s with radii near 10^6, 3 s near 10^10, and 6 s near 10^18.

Patches are only worked out in a call that gives a minimum, and afresh in each. On that first plot such a call takes 0.2 s. It takes about half a second among those slanting paths or teeth, and 0.1 s for 100,000 holes inside 500 nested patches.

## What's proved
That the areas, losses and outlines are the true ones is [only tested](#whats-only-tested), and so is the rule that no call panics. The proofs cover the calls that return, and rely on the claims of Stet's big integers.

About the answers:
- `relation_to` gives the textbook answer for any two disks, with no rounding or overflow.
- `cover` and `cover_plot` refuse a list exactly when two of its labels are the same. Which label they name is only tested.
- Covered area is never negative, and never grows as the depth rises. On a plot, short area never shrinks as the depth rises, and both stay between 0 and the plot's area. The code sees to this itself: it caps them at the plot's area, evens out two depths that are out of order by up to three billionths, and panics at a larger gap.
- Beyond the deepest depth, the covered area is 0 and the short area is the whole plot's.
- Raising the minimum never brings a patch back. A minimum that isn't above 0 gives the same outline as none, and leaves out an area of exactly 0.
- A minimum leaves out just the patches whose measured area is below 0.999999998 times it, so one that's measured up to a billionth too small stays. Only the last step is proved, which keeps or drops each loop by the area that it's given for its patch. Finding which patch a hole is in, and each patch's area, are only tested.
- The area that's left out is never more than the short area, because it's capped there. That it's the right total is only tested.

About the steps that lead to them:
- No pair of overlapping or touching disks is missed, and no disk is counted twice. What's proved is that each disk with a radius is put on just one rim, with its copies, and that the smaller rim of each pair finds the other, once. Telling the larger rim, and counting depths, are only tested.
- Which side of a line a corner is on, and whether a line misses a disk, touches it or cuts it, are worked out with no rounding or overflow. Two sides that share a point are said to meet whenever they're compared. The rest is only tested: that other sides aren't said to meet, which sides and disks get compared, whether a rim meets a side between its ends, and which polygons are refused.
- Where a rim meets another rim or a line, the exact point that's worked out lies on both. Rounding it to the floats that you get back is only tested.
- When two exact points of a rim, or two exact numbers, are compared, they get their true order. (Claims have no square roots, so this is stated as agreeing with every fraction that lies between them.) Most comparisons are made in floats instead. Choosing which are too close for that, sorting by them, and which way a loop turns are only tested.

## What's checked on every call
A call panics if one of these fails.
- Every loop closes: each arc or straight piece starts at exactly the point where the one before it ends.
- Each depth's measured area is positive, and no deeper one's is more than three billionths above it. The proof that area never grows rests on this check, and doesn't show that the measurements are right.
- On a plot, the same goes for short ground where there's any, with the depths the other way around. And at every depth, the measured covered and short areas add up to the plot's, to within three billionths of it.
- With a minimum, every hole is found to be in some patch.

## What's only tested
- Areas and losses. Small, crowded layouts are compared with a model that integrates strip by strip (tests/model.tests). That includes a disk inside another adding nothing to the union, while it counts at depth 2. Layouts of up to eight disks of any size are compared, to a billionth, with a model in 640-bit arithmetic (tests/fine_model.tests). One large grid is compared with answers that were worked out by hand, and other large layouts are only checked by totals that have to balance.
- Which loops there are. Small layouts have their pieces of ground counted by the first model. At any size, the order of the crossings on each rim, each turn from one rim to another, and each arc's ends and sweep are compared with 640-bit arithmetic.
- Plots. Small, crowded ones have their areas, losses and pieces of ground compared with the strip model, and each loop is checked against the ground on either side of it. They're also turned and enlarged up to 2^58 times, which has to keep their loops. Plots of any size with a few disks are compared, to a billionth, with strips in 640-bit arithmetic (tests/fine_strips.tests), and each of their turns with the true one. One large plot is compared with answers that were worked out by hand, and others by totals that have to balance. Refusals are compared with a plain check of every pair of sides.
- Minimums. On small plots, including ones with patches inside each other's holes, the patches that stay and the area that's left out are compared with the strip model's pieces of ground, at minimums just either side of where each piece goes. On plots of any size with a single patch, it has to stay when the minimum is its area in 640-bit arithmetic. Enlarging those plots 2^57 times has to keep the same patches. Whether a loop goes around a point is compared with 640-bit arithmetic. Two large plots are compared with answers that were worked out by hand, and others by totals that have to balance.
- The error bounds that decide when floats are trusted: on an angle, on a position along a side, on an area in floats, with or without corners that were placed in big integers, and on an area in big integers. Each is compared with the true error, on disks that are huge, nearly coincide or cross at tiny angles.
- Time. Large plots have to take about as long when they're turned, when a deep heap of disks is added, and when their disks' centers are moved far off (test/drawn_costs.stet). Memory is only measured by hand.
