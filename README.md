# disks
This Stet package is for programs that need to know how much ground some circles cover, such as a planner for sprinklers or radio beacons. It finds the area and the outline of the ground that's covered at least once, twice or more, and how much would be lost without any one circle. Given a lawn, it also finds what stays dry.

## Find what some sprinklers cover of a lawn
Coordinates and radii are whole numbers, so pick a unit that's small enough for your measurements. Areas come in that unit squared. This example uses centimeters, so it divides by 10,000 to print square meters.

In an empty folder, make a program and add this package to it, giving the path of the folder that this file is in:

```sh
stet new . tool empty
stet add PATH/TO/THIS/FOLDER local/disks
```

Replace src/main.stet with this:

```stet
import local/disks { Disk, Plot }

fn in_square_meters(area: F64) -> Text { "{(area / 10_000.0).to_fixed(2)} m²" }

fn main() {
  // The lawn is 12 m by 8 m, with a shed in one corner.
  fence = [(0, 0), (1200, 0), (1200, 800), (0, 800)]
  shed = [(0, 600), (200, 600), (200, 800), (0, 800)]
  lawn = Plot(fence, [shed])
  sprinklers = [
    Disk { label: "west", x: 300, y: 350, radius: 475 },
    Disk { label: "east", x: 850, y: 400, radius: 450 },
  ]

  coverage = disks.cover_plot(sprinklers, lawn)
  Console.print("Lawn: {in_square_meters(lawn.area())}")
  Console.print("Watered: {in_square_meters(coverage.area())}")
  Console.print("Watered twice: {in_square_meters(coverage.area(2))}")
  Console.print("Dry: {in_square_meters(coverage.short_area())}")

  for boundary in coverage.short_outline() {
    if boundary.is_hole { continue }
    corner = boundary.pieces[0].start()
    Console.print("  A dry patch has a corner at ({corner.x.round()}, {corner.y.round()})")
  }

  if coverage.loss("east") is some(lost) {
    Console.print("Only east waters: {in_square_meters(lost)}")
  }
}
```

Then `stet run` prints:

```text
Lawn: 92.00 m²
Watered: 90.08 m²
Watered twice: 19.33 m²
Dry: 1.92 m²
  A dry patch has a corner at (621, 0)
  A dry patch has a corner at (1056, 0)
  A dry patch has a corner at (1200, 683)
  A dry patch has a corner at (644, 800)
Only east waters: 37.65 m²
```

For a larger example, run `stet run demo/main.stet` in this folder. It lists a lawn's dry patches of 0.5 m² or more, and with `-- svg` after it, it draws the lawn.

## What else you can ask
`stet doc disks`, in this folder, lists every call and type.

**Disks.** Each needs a label of its own, or the call fails with `DuplicateLabel`. A center can be any two Ints, on the plot or off it, and a radius any Int that isn't negative, which `Radius.of(n)` checks. `disk.relation_to(other)` says how two disks lie. If you have no plot, `disks.cover(sprinklers)` measures the whole plane, and has no dry ground.

**Depths.** Every area, outline and loss takes a depth, which is 1 unless you give another. `area` and `outline` are for the ground that at least that many disks cover, and `short_area` and `short_outline` are for the rest of the plot. Beyond `max_depth()`, all of it is short. `loss` says how much the area would shrink without one disk, and is none for an unknown label.

**Outlines.** An outline is a list of loops, each with an `area` and `is_hole`. On a plot, a loop's `pieces` are `:arc(arc, direction)` or `:straight(start, end)`, and with no plot it just has `arcs`. The ground that you asked for is on a loop's left, so if y points up, arcs run counterclockwise for covered ground and clockwise for short ground.

**Plots.** A plot is the ground inside a fence and outside any cut-outs. Cut-outs may touch or overlap each other and the fence, and they don't block spray. A polygon may run either way, be concave or have a corner along a straight side. A corner that's repeated at once, or a last one that repeats the first, counts once. `Plot` fails with a `FaultyPolygon` if one has fewer than three different corners, or if its sides cross, overlap or touch anywhere but end to end. That names the fence if it's faulty, and otherwise the first faulty cut-out, counting from 0.

**Leaving out specks.** `short_outline(minimum: 5_000.0)` leaves out each patch whose measured area falls short of the minimum by more than two billionths of it, and `left_out_area(minimum: 5_000.0)` adds those up. A patch is one connected stretch of short ground. Its area doesn't count its holes, which stay or go with it, and a patch in another's hole counts by itself. The loops that stay are unchanged, and in the same order. A minimum that isn't above 0, or is NaN, leaves nothing out, and an infinite one leaves everything out.

## Accuracy
Whether circles and sides touch or cross, and in what order, is decided exactly, with no tolerance.

The numbers that come back are floats. Every area and loss is within a billionth of its own size, even for a speck between huge disks. Take a total from `area` and not from its loops, since for a thin frame your own subtraction would cancel.

A point on a rim has each coordinate off by at most 3e-16 of itself plus 2e-15 of the disk's radius. So a very short arc can seem to have no length, and corners can be a whole unit out once a radius passes 5e14. A plot's own corners, and points where two sides cross, are off by at most 3e-16 of themselves.

## Speed, and inputs that are slow
Time and memory grow with the number of disks, of overlapping pairs, and of places where a rim crosses a side. Covering 200,000 scattered disks takes about 2 s, and so does a plot of 10,000 corners and 1,000 cut-outs under 100,000 disks. These inputs cost more:
- **Where cut-outs all lie on each other, the time to make the plot grows with the square of their number.** 5,000 such boxes take about 30 s, and 3,000 copies of one take 15 s.
- Every depth is traced at once, and each copy of a disk adds one. So 100,000 disks on 961 crowded centers take 12 s and 0.9 GB. A plot's sides are traced at every depth too, so that plot of 10,000 corners takes 2 s under just 1,000 nested disks.
- A small disk is compared with each larger one that's within about eleven of the larger one's radii. So 200,000 small disks just outside 5,000 nested ones take about 12 s.
- Ground that's very small, thin or long for its disks' size needs big integers, at up to about 10 µs an arc. A chain of 3 million disks takes 9 s, where 1 million take 2 s.
- So do rims that are far larger than the plot. 1,000 that cross a fence of 10,000 corners take 1.4 s with radii near 10^6, 3 s near 10^10, and 6 s near 10^18.
- Patches are worked out afresh in each call that gives a minimum, which takes up to about half a second with 100,000 disks and thousands of sides.

## What's proved
That the areas, losses and outlines are the true ones is only tested, and so is the rule that no call panics. The proofs cover the calls that return, and rely on the claims of Stet's big integers.
- `relation_to` gives the textbook answer for any two disks.
- A list of disks is refused exactly when two of its labels are the same. Which label is named is only tested.
- Covered area is never negative and never grows as the depth rises. On a plot, short area never shrinks, and both stay between 0 and the plot's area. Beyond the deepest depth, the covered area is 0 and the short area is the plot's. The code sees to this itself, by capping areas and evening out two depths that are out of order by up to three billionths, and a larger gap is checked for on every call. So this doesn't show that they're measured right.
- Raising the minimum never brings a patch back, and one that isn't above 0 leaves nothing out. The area that's left out is capped at the short area.
- Given each loop's patch area, a minimum drops just the loops that are more than two billionths short. Finding the patches and their areas is only tested.
- Each disk with a radius is put on just one rim, with its copies, and the smaller rim of each pair that overlaps or touches finds the other, once. Counting depths from there is only tested.
- The exact arithmetic is right about which side of a line a corner is on, whether a line misses, touches or cuts a disk, and the order of two exact numbers or points on a rim. An exact crossing lies on both its curves, and sides that share a point are said to meet. Which things get compared, when floats are trusted instead, and the rounding of the results are only tested.

## What's checked on every call
A call panics if a loop doesn't close, or if a hole is found to be in no patch. It also panics if ground that has a boundary isn't measured above 0, if two depths' areas are out of order by more than three billionths, or if the covered and short areas miss the plot's by more than that.

## What's only tested
- Areas, losses, the number of loops and the patches that a minimum keeps are compared with a slow model, on small, crowded layouts and plots. Refused polygons are compared with a check of every pair of sides.
- The promised accuracy, the order of crossings, each turn of a loop and the error bounds on floats are compared with arithmetic of 640 binary places, on a few disks of any size.
- A few large layouts are compared with answers that were worked out by hand, and others are checked by totals that have to balance.
- Large plots have to take about as long when they're turned, when a deep heap of disks is added, and when their disks' centers are far off. Memory is only measured by hand.

To run the proofs and tests, use `stet prove --thorough` and `stet test --thorough --scripts`. NOTES.md has the rules that a change has to keep, and the finer points of the answers.
