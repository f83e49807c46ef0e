# disks
A Stet package that computes the area and the arc-by-arc boundary of overlapping disks: of their union, with its holes, and of the ground that's covered at least twice, three times or more. It also says how much would be lost without any one disk.

Add it to a program with `stet add PATH/TO/THIS/FOLDER local/disks`, and then:

```stet
import local/disks { Disk }

fn main() {
  coverage = disks.cover([
    Disk { label: "west", x: 0, y: 0, radius: 5 },
    Disk { label: "east", x: 6, y: 0, radius: 5 },
    Disk { label: "spare", x: -2, y: 0, radius: 2 },
  ])

  Console.print("covered: {coverage.area().to_fixed(2)}")  // 134.71
  Console.print("covered twice: {coverage.area(2).to_fixed(2)}")  // 34.93
  if coverage.loss("east") is some(lost) {
    Console.print("lost without east: {lost.to_fixed(2)}")  // 56.18
  }

  for boundary in coverage.outline() {
    for arc in boundary.arcs {
      Console.print("{arc.disk.label}: ({arc.start.x}, {arc.start.y}) to ({arc.end.x}, {arc.end.y})")
    }
  }
}
```

| Call | What it returns |
|-|-|
| `cover(disks)` | A `Coverage`. It fails with `DuplicateLabel` if two disks have the same label. |
| `coverage.area(depth = 1)` | The area that at least `depth` disks cover. |
| `coverage.outline(depth = 1)` | The boundary of that ground, as a list of `Loop { arcs, area, is_hole }`. Each arc is an `Arc { disk, start, end, start_angle, sweep }`. |
| `coverage.loss(label, depth = 1)` | How much `area(depth)` would shrink without that disk, or none for an unknown label. |
| `coverage.max_depth()` | The most disks that cover any patch of ground. |
| `disk.relation_to(other)` | `:apart`, `:tangent_outside`, `:crossing`, `:tangent_inside`, `:nested` or `:identical`. |

A center can be any two Ints, and a radius any Int that isn't negative. Check a radius from outside with `Radius.of(n)`. Every arc runs counterclockwise around its own disk (if y points up), so the covered ground is on its left.

demo/main.stet reports on a lawn's sprinklers, and shows how to draw the loops as SVG. Build it with `stet build demo/main.stet -o tmp/demo`, and run `tmp/demo` or `tmp/demo svg > tmp/lawn.svg`.

## Accuracy and speed
Which circles touch, which crossings coincide and what order they come in are all decided exactly. Floats make the clear calls, and big integers make the close ones.

The numbers that come back are floats. Each depth's area, each loss and each loop's area is within a billionth of its own size, even for a speck between huge disks, and is usually far closer. The area at a depth is that of its loops less its holes, but take it from `area`, since for a thin frame your own subtraction would cancel. Points are rounded in proportion to their coordinates and their disk's radius, so a very short arc can seem to have no length.

Time and memory grow with the number of disks and of overlapping pairs. `cover` takes about 2 s for 200,000 scattered disks with 1.6 million arcs, and 0.4 s for a heap of 1,000 with 1.1 million (test/large.stet).

## What's proved
- `relation_to` gives the textbook answer for any two disks, with no rounding or overflow. Disks that share a point with integer coordinates are never called apart, and a disk that's called inside another has no such point outside it.
- The area that's returned is never negative, and never grows as the depth rises. Where rounding would put two depths the wrong way around, the shallower gets the deeper one's area.
- `cover` refuses a list exactly when two of its labels are the same.

These cover the calls that return. That no call panics is only tested.

## What's checked on every call
Every loop closes: each arc starts at exactly the point where the one before it ends.

## What's only tested
- Areas, losses, and which loops there are. Small, crowded layouts are compared with a model that integrates strip by strip (tests/model.tests). That includes a disk inside another adding nothing to the union, while it counts at depth 2.
- Finding each disk's neighbors, ordering the crossings, and the accuracy above. Huge and nearly coincident disks are checked against known answers, scaled copies of small layouts, and totals that have to balance.
