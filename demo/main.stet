// Reports how well some sprinklers water a lawn. With the argument `svg`, it draws the lawn
// instead.

import disks { Coverage, Disk, Loop }
import markup

fn sprinklers() -> List<Disk> {
  [
    Disk { label: "gate", x: 0, y: 0, radius: 7 },
    Disk { label: "shed", x: 12, y: 0, radius: 7 },
    Disk { label: "oak", x: 13, y: 11, radius: 7 },
    Disk { label: "porch", x: 0, y: 11, radius: 6 },
    Disk { label: "roses", x: 17, y: 5, radius: 5 },
    Disk { label: "herbs", x: -2, y: -2, radius: 3 },
    Disk { label: "pond", x: -9, y: 11, radius: 3 },
  ]
}

fn report(all: [Disk], coverage: Coverage) {
  for depth in 1..=coverage.max_depth() {
    loops = coverage.outline(depth)
    holes = loops.count(ring => ring.is_hole)
    shape =
      "{(loops.size - holes).with_noun("patch", "patches")}, {holes.with_noun("hole", "holes")}"
    Console.print("Watered by {depth} or more: {coverage.area(depth).to_fixed(2)} m² ({shape})")
  }

  for disk in all {
    dry = coverage.loss(disk.label) else panic("every sprinkler has a loss")
    Console.print("Without {disk.label}, {dry.to_fixed(2)} m² would go dry")
  }
}

fn picture(all: [Disk], coverage: Coverage) -> Html {
  var shapes = List<Html>()
  for depth in 1..=coverage.max_depth() {
    path = coverage.outline(depth).map(path_of).join(" ")
    shapes.push("""
      <path d="{path}" fill="#1779ba" fill-opacity="0.3" stroke="#0b3c5d" stroke-width="0.08"/>
      """)
  }

  for disk in all {
    shapes.push("""
      <text x="{disk.x}" y="{disk.y}" font-size="1" text-anchor="middle">{disk.label}</text>
      """)
  }

  """
    <svg xmlns="http://www.w3.org/2000/svg" width="720" height="540" viewBox="-13 -8 36 27" font-family="sans-serif">{shapes}</svg>
    """
}

// SVG can't draw a whole circle as one arc, so each arc is drawn in two halves.
fn path_of(ring: Loop) -> Text {
  var path = "M {ring.arcs[0].start.x} {ring.arcs[0].start.y}"
  for arc in ring.arcs {
    radius = F64(arc.disk.radius)
    angle = arc.start_angle + arc.sweep / 2.0
    middle = "{F64(arc.disk.x) + radius * angle.cos()} {F64(arc.disk.y) + radius * angle.sin()}"
    path.add(
      " A {radius} {radius} 0 0 1 {middle} A {radius} {radius} 0 0 1 {arc.end.x} {arc.end.y}"
    )
  }

  path + " Z"
}

fn main() {
  all = sprinklers()
  coverage = disks.cover(all)
  if Env.args() is ["svg"] {
    Console.print(picture(all, coverage).text())
  } else {
    report(all, coverage)
  }
}
