// Reports how well some sprinklers water a lawn with a house on it, and where it stays dry. With
// the argument `svg`, it draws the lawn instead.

import disks { Disk, Piece, Plot, PlotCoverage, PlotLoop, Polygon }
import markup

const fence: Polygon = [(-11, -5), (20, -5), (20, 9), (15, 16), (-11, 16)]
const house: Polygon = [(3, 4), (10, 4), (10, 10), (3, 10)]
const drive: Polygon = [(5, 9), (8, 9), (8, 17), (5, 17)]

// The report doesn't list dry patches of less than this many square meters.
const smallest_listed = 0.5

fn sprinklers() -> List<Disk> {
  [
    Disk { label: "gate", x: 0, y: 0, radius: 7 },
    Disk { label: "shed", x: 12, y: 0, radius: 7 },
    Disk { label: "oak", x: 13, y: 11, radius: 7 },
    Disk { label: "porch", x: 0, y: 11, radius: 6 },
    Disk { label: "roses", x: 17, y: 5, radius: 5 },
    Disk { label: "herbs", x: -2, y: -2, radius: 3 },
    Disk { label: "pond", x: -9, y: 11, radius: 3 },
  ]
}

fn shape_of(loops: [PlotLoop]) -> Text {
  holes = loops.count(ring => ring.is_hole)
  "{(loops.size - holes).with_noun("patch", "patches")}, {holes.with_noun("hole", "holes")}"
}

fn report(all: [Disk], lawn: Plot, coverage: PlotCoverage) {
  Console.print("Lawn: {lawn.area().to_fixed(2)} m²")
  for depth in 1..=coverage.max_depth() {
    shape = shape_of(coverage.outline(depth))
    Console.print("Watered by {depth} or more: {coverage.area(depth).to_fixed(2)} m² ({shape})")
  }

  dry = coverage.short_outline()
  Console.print("Dry: {coverage.short_area().to_fixed(2)} m² ({shape_of(dry)})")
  for ring in coverage.short_outline(minimum: smallest_listed).sorted_by(ring => -ring.area) {
    corner = ring.pieces[0].start()
    kind = if ring.is_hole { "A hole" } else { "A patch" }
    Console.print(
      "  {kind} of {ring.area.to_fixed(2)} m², from ({corner.x.to_fixed(1)}, {corner.y.to_fixed(1)})"
    )
  }

  left_out = coverage.left_out_area(minimum: smallest_listed)
  Console.print("  Left out: {left_out.to_fixed(2)} m², in patches under {smallest_listed} m²")

  for disk in all {
    lost = coverage.loss(disk.label) else panic("every sprinkler has a loss")
    Console.print("Without {disk.label}, {lost.to_fixed(2)} m² more would go dry")
  }
}

fn picture(all: [Disk], coverage: PlotCoverage) -> Html {
  var shapes = List<Html>()
  for (cut_out, color) in [(drive, "#cccccc"), (house, "#a5553a")] {
    points = cut_out.map(((x, y)) => "{x},{y}").join(" ")
    shapes.push("""
      <polygon points="{points}" fill="{color}"/>
      """)
  }

  shapes.push("""
    <path d="{path_of(coverage.short_outline())}" fill="#e9c46a" stroke="#7a5c12" stroke-width="0.08"/>
    """)

  for depth in 1..=coverage.max_depth() {
    path = path_of(coverage.outline(depth))
    shapes.push("""
      <path d="{path}" fill="#1779ba" fill-opacity="0.3" stroke="#0b3c5d" stroke-width="0.08"/>
      """)
  }

  for disk in all {
    shapes.push("""
      <text x="{disk.x}" y="{disk.y}" font-size="1" text-anchor="middle">{disk.label}</text>
      """)
  }

  """
    <svg xmlns="http://www.w3.org/2000/svg" width="720" height="540" viewBox="-13 -8 36 27" font-family="sans-serif">{shapes}</svg>
    """
}

fn path_of(loops: [PlotLoop]) -> Text {
  var path = ""
  for ring in loops {
    path.add("M {ring.pieces[0].start().x} {ring.pieces[0].start().y} ")
    for piece in ring.pieces { path.add(step_of(piece)) }
    path.add("Z ")
  }

  path
}

fn step_of(piece: Piece) -> Text {
  end = "{piece.end().x} {piece.end().y}"
  :arc(arc, direction) = piece else return "L {end} "

  // SVG can't draw a whole circle as one arc, so each arc is drawn in two halves.
  radius = F64(arc.disk.radius)
  angle = arc.start_angle + direction.sign * arc.sweep / 2.0
  middle = "{F64(arc.disk.x) + radius * angle.cos()} {F64(arc.disk.y) + radius * angle.sin()}"
  bend = "A {radius} {radius} 0 0 {Int(direction == :counterclockwise)}"
  "{bend} {middle} {bend} {end} "
}

fn main() {
  all = sprinklers()
  lawn = Plot(fence, [house, drive])
  coverage = disks.cover_plot(all, lawn)
  if Env.args() is ["svg"] {
    Console.print(picture(all, coverage).text())
  } else {
    report(all, lawn, coverage)
  }
}
