import disks { Coverage, Disk, Plot, PlotCoverage, PlotLoop, Polygon }
import ../geometry/circle { Circle }
import ../geometry/samples { circles }

// Labels each disk with its index.
pub fn labeled(all: [Circle]) -> List<Disk> {
  List.filled_by(all.size, at => Disk {
    label: "{at}",
    x: all[at].x,
    y: all[at].y,
    radius: all[at].radius,
  })
}

pub fn cover(triples: [(Int, Int, Int)]) -> Coverage { disks.cover(labeled(circles(triples))) }

// The first polygon is the fence.
pub fn plot_of(polygons: [Polygon]) -> Plot { Plot(polygons[0], polygons[1..]) }

pub fn cover_plot(triples: [(Int, Int, Int)], polygons: [Polygon]) -> PlotCoverage {
  disks.cover_plot(labeled(circles(triples)), plot_of(polygons))
}

// Multiplying by 3 + 4i turns the plane and makes it five times as large.
pub fn moved(x: Int, y: Int, unit: Int) -> (Int, Int) {
  ((3 * x - 4 * y) * unit + 987_654_321_987, (4 * x + 3 * y) * unit - (1 << 60))
}

pub fn cover_moved(all: [Circle], polygons: [Polygon], unit: Int) -> PlotCoverage {
  disks.cover_plot(
    labeled(all.map(circle => {
      (x, y) = moved(circle.x, circle.y, unit)
      Circle { x, y, radius: 5 * circle.radius * unit }
    })),
    plot_of(polygons.map(polygon => polygon.map(((x, y)) => moved(x, y, unit)))),
  )
}

pub fn signed_area(ring: PlotLoop) -> F64 {
  if ring.is_hole { -ring.area } else { ring.area }
}

// Describes each loop by its arcs' labels and a / for each straight piece. There's a - before a
// clockwise arc, and a ! before a hole.
pub fn shapes(loops: [PlotLoop]) -> List<Text> {
  described = loops.map(ring => {
    names: List<Text> = ring.pieces.map(piece => match piece {
      :arc(arc, direction) => "{if direction == :clockwise { "-" } else { "" }}{arc.disk.label}"
      :straight(_, _) => "/"
    })

    "{if ring.is_hole { "!" } else { "" }}{names.sorted().join("")}"
  })

  described.sorted()
}

pub fn is_close(found: F64, wanted: F64, tolerance: F64 = 1e-13) -> Bool {
  (found - wanted).abs() <= tolerance * wanted.abs()
}

// Says whether a number rounds to these six decimals.
pub fn rounds_to(found: F64?, wanted: Str) -> Bool { found.map(n => n.to_fixed(6)) == wanted }
