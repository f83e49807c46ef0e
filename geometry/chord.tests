import math { tau }
import ./fine
import ./plots { awkward_yard, land_of }
import ./side { Corner }

fn chord(radius: Int, start: (Int, Int), end: (Int, Int)) -> Chord {
  Chord {
    circle: Circle { x: 0, y: 0, radius },
    side: Side { start: Corner { x: start.0, y: start.1 }, end: Corner { x: end.0, y: end.1 } },
  }
}

test "a tangent is told from a line that's one unit further in or out" {
  unit = each(1, 1 << 27, (1 << 27) + 1, 1 << 60)
  grown = each(-1, 0, 1)
  expect chord(5 * unit + grown, (7 * unit, unit), (-unit, 7 * unit)).reach() == grown
}

test "a walk around the circle enters the line's left where the line leaves the disk" {
  across = chord(5, (-9, 3), (1, 3))
  expect across.offset(:enters) == Vector { x: 4.0, y: 3.0 }
  expect across.offset(:leaves) == Vector { x: -4.0, y: 3.0 }
  expect across.position(:leaves).along == 50.0 and across.position(:enters).along == 130.0
}

test "points a hair from angle 0 fall at the right ends" {
  huge = 1 << 60
  expect chord(huge, (-huge, 0), (huge, -1)).angle(:enters) == tau
  expect chord(huge, (-huge, 1), (huge, 0)).angle(:enters) == 0.0
}

fn expect_true_point(found: Chord, contact: Contact, truth: fine.Point) {
  offset = found.offset(contact)
  expect fine.miss(offset.x, truth.x).hypot(fine.miss(offset.y, truth.y))
    < 1e-15 * F64(found.circle.radius)
  expect fine.miss(found.angle(contact), truth.angle()) < 3e-15

  exact = found.exact_offset(contact)
  expect fine.is_noise(exact.x.scaled(fine.places).sub(truth.x.mul(exact.denominator)))
  expect fine.is_noise(exact.y.scaled(fine.places).sub(truth.y.mul(exact.denominator)))

  (d, w) = (found.side.step(), found.to_start())
  along = truth.x.sub(fine.of(w.x))
    .mul(fine.whole(d.x))
    .add(truth.y.sub(fine.of(w.y)).mul(fine.whole(d.y)))
  expect fine.is_noise(found.exact_position(contact).scaled(fine.places).sub(along))
  expect fine.miss(found.position(contact).along, along) <= found.position(contact).error + 1e-150
}

test "a point's floats are as close to the truth as the comments say" (seed: u64) {
  (all, polygons) = awkward_yard(seed)
  for border in land_of(polygons).borders {
    for circle in all {
      found = Chord { circle, side: border.side }
      truth = fine.line_crossings(circle, border.side)
      expect (truth is none) == (found.reach() < 0)
      (goes_in, comes_out) = truth else continue
      expect (goes_in == comes_out) == (found.reach() == 0)
      expect_true_point(found, if found.reach() == 0 { :touches } else { :leaves }, goes_in)
      expect_true_point(found, if found.reach() == 0 { :touches } else { :enters }, comes_out)
    }
  }
}
