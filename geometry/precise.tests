import ./area
import ./circle { Circle }
import ./cycles { Tracer, edges_by_depth }
import ./fine
import ./places { rim_of, true_place }
import ./plots { awkward_yard, land_of }
import ./samples { awkward, crowd, near_misses }
import ./side { Corner }

expect quarter_turn(256).divide_to_float(one(255)) == pi

test "Machin's formula agrees with the series for an eighth of a turn itself, at every precision" {
  // There, the sine times the cosine is a half, and so is the sine squared.
  summed = small_angle(one(finest - 1), one(finest - 1), finest)
  expect eighth_turn.sub(summed).magnitude.bit_length() <= 12
  for bits in precisions[..precisions.size - 1] {
    expect quarter_turn(bits) == summed.shl(1).shr(finest - bits)
  }
}

fn expect_agreement(circles: [Circle]) {
  arrangement = Arrangement(circles)
  var tracer = Tracer(arrangement)
  for layer in edges_by_depth(arrangement) {
    for cycle in tracer.trace(arrangement, layer) {
      wanted = enclosed(arrangement, cycle)
      expect (area.enclosed(arrangement, cycle).area - wanted).abs() <= 1e-9 * wanted.abs()
    }
  }
}

test "big integers and floats agree on every cycle" (seed: u64) {
  expect_agreement(crowd(seed).first_items(5))
}

test "floats are only trusted where they're right" (seed: u64) {
  expect_agreement(near_misses(seed))
}

// The finest precision resolves the smallest F64, 2^-1074, even with 2^56 edges.
expect finest - noise_bits - 57 - 53 > 1074

test "an edge's term is off by less than the noise that's allowed for" (seed: u64) {
  arrangement = Arrangement(awkward(seed))
  for index, edge in arrangement.edges {
    start = true_place(arrangement, rim_of(edge), edge.from)
    end = true_place(arrangement, rim_of(edge), edge.to)
    turn = end.angle().sub(start.angle())
    sweep = if turn.sign() > 0 { turn } else { turn.add(fine.tau) }
    truth = fine.doubled_area(arrangement.rims[rim_of(edge)].circle, start, end, sweep)
    for bits in precisions {
      // The finest has more places than `fine` does, so only the first 512 of them are checked.
      kept = min(bits, 512)
      found = doubled_term(arrangement, index, bits).shr(bits - kept)
      expect found.sub(truth.shr(fine.places - kept)).magnitude.bit_length() <= noise_bits
    }
  }
}

test "so is a straight edge's" (seed: u64) {
  (all, polygons) = awkward_yard(seed)
  arrangement = Arrangement(all, land_of(polygons))
  for index, edge in arrangement.edges {
    if edge.course is not :straight(_) { continue }
    ends = [edge.from, edge.to].map(at => places.seen_from(arrangement, Corner { x: 0, y: 0 }, at))
    truth = ends[0].x.mul(ends[1].y).sub(ends[0].y.mul(ends[1].x)).shr(2 * fine.places - 256)
    expect doubled_term(arrangement, index, 256).sub(truth).magnitude.bit_length() <= noise_bits
  }
}
