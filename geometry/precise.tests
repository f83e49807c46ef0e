import ./area
import ./circle { Circle }
import ./cycles { Tracer, edges_by_depth }
import ./samples { crowd, near_misses }

expect quarter_turn(256).divide_to_float(one(255)) == pi

fn expect_agreement(circles: [Circle]) {
  arrangement = Arrangement(circles)
  var tracer = Tracer(arrangement)
  for layer in edges_by_depth(arrangement) {
    for cycle in tracer.trace(arrangement, layer) {
      wanted = enclosed(arrangement, cycle)
      expect (area.enclosed(arrangement, cycle).area - wanted).abs() <= 1e-9 * wanted.abs()
    }
  }
}

test "big integers and floats agree on every cycle" (seed: u64) {
  expect_agreement(crowd(seed).first_items(5))
}

test "floats are only trusted where they're right" (seed: u64) {
  expect_agreement(near_misses(seed))
}
