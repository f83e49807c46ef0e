import ./area
import ./cycles { Tracer, edges_by_depth }
import ./samples { crowd }

expect quarter_turn(256).divide_to_float(one(255)) == pi

test "big integers and floats agree on every cycle" (seed: u64) {
  arrangement = Arrangement(crowd(seed).first_items(5))
  var tracer = Tracer(arrangement)
  for layer in edges_by_depth(arrangement) {
    for cycle in tracer.trace(arrangement, layer) {
      wanted = enclosed(arrangement, cycle)
      expect (area.enclosed(arrangement, cycle) - wanted).abs() <= 1e-9 * wanted.abs()
    }
  }
}
