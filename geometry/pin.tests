import ./fine
import ./places { seen_from }
import ./plots { awkward_yard, land_of }
import ./samples { awkward }
import ./side { Corner }

test "a pin is within 2 in its last place, on a rim of any size" (seed: u64) {
  (all, polygons) = awkward_yard(seed)
  for arrangement in [Arrangement(all, land_of(polygons)), Arrangement(awkward(seed))] {
    for vertex in 0..arrangement.vertices.size {
      (pin, truth) =
        (Pin(arrangement, vertex), seen_from(arrangement, Corner { x: 0, y: 0 }, vertex))
      for (found, wanted) in [(pin.x, truth.x), (pin.y, truth.y)] {
        expect fine.of(found).sub(wanted.shl(bits)).abs().compare(fine.of(2)) <= 0
      }
    }
  }
}
