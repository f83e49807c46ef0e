import ./fine
import ./places { seen_from }
import ./plots { awkward_yard, land_of, yard }
import ./samples { crowd }

fn true_sign(n: Integer) -> Int {
  if fine.is_noise(n) { 0 } else { n.sign() }
}

// Returns each vertex on the land and each center, with where it really is.
fn spots_of(arrangement: Arrangement) -> List<(Spot, fine.Point)> {
  on_land = arrangement.edges.filter(edge => edge.course is not :counterclockwise(_))
  vertices = Set.of(on_land.map(edge => edge.from))
    .filter(vertex => arrangement.vertices[vertex].place is not :lone(_))
  centers = arrangement.rims.map(rim => rim.circle.center())
  vertices.map(vertex => {
    (Spot.at_vertex(arrangement, vertex), seen_from(arrangement, origin.center(), vertex))
  }) + centers.map(at => (Spot.at_corner(at), fine.Point { x: fine.of(at.x), y: fine.of(at.y) }))
}

fn expect_true_spots(arrangement: Arrangement) {
  spots = spots_of(arrangement)
  for (spot, place) in spots {
    for rest in [place.x.sub(fine.of(spot.cell.x)), place.y.sub(fine.of(spot.cell.y))] {
      expect true_sign(rest) >= 0 and true_sign(rest.sub(fine.of(1))) < 0
    }

    for (other, other_place) in spots {
      expect spot.compare_x(other) == true_sign(place.x.sub(other_place.x))
      expect spot.compare_y(other) == true_sign(place.y.sub(other_place.y))
    }

    for border in arrangement.borders {
      (start, step) = (border.side.start, border.side.step())
      (x, y) = (place.x.sub(fine.of(start.x)), place.y.sub(fine.of(start.y)))
      cross = y.mul(fine.whole(step.x)).sub(x.mul(fine.whole(step.y)))
      expect spot.is_left_of(border.side) == (true_sign(cross) > 0)
    }

    for rim in arrangement.rims {
      (x, y) = (place.x.sub(fine.of(rim.circle.x)), place.y.sub(fine.of(rim.circle.y)))
      room = fine.of(rim.circle.radius).pow(2).sub(x.pow(2)).sub(y.pow(2)).shr(fine.places)
      expect spot.is_inside(rim.circle) == (true_sign(room) > 0)
    }
  }
}

test "a spot knows how it lies to every other, and to every side and disk" (seed: u64) {
  expect_true_spots(Arrangement(crowd(seed).first_items(6), land_of(yard(seed))))
}

test "that holds for calls that are too close for floats" (seed: u64) {
  (all, polygons) = awkward_yard(seed)
  expect_true_spots(Arrangement(all, land_of(polygons)))
}
