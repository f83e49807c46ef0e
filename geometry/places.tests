// Where an arrangement's vertices really are, for the tests to share.

import ./arrangement { Arrangement }
import ./fine

// Returns a vertex as seen from the center of one of its rims.
pub fn true_place(arrangement: Arrangement, rim: Int, index: Int) -> fine.Point {
  vertex = arrangement.vertices[index]
  (home, center) = (arrangement.rims[vertex.rim].circle, arrangement.rims[rim].circle)
  (other, contact) = vertex.met else return fine.Point { x: fine.of(home.radius), y: fine.of(0) }
  (enters, leaves) = fine.crossings(home, arrangement.rims[other].circle) else panic("they meet")
  point = if contact == :enters { enters } else { leaves }
  fine.Point {
    x: point.x.add(fine.of(i128(home.x) - center.x)),
    y: point.y.add(fine.of(i128(home.y) - center.y)),
  }
}
