// Where an arrangement's vertices really are, for the tests to share.

import ./arrangement { Arrangement, Edge }
import ./fine

pub fn rim_of(edge: Edge) -> Int {
  :counterclockwise(rim) = edge.course
  rim
}

// Returns a vertex as seen from the center of one of its rims.
pub fn true_place(arrangement: Arrangement, rim: Int, index: Int) -> fine.Point {
  (home, center) = (arrangement.anchor(index), arrangement.rims[rim].circle)
  point = match arrangement.vertices[index].place {
    :lone(_) => fine.Point { x: fine.of(home.radius), y: fine.of(0) }
    :meeting(_, other, contact) => {
      (enters, leaves) =
        fine.crossings(home, arrangement.rims[other].circle) else panic("they meet")
      if contact == :enters { enters } else { leaves }
    }
  }

  fine.Point {
    x: point.x.add(fine.of(i128(home.x) - center.x)),
    y: point.y.add(fine.of(i128(home.y) - center.y)),
  }
}
