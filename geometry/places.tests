// Where an arrangement's vertices really are, for the tests to share.

import ./arrangement { Arrangement, Edge }
import ./fine
import ./side { Corner }

pub fn rim_of(edge: Edge) -> Int {
  :counterclockwise(rim) = edge.course else panic("it follows a rim")
  rim
}

// Returns a vertex as seen from the center of one of its rims.
pub fn true_place(arrangement: Arrangement, rim: Int, index: Int) -> fine.Point {
  seen_from(arrangement, arrangement.rims[rim].circle.center(), index)
}

pub fn seen_from(arrangement: Arrangement, center: Corner, index: Int) -> fine.Point {
  home = arrangement.anchor(index)
  point = match arrangement.vertices[index].place {
    :lone(_) => fine.Point { x: fine.of(home.radius), y: fine.of(0) }
    :node(node) => {
      exact = arrangement.nodes[node]
      fine.Point {
        x: fine.ratio(exact.x, exact.denominator),
        y: fine.ratio(exact.y, exact.denominator),
      }
    }
    :meeting(_, :border(border), contact) => {
      (leaves, enters) =
        fine.line_crossings(home, arrangement.borders[border].side) else panic("they meet")
      if contact == :enters { enters } else { leaves }
    }
    :meeting(_, :rim(other), contact) => {
      (enters, leaves) =
        fine.crossings(home, arrangement.rims[other].circle) else panic("they meet")
      if contact == :enters { enters } else { leaves }
    }
  }

  fine.Point {
    x: point.x.add(fine.of(i128(home.x) - center.x)),
    y: point.y.add(fine.of(i128(home.y) - center.y)),
  }
}
