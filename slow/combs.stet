// Runs the built package on the fences that take it longest, which are too slow for the gate.

import disks { Polygon }
import ../test/large_plot { check, reach, sprinklers, sheds }

// A fence of 5,000 teeth that each run right across it, leaning by `lean`.
fn comb(lean: Int) -> Polygon {
  teeth = List.filled_by(9_999, at => {
    if at % 2 == 0 { (at * 100 - reach + lean, reach) } else { (at * 100 - reach, -reach) }
  })

  teeth + [(reach, -reach - 1), (-reach, -reach - 1)]
}

fn main() {
  check("comb", sprinklers(100_000, 100), comb(0), sheds())
  check("leaning comb", sprinklers(100_000, 100), comb(reach), sheds())
}
