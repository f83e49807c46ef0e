import ./side { Corner }

fn at(x: Int, y: Int) -> Bounds { Corner { x, y }.bounds() }

test "a band follows whichever diagonal its shapes do" {
  way = each(1, -1)
  ends = [at(0, 0), at(800 * way, 800), at(10, 0)]
  around = Band.around(ends, ends[0].union(ends[1]).union(ends[2]))
  expect [-20, 5, 30].map(shift => around.hand_of(at(400 * way + shift, 400))) == [1, 0, -1]
}

test "a band holds its shapes' corners, even at the ends of the Ints" (
  first: Side,
  rest: List<Side>,
) {
  shapes = ([first] + rest).map(side => side.bounds())
  var joint = shapes[0]
  for shape in shapes { joint = joint.union(shape) }
  around = Band.around(shapes, joint)
  for shape in shapes {
    for x in [shape.low.x, shape.high.x] {
      for y in [shape.low.y, shape.high.y] { expect around.hand_of(at(x, y)) == 0 }
    }
  }
}
