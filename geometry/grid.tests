import ./circle { relation }

fn expect_all_found(circles: [Circle]) {
  grid = Grid(circles)
  for small in circles {
    var visits = List.filled(circles.size, 0)
    for index in grid.larger_near(small) { visits[index] += 1 }
    for index, other in circles {
      expect visits[index] <= 1
      if other.radius >= small.radius and relation(small, other) != :apart {
        expect visits[index] == 1
      }
    }
  }
}

test "every larger neighbor is found once" (circles: List<Circle>) { expect_all_found(circles) }

test "tangent circles are found wherever the cells' edges fall" {
  var circles = List<Circle>()
  for at in -17..=17 {
    for radius in [1, 3, 4, 7, 8] {
      circles.push(Circle { x: at, y: 0, radius })
      circles.push(Circle { x: 0, y: at, radius })
    }
  }

  expect_all_found(circles)
}

test "the largest circles find each other from the ends of the number line" {
  most = Int.max_value()
  expect_all_found([
    Circle { x: -most, y: most, radius: most },
    Circle { x: most, y: most, radius: most },
    Circle { x: Int.min_value(), y: most, radius: 1 },
    Circle { x: most, y: Int.min_value(), radius: 1 },
  ])
}
