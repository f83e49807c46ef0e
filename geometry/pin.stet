// A vertex's floats are off by a part of its rim's radius, which is too much for ground that's far
// smaller than the disks around it. A pin is as accurate on a huge rim as on the smallest.

import ./arrangement { Arrangement }
import ./meeting { Vector }

const bits = 60

// A point's coordinates times 2^bits, to within 2.
pub type Pin { x: i128, y: i128 }

pub fn Pin.new(arrangement: Arrangement, vertex: Int) -> Pin {
  anchor = arrangement.anchor(vertex)
  (x, y) = (i128(anchor.x) * (1 << bits), i128(anchor.y) * (1 << bits))
  if anchor.radius == 0 or arrangement.vertices[vertex].place is :lone(_) {
    return Pin { x: x + i128(anchor.radius) * (1 << bits), y }
  }

  (dx, dy) = arrangement.exact_offset(vertex, anchor).scaled(bits)
  Pin {
    x: x + (dx.to_i128() else panic("a radius is an Int")),
    y: y + (dy.to_i128() else panic("a radius is an Int")),
  }
}

pub fn Pin.to(self, other: Pin) -> Vector {
  Vector { x: F64(other.x - @x), y: F64(other.y - @y) } / F64(1 << bits)
}
