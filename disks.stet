// The area and the boundary of overlapping disks, at each depth of coverage.

pub module

import ./geometry/circle { Circle }

// Any Int that isn't negative. `Radius.of(n)` checks a number that comes from outside.
pub type Radius = circle.Radius

// One of `apart`, `tangent_outside`, `crossing`, `tangent_inside`, `nested` and `identical`.
pub type Relation = circle.Relation

pub data Disk { label: Text, x: Int, y: Int, radius: Radius }

// Says exactly how two disks lie. If one is inside the other, it's the smaller one.
pub fn Disk.relation_to(self, other: Disk) -> Relation {
  claim result == circle.true_relation(
    Circle { x: @x, y: @y, radius: @radius },
    Circle { x: other.x, y: other.y, radius: other.radius },
  )

  circle.relation(@rim(), other.rim())
}

fn Disk.rim(self) -> Circle { Circle { x: @x, y: @y, radius: @radius } }
