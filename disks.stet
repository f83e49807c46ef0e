// The area and the boundary of overlapping disks, at each depth of coverage.

pub module

part outline, patches, plot, plot_outline

import math { exact_sum, sum_of, tau }
import ./geometry/area { Measure }
import ./geometry/arrangement { Arrangement, Edge }
import ./geometry/circle { Circle }
import ./geometry/corners
import ./geometry/cycles { Cycle, Tracer }
import ./geometry/holes
import ./geometry/land { Land }
import ./geometry/loss { Flank }
import ./geometry/polygon
import ./geometry/side { Corner, Side }

// Any Int that isn't negative. `Radius.of(n)` checks a number that comes from outside.
pub type Radius = circle.Radius

// One of `apart`, `tangent_outside`, `crossing`, `tangent_inside`, `nested` and `identical`.
pub type Relation = circle.Relation

pub data Disk { label: Text, x: Int, y: Int, radius: Radius }

// Says exactly how two disks lie. If one is inside the other, it's the smaller one.
pub fn Disk.relation_to(self, other: Disk) -> Relation {
  claim result == circle.true_relation(
    Circle { x: @x, y: @y, radius: @radius },
    Circle { x: other.x, y: other.y, radius: other.radius },
  )

  circle.relation(@rim(), other.rim())
}

fn Disk.rim(self) -> Circle { Circle { x: @x, y: @y, radius: @radius } }

// How many disks have to cover a place for it to count. Depth 1 is the union.
pub type Depth = Int where it >= 1

// Two disks had this label, so an answer couldn't say which of them it meant.
pub data DuplicateLabel { label: Text }

DuplicateLabel is Shown {
  fn text(self) -> Text { "more than one disk is labeled {@label}" }
}

// What a set of disks covers. `cover` makes one.
pub type Coverage {
  disks: List<Disk>,
  arrangement: Arrangement,
  // The rim of each label's disk, which is none if the disk has no radius.
  rims: Map<Text, Int?>,
  // These have an item for each depth, from 1 up.
  flanks: List<List<Flank>>,
  boundaries: List<List<Boundary>>,
  areas: List<F64>,
}
  claim never_grows(@areas)

// The area is negative for a hole.
data Boundary { cycle: Cycle, measure: Measure }

fn Boundary.is_hole(self) -> Bool { @measure.area < 0.0 }

spec fn never_grows(areas: [F64]) -> Bool {
  every deep in 0..areas.size {
    areas[deep] >= 0.0 and every shallow in 0..deep { areas[shallow] >= areas[deep] }
  }
}

// Works out what the disks cover. Each needs a label of its own.
pub fn cover(disks: [Disk]) -> Coverage fails DuplicateLabel {
  claim succeeds == has_distinct_labels(disks)

  cover_land(disks, none)
}

spec fn has_distinct_labels(disks: [Disk]) -> Bool {
  every at in 0..disks.size {
    every earlier in 0..at { disks[earlier].label != disks[at].label }
  }
}

// With no land, the whole plane counts.
fn cover_land(disks: [Disk], land: read Land?) -> Coverage fails DuplicateLabel {
  claim succeeds == has_distinct_labels(disks)

  var rims = Map<Text, Int?>()
  for at, disk in disks {
    invariant every label, _ in rims {
      any earlier in 0..at { disks[earlier].label == label }
    }

    invariant every done in 0..at {
      rims.has(disks[done].label)
        and every earlier in 0..done { disks[earlier].label != disks[done].label }
    }

    if rims.has(disk.label) { fail DuplicateLabel { label: disk.label } }
    rims[disk.label] = none
  }

  arrangement = Arrangement(disks.map(disk => disk.rim()), land)
  for index, rim in arrangement.rims {
    for disk in rim.disks { rims[disks[disk].label] = index }
  }

  (boundaries, measured) = trace_and_measure(arrangement, cycles.edges_by_depth(arrangement))
  flanks = loss.flanks_by_depth(arrangement)
  Coverage { disks, arrangement, rims, flanks, boundaries, areas: in_depth_order(measured) }
}

// Returns the boundaries and the area of each layer.
fn trace_and_measure(
  arrangement: Arrangement,
  layers: [List<Int>],
) -> (List<List<Boundary>>, List<F64>) {
  var tracer = Tracer(arrangement)
  boundaries = layers.map(layer => {
    tracer.trace(arrangement, layer)
      .map(cycle => Boundary { cycle, measure: area.enclosed(arrangement, cycle) })
  })

  measured = List.filled_by(layers.size, layer => {
    area.total(arrangement, layers[layer], boundaries[layer].map(boundary => boundary.measure))
  })

  (boundaries, measured)
}

// Two depths can have areas so close that rounding puts them the wrong way around. The shallower
// one then gets the deeper one's area, which is no further from the truth than the rounding was.
// Each is measured to a billionth, so a larger gap than three of those is a wrong measurement.
fn in_depth_order(measured: [F64]) -> List<F64> {
  claim never_grows(result) and result.size == measured.size
  claim every layer in 0..measured.size { is_raised(measured, result, layer) }
  claim every layer in 0..measured.size { result[layer] <= measured[layer] * 1.000_000_003 }

  var areas = List.filled(measured.size, 0.0), deeper = 0.0
  for layer in reverse 0..measured.size {
    invariant deeper == if layer < areas.size { areas[layer] } else { 0.0 }

    if not measured[layer] > 0.0 { panic("the ground inside a boundary has an area") }
    if deeper > measured[layer] * (1.0 + 3.0 * area.tolerance) {
      panic("deeper ground lies within shallower ground")
    }

    if measured[layer] > deeper { deeper = measured[layer] }
    areas[layer] = deeper
  }

  areas
}

// An area is as it was measured, unless the next depth's is at least as large.
spec fn is_raised(measured: [F64], areas: [F64], layer: Int) -> Bool {
  0 <= layer < measured.size
    and measured.size == areas.size
    and areas[layer] >= measured[layer]
    and (areas[layer] == measured[layer]
      or (layer + 1 < areas.size and areas[layer] == areas[layer + 1]))
}

// Returns the most disks that cover any patch of ground. Disks that only touch don't share a patch.
pub fn Coverage.max_depth(self) -> Size { @areas.size }

// Returns the area that's covered by at least `depth` disks.
pub fn Coverage.area(self, depth: Depth = 1) -> F64 {
  if depth > @max_depth() { 0.0 } else { @areas[depth - 1] }
}

// Returns how much `area(depth)` would shrink if this disk alone were removed, or none if no disk
// has the label. It's exactly 0 if the other disks make up for it.
pub fn Coverage.loss(self, label: Str, depth: Depth = 1) -> F64? {
  rim = (try @rims.get(label)) else return 0.0
  loss.loss(@arrangement, @flanks, rim, depth)
}

pub proof fn area_never_grows(coverage: Coverage, shallow: Depth, deep: Depth) {
  require shallow <= deep

  claim coverage.area(shallow) >= coverage.area(deep) >= 0.0
}
