// A slow, plain way to measure a few disks of any size, however close the calls are.
//
// It cuts each rim at every crossing, and adds up the pieces that have the right number of disks
// over them. It never has to decide whether two points are the same, or to join pieces into loops.

import big { Integer }
import ../geometry/circle { Circle }
import ../geometry/fine { Point }

// A piece of a disk's rim, and the other disks that cover it.
pub data Piece { disk: Int, under: List<Int>, sweep: Integer, doubled_area: Integer }

// The angles between which a rim is in another disk.
data Dip { disk: Int, from: Integer, to: Integer }

fn Dip.has(self, angle: Integer) -> Bool {
  (is_after, is_before) = (angle.compare(@from) >= 0, angle.compare(@to) < 0)
  if @from.compare(@to) < 0 { is_after and is_before } else { is_after or is_before }
}

fn pieces_of(all: [Circle], disk: Int) -> List<Piece> {
  circle = all[disk]
  east = Point { x: fine.of(circle.radius), y: fine.of(0) }
  var cuts: List<(Integer, Point)> = [(fine.of(0), east), (fine.tau, east)], dips = List<Dip>()
  for at, other in all {
    if fine.is_within(circle, other) {
      // Of identical disks, the earlier ones count as covering the later ones.
      if other != circle or at < disk {
        dips.push(Dip { disk: at, from: fine.of(0), to: fine.tau })
      }
    } else if fine.crossings(circle, other) is some((enters, leaves)) and enters != leaves {
      dip = Dip { disk: at, from: enters.angle(), to: leaves.angle() }
      cuts.extend([(dip.from, enters), (dip.to, leaves)])
      dips.push(dip)
    }
  }

  cuts.sort_with((a, b) => a.0.compare(b.0) < 0)
  List.filled_by(cuts.size - 1, at => {
    (from, start) = cuts[at]
    (to, end) = cuts[at + 1]
    Piece {
      disk,
      under: dips.filter(dip => dip.has(from.add(to).shr(1))).map(dip => dip.disk),
      sweep: to.sub(from),
      doubled_area: fine.doubled_area(circle, start, end, to.sub(from)),
    }
  })
}

pub fn pieces(all: [Circle]) -> List<Piece> {
  var found = List<Piece>()
  for disk, circle in all {
    if circle.radius > 0 { found.append(pieces_of(all, disk)) }
  }

  found
}

fn doubled_area(all: [Piece], depth: Int, without: Int?) -> Integer {
  var total = fine.of(0)
  for piece in all {
    if piece.disk != without and piece.under.count(disk => disk != without) == depth - 1 {
      total = total.add(piece.doubled_area)
    }
  }

  total
}

fn halved(doubled: Integer) -> F64 {
  if fine.is_noise(doubled) { 0.0 } else { fine.to_float(doubled) / 2.0 }
}

pub fn area(all: [Piece], depth: Int) -> F64 { halved(doubled_area(all, depth, none)) }

pub fn loss(all: [Piece], disk: Int, depth: Int) -> F64 {
  halved(doubled_area(all, depth, none).sub(doubled_area(all, depth, disk)))
}
