// Exact signs of numbers with a square root in them, such as the coordinates where circles cross.

import big { Integer, Nat }

// The number whole + coefficient * sqrt(radicand).
pub data Surd { whole: Integer, coefficient: Integer, radicand: Nat }

// Returns -1, 0 or 1.
pub fn Surd.sign(self) -> Int {
  whole_sign = @whole.sign()
  root_sign = @root_sign()
  if whole_sign * root_sign >= 0 { return (whole_sign + root_sign).sign() }

  // The two terms pull opposite ways, so the one with the larger square wins.
  whole_sign * @whole.mul(@whole).compare(@root_squared())
}

// Returns the sign of self - other. The two may have different radicands.
pub fn Surd.compare(self, other: Surd) -> Int {
  // What's left to compare is `left` with the other's root term.
  left = Surd { ..self, whole: @whole.sub(other.whole) }
  left_sign = left.sign()
  right_sign = other.root_sign()
  if left_sign * right_sign <= 0 { return (left_sign - right_sign).sign() }

  difference_of_squares = Surd {
    whole: left.whole.mul(left.whole).add(left.root_squared()).sub(other.root_squared()),
    coefficient: left.whole.mul(left.coefficient).mul_int(2),
    radicand: left.radicand,
  }

  left_sign * difference_of_squares.sign()
}

pub fn Surd.plus(self, term: Integer) -> Surd { Surd { ..self, whole: @whole.add(term) } }

pub fn Surd.times(self, factor: Integer) -> Surd {
  Surd { ..self, whole: @whole.mul(factor), coefficient: @coefficient.mul(factor) }
}

// Returns the number times 2^bits, to within 1.
pub fn Surd.scaled(self, bits: Size) -> Integer {
  root = @root_squared().magnitude.shl(2 * bits).sqrt().to_integer()
  @whole.shl(bits).add(root.mul_int(@root_sign()))
}

fn Surd.root_sign(self) -> Int {
  if @radicand.is_zero() { 0 } else { @coefficient.sign() }
}

fn Surd.root_squared(self) -> Integer { @coefficient.mul(@coefficient).mul(@radicand.to_integer()) }
