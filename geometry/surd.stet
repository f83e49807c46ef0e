// Exact signs of numbers with a square root in them, such as the coordinates where circles cross.

part proofs/surd

import big { Integer, Nat }

// The number whole + coefficient * sqrt(radicand).
pub data Surd { whole: Integer, coefficient: Integer, radicand: Nat }

// Claims have no square roots, so they compare t * |t| in place of t. That keeps any two numbers in
// the same order, and it's a whole number for t = c * sqrt(n).
pub spec fn signed_square(n: Int) -> Int {
  if n < 0 { -(n * n) } else { n * n }
}

pub spec fn Surd.root_signed_square(self) -> Int {
  signed_square(@coefficient.value()) * @radicand.value()
}

// The true sign of self - numerator / denominator, for a positive denominator.
pub spec fn Surd.against(self, numerator: Int, denominator: Int) -> Int {
  rest = numerator - @whole.value() * denominator
  sign_of(@root_signed_square() * denominator * denominator - signed_square(rest))
}

pub spec fn sign_of(n: Int) -> Int {
  if n > 0 { 1 } else if n < 0 { -1 } else { 0 }
}

// Returns -1, 0 or 1.
pub fn Surd.sign(self) -> Int {
  claim result == sign_of(signed_square(@whole.value()) + @root_signed_square())

  whole_sign = @whole.sign()
  root_sign = @root_sign()
  if whole_sign * root_sign >= 0 { return (whole_sign + root_sign).sign() }

  // The two terms pull opposite ways, so the one with the larger square wins.
  whole_sign * @whole.mul(@whole).compare(@root_squared())
}

// Returns the sign of self - other. The two may have different radicands.
pub fn Surd.compare(self, other: Surd) -> Int {
  // This restates the method. The two lemmas below show that it's right.
  claim result == order(
    @whole.value() - other.whole.value(),
    @root_signed_square(),
    other.root_signed_square(),
  )

  // What's left to compare is `left` with the other's root term.
  left = Surd { ..self, whole: @whole.sub(other.whole) }
  left_sign = left.sign()
  right_sign = other.root_sign()
  if left_sign * right_sign <= 0 { return (left_sign - right_sign).sign() }

  difference_of_squares = Surd {
    whole: left.whole.mul(left.whole).add(left.root_squared()).sub(other.root_squared()),
    coefficient: left.whole.mul(left.coefficient).mul_int(2),
    radicand: left.radicand,
  }

  spec w = @whole.value() - other.whole.value()
  proof doubled_product(w, @coefficient.value(), @radicand.value())
  prove difference_of_squares.root_signed_square() == 4 * signed_square(w) * @root_signed_square()
  left_sign * difference_of_squares.sign()
}

// Any two different numbers have a fraction between them, so this settles every unequal pair. It
// also settles equal ones that are whole numbers.
pub proof fn fractions_agree(a: Surd, b: Surd, numerator: Int, denominator: Int) {
  require denominator > 0

  spec a_side = a.against(numerator, denominator)
  spec b_side = b.against(numerator, denominator)

  claim if a_side * b_side <= 0 { a.compare(b) == sign_of(a_side - b_side) }

  s = a.root_signed_square()
  t = b.root_signed_square()
  order_ignores_scale(a.whole.value() - b.whole.value(), s, t, denominator)
  order_follows_bounds(
    numerator - a.whole.value() * denominator,
    numerator - b.whole.value() * denominator,
    s * denominator * denominator,
    t * denominator * denominator,
  )
}

// The only other way for two surds to be equal is to have equal terms, as sqrt(8) and 2 * sqrt(2)
// do.
pub proof fn equal_terms_are_equal(a: Surd, b: Surd) {
  require a.whole.value() == b.whole.value(), a.root_signed_square() == b.root_signed_square()

  claim a.compare(b) == 0
}

// The sign of w + x - y, by squaring twice, where s and t are the signed squares of x and y.
pub spec fn order(w: Int, s: Int, t: Int) -> Int {
  left = sign_of(signed_square(w) + s)
  if left * sign_of(t) <= 0 { return sign_of(left - sign_of(t)) }
  left * sign_of(signed_square(w * w + s.abs() - t.abs()) + 4 * signed_square(w) * s)
}

// What `compare` returns for self * factor and other * other_factor.
pub spec fn Surd.scaled_order(self, factor: Int, other: Surd, other_factor: Int) -> Int {
  order(
    @whole.value() * factor - other.whole.value() * other_factor,
    @root_signed_square() * signed_square(factor),
    other.root_signed_square() * signed_square(other_factor),
  )
}

pub fn Surd.of(whole: Integer) -> Surd {
  Surd { whole, coefficient: Integer.from_int(0), radicand: Nat.zero() }
}

pub fn Surd.plus(self, term: Integer) -> Surd { Surd { ..self, whole: @whole.add(term) } }

pub fn Surd.times(self, factor: Integer) -> Surd {
  claim result.whole.value() == @whole.value() * factor.value()
  claim result.root_signed_square() == @root_signed_square() * signed_square(factor.value())

  Surd { ..self, whole: @whole.mul(factor), coefficient: @coefficient.mul(factor) }
}

pub fn Surd.squared(self) -> Surd {
  Surd {
    whole: @whole.mul(@whole).add(@root_squared()),
    coefficient: @whole.mul(@coefficient).mul_int(2),
    radicand: @radicand,
  }
}

pub fn Surd.floor(self) -> Integer {
  near = @scaled(0)
  if @plus(near.neg()).sign() < 0 { near.sub(Integer.from_int(1)) } else { near }
}

// Returns the number times 2^bits, to within 1.
pub fn Surd.scaled(self, bits: Size) -> Integer {
  root = @root_squared().magnitude.shl(2 * bits).sqrt().to_integer()
  @whole.shl(bits).add(root.mul_int(@root_sign()))
}

fn Surd.root_sign(self) -> Int {
  claim result == sign_of(@root_signed_square())

  if @radicand.is_zero() { 0 } else { @coefficient.sign() }
}

fn Surd.root_squared(self) -> Integer {
  claim result.value() == @root_signed_square().abs()

  @coefficient.mul(@coefficient).mul(@radicand.to_integer())
}
