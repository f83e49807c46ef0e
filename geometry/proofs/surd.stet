// The algebra behind `Surd.compare`. Here x and y are real numbers whose signed squares are s and
// t.

part of surd

// If x >= u and y <= v, then (v - u) + x - y isn't negative, and it's 0 only if both are
// equalities. The same holds the other way around.
proof fn order_follows_bounds(u: Int, v: Int, s: Int, t: Int) {
  spec x_side = sign_of(s - signed_square(u))
  spec y_side = sign_of(t - signed_square(v))

  claim if x_side * y_side <= 0 { order(v - u, s, t) == sign_of(x_side - y_side) }

  w = v - u
  difference_of_squares(w, v, s)
  signed_square_grows(w, -u)
  signed_square_grows(w + v, w)
  signed_square_grows(w * w + s.abs() - t.abs(), w * w + s.abs() - v * v)
}

proof fn signed_square_grows(a: Int, b: Int) {
  claim sign_of(signed_square(a) - signed_square(b)) == sign_of(a - b)
}

// This says that (w + x)² - v² has the sign of (w + x - v) * (w + x + v).
proof fn difference_of_squares(w: Int, v: Int, s: Int) {
  claim sign_of(signed_square(w * w + s.abs() - v * v) + 4 * signed_square(w) * s)
    == sign_of(signed_square(w - v) + s) * sign_of(signed_square(w + v) + s)

  prove signed_square(2 * w) == 4 * signed_square(w)

  if s >= 0 {
    product_of_sums(w - v.abs(), w + v.abs(), s)
  } else {
    product_of_sums(-w - v.abs(), -w + v.abs(), -s)
  }
}

// (a + x) * (b + x) is (s + a * b) + (a + b) * x, and has the product of its factors' signs.
proof fn product_of_sums(a: Int, b: Int, s: Int) {
  require a <= b, s >= 0

  claim sign_of(signed_square(s + a * b) + signed_square(a + b) * s)
    == sign_of(signed_square(a) + s) * sign_of(signed_square(b) + s)

  whole = s + a * b

  // The difference of the two terms' squares factors, which shows which of them is larger.
  prove whole * whole - (a + b) * (a + b) * s == (s - a * a) * (s - b * b)
  sign_of_product(s - a * a, s - b * b)
  sign_of_product(whole, whole)
  sign_of_product(a, a)
}

pub proof fn sign_of_product(a: Int, b: Int) { claim sign_of(a * b) == sign_of(a) * sign_of(b) }

proof fn signed_square_of_product(a: Int, b: Int) {
  claim signed_square(a * b) == signed_square(a) * signed_square(b)
}

proof fn order_ignores_scale(w: Int, s: Int, t: Int, scale: Int) {
  require scale > 0

  claim order(w * scale, s * scale * scale, t * scale * scale) == order(w, s, t)

  k = scale * scale
  whole = w * w + s.abs() - t.abs()
  signed_square_of_product(w, scale)
  signed_square_of_product(whole, k)
  sign_of_product(s, k)
  sign_of_product(t, k)
  sign_of_product(signed_square(w) + s, k)
  sign_of_product(signed_square(whole) + 4 * signed_square(w) * s, k * k)
  prove signed_square(w * scale) == signed_square(w) * k
  prove (s * k).abs() == s.abs() * k and (t * k).abs() == t.abs() * k
  prove w * scale * (w * scale) + (s * k).abs() - (t * k).abs() == whole * k
  prove signed_square(whole * k) == signed_square(whole) * k * k
  prove signed_square(whole * k) + 4 * signed_square(w * scale) * (s * k)
    == (signed_square(whole) + 4 * signed_square(w) * s) * (k * k)
}

proof fn doubled_product(w: Int, c: Int, n: Int) {
  claim signed_square(w * c * 2) * n == 4 * signed_square(w) * (signed_square(c) * n)
}

// This is `fractions_agree` for a / b_factor and b / a_factor, compared by cross-multiplying.
pub proof fn scaled_fractions_agree(
  a: Surd,
  a_factor: Int,
  b: Surd,
  b_factor: Int,
  numerator: Int,
  denominator: Int,
) {
  require a_factor > 0, b_factor > 0, denominator > 0

  spec a_side = a.against(numerator * b_factor, denominator)
  spec b_side = b.against(numerator * a_factor, denominator)

  claim if a_side * b_side <= 0 {
    a.scaled_order(a_factor, b, b_factor) == sign_of(a_side - b_side)
  }

  s = a.root_signed_square() * signed_square(a_factor)
  t = b.root_signed_square() * signed_square(b_factor)
  u = numerator * b_factor - a.whole.value() * denominator
  v = numerator * a_factor - b.whole.value() * denominator
  w = a.whole.value() * a_factor - b.whole.value() * b_factor
  side_ignores_scale(a.root_signed_square() * denominator * denominator, u, a_factor)
  side_ignores_scale(b.root_signed_square() * denominator * denominator, v, b_factor)
  order_ignores_scale(w, s, t, denominator)
  order_follows_bounds(
    u * a_factor,
    v * b_factor,
    s * denominator * denominator,
    t * denominator * denominator,
  )
}

proof fn side_ignores_scale(s: Int, u: Int, scale: Int) {
  require scale > 0

  claim sign_of(s * signed_square(scale) - signed_square(u * scale))
    == sign_of(s - signed_square(u))
}
