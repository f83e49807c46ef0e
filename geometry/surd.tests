fn surd(whole: Int, coefficient: Int, radicand: u64) -> Surd {
  Surd {
    whole: Integer.from_int(whole),
    coefficient: Integer.from_int(coefficient),
    radicand: Nat.from_u64(radicand),
  }
}

test "small surds compare as their floats do" {
  var numbers = List<(Surd, F64)>()
  for whole in -3..=3 {
    for coefficient in -2..=2 {
      for radicand in [0, 1, 2, 4, 8] {
        value = F64(whole) + F64(coefficient) * F64(radicand).sqrt()
        numbers.push((surd(whole, coefficient, u64(radicand)), value))
      }
    }
  }

  for (a, a_value) in numbers {
    expect a.sign() == rough_sign(a_value)
    for (b, b_value) in numbers { expect a.compare(b) == rough_sign(a_value - b_value) }
  }
}

fn rough_sign(x: F64) -> Int {
  if x > 1e-9 { 1 } else if x < -1e-9 { -1 } else { 0 }
}

test "a difference too small for a float is seen" {
  // These solve Pell's equation: the square of the first, less twice that of the second, is ±1.
  expect surd(4_478_554_083, -3_166_815_962, 2).sign() == 1
  expect surd(10_812_186_007, -7_645_370_045, 2).sign() == -1
  expect surd(0, 1, 1 << 62).compare(surd(0, 1, (1 << 62) + 1)) == -1
}

test "small surds are squared and rounded down as their floats are" {
  (whole, coefficient, radicand) = (each(-3..=3), each(-2..=2), each(0, 1, 2, 4, 8))
  number = surd(whole, coefficient, u64(radicand))
  value = F64(whole) + F64(coefficient) * F64(radicand).sqrt()
  expect number.floor().to_float() == value.floor()
  expect number.squared().floor().to_float() == (value * value + 1e-9).floor()
}
