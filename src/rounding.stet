// How far F32 arithmetic can stray from whole numbers. This is only for proofs. Each operation is
// stated once in terms of `whole`, and all that follows from it is exact arithmetic.
//
// The prover takes every operation and conversion to round, even one that's really exact, and needs
// the sign of each value. That's why these go by cases.

// A little under 2^24, which is how many times larger a result is than its rounding.
const precision = 16_700_000

pub const max_size = 9_100_000_000_000_000_000

pub spec fn whole(value: F32) -> Int { value.to_int() else 0 }

pub spec fn size_of(number: Int) -> Int { max(number, -number) }

pub spec fn is_in_range(value: F32) -> Bool { -9.2e18 <= value <= 9.2e18 }

// Says that a value is off by at most one rounding of `size`, and a few `units` that `whole` drops.
pub spec fn is_near(value: F32, exact: Int, size: Int, units: Int) -> Bool {
  is_in_range(value) and size_of(whole(value) - exact) * precision <= size + units * precision
}

pub proof fn conversion_is_near(number: Int) {
  require size_of(number) <= 9_000_000_000_000_000_000
  claim is_near(F32(number), number, size_of(number), 1)
}

pub proof fn sum_is_near(a: F32, b: F32) {
  spec size = size_of(whole(a)) + size_of(whole(b))

  require is_in_range(a), is_in_range(b), size <= max_size

  claim is_near(a + b, whole(a) + whole(b), size, 3)

  cases a >= 0.0, b >= 0.0, a + b >= 0.0
}

pub proof fn difference_is_near(a: F32, b: F32) {
  spec size = size_of(whole(a)) + size_of(whole(b))

  require is_in_range(a), is_in_range(b), size <= max_size

  claim is_near(a - b, whole(a) - whole(b), size, 3)

  cases a >= 0.0, b >= 0.0, a - b >= 0.0
}

pub proof fn order_is_kept(a: F32, b: F32) {
  require is_in_range(a), is_in_range(b)
  claim if a <= b { whole(a) <= whole(b) + 2 }
}

pub const max_factor = 3_000_000_000_000

spec fn is_near_step(factor: Int, length: Int, plus: F32) -> Bool {
  is_near(
    F32(factor).mul_add(F32(length), plus),
    factor * length + whole(plus),
    4 * size_of(factor * length) + size_of(whole(plus)),
    3,
  )
}

// One step of a dot product.
pub proof fn step_is_near(factor: Int, length: Int, plus: F32) {
  require size_of(factor) <= max_factor, size_of(length) <= 500_000
  require is_in_range(plus), size_of(whole(plus)) <= 6_000_000_000_000_000_000
  claim is_near_step(factor, length, plus)

  if factor >= 0 {
    if length >= 0 {
      both_positive(factor, length, plus)
    } else {
      length_negative(factor, length, plus)
    }
  } else {
    if length >= 0 {
      factor_negative(factor, length, plus)
    } else if plus >= 0.0 {
      both_negative(factor, length, plus)
    } else {
      all_negative(factor, length, plus)
    }
  }
}

proof fn both_positive(factor: Int, length: Int, plus: F32) {
  require 0 <= factor <= max_factor, 0 <= length <= 500_000, -7e18 <= plus <= 7e18
  claim is_near_step(factor, length, plus)

  sum = F32(factor).mul_add(F32(length), plus)
  prove if plus >= 0.0 { is_near_step(factor, length, plus) } by { cases sum >= 0.0 }
  prove if plus < 0.0 { is_near_step(factor, length, plus) } by { cases sum >= 0.0 }
}

proof fn length_negative(factor: Int, length: Int, plus: F32) {
  require 0 <= factor <= max_factor, -500_000 <= length < 0, -7e18 <= plus <= 7e18
  claim is_near_step(factor, length, plus)

  sum = F32(factor).mul_add(F32(length), plus)
  prove if plus >= 0.0 { is_near_step(factor, length, plus) } by { cases sum >= 0.0 }
  prove if plus < 0.0 { is_near_step(factor, length, plus) } by { cases sum >= 0.0 }
}

proof fn factor_negative(factor: Int, length: Int, plus: F32) {
  require -max_factor <= factor < 0, 0 <= length <= 500_000, -7e18 <= plus <= 7e18
  claim is_near_step(factor, length, plus)

  sum = F32(factor).mul_add(F32(length), plus)
  prove if plus >= 0.0 { is_near_step(factor, length, plus) } by { cases sum >= 0.0 }
  prove if plus < 0.0 { is_near_step(factor, length, plus) } by { cases sum >= 0.0 }
}

proof fn all_negative(factor: Int, length: Int, plus: F32) {
  require -max_factor <= factor < 0, -500_000 <= length < 0, -7e18 <= plus < 0.0
  claim is_near_step(factor, length, plus)

  cases F32(factor).mul_add(F32(length), plus) >= 0.0
}

proof fn both_negative(factor: Int, length: Int, plus: F32) {
  require -max_factor <= factor < 0, -500_000 <= length < 0, 0.0 <= plus <= 7e18
  claim is_near_step(factor, length, plus)

  prove factor * length > 0
  prove F32(factor).mul_add(F32(length), plus) >= 0.0
}
