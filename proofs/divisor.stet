// Why Euclid's definition gives the greatest common divisor, and why Lehmer's leaps keep it.

part of divisor

pub proof fn gcd_scales(factor: Int, a: Int, b: Int) {
  require factor > 0, a >= 0, b >= 0
  decreases b
  claim gcd(factor * a, factor * b) == factor * gcd(a, b)

  if b > 0 { gcd_scales(factor, b, a % b) }
}

pub proof fn gcd_divides_both(a: Int, b: Int) {
  require a >= 0, b >= 0, a > 0 or b > 0
  decreases b
  claim a % gcd(a, b) == 0 and b % gcd(a, b) == 0

  if b > 0 { gcd_divides_both(b, a % b) }
}

pub proof fn gcd_is_greatest(common: Int, a: Int, b: Int) {
  require common > 0, a >= 0, b >= 0, a > 0 or b > 0, a % common == 0, b % common == 0
  claim common <= gcd(a, b)

  // The gcd is a multiple of any common divisor.
  gcd_scales(common, a / common, b / common)
}

pub proof fn int_gcd_agrees(a: Int, b: Int) {
  require Int.min_value() < a <= Int.max_value(), Int.min_value() < b <= Int.max_value()
  claim a.gcd(b) == gcd(max(a, -a), max(b, -b))

  if a != 0 or b != 0 {
    (x, y) = (max(a, -a), max(b, -b))
    gcd_divides_both(x, y)
    gcd_is_greatest(a.gcd(b), x, y)
    prove a % gcd(x, y) == 0 and b % gcd(x, y) == 0
  }
}

// Whatever divides a and b divides both combinations.
proof fn combining_keeps_divisors(p: Int, q: Int, r: Int, s: Int, a: Int, b: Int, c: Int, d: Int) {
  require a >= 0, b >= 0, c >= 0, d >= 0, c == p * a + q * b, d == r * a + s * b
  claim (c == 0 and d == 0) or 0 < gcd(a, b) <= gcd(c, d)

  if c > 0 or d > 0 {
    gcd_divides_both(a, b)
    gcd_is_greatest(gcd(a, b), c, d)
  }
}

proof fn steps_keep_gcd(steps: Steps, a: Int, b: Int, c: Int, d: Int) {
  require a >= 0, b >= 0, c >= 0, d >= 0
  require c == steps.p * a - steps.q * b, d == steps.s * b - steps.r * a
  claim gcd(c, d) == gcd(a, b)

  combining_keeps_divisors(steps.p, -steps.q, -steps.r, steps.s, a, b, c, d)
  combining_keeps_divisors(steps.s, steps.q, steps.r, steps.p, c, d, a, b)
}

// These limbs and the carry above them are `p * a - q * b`, for as many limbs of a and b.
spec fn is_difference(limbs: [u64], carry: Int, p: Int, a: [u64], q: Int, b: [u64]) -> Bool {
  opaque
  limbs.size <= min(a.size, b.size)
    and limbs_value(limbs) + place_value(2 * limbs.size) * carry
      == p * limbs_value(a[..limbs.size]) - q * limbs_value(b[..limbs.size])
}

proof fn difference_gains_a_limb(
  limbs: [u64],
  carry: Int,
  p: Int,
  a: [u64],
  q: Int,
  b: [u64],
  total: i128,
) {
  spec at = limbs.size

  require is_difference(limbs, carry, p, a, q, b), at < min(a.size, b.size)
  require total == a[at] * p - b[at] * q + carry

  claim is_difference(limbs + [u64.wrap(total)], total >> 64, p, a, q, b)

  big.prefix_value_step(a, at)
  big.value_after_push(limbs, u64.wrap(total))
  big.limb_and_carry_value(at, u64.wrap(total), total >> 64, total)
}

// Bézout's identity: the greatest common divisor is a combination of the two numbers.
pub spec fn combination(a: Int, b: Int) -> (Int, Int) {
  require a >= 0, b >= 0
  decreases b
  claim result.0 * a + result.1 * b == gcd(a, b)

  if b == 0 { return (1, 0) }
  (x, y) = combination(b, a % b)
  (y, x - a / b * y)
}
