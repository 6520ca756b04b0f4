// The greatest common divisor of two numbers of any size.
//
// `Nat.gcd` gives the same answers, but it's only tested, so no proof of lowest terms could rest on
// it. This is Lehmer's method, since Euclid's alone is several times slower on long numbers.

must only panic explicitly

part proofs/divisor

import big { Nat, limbs_value, place_value }

pub fn greatest(first: Nat, second: Nat) -> Nat {
  claim result.value() == gcd(first.value(), second.value())
  claim terminates

  // Most fractions have a short side, and then this one division is all the long work.
  if first.compare(second) < 0 {
    shrink(first, remainder(second, first) else return second)
  } else {
    shrink(second, remainder(first, second) else return first)
  }
}

fn shrink(take a: Nat, take b: Nat) -> Nat {
  claim result.value() == gcd((old a).value(), (old b).value())
  claim terminates

  loop {
    invariant gcd(a.value(), b.value()) == gcd((old a).value(), (old b).value())
    decreases b.value()

    if to_int(a) is some(x) and to_int(b) is some(y) {
      proof int_gcd_agrees(x, y)
      return Nat.from_u64(u64(x.gcd(y)))
    }

    // A division always makes progress, so it's used whenever a leap doesn't.
    if leap(a, b) is some((c, d)) and d.compare(b) < 0 {
      a = c
      b = d
    } else {
      rest = remainder(a, b) else return a
      a = b
      b = rest
    }
  }
}

// Turns a and b into `p * a - q * b` and `s * b - r * a`. That can be undone in whole numbers, so
// it keeps their common divisors.
type Steps { p: u32, q: u32, r: u32, s: u32 }
  claim @p * @s - @q * @r == 1

// Takes many of Euclid's steps at a time, for as long as they can be guessed from the leading bits.
// A poor guess costs time, but can't change the answer.
fn leap(a: Nat, b: Nat) -> (Nat, Nat)? {
  claim if result is some((c, d)) { gcd(c.value(), d.value()) == gcd(a.value(), b.value()) }
  claim terminates

  if a.limbs.size < 2 or a.limbs.size != b.limbs.size { return none }
  var xs = copy a.limbs, ys = copy b.limbs

  // A pass takes about 30 bits off both numbers, so this limit is only here to show that it ends.
  for _ in 0..a.bit_length() {
    // Each pass keeps the greatest common divisor.
    invariant gcd(limbs_value(xs), limbs_value(ys)) == gcd(a.value(), b.value())

    top = xs.size - 1
    shift = (xs[top] | ys[top]).leading_zeros()
    steps = guess_steps(leading_bits(xs, shift), leading_bits(ys, shift))
    if steps.q == 0 and steps.r == 0 { break }
    spec (x, y) = (limbs_value(xs), limbs_value(ys))
    if not apply(steps, edit xs, edit ys) { return none }
    proof steps_keep_gcd(steps, x, y, limbs_value(xs), limbs_value(ys))
    if xs[top] == 0 and ys[top] == 0 {
      if top == 1 { break }
      proof big.prefix_value_step(xs, top)
      proof big.prefix_value_step(ys, top)
      xs.truncate(top)
      ys.truncate(top)
    }
  }

  (Nat.from_limbs(xs), Nat.from_limbs(ys))
}

// Returns the top 64 bits of some limbs, after shifting them left.
fn leading_bits(limbs: [u64], shift: Int) -> u64 {
  require limbs.size >= 2, 0 <= shift <= 64

  (high, low) = (limbs[limbs.size - 1], limbs[limbs.size - 2])
  u64.wrap(((i128(high) <<% 64) | i128(low)) >> (64 - shift))
}

// Runs Euclid's method until half of the bits are used up. After that, the lower bits that were
// left out would matter.
fn guess_steps(take a: u64, take b: u64) -> Steps {
  var p: u32 = 1, q: u32 = 0, r: u32 = 0, s: u32 = 1
  while min(a, b) >= 1 << 32 {
    // Adding a multiple of one row to the other keeps the determinant.
    invariant p * s - q * r == 1
    decreases a + b

    if a >= b {
      times = a / b
      a -= times * b
      if a < 1 << 32 { break }
      (p, q) = (u32.of(times * r + p) else break, u32.of(times * s + q) else break)
    } else {
      times = b / a
      b -= times * a
      if b < 1 << 32 { break }
      (r, s) = (u32.of(times * p + r) else break, u32.of(times * q + s) else break)
    }
  }

  Steps { p, q, r, s }
}

// Returns false, and leaves the limbs meaningless, if either result is negative or doesn't fit.
fn apply(steps: Steps, edit xs: [u64], edit ys: [u64]) -> Bool {
  require xs.size == ys.size
  claim if result {
    limbs_value(xs) == steps.p * limbs_value(old xs) - steps.q * limbs_value(old ys)
      and limbs_value(ys) == steps.s * limbs_value(old ys) - steps.r * limbs_value(old xs)
  }

  var x_carry = 0, y_carry = 0
  for at in 0..xs.size {
    // The limbs so far, with their carries, are the answer for that much of each number.
    invariant is_difference(xs[..at], x_carry, steps.p, old xs, steps.q, old ys)
      and is_difference(ys[..at], y_carry, steps.s, old ys, steps.r, old xs)

    x = i128(xs[at]) * steps.p - i128(ys[at]) * steps.q + x_carry
    y = i128(ys[at]) * steps.s - i128(xs[at]) * steps.r + y_carry
    proof difference_gains_a_limb(xs[..at], x_carry, steps.p, old xs, steps.q, old ys, x)
    proof difference_gains_a_limb(ys[..at], y_carry, steps.s, old ys, steps.r, old xs, y)
    (xs[at], x_carry) = (u64.wrap(x), Int(x >> 64))
    (ys[at], y_carry) = (u64.wrap(y), Int(y >> 64))
  }

  x_carry == 0 and y_carry == 0
}

fn remainder(a: Nat, b: Nat) -> Nat? { (try a.div_rem(b)).remainder }

fn to_int(number: Nat) -> Int? { Int.of(try number.to_u64()) }

// Euclid's definition, which the claims are written in terms of.
pub spec fn gcd(a: Int, b: Int) -> Int {
  require a >= 0, b >= 0
  decreases b
  claim result >= 0 and (result == 0) == (a == 0 and b == 0)

  if b == 0 { a } else { gcd(b, a % b) }
}
