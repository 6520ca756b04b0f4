// The greatest common divisor of two numbers of any size.
//
// `Nat.gcd` gives the same answers, but it's only tested, so no proof of lowest terms could rest on
// it. This is Lehmer's method, since Euclid's alone is several times slower on long numbers.

part proofs/divisor

import big { Nat, limbs_value, place_value }

pub fn greatest(first: Nat, second: Nat) -> Nat {
  claim result.value() == gcd(first.value(), second.value())
  claim terminates

  // Most fractions have a short side, and then this one division is all the long work.
  if first.compare(second) < 0 {
    proof order_is_ignored(first.value(), second.value())
    shrink(first, remainder(second, first) else return second)
  } else {
    shrink(second, remainder(first, second) else return first)
  }
}

fn shrink(take a: Nat, take b: Nat) -> Nat {
  claim result.value() == gcd((old a).value(), (old b).value())
  claim terminates

  loop {
    invariant gcd(a.value(), b.value()) == gcd((old a).value(), (old b).value())
    decreases b.value()

    if to_int(a) is some(x) and to_int(b) is some(y) {
      proof int_gcd_agrees(x, y)
      return Nat.from_u64(u64(x.gcd(y)))
    }

    if leap(a, b) is some((c, d)) and d.compare(b) < 0 {
      a = c
      b = d
    } else {
      rest = remainder(a, b) else return a
      a = b
      b = rest
    }
  }
}

// Turns a and b into `p * a + q * b` and `r * a + s * b`. That can be undone in whole numbers, so
// it keeps their common divisors.
type Steps { p: i32, q: i32, r: i32, s: i32 }
  claim @p * @s - @q * @r == 1 or @p * @s - @q * @r == -1

// Takes many of Euclid's steps at once, by guessing them from the leading bits. A poor guess costs
// time, but can't change the answer.
fn leap(a: Nat, b: Nat) -> (Nat, Nat)? {
  claim if result is some((c, d)) { gcd(c.value(), d.value()) == gcd(a.value(), b.value()) }

  shift = max(a.bit_length() - 63, 0)
  steps = guess_steps(bits_from(a, shift), bits_from(b, shift))
  if steps.q == 0 { return none }
  c = try combine(steps.p, a, steps.q, b)
  d = try combine(steps.r, a, steps.s, b)
  proof steps_keep_gcd(steps, a.value(), b.value(), c.value(), d.value())
  (c, d)
}

// Runs Euclid's method until half of the bits are used up. After that, the lower bits that were
// left out would matter.
fn guess_steps(take a: u64, take b: u64) -> Steps {
  var steps = Steps { p: 1, q: 0, r: 0, s: 1 }
  while b > 0 and a % b >= 1 << 32 {
    decreases b

    quotient = i32.of(a / b) else break
    r = i32.of(Int(steps.p) - Int(quotient) * steps.r) else break
    s = i32.of(Int(steps.q) - Int(quotient) * steps.s) else break
    steps = Steps { p: steps.r, q: steps.s, r, s }
    (a, b) = (b, a % b)
  }

  steps
}

// Returns `p * a + q * b`, or none if that's negative or is longer than both.
fn combine(p: i32, a: Nat, q: i32, b: Nat) -> Nat? {
  claim if result is some(sum) { sum.value() == p * a.value() + q * b.value() }

  var limbs = List.filled(max(a.limbs.size, b.limbs.size), u64(0)), carry = 0
  for at in 0..limbs.size {
    invariant limbs.size == max(a.limbs.size, b.limbs.size)
    invariant limbs_value(limbs[..at]) + place_value(2 * at) * carry
      == p * value_below(a, at) + q * value_below(b, at)

    total = i128(limb(a, at)) * p + i128(limb(b, at)) * q + carry
    spec before = limbs[..at]
    spec carried = carry
    limbs[at] = u64.wrap(total)
    carry = Int(total >> 64)
    prove limbs[..at + 1] == before + [limbs[at]]
    proof sum_gains_a_limb(p, a, q, b, before, carried, limbs[at], carry)
  }

  if carry != 0 { return none }
  while limbs.last() == 0 {
    invariant limbs_value(limbs) == p * a.value() + q * b.value()

    proof big.prefix_value_step(limbs, limbs.size - 1)
    _ = limbs.pop()
  }

  Nat { limbs }
}

// A number's digit in base 2^64. Those above its highest are zero.
fn limb(number: Nat, at: Size) -> u64 { number.limbs.get(at) else 0 }

// Returns the 64 bits of a number that start at this one.
fn bits_from(number: Nat, start: Size) -> u64 {
  (at, offset) = (start / 64, start % 64)
  low = limb(number, at) >> offset
  if offset == 0 { low } else { low | (limb(number, at + 1) <<% (64 - offset)) }
}

fn remainder(a: Nat, b: Nat) -> Nat? { (try a.div_rem(b)).remainder }

fn to_int(number: Nat) -> Int? { Int.of(try number.to_u64()) }

// Euclid's definition, which the claims are written in terms of.
pub spec fn gcd(a: Int, b: Int) -> Int {
  require a >= 0, b >= 0
  decreases b
  claim result >= 0 and (result == 0) == (a == 0 and b == 0)

  if b == 0 { a } else { gcd(b, a % b) }
}
