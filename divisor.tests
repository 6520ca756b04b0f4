// Generated limbs lean toward 0, 1 and the greatest, which make for poor guesses.
test "the greatest common divisor is the library's" (a: [u64], b: [u64], common: [u64]) {
  factor = each(Nat.from_u64(1), Nat.from_limbs(common))
  (first, second) = (Nat.from_limbs(a).mul(factor), Nat.from_limbs(b).mul(factor))
  expect greatest(first, second) == first.gcd(second)
}

fn fibonacci(n: Int) -> Nat {
  var a = Nat.zero(), b = Nat.from_u64(1)
  for _ in 0..n { (a, b) = (b, a.add(b)) }
  a
}

test "Fibonacci numbers, which take the most steps, share a Fibonacci number" {
  (m, n) = (each(0, 93, 94, 2999, 3000), each(0, 1, 186, 2000, 3000))
  expect greatest(fibonacci(m), fibonacci(n)) == fibonacci(m.gcd(n))
}

// The answers would still be right without leaps, but slow.
test "one leap takes long numbers down to a limb, wherever their leading bits are" {
  n = each(1000..1100)
  (a, b) = (fibonacci(n + 1), fibonacci(n))
  if a.limbs.size == b.limbs.size {
    expect leap(a, b) is some((c, d)) and max(c.bit_length(), d.bit_length()) <= 64
  }
}

test "steps that would make a number negative are refused" {
  var xs: List<u64> = [5, 1], ys: List<u64> = [6, 1]
  expect not apply(Steps { p: 1, q: 1, r: 0, s: 1 }, edit xs, edit ys)
}
