// Facts about ratios of whole numbers, each written with its denominators multiplied out.

pub proof fn sign_of_product(a: Int, b: Int) {
  claim (a * b > 0) == ((a > 0 and b > 0) or (a < 0 and b < 0))
  claim (a * b == 0) == (a == 0 or b == 0)
}

// If n/d = a/b + c/e, and c/e = p/q, then n/d = a/b + p/q.
pub proof fn substitute_in_sum(n: Int, d: Int, a: Int, b: Int, c: Int, e: Int, p: Int, q: Int) {
  require e > 0, n * (b * e) == (a * e + c * b) * d, c * q == p * e
  claim n * (b * q) == (a * q + p * b) * d
}

// If n/d = (a/b) / (c/e), and a/b = p/q, and c/e = r/s, then n/d = (p/q) / (r/s).
pub proof fn substitute_in_quotient(
  n: Int,
  d: Int,
  a: Int,
  b: Int,
  c: Int,
  e: Int,
  p: Int,
  q: Int,
  r: Int,
  s: Int,
) {
  require b > 0, e > 0, n * (b * c) == a * e * d, a * q == p * b, c * s == r * e
  claim n * q * r == p * s * d

  multiply_both_sides(a * q, p * b, e * d * s)
  multiply_both_sides(c * s, r * e, n * b * q)
}

// If a/b = p/q and c/e = r/s, then a/b and c/e compare as p/q and r/s do.
pub proof fn substitute_in_comparison(
  a: Int,
  b: Int,
  c: Int,
  e: Int,
  p: Int,
  q: Int,
  r: Int,
  s: Int,
) {
  require b > 0, e > 0, q > 0, s > 0, a * q == p * b, c * s == r * e
  claim (a * e < c * b) == (p * s < r * q) and (a * e > c * b) == (p * s > r * q)
}
