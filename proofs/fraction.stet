// Why dividing by the greatest common divisor gives each value just one form.

part of fraction

proof fn quotients_are_coprime(a: Int, b: Int, common: Int, top: Int, bottom: Int) {
  require b != 0, max(common, -common) == divisor.gcd(max(a, -a), max(b, -b))
  require top * common == a, bottom * common == b
  claim is_coprime(top, bottom)

  factor = max(common, -common)
  prove factor * max(top, -top) == max(a, -a) and factor * max(bottom, -bottom) == max(b, -b)
  divisor.gcd_scales(factor, max(top, -top), max(bottom, -bottom))
}

// If a/b = c/d, then b and d are both the greatest common divisor of a * d and b * d.
proof fn lowest_terms_are_unique(a: Int, b: Int, c: Int, d: Int) {
  require b > 0, d > 0, is_coprime(a, b), is_coprime(c, d), a * d == c * b
  claim a == c and b == d

  prove d * max(a, -a) == b * max(c, -c)

  divisor.gcd_scales(d, max(a, -a), b)
  divisor.gcd_scales(b, max(c, -c), d)
}
