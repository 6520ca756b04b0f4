// Why dividing by the greatest common divisor gives each value just one form, why canceling before
// multiplying gives lowest terms, and why the leading bits of two long fractions can compare them.

part of fraction

proof fn quotients_are_coprime(a: Int, b: Int, common: Int, top: Int, bottom: Int) {
  require b != 0, max(common, -common) == divisor.gcd(max(a, -a), max(b, -b))
  require top * common == a, bottom * common == b
  claim is_coprime(top, bottom)

  factor = max(common, -common)
  prove factor * max(top, -top) == max(a, -a) and factor * max(bottom, -bottom) == max(b, -b)
  divisor.gcd_scales(factor, max(top, -top), max(bottom, -bottom))
}

// If a/b = c/d, then b and d are both the greatest common divisor of a * d and b * d.
proof fn lowest_terms_are_unique(a: Int, b: Int, c: Int, d: Int) {
  require b > 0, d > 0, is_coprime(a, b), is_coprime(c, d), a * d == c * b
  claim a == c and b == d

  prove d * max(a, -a) == b * max(c, -c)

  divisor.gcd_scales(d, max(a, -a), b)
  divisor.gcd_scales(b, max(c, -c), d)
}

// Two numbers are coprime exactly when some multiples of them add up to 1.
spec fn multipliers(a: Int, b: Int) -> (Int, Int) {
  opaque

  claim if is_coprime(a, b) { result.0 * a + result.1 * b == 1 }

  (x, y) = divisor.combination(max(a, -a), max(b, -b))
  (if a < 0 { -x } else { x }, if b < 0 { -y } else { y })
}

proof fn is_coprime_by(a: Int, b: Int, x: Int, y: Int) {
  require x * a + y * b == 1
  claim is_coprime(a, b)

  (p, q) = (max(a, -a), max(b, -b))
  common = divisor.gcd(p, q)
  divisor.gcd_divides_both(p, q)
  (u, v) = (if a < 0 { -x } else { x }, if b < 0 { -y } else { y })
  prove common * (u * (p / common) + v * (q / common)) == 1
}

proof fn factors_are_coprime(a: Int, k: Int, b: Int, m: Int) {
  require is_coprime(a * k, b * m)
  claim is_coprime(a, b)

  (x, y) = multipliers(a * k, b * m)
  is_coprime_by(a, b, x * k, y * m)
}

proof fn product_is_coprime(a: Int, b: Int, c: Int) {
  require is_coprime(a, b), is_coprime(a, c)
  claim is_coprime(a, b * c)

  (x, y) = multipliers(a, b)
  (u, v) = multipliers(a, c)
  is_coprime_by(a, b * c, x * u * a + x * v * c + y * b * u, y * v)
}

// The fractions were (a * k) / (b * m) and (c * m) / (d * k), before k and m were canceled.
proof fn product_is_in_lowest_terms(a: Int, b: Int, c: Int, d: Int, k: Int, m: Int) {
  require is_coprime(a * k, b * m), is_coprime(c * m, d * k), is_coprime(a, d), is_coprime(c, b)
  claim is_coprime(a * c, b * d)

  // Each factor on top is coprime to each one below.
  factors_are_coprime(a, k, b, m)
  factors_are_coprime(c, m, d, k)
  product_is_coprime(a, b, d)
  product_is_coprime(c, b, d)
  product_is_coprime(b * d, a, c)
}

// The fractions are a / (b * shared) and c / (d * shared), and k was canceled from their sum.
proof fn sum_avoids_factor(a: Int, b: Int, c: Int, d: Int, shared: Int, top: Int, k: Int) {
  require is_coprime(a, b * shared), is_coprime(b, d), top * k == a * d + c * b
  claim is_coprime(top, b)

  factors_are_coprime(a, 1, b, shared)
  product_is_coprime(b, a, d)
  (x, y) = multipliers(a * d, b)
  is_coprime_by(top, b, x * k, y - x * c)
}

proof fn sum_is_in_lowest_terms(a: Int, b: Int, c: Int, d: Int, top: Int, left: Int, k: Int) {
  require is_coprime(a, b * (left * k)), is_coprime(c, d * (left * k))
  require is_coprime(b, d), is_coprime(top, left), top * k == a * d + c * b
  claim is_coprime(top, b * d * left)

  // The sum shares no factor with either denominator's own part, nor with what's left of the rest.
  sum_avoids_factor(a, b, c, d, left * k, top, k)
  sum_avoids_factor(c, d, a, b, left * k, top, k)
  product_is_coprime(top, b, d)
  product_is_coprime(top, b * d, left)
}

// Whether `leading` is the number divided by `unit`, rounded down.
spec fn leads(leading: Int, number: Int, unit: Int) -> Bool {
  leading * unit <= number < (leading + 1) * unit
}

// A product of leading parts is near the product of the whole numbers.
proof fn product_is_near(top: Int, bottom: Int, a: Int, b: Int, unit: Int) {
  spec (error, limit) = (top * bottom - a * b * (unit * unit), (max(a, -a) + b + 1) * (unit * unit))

  require unit > 0, bottom > 0, leads(a, top, unit), leads(b, bottom, unit)

  claim -limit <= error <= limit
}

proof fn leading_parts_decide(x: Large, y: Large, a: Int, b: Int, c: Int, d: Int, unit: Int) {
  spec (excess, margin) = (a * d - c * b, max(a, -a) + b + max(c, -c) + d + 2)
  spec left = x.numerator.value() * y.denominator.value()
  spec right = y.numerator.value() * x.denominator.value()

  require unit > 0, leads(a, x.numerator.value(), unit), leads(b, x.denominator.value(), unit)
  require leads(c, y.numerator.value(), unit), leads(d, y.denominator.value(), unit)

  claim margin > 0 and (excess <= margin or left > right) and (excess >= -margin or left < right)

  product_is_near(x.numerator.value(), y.denominator.value(), a, d, unit)
  product_is_near(y.numerator.value(), x.denominator.value(), c, b, unit)
}
