test "a fraction is written in lowest terms, with its sign on top" {
  expect "{Fraction(6, -4)}" == "-3/2"
  expect "{Fraction(-6, -3)}" == "2"
  expect "{Fraction(0, -5)}" == "0"
  expect "{Fraction(-3, 2).mul(two_to_the(-64))}" == "-3/36893488147419103232"
  expect Fraction(2, 4) == Fraction(-1, -2)
}

test "arithmetic is exact" {
  expect Fraction(1, 10).add(Fraction(2, 10)) == Fraction(3, 10)
  expect Fraction(1, 2).sub(Fraction(2, 3)) == Fraction(-1, 6)
  expect Fraction(2, 3).mul(Fraction(-9, 4)) == Fraction(-3, 2)
  expect Fraction(2, 3).div(Fraction(-4, 9)) == Fraction(-3, 2)
  expect Fraction(7, 2).to_float() == 3.5
}

test "nothing is divided by zero" {
  expect each(Fraction(1), Fraction(Int.min_value())).div(Fraction(0)) is none
  expect Fraction.of_integers(Integer.from_int(1), Integer.from_int(0)) is none
}

test "a number can outgrow an Int and come back" {
  most = Fraction(Int.max_value())
  expect "{most.mul(most)}" == "85070591730234615847396907784232501249"
  expect most.mul(most).div(most) == most
  expect "{Fraction(Int.min_value(), -1)}" == "9223372036854775808"
  expect Fraction(Int.min_value(), Int.min_value()) == Fraction(1)
  expect Fraction(Int.min_value()).add(Fraction(1)) == Fraction(-Int.max_value())
}

test "fractions that are the same float are still told apart" {
  most = Int.max_value()
  expect Fraction(most - 2, most - 1).is_less_than(Fraction(most - 1, most))
}

type NonZero = Int where it != 0

// A generated fraction, which is raised to a power to reach the large form too.
data Sample { numerator: Int, denominator: NonZero, is_cubed: Bool }

fn Sample.parts(self) -> (Integer, Integer) {
  power: Size = if @is_cubed { 3 } else { 1 }
  (Integer.from_int(@numerator).pow(power), Integer.from_int(@denominator).pow(power))
}

fn is_in_lowest_terms(fraction: Fraction, numerator: Integer, denominator: Integer) -> Bool {
  top = fraction.numerator()
  bottom = fraction.denominator()
  top.mul(denominator) == numerator.mul(bottom)
    and bottom.sign() == 1
    and top.magnitude.gcd(bottom.magnitude).to_u64() == 1
    and Fraction.of_integers(top, bottom) == fraction
}

test "each operation gives the schoolbook answer, in lowest terms" (first: Sample, second: Sample) {
  (a, b) = first.parts()
  (c, d) = second.parts()
  x = Fraction.of_integers(a, b) else panic("b isn't zero")
  y = Fraction.of_integers(c, d) else panic("d isn't zero")
  expect is_in_lowest_terms(x.add(y), a.mul(d).add(c.mul(b)), b.mul(d))
  expect is_in_lowest_terms(x.sub(y), a.mul(d).sub(c.mul(b)), b.mul(d))
  expect is_in_lowest_terms(x.mul(y), a.mul(c), b.mul(d))
  expect c.is_zero()
    or (x.div(y) is some(quotient) and is_in_lowest_terms(quotient, a.mul(d), b.mul(c)))
  expect x.compare(y) == a.mul(d).sub(c.mul(b)).sign() * b.sign() * d.sign()
  expect x.add(y).sub(y) == x
}

fn two_to_the(power: Int) -> Fraction {
  one = Integer.from_int(1)
  Fraction.of_integers(one.shl(max(power, 0)), one.shl(max(-power, 0))) else panic("it isn't zero")
}

// The factor is in both denominators, and then in a numerator and the other's denominator.
test "a long factor that two fractions share is canceled" (
  first: Sample,
  second: Sample,
  factor: Sample,
) {
  (a, b) = first.parts()
  (c, d) = second.parts()
  (_, k) = factor.parts()
  (x, y) = (ratio(a, b.mul(k)), ratio(c, d.mul(k)))
  expect is_in_lowest_terms(x.add(y), a.mul(d).add(c.mul(b)), b.mul(d).mul(k))
  expect is_in_lowest_terms(ratio(c, d).sub(x).add(x), c, d) and x.sub(x) == Fraction(0)
  expect is_in_lowest_terms(x.mul(ratio(c.mul(k), d)), a.mul(c), b.mul(d))
  expect c.is_zero()
    or (x.div(y) is some(quotient) and is_in_lowest_terms(quotient, a.mul(d), b.mul(c)))
}

test "long factors that cancel leave the same fraction as one that's made directly" {
  x = Integer.from_int(1).shl(100)
  (one, three) = (Integer.from_int(1), Integer.from_int(3))
  expect ratio(one, x.mul_int(3)).add(ratio(one, x.mul_int(6))) == ratio(one, x.mul_int(2))
  expect ratio(x.add_int(1), x).sub(ratio(one, x)) == Fraction(1)
  expect ratio(x, three).mul(ratio(Integer.from_int(-9), x.mul_int(2))) == Fraction(-3, 2)
  expect ratio(x, three).div(ratio(x.neg(), Integer.from_int(6))) == Fraction(-2)
  expect Fraction(0).mul(ratio(one, x)) == Fraction(0)
}

fn ratio(numerator: Integer, denominator: Integer) -> Fraction {
  Fraction.of_integers(numerator, denominator) else panic("the denominator isn't zero")
}

type Closeness = Int where 0 <= it <= 1500

test "long fractions compare exactly, however close they are" (sample: Sample, bits: Closeness) {
  (a, b) = sample.parts()
  x = ratio(a, b).add(ratio(Integer.from_int(each(1, -1)), Integer.from_int(3).pow(500)))
  y = x.add(two_to_the(-each(bits, 100 + bits % 60)))
  expect x.compare(y) == -1 and y.compare(x) == 1 and x.compare(y.sub(y.sub(x))) == 0
}

test "a float is found even if no float holds the numerator or the denominator" {
  nearly_one = Fraction(1).add(two_to_the(-1300))
  expect nearly_one.mul(Fraction(7, 2)).to_float() == 3.5
  expect nearly_one.mul(Fraction(-1, 3)).to_float() == -1.0 / 3.0

  // Rounding the numerator to a float first would give 1.
  expect Fraction(2.pow(53) + 1, 2.pow(53) - 1).to_float() == 1.0 + F64.epsilon()
  expect Fraction(2.pow(53), 2.pow(53) + 1).to_float() == 1.0 - F64.epsilon() / 2.0
}

test "a fraction that's halfway between two floats goes to the even one" {
  halfway = Fraction(1).add(two_to_the(-53))
  expect halfway.to_float() == 1.0
  expect halfway.add(two_to_the(-1300)).to_float() == 1.0 + F64.epsilon()
  expect halfway.add(two_to_the(-52)).to_float() == 1.0 + 2.0 * F64.epsilon()
}

test "a fraction has no float only if it's too large" {
  limit = two_to_the(1024).sub(two_to_the(970))
  expect limit.sub(Fraction(1, 3)).to_float() == F64.max_value()
  expect limit.mul(Fraction(each(1, -1))).to_float() is none
  expect two_to_the(-1074).to_float() == F64.from_bits(1)
  expect each(Fraction(0), two_to_the(-1075), two_to_the(-5000)).to_float() == 0.0
}

// The exact value of the float that has these bits, and no sign.
fn value_of_bits(bits: Int) -> Fraction {
  (exponent, digits) = (bits / 2.pow(52), bits % 2.pow(52))
  if exponent == 0 { return Fraction(digits).mul(two_to_the(-1074)) }
  Fraction(2.pow(52) + digits).mul(two_to_the(exponent - 1075))
}

type Positive = Int where it > 0

// With a ratio of two Ints, this reaches from below the least float to just under the greatest.
type Scale = Int where -1200 <= it <= 960

test "no float is nearer than a fraction's own" (top: Positive, bottom: Positive, scale: Scale) {
  nudge = each(Fraction(1), Fraction(1).add(two_to_the(-1300)))
  fraction = Fraction(top, bottom).mul(two_to_the(scale)).mul(nudge)
  float = fraction.to_float() else panic("it's less than 2^1024")
  expect Fraction(0).sub(fraction).to_float() == -float

  // The fraction is between the two points that are halfway to the float's neighbors.
  bits = Int(float.bits())
  doubled = fraction.add(fraction)
  expect doubled.compare(value_of_bits(bits).add(value_of_bits(bits + 1))) <= 0
  expect bits == 0 or doubled.compare(value_of_bits(bits).add(value_of_bits(bits - 1))) >= 0
}
