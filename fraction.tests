test "a fraction is written in lowest terms, with its sign on top" {
  expect "{Fraction(6, -4)}" == "-3/2"
  expect "{Fraction(-6, -3)}" == "2"
  expect "{Fraction(0, -5)}" == "0"
  expect Fraction(2, 4) == Fraction(-1, -2)
}

test "arithmetic is exact" {
  expect Fraction(1, 10).add(Fraction(2, 10)) == Fraction(3, 10)
  expect Fraction(1, 2).sub(Fraction(2, 3)) == Fraction(-1, 6)
  expect Fraction(2, 3).mul(Fraction(-9, 4)) == Fraction(-3, 2)
  expect Fraction(2, 3).div(Fraction(-4, 9)) == Fraction(-3, 2)
  expect Fraction(7, 2).to_float() == 3.5
}

test "nothing is divided by zero" {
  expect each(Fraction(1), Fraction(Int.min_value())).div(Fraction(0)) is none
  expect Fraction.of_integers(Integer.from_int(1), Integer.from_int(0)) is none
}

test "a number can outgrow an Int and come back" {
  most = Fraction(Int.max_value())
  expect "{most.mul(most)}" == "85070591730234615847396907784232501249"
  expect most.mul(most).div(most) == most
  expect "{Fraction(Int.min_value(), -1)}" == "9223372036854775808"
  expect Fraction(Int.min_value(), Int.min_value()) == Fraction(1)
  expect Fraction(Int.min_value()).add(Fraction(1)) == Fraction(-Int.max_value())
}

test "fractions that are the same float are still told apart" {
  most = Int.max_value()
  expect Fraction(most - 2, most - 1).is_less_than(Fraction(most - 1, most))
}

type NonZero = Int where it != 0

// A generated fraction, which is raised to a power to reach the large form too.
data Sample { numerator: Int, denominator: NonZero, is_cubed: Bool }

fn Sample.parts(self) -> (Integer, Integer) {
  power: Size = if @is_cubed { 3 } else { 1 }
  (Integer.from_int(@numerator).pow(power), Integer.from_int(@denominator).pow(power))
}

fn is_in_lowest_terms(fraction: Fraction, numerator: Integer, denominator: Integer) -> Bool {
  top = fraction.numerator()
  bottom = fraction.denominator()
  top.mul(denominator) == numerator.mul(bottom)
    and bottom.sign() == 1
    and top.magnitude.gcd(bottom.magnitude).to_u64() == 1
    and Fraction.of_integers(top, bottom) == fraction
}

test "each operation gives the schoolbook answer, in lowest terms" (first: Sample, second: Sample) {
  (a, b) = first.parts()
  (c, d) = second.parts()
  x = Fraction.of_integers(a, b) else panic("b isn't zero")
  y = Fraction.of_integers(c, d) else panic("d isn't zero")
  expect is_in_lowest_terms(x.add(y), a.mul(d).add(c.mul(b)), b.mul(d))
  expect is_in_lowest_terms(x.sub(y), a.mul(d).sub(c.mul(b)), b.mul(d))
  expect is_in_lowest_terms(x.mul(y), a.mul(c), b.mul(d))
  expect c.is_zero()
    or (x.div(y) is some(quotient) and is_in_lowest_terms(quotient, a.mul(d), b.mul(c)))
  expect x.compare(y) == a.mul(d).sub(c.mul(b)).sign() * b.sign() * d.sign()
  expect x.add(y).sub(y) == x
}
