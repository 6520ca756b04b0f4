// Exact fractions of any size, for times, values and rates.
//
// A fixed width wouldn't do. Each change of rate at a crossing carries that moment's denominator
// into the entry's later values, so the numbers can grow without limit.
//
// The claims on panics leave out deep recursion, since `big` multiplies and divides by halves.

part proofs/fraction

import big { Integer }
import ./divisor

// Its negation is an Int too, and the sum of two products of these fits in an i128.
type Word = Int where it > Int.min_value()

data Small { numerator: Word, denominator: Word } where denominator > 0

data Large { numerator: Integer, denominator: Integer }
  where not denominator.negative and not denominator.is_zero()

type Form = small(Small) | large(Frozen<Large>)

// A fraction is kept in lowest terms, and is small whenever it fits, so `==` compares values.
pub type Fraction { form: Form }
  claim is_canonical(@form)

Fraction is Equal

Fraction is Shown {
  // Writes "7/2", or "3" for a whole number.
  fn text(self) -> Text {
    if @denominator().to_int() == 1 { "{@numerator()}" } else { "{@numerator()}/{@denominator()}" }
  }
}

// `Fraction(3)` is three, and `Fraction(7, 2)` is three and a half.
pub fn Fraction.new(numerator: Int, denominator: Int = 1) -> Fraction {
  require denominator != 0
  claim result.is_ratio(numerator, denominator)
  claim never panics except ["deep recursion"]

  reduce(numerator, denominator)
}

// Makes a fraction of any size. Returns none if the denominator is zero.
pub fn Fraction.of_integers(numerator: Integer, denominator: Integer) -> Fraction? {
  claim (result is none) == (denominator.value() == 0)
  claim if result is some(fraction) { fraction.is_ratio(numerator.value(), denominator.value()) }
  claim never panics except ["deep recursion"]

  if denominator.is_zero() { none } else { reduce_large(numerator, denominator) }
}

// The numerator in lowest terms, which has the fraction's sign.
pub fn Fraction.numerator(self) -> Integer {
  claim result.value() == @top()

  match @form {
    :small(small) => Integer.from_int(small.numerator)
    :large(large) => large.numerator
  }
}

// The denominator in lowest terms, which is positive.
pub fn Fraction.denominator(self) -> Integer {
  claim result.value() == @bottom()

  match @form {
    :small(small) => Integer.from_int(small.denominator)
    :large(large) => large.denominator
  }
}

// Returns the nearest float, or none if that would be infinite.
pub fn Fraction.to_float(self) -> F64? {
  claim never panics except ["deep recursion"]

  @numerator().divide_to_float(@denominator())
}

// Returns -1, 0 or 1, as this fraction is less than, equal to or greater than the other.
pub fn Fraction.compare(self, other: Fraction) -> Int {
  claim result == if @is_below(other) { -1 } else if other.is_below(self) { 1 } else { 0 }
  claim never panics except ["deep recursion"]

  if @form is :small(a) and other.form is :small(b) {
    left = i128(a.numerator) * b.denominator
    right = i128(b.numerator) * a.denominator
    return if left < right { -1 } else if left == right { 0 } else { 1 }
  }

  @compare_large(other)
}

// This is a function of its own, so that the usual case is small enough to be inlined.
fn Fraction.compare_large(self, other: Fraction) -> Int {
  claim result == if @is_below(other) { -1 } else if other.is_below(self) { 1 } else { 0 }

  // Multiplying two long numbers is slow, and only fractions that are very close need it.
  if self == other { return 0 }
  if @form is :large(a) and other.form is :large(b) and compare_leading_bits(a, b) is some(order) {
    return order
  }

  @numerator().mul(other.denominator()).compare(other.numerator().mul(@denominator()))
}

// With a shorter denominator than this, it's as quick to multiply all the bits.
const long_denominator_bits = 512

// How many bits of the shorter denominator a quick comparison keeps. Any number gives right
// answers. Two limbs are quick to multiply, and decide unless the fractions agree to some 35 digits
// or decimal places.
const kept_bits = 128

// Returns the order of two long fractions, if the bits that it drops can't change that.
fn compare_leading_bits(x: Large, y: Large) -> Int? {
  claim if result is some(order) {
    (left, right) =
      (x.numerator.value() * y.denominator.value(), y.numerator.value() * x.denominator.value())
    (order == -1 and left < right) or (order == 1 and left > right)
  }

  length = min(x.denominator.magnitude.bit_length(), y.denominator.magnitude.bit_length())
  if length < long_denominator_bits { return none }

  dropped = length - kept_bits
  (a, b) = (x.numerator.shr(dropped), x.denominator.shr(dropped))
  (c, d) = (y.numerator.shr(dropped), y.denominator.shr(dropped))
  proof leading_parts_decide(
    x,
    y,
    a.value(),
    b.value(),
    c.value(),
    d.value(),
    big.power(2, dropped),
  )
  excess = a.mul(d).sub(c.mul(b))

  // Dropping bits rounds each of the four down by less than 1. So a * d is off by at most
  // |a| + d + 1, and c * b by at most |c| + b + 1. An excess beyond both has the true sign.
  margin = a.abs().add(b).add(c.abs()).add(d).add_int(2)
  if excess.abs().compare(margin) > 0 { excess.sign() } else { none }
}

pub fn Fraction.is_less_than(self, other: Fraction) -> Bool {
  claim result == @is_below(other)

  @compare(other) < 0
}

pub fn Fraction.add(self, other: Fraction) -> Fraction {
  claim result.is_ratio(
    @top() * other.bottom() + other.top() * @bottom(),
    @bottom() * other.bottom(),
  )
  claim never panics except ["deep recursion"]

  if @form is :small(a) and other.form is :small(b) {
    return reduce(
      i128(a.numerator) * b.denominator + i128(b.numerator) * a.denominator,
      i128(a.denominator) * b.denominator,
    )
  }

  add_large(@numerator(), @denominator(), other.numerator(), other.denominator())
}

pub fn Fraction.sub(self, other: Fraction) -> Fraction {
  claim result.is_ratio(
    @top() * other.bottom() - other.top() * @bottom(),
    @bottom() * other.bottom(),
  )
  claim never panics except ["deep recursion"]

  if @form is :small(a) and other.form is :small(b) {
    return reduce(
      i128(a.numerator) * b.denominator - i128(b.numerator) * a.denominator,
      i128(a.denominator) * b.denominator,
    )
  }

  add_large(@numerator(), @denominator(), other.numerator().neg(), other.denominator())
}

pub fn Fraction.mul(self, other: Fraction) -> Fraction {
  claim result.is_ratio(@top() * other.top(), @bottom() * other.bottom())
  claim never panics except ["deep recursion"]

  if @form is :small(a) and other.form is :small(b) {
    return reduce(i128(a.numerator) * b.numerator, i128(a.denominator) * b.denominator)
  }

  mul_large(@numerator(), @denominator(), other.numerator(), other.denominator())
}

// Returns none if the divisor is zero.
pub fn Fraction.div(self, divisor: Fraction) -> Fraction? {
  claim (result is none) == (divisor.top() == 0)
  claim if result is some(quotient) {
    quotient.is_ratio(@top() * divisor.bottom(), @bottom() * divisor.top())
  }

  claim never panics except ["deep recursion"]

  if @form is :small(a) and divisor.form is :small(b) {
    if b.numerator == 0 { return none }
    return reduce(i128(a.numerator) * b.denominator, i128(a.denominator) * b.numerator)
  }

  top = divisor.numerator()
  if top.is_zero() { return none }
  mul_large(@numerator(), @denominator(), divisor.denominator(), top)
}

// Returns a/b + c/d. Finding the common factor of two long numbers takes time that grows with the
// square of their length, unless they're nearly in proportion. So this and `mul_large` cancel
// before they multiply, which leaves no such search if either fraction is short (Knuth, 4.5.1).
fn add_large(a: Integer, b: Integer, c: Integer, d: Integer) -> Fraction {
  proved require b.value() > 0, is_coprime(a.value(), b.value())
  proved require d.value() > 0, is_coprime(c.value(), d.value())
  claim result.is_ratio(a.value() * d.value() + c.value() * b.value(), b.value() * d.value())

  // Only a factor that the two denominators share can cancel with the sum.
  (own_part, other_part, shared) = cancel(b, d)
  (top, shared_left, factor) = cancel(a.mul(other_part).add(c.mul(own_part)), shared)
  proof sum_is_in_lowest_terms(
    a.value(),
    own_part.value(),
    c.value(),
    other_part.value(),
    top.value(),
    shared_left.value(),
    factor.value(),
  )
  of_lowest_terms(top, own_part.mul(other_part).mul(shared_left))
}

// Returns a/b times c/d.
fn mul_large(a: Integer, b: Integer, c: Integer, d: Integer) -> Fraction {
  proved require b.value() != 0, is_coprime(a.value(), b.value())
  proved require d.value() != 0, is_coprime(c.value(), d.value())
  claim result.is_ratio(a.value() * c.value(), b.value() * d.value())

  (a_left, d_left, k) = cancel(a, d)
  (c_left, b_left, m) = cancel(c, b)
  proof product_is_in_lowest_terms(
    a_left.value(),
    b_left.value(),
    c_left.value(),
    d_left.value(),
    k.value(),
    m.value(),
  )
  of_lowest_terms(a_left.mul(c_left), b_left.mul(d_left))
}

fn reduce(numerator: i128, denominator: i128) -> Fraction {
  require denominator != 0
  claim result.is_ratio(numerator, denominator)

  if Word.of(numerator) is some(top) and Word.of(denominator) is some(bottom) {
    return Fraction { form: :small(reduce_small(top, bottom)) }
  }

  reduce_large(Integer.from_i128(numerator), Integer.from_i128(denominator))
}

fn reduce_small(numerator: Word, denominator: Word) -> Small {
  require denominator != 0
  claim result.numerator * denominator == numerator * result.denominator
  claim is_coprime(result.numerator, result.denominator)
  claim never panics

  if denominator == 1 { return Small { numerator, denominator } }

  // The divisor has the denominator's sign, so that the new denominator is positive.
  common = numerator.gcd(denominator) * denominator.sign()
  top = numerator / common
  bottom = denominator / common
  proof divisor.int_gcd_agrees(numerator, denominator)
  proof quotients_are_coprime(numerator, denominator, common, top, bottom)
  Small { numerator: top, denominator: bottom }
}

fn reduce_large(numerator: Integer, denominator: Integer) -> Fraction {
  require not denominator.is_zero()
  claim result.is_ratio(numerator.value(), denominator.value())

  (top, bottom, _) = cancel(numerator, denominator)
  of_lowest_terms(top, bottom)
}

// Returns a ratio's lowest terms, with a positive denominator, and the factor that was taken out.
fn cancel(numerator: Integer, denominator: Integer) -> (Integer, Integer, Integer) {
  require not denominator.is_zero()
  claim result.0.value() * result.2.value() == numerator.value()
  claim result.1.value() * result.2.value() == denominator.value()
  claim result.1.value() > 0 and is_coprime(result.0.value(), result.1.value())

  common = Integer.from_sign_and_magnitude(
    denominator.negative,
    divisor.greatest(numerator.magnitude, denominator.magnitude),
  )
  proof divisor.gcd_divides_both(numerator.magnitude.value(), denominator.magnitude.value())
  top = divide_exactly(numerator, common)
  bottom = divide_exactly(denominator, common)
  proof quotients_are_coprime(
    numerator.value(),
    denominator.value(),
    common.value(),
    top.value(),
    bottom.value(),
  )
  (top, bottom, common)
}

fn of_lowest_terms(take top: Integer, take bottom: Integer) -> Fraction {
  proved require bottom.value() > 0, is_coprime(top.value(), bottom.value())
  claim result.top() == (old top).value() and result.bottom() == (old bottom).value()

  if to_word(top) is some(small_top) and to_word(bottom) is some(small_bottom) {
    return Fraction { form: :small(Small { numerator: small_top, denominator: small_bottom }) }
  }

  Fraction { form: :large(Frozen.of(Large { numerator: top, denominator: bottom })) }
}

fn divide_exactly(number: Integer, factor: Integer) -> Integer {
  proved require not factor.is_zero(), number.magnitude.value() % factor.magnitude.value() == 0
  claim result.value() * factor.value() == number.value()

  if factor.to_int() == 1 { return number }
  division = number.magnitude.div_rem(factor.magnitude) else panic("the factor isn't zero")
  Integer.from_sign_and_magnitude(number.negative != factor.negative, division.quotient)
}

fn to_word(number: Integer) -> Word? { Word.of(try number.to_int()) }

// The claims are written in terms of these definitions, whose arithmetic has no limit.

pub spec fn Fraction.top(self) -> Int {
  match @form {
    :small(small) => small.numerator
    :large(large) => large.numerator.value()
  }
}

pub spec fn Fraction.bottom(self) -> Int {
  claim result > 0

  match @form {
    :small(small) => small.denominator
    :large(large) => large.denominator.value()
  }
}

// Whether the fraction is exactly numerator / denominator.
pub spec fn Fraction.is_ratio(self, numerator: Int, denominator: Int) -> Bool {
  @top() * denominator == numerator * @bottom()
}

// The numerator of the difference between two fractions, over the product of their denominators.
pub spec fn Fraction.excess_over(self, other: Fraction) -> Int {
  @top() * other.bottom() - other.top() * @bottom()
}

pub spec fn Fraction.is_below(self, other: Fraction) -> Bool {
  @top() * other.bottom() < other.top() * @bottom()
}

// Whether this is at least `start` and less than `end`. With no end, the span goes on forever.
pub spec fn Fraction.is_in_span(self, start: Fraction, end: Fraction?) -> Bool {
  not @is_below(start) and if end is some(limit) { @is_below(limit) } else { true }
}

// Each value has just one form: its lowest terms, as Ints if they fit.
spec fn is_canonical(form: Form) -> Bool {
  opaque
  match form {
    :small(small) => is_coprime(small.numerator, small.denominator)
    :large(large) => {
      (top, bottom) = (large.numerator.value(), large.denominator.value())
      is_coprime(top, bottom) and max(max(top, -top), bottom) > Int.max_value()
    }
  }
}

spec fn is_coprime(a: Int, b: Int) -> Bool { divisor.gcd(max(a, -a), max(b, -b)) == 1 }

// No number above 1 divides both the numerator and the denominator. No other proof needs this. It's
// here to state README.md's promise of lowest terms, in words that don't rest on our own `gcd`.
pub proof fn has_no_common_factor(fraction: Fraction, common: Int) {
  require common > 1
  claim fraction.top() % common != 0 or fraction.bottom() % common != 0

  if fraction.top() % common == 0 and fraction.bottom() % common == 0 {
    divisor.gcd_is_greatest(common, max(fraction.top(), -fraction.top()), fraction.bottom())
  }
}

// Two fractions are `==` exactly when neither is less than the other, however they were made.
pub proof fn equality_is_by_value(a: Fraction, b: Fraction) {
  claim (a == b) == (not a.is_below(b) and not b.is_below(a))

  if a.excess_over(b) == 0 {
    lowest_terms_are_unique(a.top(), a.bottom(), b.top(), b.bottom())
    if a.form is :large(x) and b.form is :large(y) {
      x.numerator.equals_by_value(y.numerator)
      x.denominator.equals_by_value(y.denominator)
    }
  }
}

// If a is at most b and b is at most c, then a is at most c, and is less if either step is.
pub proof fn order_is_transitive(a: Fraction, b: Fraction, c: Fraction) {
  claim if not b.is_below(a) and not c.is_below(b) {
    not c.is_below(a) and a.is_below(c) == (a.is_below(b) or b.is_below(c))
  }
}
