// Times plans whose exact times have thousands of digits.

import big { Nat }
import moving_keys { Fraction, MovingMap, Step, TakenStep }
import random
import tasks
import ./check { check }

// A car has a speed of two decimals for each km. Returns the reports of its first four steps, and
// of its last.
fn recorded_trip(size: Int, until: Int) -> (List<TakenStep<Text>>, TakenStep<Text>) {
  var map = MovingMap<Text>.new()
  map.insert("car", Fraction(0), Fraction(50))
  _ = map.set_plan("car", List.filled_by(size, i => Step {
    trigger: :at_value(Fraction(i + 1)),
    rate: Fraction(3000 + 7919 * i % 6000, 100),
  }))

  steps = map.advance_with_steps(Fraction(until))
    .filter_map(event => if event is :step(step) { step } else { none })
  check(steps.size == size and steps[size - 1].value == Fraction(size), "a trip's steps")
  (copy steps[..4], steps[size - 1])
}

fn time_a_trip_exactly() {
  (first, last) = recorded_trip(10_000, until: 200)
  check(
    first.map(step => "{step.time}") == ["1/50", "4/75", "27176/368925", "111360994/1261354575"],
    "the first times",
  )
  check(last.old_rate == Fraction(3581, 50) and last.new_rate == Fraction(3081, 100), "the rates")
  check(last.time.to_float()?.to_fixed(6) == "183.103891", "the last time")

  (top, bottom) = ("{last.time.numerator()}", "{last.time.denominator()}")
  check(top.ends_with("591230089"), "the last numerator")
  check(bottom.size == 3900 and bottom.ends_with("180736000"), "the last denominator")
}

// Returns a fraction from 0 to 1/2, with some 100,000 digits above and below.
fn long_fraction(edit rng: random.Rng) -> Fraction {
  top = Nat.from_limbs(List.filled_by(5000, _ => u64(rng.below(Int.max_value()))))
  bottom = top.shl(64).add(Nat.from_limbs(List.filled_by(5000, _ => u64(rng.below(1 << 62)))))
  Fraction.of_integers(top.to_integer(), bottom.to_integer()) else panic("it isn't zero")
}

fn short_fraction(edit rng: random.Rng) -> Fraction {
  Fraction(3000 + rng.below(6000), 1 + rng.below(100))
}

// Whichever side the short fraction is on, each call is a few passes over the digits.
fn mix_long_and_short(edit rng: random.Rng) {
  var number = long_fraction(edit rng)
  for _ in 0..200 {
    short = short_fraction(edit rng).mul(Fraction(2 * rng.below(2) - 1))
    (a, b) = if rng.below(2) == 0 { (number, short) } else { (short, number) }
    (sum, difference, product) = (a.add(b), a.sub(b), a.mul(b))
    quotient = a.div(b) else panic("neither is zero")
    check(sum.sub(b) == a and difference.add(b) == a, "a sum or a difference")
    check(product.div(b) == a and quotient.mul(b) == a, "a product or a quotient")
    number = [sum, difference, product, quotient][rng.below(4)]
  }
}

// A car sets out at a long time or from a long value, and passes parked entries. Its steps have
// every kind of trigger, and its rate is corrected on the way.
fn drive_with_long_numbers(edit rng: random.Rng) {
  (long, zero) = (long_fraction(edit rng), Fraction(0))
  (time, value) = if rng.below(2) == 0 { (long, zero) } else { (zero, long) }
  var map = MovingMap<Int>.new(time)
  map.insert(0, value, Fraction(50))
  for id in 1..=50 { map.insert(id, Fraction(200 * id), zero) }

  // The car never gets past a later step's value, so it takes them all.
  _ = map.set_plan(0, List.filled_by(300, at => Step {
    trigger: match rng.below(3) {
      0 => :after_wait(Fraction(rng.below(60), 60))
      1 => :at_time(Fraction(at + 1))
      else => :at_value(Fraction(100 * (at + 1)))
    },
    rate: Fraction(3000 + rng.below(6000), 100),
  }))

  _ = map.advance_to(Fraction(100))
  _ = map.set_rate(0, Fraction(3000 + rng.below(6000), 100))
  _ = map.advance_to(Fraction(2000))
  check(map.plan(0) is some([]) and map.rank(0) == 50, "the end of a drive")
}

fn main() {
  // Each takes about a second if the time for a step is in step with the length of its numbers,
  // and minutes if it grows with the square.
  for seed in 0..4 {
    tasks.isolated(limits: tasks.Limits { cpu: :total(15s) }, () => {
      var rng = random.new(u64(seed))
      drive_with_long_numbers(edit rng)
      mix_long_and_short(edit rng)
    })
  }

  // These take a few seconds in all. They would take minutes if each sum or product were reduced
  // to lowest terms from scratch.
  limits = tasks.Limits { cpu: :total(25s) }
  tasks.isolated(limits: limits, () => time_a_trip_exactly())
  tasks.isolated(limits: limits, () => { _ = recorded_trip(100_000, until: 2000) })
}
