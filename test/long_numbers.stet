// Times plans whose exact times have thousands of digits.

import moving_keys { Fraction, MovingMap, Step, TakenStep }
import tasks

data Wrong { what: Text }

fn check(holds: Bool, what: Str) {
  if not holds { fail Wrong { what } }
}

// A car has a speed of two decimals for each km. Returns the reports of its first four steps, and
// of its last.
fn recorded_trip(size: Int, until: Int) -> (List<TakenStep<Text>>, TakenStep<Text>) {
  var map = MovingMap<Text>.new()
  map.insert("car", Fraction(0), Fraction(50))
  _ = map.set_plan("car", List.filled_by(size, i => Step {
    trigger: :at_value(Fraction(i + 1)),
    rate: Fraction(3000 + 7919 * i % 6000, 100),
  }))

  steps = map.advance_with_steps(Fraction(until))
    .filter_map(event => if event is :step(step) { step } else { none })
  check(steps.size == size and steps[size - 1].value == Fraction(size), "a trip's steps")
  (copy steps[..4], steps[size - 1])
}

fn time_a_trip_exactly() {
  (first, last) = recorded_trip(10_000, until: 200)
  check(
    first.map(step => "{step.time}") == ["1/50", "4/75", "27176/368925", "111360994/1261354575"],
    "the first times",
  )
  check(last.old_rate == Fraction(3581, 50) and last.new_rate == Fraction(3081, 100), "the rates")
  check(last.time.to_float()?.to_fixed(6) == "183.103891", "the last time")

  (top, bottom) = ("{last.time.numerator()}", "{last.time.denominator()}")
  check(top.ends_with("591230089"), "the last numerator")
  check(bottom.size == 3900 and bottom.ends_with("180736000"), "the last denominator")
}

fn main() {
  // These take a few seconds in all. They would take minutes if each sum or product were reduced
  // to lowest terms from scratch.
  limits = tasks.Limits { cpu: :total(25s) }
  tasks.isolated(limits: limits, () => time_a_trip_exactly())
  tasks.isolated(limits: limits, () => { _ = recorded_trip(100_000, until: 2000) })
}
