// Works out a plan for an entry that has the value 10 at time 1.
fn timetable(rate: Int, steps: [(Trigger, Int)]) -> Timetable {
  Timetable.new(
    time: Fraction(1),
    value: Fraction(10),
    rate: Fraction(rate),
    steps: steps.map(((trigger, new_rate)) => Step { trigger, rate: Fraction(new_rate) }),
  )
}

fn Timetable.stops(self) -> Text {
  @legs[1..].map(leg => "{leg.line.value_at(leg.start)} at {leg.start}").join(", ")
}

test "a value is reached from either direction, or at once" {
  expect timetable(3, [(:at_value(Fraction(11)), 0)]).stops() == "11 at 4/3"
  expect timetable(-3, [(:at_value(Fraction(9)), 0)]).stops() == "9 at 4/3"
  expect timetable(each(-3, 0, 3), [(:at_value(Fraction(10)), 0)]).stops() == "10 at 1"
}

test "a value that's never reached holds up the rest of the plan" {
  plan = timetable(each(0, 3), [(:at_value(Fraction(9)), 1), (:at_time(Fraction(2)), 0)])
  expect plan.stops() == "" and plan.find_steps_left(Fraction(99)) == plan.steps
}

test "a time that has passed is due at once" {
  plan = timetable(2, [(:at_time(Fraction(3)), 1), (:at_time(Fraction(2)), 0)])
  expect plan.stops() == "14 at 3, 14 at 3"
  expect [2, 3, 4].map(time => plan.count_taken_by(Fraction(time))) == [0, 2, 2]
}

test "a wait counts from the step before, and only a running one reads back as a time" {
  plan = timetable(2, [(:after_wait(Fraction(1, 2)), -1), (:after_wait(Fraction(2)), 0)])
  expect plan.stops() == "11 at 3/2, 9 at 7/2"

  expect plan.find_steps_left(Fraction(1)).map(step => step.trigger)
    == [:at_time(Fraction(3, 2)), :after_wait(Fraction(2))]
  expect plan.find_steps_left(Fraction(3, 2)).map(step => step.trigger)
    == [:at_time(Fraction(7, 2))]
  expect plan.find_steps_left(Fraction(7, 2)).is_empty()
}
