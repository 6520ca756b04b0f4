// Examples of plans. Each map starts at time 0.

import moving_keys {
  Crossing, Event, Fraction, MovingMap, NegativeWait, Step, TimeInPast, UnknownId,
}

// Each entry is an identifier, a value and a rate.
fn map_of(entries: [(Str, Int, Int)]) -> MovingMap<Text> {
  var map = MovingMap<Text>.new()
  for (id, value, rate) in entries { map.insert(id, Fraction(value), Fraction(rate)) }
  map
}

fn at_value(value: Int, rate: Int) -> Step {
  Step { trigger: :at_value(Fraction(value)), rate: Fraction(rate) }
}

fn at_time(time: Int, rate: Int) -> Step {
  Step { trigger: :at_time(Fraction(time)), rate: Fraction(rate) }
}

fn after_wait(wait: Fraction, rate: Int) -> Step {
  Step { trigger: :after_wait(wait), rate: Fraction(rate) }
}

fn describe(crossing: Crossing<Text>) -> Text {
  "time {crossing.time}, value {crossing.value}: {crossing.overtaker} passes {crossing.overtaken} at rank {crossing.rank}"
}

fn story(events: [Event<Text>]) -> List<Text> {
  events.map(event => match event {
    :step(step) =>
      "time {step.time}, value {step.value}: {step.id} from {step.old_rate} to {step.new_rate}"
    :crossing(crossing) => describe(crossing)
  })
}

fn car_and_bus() -> MovingMap<Text> {
  var map = map_of([("car", 0, 100), ("bus", 10, 70)])
  expect map.set_plan("car", [at_value(50, 0), after_wait(Fraction(1, 2), 100)]).is_empty()
  map
}

test "a plain advance follows a plan up to its end time, and reports only the crossings" {
  var map = car_and_bus()
  expect map.next_change() == Fraction(1, 3) and map.next_step() == Fraction(1, 2)
  expect map.advance_to(Fraction(2)).map(describe) == [
    "time 1/3, value 100/3: car passes bus at rank 0",
    "time 4/7, value 50: bus passes car at rank 0",
    "time 2, value 150: car passes bus at rank 0",
  ]

  expect map.plan("car") is some([]) and map.next_step() is none

  map = car_and_bus()
  map.advance_each(Fraction(1, 2), _ => {})
  expect map.get("car")?.rate == Fraction(0) and map.next_step() == Fraction(1)
}

test "steps that are due when a plan is given are taken at once, and only the last rate counts" {
  var map = map_of([("a", 5, 1), ("b", 5, 2)])
  expect story(map.set_plan("a", [at_value(5, 9), after_wait(Fraction(0), 0), at_time(-1, 3)])) == [
    "time 0, value 5: a from 1 to 9",
    "time 0, value 5: a from 9 to 0",
    "time 0, value 5: a from 0 to 3",
    "time 0, value 5: a passes b at rank 0",
  ]

  expect map.set_plan("a", [at_time(0, 1), after_wait(Fraction(-1), 0)]) fails NegativeWait {
    position: 1,
  }

  expect map.get("a")?.rate == Fraction(3)
  expect map.set_plan("z", [at_time(0, 1)]) fails UnknownId {}
  expect map.plan("z") is none
}

test "a refused plan leaves the old one, even if its negative wait would never be live" {
  var map = map_of([("a", 5, 1)])
  _ = map.set_plan("a", [at_time(3, 0)])
  bad = [at_value(0, 1), after_wait(Fraction(-1, 9), 0)]
  expect map.set_plan("a", bad) fails refusal
    and "{refusal}" == "the step at position 1 of the plan has a negative wait"
  expect map.set_plan("z", bad) fails UnknownId {}
  expect map.plan("a") == [at_time(3, 0)] and map.next_step() == Fraction(3)
}
