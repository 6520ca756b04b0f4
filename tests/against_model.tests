// Compares the map with the model, on generated calls and on every small case.

import moving_keys { Crossing, Event, Fraction, MovingMap, Step, Trigger }
import random
import ./driver { Call, Driver, Number, Tiny }

// Starts with a crowd, since random calls alone would seldom build one.
fn run(crowd: [(Tiny, Tiny); 8], calls: [Call]) -> MovingMap<Int> {
  var driver = Driver.new(Fraction(-1))
  for id, (value, rate) in crowd { driver.insert(id, Fraction(value), Fraction(rate)) }
  for call in calls { driver.make(call) }
  driver.map
}

test "the map agrees with the model after every call" (
  crowd: [(Tiny, Tiny); 8],
  calls: List<Call>,
) {
  _ = run(crowd, calls)
}

test "one long advance reports the same crossings as many short ones" (
  crowd: [(Tiny, Tiny); 8],
  calls: List<Call>,
  hops: List<Number?>,
) {
  var hopped = run(crowd, calls), crossings = List<Crossing<Int>>()
  var leaped = copy hopped

  // A hop with no length stops exactly on the next crossing.
  for hop in hops {
    time = if hop is some(length) {
      hopped.now.add(length.fraction())
    } else {
      hopped.next_change() else continue
    }

    if time.is_less_than(hopped.now) { continue }
    hopped.advance_each(time, crossing => crossings.push(crossing))
  }

  expect leaped.advance_to(hopped.now) == crossings
  expect leaped.entries() == hopped.entries() and leaped.next_change() == hopped.next_change()
}

test "every small world agrees with the model" {
  for world in 0..9.pow(4) {
    var driver = Driver.new()
    for id in 0..4 {
      digit = world / 9.pow(id) % 9
      driver.insert(id, Fraction(digit / 3), Fraction(digit % 3))
    }

    for call in [Call.advance_to_next_change, :set_rate(1, :whole(1)), :advance_by(:whole(3))] {
      driver.make(call)
    }
  }
}

type CrowdId = Int where 0 <= it < 60
type CrowdRate = Int where -10 <= it <= 10

test "new rates in a large group of level entries agree with the model" (
  changes: [(CrowdId, CrowdRate)],
) {
  var driver = Driver.new(Fraction(1, 3))

  // Fifty are level, and the other ten mustn't be passed.
  for id in 0..60 {
    value = Fraction(if id < 5 { -1 } else if id < 55 { 0 } else { 1 })
    driver.insert(id, value, Fraction(id % 13 - 6))
  }

  // One entry goes to the front of the group and then to its back, whatever is generated.
  for (id, rate) in [(13, 10), (13, -10)] + changes.map(((id, rate)) => (Int(id), Int(rate))) {
    driver.set_rate(id, Fraction(rate))
    expect driver.map.entries() == driver.model.entries
  }
}

// Everything is a small whole number, so entries keep stopping level with each other.
fn random_plan(edit rng: random.Rng, now: Fraction) -> List<Step> {
  var steps = List<Step>()
  for _ in 0..rng.below(6) {
    number = Fraction(rng.below(4))
    trigger: Trigger = match rng.below(3) {
      0 => :at_value(number)
      1 => :at_time(now.add(number))
      else => :after_wait(number)
    }

    steps.push(Step { trigger, rate: Fraction(rng.below(5) - 2) })
  }

  steps
}

test "a crowd with plans agrees with the model, in one long advance or many short ones" (
  seed: u64,
) {
  var rng = random.new(seed)
  var driver = Driver.new()
  for id in 0..6 {
    driver.insert(id, Fraction(rng.below(4)), Fraction(rng.below(5) - 2))
  }

  for _ in 0..3 {
    for id in 0..6 {
      if rng.below(4) == 0 {
        driver.set_rate(id, Fraction(rng.below(5) - 2))
      } else {
        driver.set_plan(id, random_plan(edit rng, driver.map.now))
      }

      driver.expect_same()
    }

    var leaped = copy driver.map, events = List<Event<Int>>()
    for _ in 0..6 {
      time = driver.map.now.add(Fraction(rng.below(3), 2))
      expected = events + driver.model.advance_to(time)
      driver.map.advance_each_with_steps(time, event => events.push(event))
      expect events == expected
      driver.expect_same()
    }

    expect leaped.advance_with_steps(driver.map.now) == events
    Driver { ..driver, map: leaped }.expect_same()
  }
}

// The entries follow one of two plans, so many are tied when they're renamed, or will be later.
test "renames in a crowd that moves together agree with the model" (seed: u64) {
  var rng = random.new(seed)
  var driver = Driver.new()
  plans = [random_plan(edit rng, driver.map.now), random_plan(edit rng, driver.map.now)]
  for id in 0..6 {
    driver.insert(id, Fraction(rng.below(2)), Fraction(1))
    driver.set_plan(id, plans[rng.below(2)])
  }

  for _ in 0..12 {
    id = driver.model.entries[rng.below(6)].id
    driver.rename(id, rng.below(12))
    driver.expect_same()
    driver.make(:advance_with_steps_by(:thirds(rng.below(4))))
  }
}

// The entry keeps between two values for many steps, and then between two others. On the way it
// halts, turns, and takes rates that last no time.
fn long_plan(edit rng: random.Rng, start: Int) -> List<Step> {
  var steps = List<Step>(), trigger = Trigger.after_wait(Fraction(0)), value = start
  for _ in 0..3 {
    low = rng.below(6)
    for _ in 0..rng.below(70) {
      if rng.below(5) == 0 {
        steps.push(Step { trigger, rate: Fraction(rng.below(19) - 9) })
        trigger = :after_wait(Fraction(0))
      }

      next = low + rng.below(2)
      steps.push(Step { trigger, rate: Fraction(next - value) })
      trigger = :after_wait(Fraction(1))
      value = next
    }
  }

  steps
}

// In a drift, everything moves that much faster, so the entries cross just as they would without.
test "long plans that seldom cross their neighbors agree with the model" (seed: u64) {
  var rng = random.new(seed)
  var driver = Driver.new()
  drift = if rng.below(2) == 0 { 0 } else { rng.below(5) - 2 }
  for id in 0..3 {
    value = rng.below(7)
    has_plan = rng.below(2) == 0
    creep = if rng.below(2) == 0 { 0 } else { rng.below(3) - 1 }
    driver.insert(id, Fraction(value - 3), Fraction(drift + creep))
    if has_plan {
      steps = long_plan(edit rng, value)
        .map(step => Step { ..step, rate: step.rate.add(Fraction(drift)) })
      driver.set_plan(id, steps)
    }
  }

  driver.expect_same()
  driver.advance_with_steps(Fraction(220))
  driver.expect_same()
}
