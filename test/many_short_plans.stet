// Runs maps of 100,000 entries that each have a short plan. long_plans.stet has the opposite shape.

import moving_keys { Fraction, MovingMap }
import tasks
import ../tests/helpers { after_wait, at_value }
import ./check { check }

// The buses are 10 apart, and each halts five times. Each takes its steps at the same moments as
// all the others, and none ever passes another.
fn convoy(size: Int) -> MovingMap<Int> {
  var map = MovingMap<Int>.new()
  for id in 0..size {
    map.insert(id, Fraction(10 * id), Fraction(1))
    plan =
      [1, 2, 3, 4, 5].flat_map(stop => [at_value(10 * id + stop, 0), after_wait(Fraction(1), 1)])
    check(map.set_plan(id, plan).is_empty(), "the events of a new plan")
    check(map.next_step() == Fraction(1) and map.next_change() is none, "a convoy's next events")
  }

  map
}

fn run_a_convoy(size: Int) {
  var map = convoy(size), count = 0
  map.advance_each_with_steps(Fraction(10), event => {
    if event is :step(step)
        and step.id == count % size
        and step.time == Fraction(count / size + 1) {
      count += 1
    }
  })

  check(count == 10 * size and map.next_step() is none, "the sequence of a convoy's steps")
}

fn edit_a_convoy(size: Int) {
  var map = convoy(size)
  check(map.advance_to(Fraction(3, 2)).is_empty(), "a convoy's crossings")
  for id in 0..size {
    check(map.set_rate(id, Fraction(0)).is_empty(), "the crossings of a new rate")
    check(map.plan(id)?.size == 9 and map.next_step() == Fraction(2), "a plan after a new rate")
  }

  for id in 0..size { check(map.remove(id) is not none, "a removed entry") }
  check(map.next_step() is none, "the steps of removed entries")
}

// The buses are renamed during a wait, in a way that reverses the sequence of their steps.
fn rename_a_convoy(size: Int) {
  var map = convoy(size)
  _ = map.advance_to(Fraction(3, 2))
  for id in 0..size {
    check(map.rename(id, -1 - id).is_empty(), "the crossings of a rename")
    check(map.rank(-1 - id) == id and map.plan(-1 - id)?.size == 9, "a renamed bus")
  }

  events = map.advance_with_steps(Fraction(2))
  check(events.size == size, "the number of renamed buses that leave")
  for at, event in events {
    check(event is :step(step) and step.id == at - size, "a renamed bus's step")
  }
}

// Each priority reaches the cap at a moment of its own, and pulls up behind those that are there.
// Nothing crosses until the last to arrive has waited, and then it passes them all.
fn pull_up_at_a_cap(size: Int) {
  var map = MovingMap<Int>.new()
  for id in 0..size {
    map.insert(id, Fraction(id - size), Fraction(1))
    _ = map.set_plan(
      id,
      if id == 0 { [at_value(0, 0), after_wait(Fraction(1), 1)] } else { [at_value(0, 0)] },
    )
  }

  for time in 1..=size {
    check(
      map.next_step() == Fraction(time) and map.next_change() == Fraction(size + 1),
      "the next events at a cap",
    )
    check(
      map.advance_with_steps(Fraction(time)) is [:step(step)] and step.id == size - time,
      "an arrival at the cap",
    )
  }

  check(
    map.advance_with_steps(Fraction(size + 1)).size == size and map.rank(0) == size - 1,
    "leaving the cap",
  )
}

fn main() {
  // This takes some seconds. It would take many minutes if any call walked the whole map.
  tasks.isolated(limits: tasks.Limits { cpu: :total(2m) }, () => {
    run_a_convoy(100_000)
    edit_a_convoy(100_000)
    rename_a_convoy(100_000)
    pull_up_at_a_cap(100_000)
  })
}
