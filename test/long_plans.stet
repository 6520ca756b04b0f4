// Times advances along one long plan, among neighbors that it crosses or keeps clear of.

import moving_keys { Event, Fraction, MovingMap, Step, Trigger }
import random
import tasks
import ../tests/helpers { crossings_in, laps, map_of, story }
import ./check { check }

fn step_count<Id>(events: [Event<Id>]) -> Int { events.count(event => event is :step(_)) }

// The shuttle goes back and forth past a post, and only reaches the far entry after its last step.
fn shuttle_short_of_an_entry() {
  var map = map_of([("shuttle", 0, 2), ("post", 1, 0), ("far", 10, 0)])
  _ = map.set_plan("shuttle", laps(50_000))

  events = map.advance_with_steps(Fraction(100_000))
  check(events.size == 200_000 and step_count(events) == 100_000, "the number of events")
  check(crossings_in(events).all(pass => pass.rank == 0), "a crossing with the far entry")
  for at, event in events {
    check((event is :crossing(_)) == (at % 2 == 0), "a crossing and a step in turn")
  }

  check(
    story(events[..4]) == [
      "time 1/2, value 1: shuttle passes post at rank 0",
      "time 1, value 2: shuttle from 2 to -2",
      "time 3/2, value 1: post passes shuttle at rank 0",
      "time 2, value 0: shuttle from -2 to 2",
    ],
    "the first events",
  )

  shuttle = map.get("shuttle")
  check(shuttle?.value == Fraction(0) and shuttle?.rate == Fraction(2), "the shuttle at the end")
  check(map.next_change() == Fraction(200_001, 2), "the change after the last step")
  check(
    story(map.advance_with_steps(Fraction(100_010))) == [
      "time 200001/2, value 1: shuttle passes post at rank 0",
      "time 100005, value 10: shuttle passes far at rank 1",
    ],
    "the events after the last step",
  )
}

// The bus is entry 0. It goes at 1 and 2 in turn, and each other entry starts at its identifier.
fn bus_behind(ids: [Int], rate: Fraction) -> MovingMap<Int> {
  var map = MovingMap<Int>.new()
  map.insert(0, Fraction(0), Fraction(1))
  _ = map.set_plan(0, List.filled_by(ids.size, at => Step {
    trigger: :after_wait(Fraction(1)),
    rate: Fraction(1 + at % 2),
  }))

  for id in ids { map.insert(id, Fraction(id), rate) }
  map
}

fn bus_past_parked_entries(size: Int, is_highest_first: Bool) {
  ids = List.filled_by(size, at => if is_highest_first { size - at } else { at + 1 })
  var map = bus_behind(ids, Fraction(0))
  events = map.advance_with_steps(Fraction(size))
  crossings = crossings_in(events)
  check(step_count(events) == size and crossings.size == size, "the number of events")
  check(
    crossings[..3].map(pass => pass.time) == [Fraction(1), Fraction(2), Fraction(5, 2)],
    "the first crossings",
  )

  bus = map.get(0)
  check(bus?.value == Fraction(size * 3 / 2 - 1) and bus?.rate == Fraction(2), "the bus at the end")
  check(map.rank(0) == size and map.next_change() is none, "the order at the end")
}

fn bus_past_creeping_entries(size: Int) {
  var map = bus_behind(List.filled_by(size, at => at + 1), Fraction(1, 2))
  events = map.advance_with_steps(Fraction(size))
  crossings = crossings_in(events)
  check(step_count(events) == size and crossings.size == size - 1, "the number of events")

  (first, last) = (crossings[0], crossings[size - 2])
  check(first.time == Fraction(2) and first.value == Fraction(2), "the first crossing")
  check(last.time == Fraction(size) and last.value == Fraction(size * 3 / 2 - 1), "the last one")
  check(map.rank(0) == size - 1, "the order at the end")
  check(map.next_change() == Fraction(3 * size + 2, 3), "the change after the last step")
}

const drawn_steps = 20_000

// Adds a step that sets this rate. At times it first sets a wild one, which lasts no time.
fn add_step(edit steps: List<Step>, edit rng: random.Rng, trigger: Trigger, rate: Fraction) {
  if rng.below(4) == 0 {
    steps.push(Step { trigger, rate: Fraction(rng.below(99) - 49) })
    steps.push(Step { trigger: :after_wait(Fraction(0)), rate })
  } else {
    steps.push(Step { trigger, rate })
  }
}

// Parks an entry in one of the ways that there are: with no plan, at the end of one, held up, or
// waiting to start a long one.
fn park(edit map: MovingMap<Int>, edit rng: random.Rng, id: Int, value: Int) {
  map.insert(id, Fraction(value), Fraction(0))
  stay = List.filled(100, Step { trigger: :after_wait(Fraction(1)), rate: Fraction(0) })
  _ = map.set_plan(id, match rng.below(4) {
    0 => []
    1 => stay
    2 => [Step { trigger: :at_value(Fraction(99)), rate: Fraction(1) }]
    else => [Step { trigger: :at_time(Fraction(1_000_000)), rate: Fraction(1) }] + stay
  })
}

// Entry 0 wanders from 0 to 3 and halts at times. The parked entries are in its way, at the very
// ends of its range, where identifiers decide whether it crosses them, or out of its reach.
fn wanderer_among_parked_entries(edit rng: random.Rng) -> MovingMap<Int> {
  var map = MovingMap<Int>.new(), steps = List<Step>(), value = 0
  var trigger = Trigger.after_wait(Fraction(1))
  while steps.size < drawn_steps {
    next = rng.below(4)
    add_step(edit steps, edit rng, trigger, Fraction((next - value) * (1 + rng.below(2))))
    trigger = if next == value { :after_wait(Fraction(1)) } else { :at_value(Fraction(next)) }
    value = next
  }

  map.insert(0, Fraction(0), Fraction(0))
  _ = map.set_plan(0, steps)
  for at, level in [-5, 0, 1, 3, 9] {
    park(edit map, edit rng, if rng.below(2) == 0 { at + 1 } else { -at - 1 }, level)
  }

  map
}

// Entry 0 drives up or down a road, and passes entries that are never faster than it is.
fn driver_past_slower_entries(edit rng: random.Rng) -> MovingMap<Int> {
  var map = MovingMap<Int>.new(), steps = List<Step>()
  (direction, slowest) = (2 * rng.below(2) - 1, rng.below(3))
  while steps.size < drawn_steps {
    rate = Fraction(direction * (slowest + rng.below(3)))
    add_step(edit steps, edit rng, :after_wait(Fraction(1 + rng.below(2), 2)), rate)
  }

  map.insert(0, Fraction(0), Fraction(direction * slowest))
  _ = map.set_plan(0, steps)
  rate = Fraction(direction * (2 * slowest - rng.below(3)), 2)
  for id in 1..drawn_steps / 2 { map.insert(id, Fraction(direction * id), rate) }
  map
}

// Whatever is drawn, there are a few events for each step, so the advance takes about a second.
fn advance_in_step_with_events(start: MovingMap<Int>) {
  tasks.isolated(limits: tasks.Limits { cpu: :total(15s) }, () => {
    var map = copy start
    events = map.advance_with_steps(Fraction(drawn_steps))
    check(map.plan(0) is some([]), "the steps that are left")
    check(events.size - step_count(events) >= drawn_steps / 4, "the number of crossings")
  })
}

fn main() {
  for seed in 0..10 {
    var rng = random.new(u64(seed))
    advance_in_step_with_events(wanderer_among_parked_entries(edit rng))
    advance_in_step_with_events(driver_past_slower_entries(edit rng))
  }

  // Each takes a few seconds. It would take many minutes if each crossing walked the plan.
  limits = tasks.Limits { cpu: :total(1m) }
  tasks.isolated(limits: limits, () => shuttle_short_of_an_entry())
  for size in [10_000, 100_000] {
    tasks.isolated(limits: limits, () => bus_past_parked_entries(size, is_highest_first: false))
    tasks.isolated(limits: limits, () => bus_past_parked_entries(size, is_highest_first: true))
    tasks.isolated(limits: limits, () => bus_past_creeping_entries(size))
  }
}
