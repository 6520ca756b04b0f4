// Examples of plans. Each map starts at time 0.

import moving_keys { Event, Fraction, MovingMap, NegativeWait, TimeInPast, UnknownId }
import tasks
import ./helpers { after_wait, at_time, at_value, describe, laps, map_of, story }

fn car_and_bus() -> MovingMap<Text> {
  var map = map_of([("car", 0, 100), ("bus", 10, 70)])
  expect map.set_plan("car", [at_value(50, 0), after_wait(Fraction(1, 2), 100)]).is_empty()
  map
}

test "a plain advance follows a plan up to its end time, and reports only the crossings" {
  var map = car_and_bus()
  expect map.next_change() == Fraction(1, 3) and map.next_step() == Fraction(1, 2)
  expect map.advance_to(Fraction(2)).map(describe) == [
    "time 1/3, value 100/3: car passes bus at rank 0",
    "time 4/7, value 50: bus passes car at rank 0",
    "time 2, value 150: car passes bus at rank 0",
  ]

  expect map.plan("car") is some([]) and map.next_step() is none

  map = car_and_bus()
  map.advance_each(Fraction(1, 2), _ => {})
  expect map.get("car")?.rate == Fraction(0) and map.next_step() == Fraction(1)
}

test "steps that are due when a plan is given are taken at once, and only the last rate counts" {
  var map = map_of([("a", 5, 1), ("b", 5, 2)])
  expect story(map.set_plan("a", [at_value(5, 9), after_wait(Fraction(0), 0), at_time(-1, 3)])) == [
    "time 0, value 5: a from 1 to 9",
    "time 0, value 5: a from 9 to 0",
    "time 0, value 5: a from 0 to 3",
    "time 0, value 5: a passes b at rank 0",
  ]

  expect map.set_plan("a", [at_time(0, 1), after_wait(Fraction(-1), 0)]) fails NegativeWait {
    position: 1,
  }

  expect map.get("a")?.rate == Fraction(3)
  expect map.set_plan("z", [at_time(0, 1)]) fails UnknownId {}
  expect map.plan("z") is none
}

test "a refused plan leaves the old one, even if its negative wait would never be live" {
  var map = map_of([("a", 5, 1)])
  _ = map.set_plan("a", [at_time(3, 0)])
  bad = [at_value(0, 1), after_wait(Fraction(-1, 9), 0)]
  expect map.set_plan("a", bad) fails refusal
    and "{refusal}" == "the step at position 1 of the plan has a negative wait"
  expect map.set_plan("z", bad) fails UnknownId {}
  expect map.plan("a") == [at_time(3, 0)] and map.next_step() == Fraction(3)
}

test "a pair crosses again and again as one of them halts and moves on" {
  var map = car_and_bus(), plain = car_and_bus()
  expect story(map.advance_with_steps(Fraction(2))) == [
    "time 1/3, value 100/3: car passes bus at rank 0",
    "time 1/2, value 50: car from 100 to 0",
    "time 4/7, value 50: bus passes car at rank 0",
    "time 1, value 50: car from 0 to 100",
    "time 2, value 150: car passes bus at rank 0",
  ]

  _ = plain.advance_to(Fraction(2))
  expect map.plan("car") is some([]) and map.entries() == plain.entries()
  expect map.now == plain.now and map.next_change() == plain.next_change()
}

test "a running wait reads back as a time, and a new rate doesn't restart it" {
  var map = map_of([("a", 0, 10), ("b", 30, 0)])
  _ = map.set_plan("a", [at_value(20, 0), after_wait(Fraction(3), 5)])
  expect map.next_step() == Fraction(2) and map.next_change() == Fraction(7)
  expect story(map.advance_with_steps(Fraction(3))) == ["time 2, value 20: a from 10 to 0"]
  expect map.plan("a") == [at_time(5, 5)]

  _ = map.set_rate("a", Fraction(0))
  expect map.next_step() == Fraction(5)

  expect map.set_plan("a", []).is_empty()
  expect map.next_step() is none and map.next_change() is none
}

fn capped_at_ten(entries: [(Str, Int, Int)]) -> MovingMap<Text> {
  var map = map_of(entries)
  for (id, _, _) in entries { _ = map.set_plan(id, [at_value(10, 0)]) }
  map
}

test "an entry that only pulls up beside a parked one doesn't cross it" {
  var map = capped_at_ten([("a", 0, 5), ("b", 4, 3), ("c", 8, 2)])
  expect map.next_step() == Fraction(1) and map.next_change() is none
  expect story(map.advance_with_steps(Fraction(5))) == [
    "time 1, value 10: c from 2 to 0",
    "time 2, value 10: a from 5 to 0",
    "time 2, value 10: b from 3 to 0",
  ]

  expect map.entries().map(entry => "{entry.id} {entry.value}") == ["a 10", "b 10", "c 10"]
}

test "all the steps of a moment come first, and then identifiers settle the ties" {
  var map = capped_at_ten([("c", 0, 5), ("b", 4, 3), ("a", 8, 2)])
  expect map.next_change() == Fraction(2)
  expect story(map.advance_with_steps(Fraction(5))) == [
    "time 1, value 10: a from 2 to 0",
    "time 2, value 10: b from 3 to 0",
    "time 2, value 10: c from 5 to 0",
    "time 2, value 10: c passes b at rank 0",
    "time 2, value 10: c passes a at rank 1",
    "time 2, value 10: b passes a at rank 0",
  ]
}

test "a late bus leaves at once" {
  var map = map_of([("bus", 0, 20)])
  _ = map.set_plan("bus", [at_value(10, 0), at_time(1, 30), at_value(25, 0)])
  _ = map.set_rate("bus", Fraction(5))
  expect map.next_step() == Fraction(2)
  expect story(map.advance_with_steps(Fraction(3))) == [
    "time 2, value 10: bus from 5 to 0",
    "time 2, value 10: bus from 0 to 30",
    "time 5/2, value 25: bus from 30 to 0",
  ]
}

test "a plan that's held up goes on after a new rate, and is dropped with its entry" {
  var map = map_of([("a", 10, 2)])
  _ = map.set_plan("a", [at_value(4, -3), at_time(1, 0)])
  expect map.next_step() is none and map.advance_with_steps(Fraction(2)).is_empty()

  _ = map.set_rate("a", Fraction(-5))
  expect map.next_step() == Fraction(4)
  expect story(map.advance_with_steps(Fraction(10)))
    == ["time 4, value 4: a from -5 to -3", "time 4, value 4: a from -3 to 0"]

  _ = map.set_plan("a", [after_wait(Fraction(1), 1)])
  _ = map.remove("a")
  map.insert("a", Fraction(0), Fraction(0))
  expect map.plan("a") is some([]) and map.next_step() is none
}

test "a step that keeps the rate reports an arrival, and not before the advance is allowed" {
  var map = map_of([("a", 0, 2)]), visited = List<Event<Text>>()
  _ = map.set_plan("a", [at_value(3, 2)])
  expect map.advance_with_steps(Fraction(-1)) fails TimeInPast { .. }
  expect map.advance_each_with_steps(Fraction(-1), event => visited.push(event)) fails TimeInPast {
    ..,
  }

  map.advance_each_with_steps(Fraction(3, 2), event => visited.push(event))
  map.advance_each_with_steps(Fraction(3, 2), event => visited.push(event))
  expect story(visited) == ["time 3/2, value 3: a from 2 to 2"]
}

// As a list, these events would take several times the limit.
test "events that are handed to a visit take up no memory" {
  size = 200
  count = tasks.isolated(limits: tasks.Limits { memory: 1 << 20 }, () => {
    var map = MovingMap<Int>.new(), visits = 0

    // They all cross on the way out, and again on the way back.
    for id in 0..size {
      map.insert(id, Fraction(-id), Fraction(id))
      _ = map.set_plan(id, [at_time(2, -id)])
    }

    map.advance_each_with_steps(Fraction(4), _ => visits += 1)
    visits
  })

  expect count == size + size * (size - 1)
}

test "a shuttle that makes many laps touches a far entry once, and crosses it four times" {
  touch = [at_value(10, -2), at_value(0, 2)]
  halt_beside = [at_value(10, 0), after_wait(Fraction(1), -2), at_value(0, 2)]
  go_past = [at_value(11, -2), at_value(0, 0)]

  var map = map_of([("shuttle", 0, 2), ("post", 1, 0), ("far", 10, 0)])
  _ = map.set_plan("shuttle", laps(500) + touch + laps(500) + halt_beside + laps(500) + go_past)
  events = map.advance_with_steps(Fraction(4000))
  expect events.count(event => event is :step(_)) == 3007 and events.size == 3007 + 3010
  expect story(events).filter(line => line.contains("far")) == [
    "time 2015, value 10: shuttle passes far at rank 1",
    "time 2016, value 10: far passes shuttle at rank 1",
    "time 3026, value 10: shuttle passes far at rank 1",
    "time 3027, value 10: far passes shuttle at rank 1",
  ]

  expect story(events).has("time 1005, value 10: shuttle from 2 to -2")
  expect story(events).last() == "time 3032, value 0: shuttle from -2 to 0"
  expect map.next_change() is none
}
