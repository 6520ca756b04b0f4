// Longer examples, each of which mixes plans, edits, queries and advances.

import moving_keys { Crossing, Event, Fraction, MovingMap }
import ./helpers { after_wait, at_time, at_value, describe, laps, listing, map_of, story }

test "a plan that's replaced partway leaves none of its steps or crossings behind" {
  var map = map_of([("a", 0, 1), ("b", 5, 0)])
  _ = map.set_plan("a", [at_time(2, 3), at_value(8, 0)])
  expect map.advance_with_steps(Fraction(1)).is_empty()
  expect map.next_step() == Fraction(2) and map.next_change() == Fraction(3)

  expect map.set_plan("a", [after_wait(Fraction(1), -1)]).is_empty()
  expect map.plan("a") == [at_time(2, -1)] and map.next_change() is none
  expect story(map.advance_with_steps(Fraction(4))) == ["time 2, value 2: a from 1 to -1"]
  expect listing(map.entries()) == ["a (0, -1)", "b (5, 0)"]
}

test "a plan is followed at negative times and values" {
  var map = map_of([("a", 0, -1), ("b", -6, 0)], start: -10)
  _ = map.set_plan("a", [after_wait(Fraction(2), -2), at_time(-5, 3)])
  expect map.next_step() == Fraction(-8) and map.next_change() == Fraction(-6)
  expect story(map.advance_with_steps(Fraction(-2))) == [
    "time -8, value -2: a from -1 to -2",
    "time -6, value -6: b passes a at rank 0",
    "time -5, value -8: a from -2 to 3",
    "time -13/3, value -6: a passes b at rank 0",
  ]

  expect listing(map.entries()) == ["b (-6, 0)", "a (1, 3)"]
}

test "an entry that turns back just as it touches another is level with it, and doesn't cross" {
  var map = map_of([("a", 0, 2), ("b", 4, 0)])
  _ = map.set_plan("a", [at_value(4, -2), at_value(0, 0)])
  expect map.next_change() is none
  expect story(map.advance_with_steps(Fraction(2))) == ["time 2, value 4: a from 2 to -2"]
  expect listing(map.between(Fraction(4), Fraction(4))) == ["a (4, -2)", "b (4, 0)"]
  expect map.count_below(Fraction(4)) == 0
}

test "plans that start at once reorder tied entries, one plan after the other" {
  var map = map_of([("a", 0, 1), ("b", 0, 1), ("c", 0, 1)])
  expect story(map.set_plan("a", [at_time(0, 2), at_time(1, 0)])) == [
    "time 0, value 0: a from 1 to 2",
    "time 0, value 0: a passes b at rank 0",
    "time 0, value 0: a passes c at rank 1",
  ]

  expect story(map.set_plan("c", [after_wait(Fraction(0), 2)]))
    == ["time 0, value 0: c from 1 to 2", "time 0, value 0: c passes a at rank 1"]
  expect story(map.advance_with_steps(Fraction(3)))
    == ["time 1, value 2: a from 2 to 0", "time 2, value 2: b passes a at rank 0"]
  expect listing(map.entries()) == ["a (2, 0)", "b (3, 1)", "c (6, 2)"]
}

test "the next change follows each edit that's made partway through a long plan" {
  var map = map_of([("shuttle", 0, 2), ("far", 10, 0)])
  _ = map.set_plan("shuttle", laps(50))
  expect map.next_change() == Fraction(105)

  events = map.advance_with_steps(Fraction(81, 2))
  expect events.size == 40 and events.all(event => event is :step(_))

  map.insert("post", Fraction(3, 2), Fraction(0))
  expect map.next_change() == Fraction(163, 4)
  _ = map.remove("post")
  expect map.next_change() == Fraction(105)
  _ = map.rename("shuttle", "z")
  expect map.next_change() == Fraction(105)
  _ = map.set_rate("z", Fraction(4))
  expect map.next_step() == Fraction(163, 4) and map.next_change() == Fraction(419, 4)
}

test "a step that a plain advance took isn't reported by a later one" {
  var map = map_of([("a", 0, 1), ("b", 1, 0)])
  _ = map.set_plan("a", [at_value(2, -1), at_value(0, 0)])

  var crossings = List<Crossing<Text>>(), events = List<Event<Text>>()
  map.advance_each(Fraction(2), crossing => crossings.push(crossing))
  expect crossings.map(describe) == ["time 1, value 1: a passes b at rank 0"]

  map.advance_each_with_steps(Fraction(4), event => events.push(event))
  expect story(events)
    == ["time 3, value 1: b passes a at rank 0", "time 4, value 0: a from -1 to 0"]
}
