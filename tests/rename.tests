// Examples of renaming. Each map starts at time 0.

import moving_keys { DuplicateId, Entry, Fraction, MovingMap, UnknownId }
import ./helpers { after_wait, at_time, at_value, describe, listing, map_of, story }

test "queries and reports know a renamed entry only by its new identifier" {
  var map = map_of([("car", 0, 100), ("bus", 10, 70)])
  expect map.rename("car", "taxi").is_empty()
  expect map.size() == 2 and not map.has("car")
  expect map.get("car") is none and map.rank("car") is none and map.plan("car") is none
  expect listing(map.entries()) == ["taxi (0, 100)", "bus (10, 70)"] and map.rank("taxi") == 0
  expect map.next_change() == Fraction(1, 3)
  expect story(map.advance_with_steps(Fraction(1)))
    == ["time 1/3, value 100/3: taxi passes bus at rank 0"]
}

test "a rename doesn't restart a running wait" {
  var map = map_of([("a", 0, 10), ("b", 30, 0)])
  _ = map.set_plan("a", [at_value(20, 0), after_wait(Fraction(3), 5)])
  _ = map.advance_with_steps(Fraction(3))

  expect map.rename("a", "z").is_empty()
  expect listing(map.entries()) == ["z (20, 0)", "b (30, 0)"] and map.rank("z") == 0
  expect map.plan("z") == [at_time(5, 5)]
  expect map.next_step() == Fraction(5) and map.next_change() == Fraction(7)
  expect story(map.advance_with_steps(Fraction(8)))
    == ["time 5, value 20: z from 0 to 5", "time 7, value 30: z passes b at rank 0"]
}

test "a refused rename changes nothing, and nor does one to the same identifier" {
  var map = map_of([("a", 0, 1), ("b", 5, 2)])
  _ = map.set_plan("a", [at_time(4, 3)])

  for (id, new_id) in [("a", "b"), ("x", "y"), ("x", "b"), ("x", "x"), ("a", "a")] {
    if id == "x" {
      expect map.rename(id, new_id) fails UnknownId {}
    } else if new_id == "b" {
      expect map.rename(id, new_id) fails DuplicateId {}
    } else {
      expect map.rename(id, new_id).is_empty()
    }

    expect listing(map.entries()) == ["a (0, 1)", "b (5, 2)"]
    expect map.plan("a") == [at_time(4, 3)] and map.plan("b") is some([])
    expect map.next_step() == Fraction(4)
  }
}

test "an entry that's inserted under the old identifier inherits nothing" {
  var map = map_of([("a", 0, 2)])
  _ = map.set_plan("a", [at_value(6, 0)])
  expect map.rename("a", "b").is_empty()
  map.insert("a", Fraction(20), Fraction(1))

  expect map.plan("a") is some([])
  expect story(map.advance_with_steps(Fraction(4))) == ["time 3, value 6: b from 2 to 0"]
  expect listing(map.entries()) == ["b (6, 0)", "a (24, 1)"]
}

test "two entries can trade identifiers by way of a third" {
  var map = map_of([("a", 0, 3), ("b", 4, 1)])
  for (id, new_id) in [("a", "t"), ("b", "a"), ("t", "b")] {
    expect map.rename(id, new_id).is_empty()
  }

  expect listing(map.entries()) == ["b (0, 3)", "a (4, 1)"]
  expect story(map.advance_with_steps(Fraction(2))) == ["time 2, value 6: b passes a at rank 0"]
}

test "a plan that's held up stays with its renamed entry" {
  var map = map_of([("a", 10, 2)])
  steps = [at_value(4, 0), after_wait(Fraction(1), 7)]
  _ = map.set_plan("a", steps)
  _ = map.advance_with_steps(Fraction(2))

  expect map.rename("a", "c").is_empty()
  expect map.plan("c") is some(left) and left == steps and map.next_step() is none
  _ = map.set_rate("c", Fraction(-5))
  expect map.next_step() == Fraction(4)

  expect map.remove("a") is none
  expect map.remove("c") == Entry<Text> { id: "c", value: Fraction(14), rate: Fraction(-5) }
  expect map.next_step() is none
}

test "a new identifier reorders just the entries with the same value and rate, and reports it" {
  var map = map_of([("y", 5, 0), ("b", 5, 1), ("c", 5, 1), ("d", 5, 1), ("e", 5, 2)])
  expect map.rename("b", "bb").is_empty()
  expect map.rename("bb", "z").map(describe)
    == ["time 0, value 5: z passes c at rank 1", "time 0, value 5: z passes d at rank 2"]
  expect listing(map.entries()) == ["y (5, 0)", "c (5, 1)", "d (5, 1)", "z (5, 1)", "e (5, 2)"]

  expect map.rename("z", "a").map(describe)
    == ["time 0, value 5: d passes a at rank 2", "time 0, value 5: c passes a at rank 1"]
  expect listing(map.entries()) == ["y (5, 0)", "a (5, 1)", "c (5, 1)", "d (5, 1)", "e (5, 2)"]
  expect map.next_change() is none and map.advance_with_steps(Fraction(1)).is_empty()
}

test "the new identifier settles later ties, and the sequence of a moment's steps" {
  var map = map_of([("a", 0, 5), ("b", 4, 3)])
  for id in ["a", "b"] { _ = map.set_plan(id, [at_value(10, 0)]) }
  expect map.next_change() is none

  expect map.rename("a", "c").is_empty()
  expect map.next_change() == Fraction(2)
  expect story(map.advance_with_steps(Fraction(3))) == [
    "time 2, value 10: b from 3 to 0",
    "time 2, value 10: c from 5 to 0",
    "time 2, value 10: c passes b at rank 0",
  ]
}
