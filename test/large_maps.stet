// Runs the worst shapes of map without plans, at a size that generated tests never reach.

import moving_keys { Fraction, MovingMap }
import tasks
import ./check { Wrong, check }

// The entries arrive in order, which would turn an unbalanced tree into a chain. Then one fast
// entry passes them all.
fn pass_a_long_queue(size: Int) {
  var map = MovingMap<Int>.new()
  for id in 1..=size { map.insert(id, Fraction(id), Fraction(0)) }
  map.insert(0, Fraction(0), Fraction(7))

  for rank, crossing in map.advance_to(Fraction(size)) {
    check(crossing.overtaken == rank + 1 and crossing.time == Fraction(rank + 1, 7), "a crossing")
  }

  check(map.rank(0) == size and map.next_change() is none, "the order after the queue")
  for id in 1..=size {
    check(map.remove(id)?.value == Fraction(id), "a removed entry")
  }
}

// Every pair crosses at the same moment.
fn meet_at_one_point(size: Int) {
  var map = MovingMap<Int>.new(), crossings = 0
  for id in 0..size { map.insert(id, Fraction(-id), Fraction(3 * id)) }
  map.advance_each(Fraction(1, 3), _ => crossings += 1)

  check(crossings == size * (size - 1) / 2, "the number of crossings")
  check(map.count_between(Fraction(0), Fraction(0)) == size, "the values at the meeting")
  for rank, entry in map.entries() { check(entry.id == rank, "the order at the meeting") }
}

// Every entry is level, and a new rate takes one of them past all the rest, and then back.
fn cross_a_level_group(size: Int) {
  var map = MovingMap<Int>.new(), mirror = List.filled_by(size, id => id)
  for id in 0..size { map.insert(id, Fraction(5), Fraction(id)) }

  for rate in [size, -1] {
    crossings = map.set_rate(0, Fraction(rate))
    check(crossings.size == size - 1, "the number of crossings in the group")
    for crossing in crossings {
      rank = crossing.rank
      check(mirror[rank] == crossing.overtaker and mirror[rank + 1] == crossing.overtaken, "a rank")
      mirror.swap(rank, rank + 1)
    }

    check(mirror == map.entries().map(entry => entry.id), "the order in the group")
  }
}

// Every entry has the same value and rate. Each gets an identifier that keeps its place, and then
// one is renamed past all the rest, and back.
fn rename_a_tied_group(size: Int) {
  var map = MovingMap<Int>.new()
  for rank in 0..size { map.insert(2 * rank, Fraction(5), Fraction(1)) }
  for rank in 0..size {
    check(map.rename(2 * rank, 2 * rank + 1).is_empty(), "the crossings of a rename in place")
  }

  last = 2 * size
  check(map.rename(1, last).size == size - 1 and map.rank(last) == size - 1, "a rename to the top")
  check(map.rename(last, 0).size == size - 1 and map.rank(0) == 0, "a rename to the bottom")
}

// Each entry in turn is queried in every way, given a new rate, and moved too little to cross.
fn call_for_each_entry(size: Int) {
  var map = MovingMap<Int>.new()
  for id in 0..size { map.insert(id, Fraction(id), Fraction(0)) }

  for id in 0..size {
    entry = map.get(id) else fail Wrong { what: "a missing entry" }
    check(map.rank(id) == id and map.at_rank(id) == entry, "an entry's rank")
    check(map.in_ranks(id, id + 1) == [entry], "a range of ranks")

    value = Fraction(id)
    check(map.between(value, value) == [entry], "a range of values")
    check(map.count_below(value) == id and map.count_at_most(value) == id + 1, "a count")
    check(map.count_between(value, Fraction(size)) == size - id, "the count of a range")

    check(map.set_rate(id, Fraction(1)).is_empty(), "the crossings of a new rate")
    check(map.advance_to(Fraction(id + 1, size)).is_empty(), "the crossings of a short advance")
    check(id == size - 1 or map.next_change() == map.now.add(Fraction(size - 1, size)), "a change")
  }
}

fn main() {
  // This takes a few seconds. It would take many minutes if any call walked the whole map.
  tasks.isolated(limits: tasks.Limits { cpu: :total(2m) }, () => {
    pass_a_long_queue(200_000)
    meet_at_one_point(1000)
    cross_a_level_group(100_000)
    rename_a_tied_group(100_000)
    call_for_each_entry(200_000)
  })
}
