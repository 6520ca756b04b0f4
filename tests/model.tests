// Compares the map with a plain model, which is written from the spec. The model predicts nothing
// ahead. It stores each entry's current value, tries every pair, and sorts afresh.

import moving_keys { Crossing, DuplicateId, Entry, Fraction, MovingMap, TimeInPast, UnknownId }

type Model { now: Fraction, entries: List<Entry<Int>> }

fn is_before(a: Entry<Int>, b: Entry<Int>) -> Bool {
  (a.value.compare(b.value), a.rate.compare(b.rate), a.id) < (0, 0, b.id)
}

fn Model.next_change(self) -> Fraction? {
  var waits = List<Fraction>()
  for a in @entries {
    for b in @entries {
      if b.value.sub(a.value).div(a.rate.sub(b.rate)) is some(wait)
          and Fraction(0).is_less_than(wait) {
        waits.push(wait)
      }
    }
  }

  waits.sort_with((a, b) => a.is_less_than(b))
  @now.add(try waits.first())
}

// Sorts the entries by swapping the lowest neighbors that are out of order, again and again.
fn Model.settle(edit self) -> List<Crossing<Int>> {
  var crossings = List<Crossing<Int>>(), rank = 0
  while rank + 1 < @entries.size {
    (a, b) = (@entries[rank], @entries[rank + 1])
    if is_before(a, b) {
      rank += 1
    } else {
      expect a.value == b.value
      crossings.push(Crossing {
        time: @now,
        value: a.value,
        overtaker: a.id,
        overtaken: b.id,
        rank,
      })

      @entries.swap(rank, rank + 1)
      rank = 0
    }
  }

  crossings
}

fn Model.move_to(edit self, time: Fraction) {
  for edit entry in @entries {
    entry.value = entry.value.add(entry.rate.mul(time.sub(@now)))
  }

  @now = time
}

fn Model.advance_to(edit self, time: Fraction) -> List<Crossing<Int>> {
  var crossings = List<Crossing<Int>>()
  while @next_change() is some(moment) and not time.is_less_than(moment) {
    @move_to(moment)
    crossings.append(@settle())
  }

  @move_to(time)
  crossings
}

// Most numbers are tiny, so that ties and crossings at one moment are common.
type Id = Int where 0 <= it <= 11
type Tiny = Int where -3 <= it <= 3
type Positive = Int where it > 0
type Number = whole(Tiny) | thirds(Tiny) | wide(Int, Positive)

fn Number.fraction(self) -> Fraction {
  match self {
    :whole(n) => Fraction(n)
    :thirds(n) => Fraction(n, 3)
    :wide(numerator, denominator) => Fraction(numerator, denominator)
  }
}

type Step =
  | insert(Id, Number, Number)
  | remove(Id)
  | set_rate(Id, Number)
  | advance_by(Number)
  | advance_to_next_change
  | query(Number, Number)

fn take_step(edit map: MovingMap<Int>, edit model: Model, step: Step) {
  match step {
    :insert(id, value, rate) => if model.entries.any(entry => entry.id == id) {
      expect map.insert(id, value.fraction(), rate.fraction()) fails DuplicateId {}
    } else {
      map.insert(id, value.fraction(), rate.fraction())
      model.entries.push(Entry { id, value: value.fraction(), rate: rate.fraction() })
      model.entries.sort_with(is_before)
    }
    :remove(id) => {
      expect map.remove(id) == model.entries.first_where(entry => entry.id == id)
      model.entries.retain(entry => entry.id != id)
    }
    :set_rate(id, rate) => if model.entries.find_where(entry => entry.id == id) is some(rank) {
      model.entries[rank].rate = rate.fraction()
      expect map.set_rate(id, rate.fraction()) == model.settle()
    } else {
      expect map.set_rate(id, rate.fraction()) fails UnknownId {}
    }
    :advance_by(duration) => {
      time = model.now.add(duration.fraction())
      if time.is_less_than(model.now) {
        expect map.advance_to(time) fails TimeInPast { .. }
      } else {
        expect map.advance_to(time) == model.advance_to(time)
      }
    }
    :advance_to_next_change => if model.next_change() is some(time) {
      crossings = map.advance_to(time)
      expect not crossings.is_empty() and crossings == model.advance_to(time)
    }
    :query(low, high) => expect_same_range(map, model, low.fraction(), high.fraction())
  }
}

fn expect_same_range(map: MovingMap<Int>, model: Model, low: Fraction, high: Fraction) {
  inside = model.entries.filter(entry => low.compare(entry.value) <= 0 <= high.compare(entry.value))
  expect map.between(low, high) == inside and map.count_between(low, high) == inside.size
  expect map.count_below(low) == model.entries.count(entry => entry.value.compare(low) < 0)
  expect map.count_at_most(high) == model.entries.count(entry => entry.value.compare(high) <= 0)
}

fn expect_same(map: MovingMap<Int>, model: Model) {
  var sorted = copy model.entries
  sorted.sort_with(is_before)
  expect map.entries() == sorted and map.size() == sorted.size
  expect map.now == model.now and map.next_change() == model.next_change()
  for rank, entry in sorted {
    expect map.rank(entry.id) == rank and map.at_rank(rank) == entry and map.get(entry.id) == entry
  }

  for id in 0..=11 { expect map.has(id) == sorted.any(entry => entry.id == id) }
}

// Starts with a crowd, since random steps alone would seldom build one.
fn run(crowd: [(Tiny, Tiny); 8], steps: [Step]) -> MovingMap<Int> {
  var map = MovingMap<Int>.new(Fraction(-1)), model = Model { now: Fraction(-1), entries: [] }
  for id, (value, rate) in crowd {
    take_step(edit map, edit model, :insert(id, :whole(value), :whole(rate)))
  }

  for step in steps {
    take_step(edit map, edit model, step)
    expect_same(map, model)
  }

  map
}

test "the map agrees with the model after every step" (
  crowd: [(Tiny, Tiny); 8],
  steps: List<Step>,
) {
  _ = run(crowd, steps)
}

test "one long advance reports the same crossings as many short ones" (
  crowd: [(Tiny, Tiny); 8],
  steps: List<Step>,
  hops: List<Number?>,
) {
  var stepped = run(crowd, steps), crossings = List<Crossing<Int>>()
  var leaped = copy stepped

  // A hop with no length stops exactly on the next crossing.
  for hop in hops {
    time = if hop is some(length) {
      stepped.now.add(length.fraction())
    } else {
      stepped.next_change() else continue
    }

    if time.is_less_than(stepped.now) { continue }
    stepped.advance_each(time, crossing => crossings.push(crossing))
  }

  expect leaped.advance_to(stepped.now) == crossings
  expect leaped.entries() == stepped.entries() and leaped.next_change() == stepped.next_change()
}

test "every small world agrees with the model" {
  for world in 0..9.pow(4) {
    var map = MovingMap<Int>.new(), model = Model { now: Fraction(0), entries: [] }
    for id in 0..4 {
      digit = world / 9.pow(id) % 9
      take_step(edit map, edit model, :insert(id, :whole(digit / 3), :whole(digit % 3)))
    }

    for step in [Step.advance_to_next_change, :set_rate(1, :whole(1)), :advance_by(:whole(3))] {
      take_step(edit map, edit model, step)
      expect_same(map, model)
    }
  }
}

type CrowdId = Int where 0 <= it < 60
type CrowdRate = Int where -10 <= it <= 10

test "new rates in a large group of level entries agree with the model" (
  changes: [(CrowdId, CrowdRate)],
) {
  var map = MovingMap<Int>.new(Fraction(1, 3)), model = Model { now: Fraction(1, 3), entries: [] }

  // Fifty are level, and the other ten mustn't be passed.
  for id in 0..60 {
    value = Fraction(if id < 5 { -1 } else if id < 55 { 0 } else { 1 })
    map.insert(id, value, Fraction(id % 13 - 6))
    model.entries.push(Entry { id, value, rate: Fraction(id % 13 - 6) })
  }

  model.entries.sort_with(is_before)

  // One entry goes to the front of the group and then to its back, whatever is generated.
  for (id, rate) in [(13, 10), (13, -10)] + changes.map(((id, rate)) => (Int(id), Int(rate))) {
    rank = model.entries.find_where(entry => entry.id == id) else panic("none is removed")
    model.entries[rank].rate = Fraction(rate)
    expect map.set_rate(id, Fraction(rate)) == model.settle()
    expect map.entries() == model.entries
  }
}
