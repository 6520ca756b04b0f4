// Compares the map with a plain model, which is written from the spec. The model predicts nothing
// ahead. It stores each entry's current value and remaining plan, tries every pair, and sorts
// afresh.

import moving_keys {
  Crossing, DuplicateId, Entry, Event, Fraction, MovingMap, NegativeWait, Step, TakenStep,
  TimeInPast, Trigger, UnknownId,
}
import random
import ./helpers { crossings_in }

data Plan { steps: List<Step>, live_since: Fraction }

type Model { now: Fraction, entries: List<Entry<Int>>, plans: Map<Int, Plan> = Map() }

fn is_before(a: Entry<Int>, b: Entry<Int>) -> Bool {
  (a.value.compare(b.value), a.rate.compare(b.rate), a.id) < (0, 0, b.id)
}

// Returns when two entries will next meet, if they all keep their rates.
fn Model.next_meeting(self) -> Fraction? {
  var waits = List<Fraction>()
  for a in @entries {
    for b in @entries {
      if b.value.sub(a.value).div(a.rate.sub(b.rate)) is some(wait)
          and Fraction(0).is_less_than(wait) {
        waits.push(wait)
      }
    }
  }

  @now.add(try least(waits))
}

fn least(take times: List<Fraction>) -> Fraction? {
  times.sort_with((a, b) => a.is_less_than(b))
  times.first()
}

// Returns when an entry's live step will be due, if the entry keeps its rate.
fn Model.due(self, entry: Entry<Int>) -> Fraction? {
  plan = try @plans.get(entry.id)
  match (try plan.steps.first()).trigger {
    :at_value(value) if value == entry.value => @now
    :at_value(value) => {
      wait = try value.sub(entry.value).div(entry.rate)
      if wait.is_less_than(Fraction(0)) { none } else { @now.add(wait) }
    }
    :at_time(time) => if time.is_less_than(@now) { @now } else { time }
    :after_wait(wait) => plan.live_since.add(wait)
  }
}

fn Model.next_step(self) -> Fraction? { least(@entries.filter_map(entry => @due(entry))) }

fn Model.next_moment(self) -> Fraction? {
  least([@next_step(), @next_meeting()].filter_map(time => time))
}

// Runs a copy ahead until something crosses.
fn Model.next_change(self) -> Fraction? {
  var ahead = copy self
  loop {
    ahead.move_to(try ahead.next_moment())
    if not crossings_in(ahead.take_moment()).is_empty() { return ahead.now }
  }
}

fn Model.plan(self, id: Int) -> List<Step> {
  plan = @plans.get(id) else return []
  var steps = copy plan.steps
  if steps.first() is some(live) and live.trigger is :after_wait(wait) {
    steps[0].trigger = :at_time(plan.live_since.add(wait))
  }

  steps
}

// Takes all the steps that are due now, and only then sorts.
fn Model.take_moment(edit self) -> List<Event<Int>> {
  var events = List<Event<Int>>()
  for id in @entries.map(entry => entry.id).sorted() {
    rank = @entries.find_where(entry => entry.id == id) else panic("steps remove no entry")
    while @due(@entries[rank]) == @now {
      edit plan = @plans.get(id) else panic("a step is due")
      edit entry = @entries[rank]
      new_rate = plan.steps.remove(0).rate
      events.push(:step(TakenStep<Int> {
        time: @now,
        id,
        value: entry.value,
        old_rate: entry.rate,
        new_rate,
      }))

      entry.rate = new_rate
      plan.live_since = @now
    }
  }

  for crossing in @settle() { events.push(:crossing(crossing)) }
  events
}

// Sorts the entries by swapping the lowest neighbors that are out of order, again and again.
fn Model.settle(edit self) -> List<Crossing<Int>> {
  var crossings = List<Crossing<Int>>(), rank = 0
  while rank + 1 < @entries.size {
    (a, b) = (@entries[rank], @entries[rank + 1])
    if is_before(a, b) {
      rank += 1
    } else {
      expect a.value == b.value
      crossings.push(Crossing {
        time: @now,
        value: a.value,
        overtaker: a.id,
        overtaken: b.id,
        rank,
      })

      @entries.swap(rank, rank + 1)
      rank = 0
    }
  }

  crossings
}

fn Model.move_to(edit self, time: Fraction) {
  for edit entry in @entries {
    entry.value = entry.value.add(entry.rate.mul(time.sub(@now)))
  }

  @now = time
}

fn Model.advance_to(edit self, time: Fraction) -> List<Event<Int>> {
  var events = List<Event<Int>>()
  while @next_moment() is some(moment) and not time.is_less_than(moment) {
    @move_to(moment)
    events.append(@take_moment())
  }

  @move_to(time)
  events
}

// Most numbers are tiny, so that ties and crossings at one moment are common.
type Id = Int where 0 <= it <= 11
type Tiny = Int where -3 <= it <= 3
type Positive = Int where it > 0
type Number = whole(Tiny) | thirds(Tiny) | wide(Int, Positive)

fn Number.fraction(self) -> Fraction {
  match self {
    :whole(n) => Fraction(n)
    :thirds(n) => Fraction(n, 3)
    :wide(numerator, denominator) => Fraction(numerator, denominator)
  }
}

type Kind = value | time | wait

// A time is drawn as a distance from now, or most would be in the past.
fn plan_of(drawn: [(Kind, Number, Number)], now: Fraction) -> List<Step> {
  drawn.map(((kind, number, rate)) => Step {
    trigger: match kind {
      :value => :at_value(number.fraction())
      :time => :at_time(now.add(number.fraction()))
      :wait => :after_wait(number.fraction())
    },
    rate: rate.fraction(),
  })
}

type Call =
  | insert(Id, Number, Number)
  | remove(Id)
  | rename(Id, Id)
  | set_rate(Id, Number)
  | set_plan(Id, List<(Kind, Number, Number)>)
  | advance_by(Number)
  | advance_with_steps_by(Number)
  | advance_to_next_step
  | advance_to_next_change
  | query(Number, Number)

fn make_call(edit map: MovingMap<Int>, edit model: Model, call: Call) {
  match call {
    :insert(id, value, rate) => if model.entries.any(entry => entry.id == id) {
      expect map.insert(id, value.fraction(), rate.fraction()) fails DuplicateId {}
    } else {
      map.insert(id, value.fraction(), rate.fraction())
      model.entries.push(Entry { id, value: value.fraction(), rate: rate.fraction() })
      model.entries.sort_with(is_before)
    }
    :remove(id) => {
      expect map.remove(id) == model.entries.first_where(entry => entry.id == id)
      model.entries.retain(entry => entry.id != id)
      _ = model.plans.swap_remove(id)
    }
    :rename(id, new_id) => rename(edit map, edit model, id, new_id)
    :set_rate(id, rate) => if model.entries.find_where(entry => entry.id == id) is some(rank) {
      model.entries[rank].rate = rate.fraction()
      expect map.set_rate(id, rate.fraction()) == model.settle()
    } else {
      expect map.set_rate(id, rate.fraction()) fails UnknownId {}
    }
    :set_plan(id, drawn) => give_plan(edit map, edit model, id, plan_of(drawn, model.now))
    :advance_with_steps_by(duration) => {
      time = model.now.add(duration.fraction())
      if time.is_less_than(model.now) {
        expect map.advance_with_steps(time) fails TimeInPast { .. }
      } else {
        expect map.advance_with_steps(time) == model.advance_to(time)
      }
    }
    :advance_to_next_step => if model.next_step() is some(time) {
      expect map.advance_with_steps(time) == model.advance_to(time)
    }
    :advance_by(duration) => {
      time = model.now.add(duration.fraction())
      if time.is_less_than(model.now) {
        expect map.advance_to(time) fails TimeInPast { .. }
      } else {
        expect map.advance_to(time) == crossings_in(model.advance_to(time))
      }
    }
    :advance_to_next_change => if model.next_change() is some(time) {
      crossings = map.advance_to(time)
      expect not crossings.is_empty() and crossings == crossings_in(model.advance_to(time))
    }
    :query(low, high) => expect_same_range(map, model, low.fraction(), high.fraction())
  }
}

fn rename(edit map: MovingMap<Int>, edit model: Model, id: Int, new_id: Int) {
  rank = model.entries.find_where(entry => entry.id == id) else {
    expect map.rename(id, new_id) fails UnknownId {}
    return
  }

  if model.entries.any(entry => entry.id != id and entry.id == new_id) {
    expect map.rename(id, new_id) fails DuplicateId {}
  } else {
    model.entries[rank].id = new_id
    if model.plans.swap_remove(id) is some(plan) { model.plans[new_id] = plan }
    expect map.rename(id, new_id) == model.settle()
  }
}

fn give_plan(edit map: MovingMap<Int>, edit model: Model, id: Int, steps: [Step]) {
  negative =
    steps.find_where(step => step.trigger is :after_wait(wait) and wait.numerator().negative)
  if not model.entries.any(entry => entry.id == id) {
    expect map.set_plan(id, steps) fails UnknownId {}
  } else if negative is some(position) {
    expect map.set_plan(id, steps) fails refusal
      and refusal is NegativeWait(found)
      and found.position == position
  } else {
    model.plans[id] = Plan { steps, live_since: model.now }
    expect map.set_plan(id, steps) == model.take_moment()
  }
}

fn expect_same_range(map: MovingMap<Int>, model: Model, low: Fraction, high: Fraction) {
  inside = model.entries.filter(entry => low.compare(entry.value) <= 0 <= high.compare(entry.value))
  expect map.between(low, high) == inside and map.count_between(low, high) == inside.size
  expect map.count_below(low) == model.entries.count(entry => entry.value.compare(low) < 0)
  expect map.count_at_most(high) == model.entries.count(entry => entry.value.compare(high) <= 0)
}

fn expect_same(map: MovingMap<Int>, model: Model) {
  var sorted = copy model.entries
  sorted.sort_with(is_before)
  expect map.entries() == sorted and map.size() == sorted.size
  expect map.now == model.now and map.next_change() == model.next_change()
  expect map.next_step() == model.next_step()
  for rank, entry in sorted {
    expect map.rank(entry.id) == rank and map.at_rank(rank) == entry and map.get(entry.id) == entry
    expect map.plan(entry.id) == model.plan(entry.id)
  }

  for id in 0..=11 { expect map.has(id) == sorted.any(entry => entry.id == id) }
}

// Starts with a crowd, since random calls alone would seldom build one.
fn run(crowd: [(Tiny, Tiny); 8], calls: [Call]) -> MovingMap<Int> {
  var map = MovingMap<Int>.new(Fraction(-1)), model = Model { now: Fraction(-1), entries: [] }
  for id, (value, rate) in crowd {
    make_call(edit map, edit model, :insert(id, :whole(value), :whole(rate)))
  }

  for call in calls {
    make_call(edit map, edit model, call)
    expect_same(map, model)
  }

  map
}

test "the map agrees with the model after every call" (
  crowd: [(Tiny, Tiny); 8],
  calls: List<Call>,
) {
  _ = run(crowd, calls)
}

test "one long advance reports the same crossings as many short ones" (
  crowd: [(Tiny, Tiny); 8],
  calls: List<Call>,
  hops: List<Number?>,
) {
  var stepped = run(crowd, calls), crossings = List<Crossing<Int>>()
  var leaped = copy stepped

  // A hop with no length stops exactly on the next crossing.
  for hop in hops {
    time = if hop is some(length) {
      stepped.now.add(length.fraction())
    } else {
      stepped.next_change() else continue
    }

    if time.is_less_than(stepped.now) { continue }
    stepped.advance_each(time, crossing => crossings.push(crossing))
  }

  expect leaped.advance_to(stepped.now) == crossings
  expect leaped.entries() == stepped.entries() and leaped.next_change() == stepped.next_change()
}

test "every small world agrees with the model" {
  for world in 0..9.pow(4) {
    var map = MovingMap<Int>.new(), model = Model { now: Fraction(0), entries: [] }
    for id in 0..4 {
      digit = world / 9.pow(id) % 9
      make_call(edit map, edit model, :insert(id, :whole(digit / 3), :whole(digit % 3)))
    }

    for call in [Call.advance_to_next_change, :set_rate(1, :whole(1)), :advance_by(:whole(3))] {
      make_call(edit map, edit model, call)
      expect_same(map, model)
    }
  }
}

type CrowdId = Int where 0 <= it < 60
type CrowdRate = Int where -10 <= it <= 10

test "new rates in a large group of level entries agree with the model" (
  changes: [(CrowdId, CrowdRate)],
) {
  var map = MovingMap<Int>.new(Fraction(1, 3)), model = Model { now: Fraction(1, 3), entries: [] }

  // Fifty are level, and the other ten mustn't be passed.
  for id in 0..60 {
    value = Fraction(if id < 5 { -1 } else if id < 55 { 0 } else { 1 })
    map.insert(id, value, Fraction(id % 13 - 6))
    model.entries.push(Entry { id, value, rate: Fraction(id % 13 - 6) })
  }

  model.entries.sort_with(is_before)

  // One entry goes to the front of the group and then to its back, whatever is generated.
  for (id, rate) in [(13, 10), (13, -10)] + changes.map(((id, rate)) => (Int(id), Int(rate))) {
    rank = model.entries.find_where(entry => entry.id == id) else panic("none is removed")
    model.entries[rank].rate = Fraction(rate)
    expect map.set_rate(id, Fraction(rate)) == model.settle()
    expect map.entries() == model.entries
  }
}

// Everything is a small whole number, so entries keep stopping level with each other.
fn random_plan(edit rng: random.Rng, now: Fraction) -> List<Step> {
  var steps = List<Step>()
  for _ in 0..rng.below(6) {
    number = Fraction(rng.below(4))
    trigger: Trigger = match rng.below(3) {
      0 => :at_value(number)
      1 => :at_time(now.add(number))
      else => :after_wait(number)
    }

    steps.push(Step { trigger, rate: Fraction(rng.below(5) - 2) })
  }

  steps
}

test "a crowd with plans agrees with the model, in one long advance or many short ones" (
  seed: u64,
) {
  var rng = random.new(seed)
  var map = MovingMap<Int>.new(), model = Model { now: Fraction(0), entries: [] }
  for id in 0..6 {
    make_call(edit map, edit model, :insert(id, :whole(rng.below(4)), :whole(rng.below(5) - 2)))
  }

  for _ in 0..3 {
    for id in 0..6 {
      if rng.below(4) == 0 {
        make_call(edit map, edit model, :set_rate(id, :whole(rng.below(5) - 2)))
      } else {
        give_plan(edit map, edit model, id, random_plan(edit rng, map.now))
      }

      expect_same(map, model)
    }

    var leaped = copy map, events = List<Event<Int>>()
    for _ in 0..6 {
      time = map.now.add(Fraction(rng.below(3), 2))
      expected = events + model.advance_to(time)
      map.advance_each_with_steps(time, event => events.push(event))
      expect events == expected
      expect_same(map, model)
    }

    expect leaped.advance_with_steps(map.now) == events
    expect_same(leaped, model)
  }
}

// The entries follow one of two plans, so many are tied when they're renamed, or will be later.
test "renames in a crowd that moves together agree with the model" (seed: u64) {
  var rng = random.new(seed)
  var map = MovingMap<Int>.new(), model = Model { now: Fraction(0), entries: [] }
  plans = [random_plan(edit rng, map.now), random_plan(edit rng, map.now)]
  for id in 0..6 {
    make_call(edit map, edit model, :insert(id, :whole(rng.below(2)), :whole(1)))
    give_plan(edit map, edit model, id, plans[rng.below(2)])
  }

  for _ in 0..12 {
    id = model.entries[rng.below(6)].id
    rename(edit map, edit model, id, rng.below(12))
    expect_same(map, model)
    make_call(edit map, edit model, :advance_with_steps_by(:thirds(rng.below(4))))
    expect_same(map, model)
  }
}

// The entry keeps between two values for many steps, and then between two others. On the way it
// halts, turns, and takes rates that last no time.
fn long_plan(edit rng: random.Rng, start: Int) -> List<Step> {
  var steps = List<Step>(), trigger = Trigger.after_wait(Fraction(0)), value = start
  for _ in 0..3 {
    low = rng.below(6)
    for _ in 0..rng.below(70) {
      if rng.below(5) == 0 {
        steps.push(Step { trigger, rate: Fraction(rng.below(19) - 9) })
        trigger = :after_wait(Fraction(0))
      }

      next = low + rng.below(2)
      steps.push(Step { trigger, rate: Fraction(next - value) })
      trigger = :after_wait(Fraction(1))
      value = next
    }
  }

  steps
}

// In a drift, everything moves that much faster, so the entries cross just as they would without.
test "long plans that seldom cross their neighbors agree with the model" (seed: u64) {
  var rng = random.new(seed)
  var map = MovingMap<Int>.new(), model = Model { now: Fraction(0), entries: [] }
  drift = if rng.below(2) == 0 { 0 } else { rng.below(5) - 2 }
  for id in 0..3 {
    value = rng.below(7)
    has_plan = rng.below(2) == 0
    creep = if rng.below(2) == 0 { 0 } else { rng.below(3) - 1 }
    make_call(edit map, edit model, :insert(id, :whole(value - 3), :whole(drift + creep)))
    if has_plan {
      steps = long_plan(edit rng, value)
        .map(step => Step { ..step, rate: step.rate.add(Fraction(drift)) })
      give_plan(edit map, edit model, id, steps)
    }
  }

  expect_same(map, model)
  expect map.advance_with_steps(Fraction(220)) == model.advance_to(Fraction(220))
  expect_same(map, model)
}
