// Makes each call on both the map and the model, and expects the same answer from each.

import moving_keys {
  DuplicateId, Entry, Fraction, MovingMap, NegativeWait, Step, TimeInPast, UnknownId,
}
import ./helpers { crossings_in }
import ./model { Model }

pub data Driver { map: MovingMap<Int>, model: Model }

pub fn Driver.new(start: Fraction = Fraction(0)) -> Driver {
  Driver { map: MovingMap.new(start), model: Model.new(start) }
}

pub fn Driver.insert(edit self, id: Int, value: Fraction, rate: Fraction) {
  if @model.has(id) {
    expect @map.insert(id, value, rate) fails DuplicateId {}
  } else {
    @map.insert(id, value, rate)
    @model.insert(Entry { id, value, rate })
  }
}

pub fn Driver.rename(edit self, id: Int, new_id: Int) {
  if not @model.has(id) {
    expect @map.rename(id, new_id) fails UnknownId {}
  } else if new_id != id and @model.has(new_id) {
    expect @map.rename(id, new_id) fails DuplicateId {}
  } else {
    expect @map.rename(id, new_id) == @model.rename(id, new_id)
  }
}

pub fn Driver.set_rate(edit self, id: Int, rate: Fraction) {
  if @model.has(id) {
    expect @map.set_rate(id, rate) == @model.set_rate(id, rate)
  } else {
    expect @map.set_rate(id, rate) fails UnknownId {}
  }
}

pub fn Driver.set_plan(edit self, id: Int, steps: [Step]) {
  negative =
    steps.find_where(step => step.trigger is :after_wait(wait) and wait.numerator().negative)
  if not @model.has(id) {
    expect @map.set_plan(id, steps) fails UnknownId {}
  } else if negative is some(position) {
    expect @map.set_plan(id, steps) fails refusal
      and refusal is NegativeWait(found)
      and found.position == position
  } else {
    expect @map.set_plan(id, steps) == @model.set_plan(id, steps)
  }
}

fn Driver.advance_to(edit self, time: Fraction) {
  if time.is_less_than(@model.now) {
    expect @map.advance_to(time) fails TimeInPast { .. }
  } else {
    expect @map.advance_to(time) == crossings_in(@model.advance_to(time))
  }
}

pub fn Driver.advance_with_steps(edit self, time: Fraction) {
  if time.is_less_than(@model.now) {
    expect @map.advance_with_steps(time) fails TimeInPast { .. }
  } else {
    expect @map.advance_with_steps(time) == @model.advance_to(time)
  }
}

fn Driver.expect_same_range(self, low: Fraction, high: Fraction) {
  entries = @model.entries
  inside = entries.filter(entry => low.compare(entry.value) <= 0 <= high.compare(entry.value))
  expect @map.between(low, high) == inside and @map.count_between(low, high) == inside.size
  expect @map.count_below(low) == entries.count(entry => entry.value.compare(low) < 0)
  expect @map.count_at_most(high) == entries.count(entry => entry.value.compare(high) <= 0)
}

pub fn Driver.expect_same(self) {
  sorted = @model.sorted_afresh()
  expect @map.entries() == sorted and @map.size() == sorted.size
  expect @map.now == @model.now and @map.next_change() == @model.next_change()
  expect @map.next_step() == @model.next_step()
  for rank, entry in sorted {
    expect @map.rank(entry.id) == rank and @map.at_rank(rank) == entry
    expect @map.get(entry.id) == entry and @map.plan(entry.id) == @model.plan(entry.id)
  }

  for id in 0..=11 { expect @map.has(id) == @model.has(id) }
}

// The rest is for calls that are generated.

// Most numbers are tiny, so that ties and crossings at one moment are common.
type Id = Int where 0 <= it <= 11
pub type Tiny = Int where -3 <= it <= 3
type Positive = Int where it > 0
pub type Number = whole(Tiny) | thirds(Tiny) | wide(Int, Positive)

pub fn Number.fraction(self) -> Fraction {
  match self {
    :whole(n) => Fraction(n)
    :thirds(n) => Fraction(n, 3)
    :wide(numerator, denominator) => Fraction(numerator, denominator)
  }
}

type Kind = value | time | wait

// A time is drawn as a distance from now, or most would be in the past.
fn plan_of(drawn: [(Kind, Number, Number)], now: Fraction) -> List<Step> {
  drawn.map(((kind, number, rate)) => Step {
    trigger: match kind {
      :value => :at_value(number.fraction())
      :time => :at_time(now.add(number.fraction()))
      :wait => :after_wait(number.fraction())
    },
    rate: rate.fraction(),
  })
}

pub type Call =
  | insert(Id, Number, Number)
  | remove(Id)
  | rename(Id, Id)
  | set_rate(Id, Number)
  | set_plan(Id, List<(Kind, Number, Number)>)
  | advance_by(Number)
  | advance_with_steps_by(Number)
  | advance_to_next_step
  | advance_to_next_change
  | query(Number, Number)

// Makes a call, and then compares all that can be read.
pub fn Driver.make(edit self, call: Call) {
  now = copy @model.now
  match call {
    :insert(id, value, rate) => @insert(id, value.fraction(), rate.fraction())
    :remove(id) => { expect @map.remove(id) == @model.remove(id) }
    :rename(id, new_id) => @rename(id, new_id)
    :set_rate(id, rate) => @set_rate(id, rate.fraction())
    :set_plan(id, drawn) => @set_plan(id, plan_of(drawn, now))
    :advance_by(duration) => @advance_to(now.add(duration.fraction()))
    :advance_with_steps_by(duration) => @advance_with_steps(now.add(duration.fraction()))
    :advance_to_next_step => if @model.next_step() is some(time) {
      expect @map.advance_with_steps(time) == @model.advance_to(time)
    }
    :advance_to_next_change => if @model.next_change() is some(time) {
      crossings = @map.advance_to(time)
      expect not crossings.is_empty() and crossings == crossings_in(@model.advance_to(time))
    }
    :query(low, high) => @expect_same_range(low.fraction(), high.fraction())
  }

  @expect_same()
}
