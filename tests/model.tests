// A plain model of the map, which is written from the spec and shares none of the map's logic. It
// predicts nothing ahead. It stores each entry's current value and remaining plan, tries every
// pair, and sorts afresh.

import moving_keys { Crossing, Entry, Event, Fraction, Step, TakenStep }
import ./helpers { crossings_in }

data Plan { steps: List<Step>, live_since: Fraction }

pub type Model {
  pub readonly now: Fraction,
  pub readonly entries: List<Entry<Int>>,
  plans: Map<Int, Plan>,
}

pub fn Model.new(start: Fraction) -> Model { Model { now: start, entries: [], plans: Map() } }

pub fn Model.rank(self, id: Int) -> Size? { @entries.find_where(entry => entry.id == id) }

pub fn Model.has(self, id: Int) -> Bool { @rank(id) is not none }

// The edits are only made when the map should accept them.

pub fn Model.insert(edit self, entry: Entry<Int>) {
  @entries.push(entry)
  @entries.sort_with(is_before)
}

pub fn Model.remove(edit self, id: Int) -> Entry<Int>? {
  _ = @plans.swap_remove(id)
  @entries.remove(try @rank(id))
}

pub fn Model.rename(edit self, id: Int, new_id: Int) -> List<Crossing<Int>> {
  @entries[@known_rank(id)].id = new_id
  if @plans.swap_remove(id) is some(plan) { @plans[new_id] = plan }
  @settle()
}

pub fn Model.set_rate(edit self, id: Int, rate: Fraction) -> List<Crossing<Int>> {
  @entries[@known_rank(id)].rate = rate
  @settle()
}

pub fn Model.set_plan(edit self, id: Int, steps: [Step]) -> List<Event<Int>> {
  @plans[id] = Plan { steps, live_since: @now }
  @take_moment()
}

fn Model.known_rank(self, id: Int) -> Size { @rank(id) else panic("the model has the entry") }

pub fn Model.sorted_afresh(self) -> List<Entry<Int>> {
  var sorted = copy @entries
  sorted.sort_with(is_before)
  sorted
}

fn is_before(a: Entry<Int>, b: Entry<Int>) -> Bool {
  (a.value.compare(b.value), a.rate.compare(b.rate), a.id) < (0, 0, b.id)
}

// Returns when two entries will next meet, if they all keep their rates.
fn Model.next_meeting(self) -> Fraction? {
  var waits = List<Fraction>()
  for a in @entries {
    for b in @entries {
      if b.value.sub(a.value).div(a.rate.sub(b.rate)) is some(wait)
          and Fraction(0).is_less_than(wait) {
        waits.push(wait)
      }
    }
  }

  @now.add(try least(waits))
}

fn least(take times: List<Fraction>) -> Fraction? {
  times.sort_with((a, b) => a.is_less_than(b))
  times.first()
}

// Returns when an entry's live step will be due, if the entry keeps its rate.
fn Model.due(self, entry: Entry<Int>) -> Fraction? {
  plan = try @plans.get(entry.id)
  match (try plan.steps.first()).trigger {
    :at_value(value) if value == entry.value => @now
    :at_value(value) => {
      wait = try value.sub(entry.value).div(entry.rate)
      if wait.is_less_than(Fraction(0)) { none } else { @now.add(wait) }
    }
    :at_time(time) => if time.is_less_than(@now) { @now } else { time }
    :after_wait(wait) => plan.live_since.add(wait)
  }
}

pub fn Model.next_step(self) -> Fraction? { least(@entries.filter_map(entry => @due(entry))) }

fn Model.next_moment(self) -> Fraction? {
  least([@next_step(), @next_meeting()].filter_map(time => time))
}

// Runs a copy ahead until something crosses.
pub fn Model.next_change(self) -> Fraction? {
  var ahead = copy self
  loop {
    ahead.move_to(try ahead.next_moment())
    if not crossings_in(ahead.take_moment()).is_empty() { return ahead.now }
  }
}

pub fn Model.plan(self, id: Int) -> List<Step> {
  plan = @plans.get(id) else return []
  var steps = copy plan.steps
  if steps.first() is some(live) and live.trigger is :after_wait(wait) {
    steps[0].trigger = :at_time(plan.live_since.add(wait))
  }

  steps
}

// Takes all the steps that are due now, and only then sorts.
fn Model.take_moment(edit self) -> List<Event<Int>> {
  var events = List<Event<Int>>()
  for id in @entries.map(entry => entry.id).sorted() {
    rank = @known_rank(id)
    while @due(@entries[rank]) == @now {
      edit plan = @plans.get(id) else panic("a step is due")
      edit entry = @entries[rank]
      new_rate = plan.steps.remove(0).rate
      events.push(:step(TakenStep<Int> {
        time: @now,
        id,
        value: entry.value,
        old_rate: entry.rate,
        new_rate,
      }))

      entry.rate = new_rate
      plan.live_since = @now
    }
  }

  for crossing in @settle() { events.push(:crossing(crossing)) }
  events
}

// Sorts the entries by swapping the lowest neighbors that are out of order, again and again.
fn Model.settle(edit self) -> List<Crossing<Int>> {
  var crossings = List<Crossing<Int>>(), rank = 0
  while rank + 1 < @entries.size {
    (a, b) = (@entries[rank], @entries[rank + 1])
    if is_before(a, b) {
      rank += 1
    } else {
      expect a.value == b.value
      crossings.push(Crossing {
        time: @now,
        value: a.value,
        overtaker: a.id,
        overtaken: b.id,
        rank,
      })

      @entries.swap(rank, rank + 1)
      rank = 0
    }
  }

  crossings
}

fn Model.move_to(edit self, time: Fraction) {
  for edit entry in @entries {
    entry.value = entry.value.add(entry.rate.mul(time.sub(@now)))
  }

  @now = time
}

pub fn Model.advance_to(edit self, time: Fraction) -> List<Event<Int>> {
  var events = List<Event<Int>>()
  while @next_moment() is some(moment) and not time.is_less_than(moment) {
    @move_to(moment)
    events.append(@take_moment())
  }

  @move_to(time)
  events
}
