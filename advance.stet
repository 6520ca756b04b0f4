// How an advance gets from one event to the next.

part of moving_keys

import ./fraction { order_is_transitive }

// The loop of all four advances. It gives each event that's reported to `visit`, which may keep it
// without a copy. The result lists those events for proofs alone, since a claim that's drawn from
// the calls of `hand_over` is of no use to a caller's proofs.
//
// Steps that aren't reported are taken in a pass of their own, which is faster than merging them
// with the crossings. The lineup doesn't wait for them, since a track holds all of its plan.
fn MovingMap.advance(
  edit self,
  time: Fraction,
  reports_steps: Bool,
  visit: fn(take Event<Id>),
) -> ProofOnly<List<Event<Id>>> fails TimeInPast {
  claim fails == time.is_below(old @now)
  claim if fails refusal { refusal.now == @now and refusal.requested == time }
  claim if succeeds { @is_advanced_from(old self, time) } else { identical(self, old self) }
  claim if succeeds {
    if reports_steps {
      @is_history_since(result, old self)
    } else {
      @is_report_since(crossings_in(result), old self)
    }
  }

  claim handed_over<Id>() == if succeeds { result } else { [] } except [visit]

  if time.is_less_than(@now) { fail TimeInPast { now: @now, requested: time } }
  spec var events = List<Event<Id>>()
  spec var stage = Stage { lineup: @lineup, agenda: @agenda, time: @now }
  proof advance_starts(events, old self, stage, time, reports_steps)

  while next_event(edit @lineup, edit @agenda, time, reports_steps, proof_only(stage.time))
      is some(event) {
    invariant identical(stage.lineup, @lineup) and identical(stage.agenda, @agenda)
    invariant events == handed_over<Id>()
    invariant is_partway(events, old self, stage, time, reports_steps)
    decreases (stage.agenda.pending_count(), stage.steps_to_come(), stage.swaps_to_come())

    spec next = stage.after(event, @lineup, @agenda)
    proof advance_goes_on(events, event, old self, stage, next, time, reports_steps)
    spec events = events + [event]
    spec stage = next
    _ = hand_over(event, visit)
  }

  proof advance_ends(events, old self, stage, time, reports_steps)
  if not reports_steps { @agenda.take_all(time) }
  @now = time
  proof if reports_steps {
    history_is_complete(events, old self, self)
  } else {
    sequence_is_report(crossings_in(events), old self, self)
  }

  proof_only(events)
}

// Takes the step or makes the swap that's to be reported next, unless that's later than `until`.
// The lineup's predictions count from `since`, which only the proofs need.
fn next_event<Id: Key + Ordered + Copy + Owned>(
  edit lineup: Lineup<Id>,
  edit agenda: Agenda<Id>,
  until: Fraction,
  reports_steps: Bool,
  since: ProofOnly<Fraction>,
) -> Event<Id>? {
  spec before = Stage { lineup: old lineup, agenda: old agenda, time: since }
  proved require lineup.is_at(since)
  claim if result is some(event) {
    comes_next(event, before, before.after(event, lineup, agenda), until, reports_steps)
  } else {
    before.is_done(until, reports_steps)
      and identical(lineup, old lineup)
      and identical(agenda, old agenda)
  }

  if reports_steps and step_next(lineup, edit agenda, until) is some(step) { return :step(step) }
  :crossing(try cross_next(edit lineup, until, since))
}

// Takes the step that's due first, unless that's later than `until` or than the next crossing. So a
// step goes ahead of a crossing at the same moment.
fn step_next<Id: Key + Ordered + Copy + Owned>(
  lineup: Lineup<Id>,
  edit agenda: Agenda<Id>,
  until: Fraction,
) -> TakenStep<Id>? {
  limit = if lineup.soonest() is some(next) and not until.is_less_than(next.time) {
    next.time
  } else {
    until
  }

  step = try agenda.take_next(limit)
  proof order_is_transitive(step.time, limit, until)
  step
}

// Swaps the neighbors that cross first, unless that's later than `until`.
fn cross_next<Id: Key + Ordered + Copy + Owned>(
  edit lineup: Lineup<Id>,
  until: Fraction,
  since: ProofOnly<Fraction>,
) -> Crossing<Id>? {
  proved require lineup.is_at(since)
  claim if result is none {
    order.is_clear_until(lineup, until) and identical(lineup, old lineup)
  }

  claim if result is some(crossing) {
    makes_swap(crossing, old lineup, since, lineup)
      and not until.is_below(crossing.time)
      and (old lineup).soonest()?.time == crossing.time
  }

  next = try lineup.soonest()
  if until.is_less_than(next.time) { return none }
  proof lineup.soonest_comes_first(since)
  proof lineup.is_still_at(since, next.time)
  overtaker = lineup.get(next.rank)
  crossing = Crossing {
    time: next.time,
    value: overtaker.value_at(next.time),
    overtaker: overtaker.id,
    overtaken: lineup.get(next.rank + 1).id,
    rank: next.rank,
  }

  lineup.swap(crossing.rank, crossing.time)
  crossing
}

// A claim can't name the calls of a callback, but it can name this function's, and read
// their results.
fn hand_over<Id: Key + Ordered + Copy + Owned>(
  take event: Event<Id>,
  visit: fn(take Event<Id>),
) -> ProofOnly<Event<Id>> {
  spec handed = event
  visit(event)
  proof_only(handed)
}
