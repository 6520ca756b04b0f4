// How an advance gets from one event to the next.

part of moving_keys

// The loop of all four advances, which hands each event that's reported to `visit`.
//
// Steps that aren't reported are taken in a pass of their own, which is faster than merging them
// with the crossings. The lineup doesn't wait for them, since a track holds all of its plan.
fn MovingMap.advance(
  edit self,
  time: Fraction,
  reports_steps: Bool,
  visit: fn(take Event<Id>),
) -> ProofOnly<List<Event<Id>>> fails TimeInPast {
  claim fails == time.is_below(old @now)
  claim if fails refusal { refusal.now == @now and refusal.requested == time }
  claim if succeeds { @is_advanced_from(old self, time) } else { identical(self, old self) }
  claim if succeeds {
    if reports_steps {
      @is_history_since(result, old self)
    } else {
      @is_report_since(crossings_in(result), old self)
    }
  }

  claim if succeeds { handed_over<Id>() == result } else { handed_over<Id>().size == 0 } except [
    visit,
  ]

  if time.is_less_than(@now) { fail TimeInPast { now: @now, requested: time } }
  spec var lineup_before = @lineup
  spec var agenda_before = @agenda
  spec var events = List<Event<Id>>()
  proof history_starts(events, old self, time)
  proof advance_starts(crossings_in(events), old self, time)

  while next_event(edit @lineup, edit @agenda, time, reports_steps) is some(event) {
    invariant identical(lineup_before, @lineup) and identical(agenda_before, @agenda)
    invariant events == handed_over<Id>()
    invariant if reports_steps {
      is_history_partway(events, old self, lineup_before, agenda_before, time)
    } else {
      is_partway(crossings_in(events), old self, lineup_before, time)
        and identical(agenda_before, old @agenda)
    }

    decreases (agenda_before.steps_left(), turns_left(lineup_before), swaps_left(lineup_before))

    proof if reports_steps {
      history_goes_on(events, event, old self, lineup_before, agenda_before, @lineup, @agenda, time)
    } else if event is :crossing(crossing) {
      advance_goes_on(crossings_in(events), crossing, old self, lineup_before, @lineup, time)
    }

    spec events = events + [event]
    _ = hand_over(event, visit)
    spec lineup_before = @lineup
    spec agenda_before = @agenda
  }

  proof if reports_steps {
    history_ends(events, old self, @lineup, @agenda, time)
  } else {
    advance_ends(crossings_in(events), old self, @lineup, time)
    agenda.sets_off(@agenda, @now, time)
  }

  @lineup.move_to(time)
  if not reports_steps { @agenda.take_all(time) }
  @now = time
  proof if reports_steps {
    history_is_complete(events, old self, self)
  } else {
    sequence_is_report(crossings_in(events), old self, self)
  }

  proof_only(events)
}

// Takes the step or makes the swap that's due first, unless that's later than `until`.
fn next_event<Id: Key + Ordered + Copy + Owned>(
  edit lineup: Lineup<Id>,
  edit agenda: Agenda<Id>,
  until: Fraction,
  reports_steps: Bool,
) -> Event<Id>? {
  claim if result is some(event) {
    not until.is_below(event.time())
      and if reports_steps {
        is_next_event(event, old lineup, old agenda, lineup, agenda)
      } else {
        event is :crossing(crossing)
          and makes_swap(crossing, old lineup, lineup)
          and identical(agenda, old agenda)
      }
  } else {
    order.is_clear_until(lineup, until)
      and (if reports_steps { agenda.is_clear_until(until) })
      and identical(lineup, old lineup)
      and identical(agenda, old agenda)
  }

  if reports_steps and step_next(lineup, edit agenda, until) is some(step) { return :step(step) }
  :crossing(try cross_next(edit lineup, until))
}

// Takes the step that's due first, unless that's later than `until` or than the next crossing. So a
// step goes ahead of a crossing at the same moment.
fn step_next<Id: Key + Ordered + Copy + Owned>(
  lineup: Lineup<Id>,
  edit agenda: Agenda<Id>,
  until: Fraction,
) -> TakenStep<Id>? {
  limit = if lineup.soonest() is some(next) and not until.is_less_than(next.time) {
    next.time
  } else {
    until
  }

  step = try agenda.take_next(limit)
  proof order_is_transitive(step.time, limit, until)
  proof if lineup.soonest() is some(next) { order_is_transitive(step.time, limit, next.time) }
  step
}

// Swaps the neighbors that cross first, unless that's later than `until`.
fn cross_next<Id: Key + Ordered + Copy + Owned>(
  edit lineup: Lineup<Id>,
  until: Fraction,
) -> Crossing<Id>? {
  claim if result is none {
    order.is_clear_until(lineup, until) and identical(lineup, old lineup)
  }

  claim if result is some(crossing) {
    makes_swap(crossing, old lineup, lineup)
      and not until.is_below(crossing.time)
      and (old lineup).soonest()?.time == crossing.time
  }

  next = try lineup.soonest()
  if until.is_less_than(next.time) { return none }
  overtaker = lineup.get(next.rank)
  crossing = Crossing {
    time: next.time,
    value: overtaker.value_at(next.time),
    overtaker: overtaker.id,
    overtaken: lineup.get(next.rank + 1).id,
    rank: next.rank,
  }

  lineup.move_to(crossing.time)
  lineup.swap(crossing.rank)
  crossing
}

// A claim can't name the calls of a callback, but it can name this function's, and read
// their results.
fn hand_over<Id: Key + Ordered + Copy + Owned>(
  take event: Event<Id>,
  visit: fn(take Event<Id>),
) -> ProofOnly<Event<Id>> {
  spec handed = event
  visit(event)
  proof_only(handed)
}
