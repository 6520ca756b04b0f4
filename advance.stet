// How an advance gets from one event to the next.

part of moving_keys

// The loop of both advances that report only crossings. If `advance_to` collected its list through
// `visit`, a caller's proofs couldn't use its claims.
fn MovingMap.advance(
  edit self,
  time: Fraction,
  keeps_list: Bool,
  visit: fn(Crossing<Id>),
) -> List<Crossing<Id>> fails TimeInPast {
  claim fails == time.is_below(old @now)
  claim if fails refusal { refusal.now == @now and refusal.requested == time }
  claim if succeeds { @is_advanced_from(old self, time) } else { identical(self, old self) }
  claim if succeeds {
    if keeps_list { @is_report_since(result, old self) } else { result.is_empty() }
  }

  claim if succeeds {
    @is_report_since(handed_over<Id>(), old self)
  } else {
    handed_over<Id>().size == 0
  } except [visit]

  if time.is_less_than(@now) { fail TimeInPast { now: @now, requested: time } }
  var kept = List<Crossing<Id>>()
  spec var before = @lineup
  spec var crossings = List<Crossing<Id>>()
  proof advance_starts(crossings, old self, time)

  while cross_next(edit @lineup, time) is some(crossing) {
    invariant identical(before, @lineup)
    invariant crossings == handed_over<Id>()
    invariant if keeps_list { kept == crossings } else { kept.is_empty() }
    invariant is_partway(crossings, old self, before, time)
    decreases (turns_left(before), swaps_left(before))

    proof advance_goes_on(crossings, crossing, old self, before, @lineup, time)
    spec crossings = crossings + [crossing]
    _ = hand_over(crossing, visit)
    if keeps_list { kept.push(crossing) }
    spec before = @lineup
  }

  proof advance_ends(crossings, old self, @lineup, time)
  proof agenda.sets_off(@agenda, @now, time)
  @lineup.move_to(time)
  @agenda.take_all(time)
  @now = time
  proof sequence_is_report(crossings, old self, self)
  kept
}

// The loop of both advances that report steps.
fn MovingMap.advance_by_events(
  edit self,
  time: Fraction,
  keeps_list: Bool,
  visit: fn(Event<Id>),
) -> List<Event<Id>> fails TimeInPast {
  claim fails == time.is_below(old @now)
  claim if fails refusal { refusal.now == @now and refusal.requested == time }
  claim if succeeds { @is_advanced_from(old self, time) } else { identical(self, old self) }
  claim if succeeds {
    if keeps_list { @is_history_since(result, old self) } else { result.is_empty() }
  }

  claim if succeeds {
    @is_history_since(events_handed_over<Id>(), old self)
  } else {
    events_handed_over<Id>().size == 0
  } except [visit]

  if time.is_less_than(@now) { fail TimeInPast { now: @now, requested: time } }
  var kept = List<Event<Id>>()
  spec var lineup_before = @lineup
  spec var agenda_before = @agenda
  spec var events = List<Event<Id>>()
  proof history_starts(events, old self, time)

  while next_event(edit @lineup, edit @agenda, time) is some(event) {
    invariant identical(lineup_before, @lineup) and identical(agenda_before, @agenda)
    invariant events == events_handed_over<Id>()
    invariant if keeps_list { kept == events } else { kept.is_empty() }
    invariant is_history_partway(events, old self, lineup_before, agenda_before, time)
    decreases (agenda_before.steps_left(), turns_left(lineup_before), swaps_left(lineup_before))

    proof history_goes_on(
      events,
      event,
      old self,
      lineup_before,
      agenda_before,
      @lineup,
      @agenda,
      time,
    )
    spec events = events + [event]
    _ = hand_over_event(event, visit)
    if keeps_list { kept.push(event) }
    spec lineup_before = @lineup
    spec agenda_before = @agenda
  }

  proof history_ends(events, old self, @lineup, @agenda, time)
  @lineup.move_to(time)
  @now = time
  proof history_is_complete(events, old self, self)
  kept
}

// Swaps the neighbors that cross first, unless that's later than `until`.
fn cross_next<Id: Key + Ordered + Copy + Owned>(
  edit lineup: Lineup<Id>,
  until: Fraction,
) -> Crossing<Id>? {
  claim if result is none {
    order.is_clear_until(lineup, until) and identical(lineup, old lineup)
  }

  claim if result is some(crossing) {
    makes_swap(crossing, old lineup, lineup)
      and not until.is_below(crossing.time)
      and (old lineup).soonest()?.time == crossing.time
  }

  next = try lineup.soonest()
  if until.is_less_than(next.time) { return none }
  overtaker = lineup.get(next.rank)
  crossing = Crossing {
    time: next.time,
    value: overtaker.value_at(next.time),
    overtaker: overtaker.id,
    overtaken: lineup.get(next.rank + 1).id,
    rank: next.rank,
  }

  lineup.move_to(crossing.time)
  lineup.swap(crossing.rank)
  crossing
}

// Takes the step or makes the swap that's due first, unless that's later than `until`.
fn next_event<Id: Key + Ordered + Copy + Owned>(
  edit lineup: Lineup<Id>,
  edit agenda: Agenda<Id>,
  until: Fraction,
) -> Event<Id>? {
  claim if result is some(event) {
    is_next_event(event, old lineup, old agenda, lineup, agenda)
      and not until.is_below(event.time())
  } else {
    order.is_clear_until(lineup, until)
      and agenda.is_clear_until(until)
      and identical(lineup, old lineup)
      and identical(agenda, old agenda)
  }

  // A step goes ahead of a crossing at the same moment.
  limit = if lineup.soonest() is some(next) and not until.is_less_than(next.time) {
    next.time
  } else {
    until
  }

  if agenda.take_next(limit) is some(step) {
    proof order_is_transitive(step.time, limit, until)
    proof if lineup.soonest() is some(next) { order_is_transitive(step.time, limit, next.time) }
    return :step(step)
  }

  :crossing(try cross_next(edit lineup, until))
}

// A claim can't name the calls of a callback, but it can name this function's, and read
// their results.
fn hand_over<Id: Key + Ordered + Copy + Owned>(
  crossing: Crossing<Id>,
  visit: fn(Crossing<Id>),
) -> ProofOnly<Crossing<Id>> {
  visit(crossing)
  proof_only(crossing)
}

fn hand_over_event<Id: Key + Ordered + Copy + Owned>(
  event: Event<Id>,
  visit: fn(Event<Id>),
) -> ProofOnly<Event<Id>> {
  visit(event)
  proof_only(event)
}
