// What holds between one event of an advance and the next. It rests on swaps.stet for the
// crossings, and on events.stet for the steps, if those are reported.

part of moving_keys

// Where an advance has got to. The time is the one that the lineup's predictions count from, which
// is that of the latest crossing, or else the start.
spec data Stage<Id: Key + Ordered + Copy + Owned> {
  lineup: Lineup<Id>,
  agenda: Agenda<Id>,
  time: Fraction,
}

spec fn Stage.after(self, event: Event<Id>, lineup: Lineup<Id>, queue: Agenda<Id>) -> Stage<Id> {
  Stage {
    lineup,
    agenda: queue,
    time: if event is :crossing(crossing) { crossing.time } else { @time },
  }
}

// Nothing is left to report, up to and including the end.
spec fn Stage.is_done(self, end: Fraction, reports_steps: Bool) -> Bool {
  order.is_clear_until(@lineup, end) and if reports_steps { @agenda.is_clear_until(end) }
}

// The event is the first that was left to report, and takes the advance from one stage to the next.
spec fn comes_next<Id: Key + Ordered + Copy + Owned>(
  event: Event<Id>,
  before: Stage<Id>,
  after: Stage<Id>,
  end: Fraction,
  reports_steps: Bool,
) -> Bool {
  not end.is_below(event.time())
    and if reports_steps {
      is_next_event(event, before, after)
    } else {
      event is :crossing(crossing) and is_next_crossing(crossing, before, after)
    }
}

// The advance began with this map, and has reported these events and reached this stage.
spec fn is_partway<Id: Key + Ordered + Copy + Owned>(
  events: [Event<Id>],
  start: MovingMap<Id>,
  stage: Stage<Id>,
  end: Fraction,
  reports_steps: Bool,
) -> Bool {
  stage.lineup.is_at(stage.time)
    and if reports_steps {
      is_history_partway(events, start, stage, end)
    } else {
      swaps_are_partway(crossings_in(events), start, stage, end)
        and identical(stage.agenda, start.agenda)
    }
}

proof fn advance_starts<Id: Key + Ordered + Copy + Owned>(
  events: [Event<Id>],
  start: MovingMap<Id>,
  stage: Stage<Id>,
  end: Fraction,
  reports_steps: Bool,
) {
  require events.size == 0, not end.is_below(start.now)
  require identical(stage, Stage { lineup: start.lineup, agenda: start.agenda, time: start.now })
  claim is_partway(events, start, stage, end, reports_steps)

  start.lineup.has_rising_values(start.now)
  agenda.sets_off(start.agenda, start.now, end)
}

proof fn advance_goes_on<Id: Key + Ordered + Copy + Owned>(
  earlier: [Event<Id>],
  event: Event<Id>,
  start: MovingMap<Id>,
  before: Stage<Id>,
  after: Stage<Id>,
  end: Fraction,
  reports_steps: Bool,
) {
  require is_partway(earlier, start, before, end, reports_steps)
  require comes_next(event, before, after, end, reports_steps)
  claim is_partway(earlier + [event], start, after, end, reports_steps)
  claim event is :step(_) or has_less_left(after, before)

  if reports_steps {
    history_goes_on(earlier, event, start, before, after, end)
  } else if event is :crossing(crossing) {
    swaps_go_on(crossings_in(earlier), crossing, start, before, after, end)
  }
}

proof fn advance_ends<Id: Key + Ordered + Copy + Owned>(
  events: [Event<Id>],
  start: MovingMap<Id>,
  stage: Stage<Id>,
  end: Fraction,
  reports_steps: Bool,
) {
  spec (tracks, queue) = (stage.lineup.tracks(), stage.agenda)

  require is_partway(events, start, stage, end, reports_steps), stage.is_done(end, reports_steps)
  require not end.is_below(start.now)

  claim is_sequence(crossings_in(events), start.order(), start.now, tracks, end)
  claim is_sorted(tracks, end) and is_permutation(tracks, start.order())
  claim stage.lineup.is_at(end) and every _, track in start.tracks { track.motion.has_begun(end) }
  claim queue.tracks() == start.agenda.tracks() and queue.is_short_of(end)
  claim if reports_steps {
    queue.is_at(end) and steps_are_partway(events, start, queue, end) and are_in_event_order(events)
  }

  swaps_end(crossings_in(events), start, stage, end)
  agenda.sets_off(start.agenda, start.now, end)
}
