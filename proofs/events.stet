// What holds between one event of an advance and the next.

part of moving_keys

import ../motion { steps_are_in_order }

// The event is the first that was due, and takes the lineup and the agenda from before to after.
spec fn is_next_event<Id: Key + Ordered + Copy + Owned>(
  event: Event<Id>,
  lineup_before: Lineup<Id>,
  agenda_before: Agenda<Id>,
  lineup_after: Lineup<Id>,
  agenda_after: Agenda<Id>,
) -> Bool {
  match event {
    :step(step) => is_next_step(step, agenda_before.rows(), agenda_after.rows())
      and agenda_after.tracks() == agenda_before.tracks()
      and agenda_after.steps_left() < agenda_before.steps_left()
      and is_no_later(step.time, lineup_before.soonest()?.time)
      and identical(lineup_after, lineup_before)
    :crossing(crossing) => makes_swap(crossing, lineup_before, lineup_after)
      and lineup_before.soonest()?.time == crossing.time
      and agenda_before.is_clear_until(crossing.time)
      and identical(agenda_after, agenda_before)
  }
}

// The advance began with this map, and has reported these events and reached this lineup and
// agenda.
spec fn is_history_partway<Id: Key + Ordered + Copy + Owned>(
  events: [Event<Id>],
  start: MovingMap<Id>,
  lineup: Lineup<Id>,
  queue: Agenda<Id>,
  end: Fraction,
) -> Bool {
  opaque
  is_partway(crossings_in(events), start, lineup, end)
    and steps_are_partway(events, start, queue, end)
    and are_in_turn(events)
    and every event in events { precedes_the_rest(event, lineup, queue) }
}

spec fn steps_are_partway<Id: Key + Ordered + Copy + Owned>(
  events: [Event<Id>],
  start: MovingMap<Id>,
  queue: Agenda<Id>,
  end: Fraction,
) -> Bool {
  opaque
  queue.tracks() == start.agenda.tracks()
    and queue.is_short_of(end)
    and (every event in events {
      if event is :step(step) {
        start.now.is_below(step.time)
          and not end.is_below(step.time)
          and start.tracks.get(step.id) is some(track)
          and track.motion is :planned(_)
      }
    })
    and every row in queue.rows() {
      are_steps_of(
        steps_by(events, row.track.id),
        row.track,
        row.track.motion.taken_by(start.now),
        row.taken,
      )
    }
}

spec fn precedes_the_rest<Id: Key + Ordered + Copy + Owned>(
  event: Event<Id>,
  lineup: Lineup<Id>,
  queue: Agenda<Id>,
) -> Bool {
  opaque
  is_no_later(event.time(), lineup.soonest()?.time) and every row in queue.rows() {
    if row.due() is some(due) { may_precede_step(event, due, row.track.id) }
  }
}

proof fn history_starts<Id: Key + Ordered + Copy + Owned>(
  events: [Event<Id>],
  start: MovingMap<Id>,
  end: Fraction,
) {
  require events.size == 0, not end.is_below(start.now)
  claim is_history_partway(events, start, start.lineup, start.agenda, end)

  agenda.sets_off(start.agenda, start.now, end)
}

proof fn history_goes_on<Id: Key + Ordered + Copy + Owned>(
  earlier: [Event<Id>],
  event: Event<Id>,
  start: MovingMap<Id>,
  lineup_before: Lineup<Id>,
  agenda_before: Agenda<Id>,
  lineup_after: Lineup<Id>,
  agenda_after: Agenda<Id>,
  end: Fraction,
) {
  require is_history_partway(earlier, start, lineup_before, agenda_before, end)
  require is_next_event(event, lineup_before, agenda_before, lineup_after, agenda_after),
    not end.is_below(event.time())
  claim is_history_partway(earlier + [event], start, lineup_after, agenda_after, end)
  claim event is :step(_) or has_less_left(lineup_after, lineup_before)

  match event {
    :step(step) => {
      step_is_counted(earlier, step, start, agenda_before, agenda_after, end)
    }
    :crossing(crossing) => {
      advance_goes_on(crossings_in(earlier), crossing, start, lineup_before, lineup_after, end)
      crossing_takes_no_step(earlier, crossing, start, agenda_before, end)
    }
  }

  event_precedes_the_rest(event, lineup_before, agenda_before, lineup_after, agenda_after)
  prove every other in earlier {
    may_precede(other, event) and precedes_the_rest(other, lineup_after, agenda_after)
  } by {
    earlier_precedes_the_rest(
      other, event, lineup_before, agenda_before, lineup_after, agenda_after,
    )
  }
}

proof fn step_is_counted<Id: Key + Ordered + Copy + Owned>(
  earlier: [Event<Id>],
  step: TakenStep<Id>,
  start: MovingMap<Id>,
  before: Agenda<Id>,
  after: Agenda<Id>,
  end: Fraction,
) {
  spec events = earlier + [Event<Id>.step(step)]

  require steps_are_partway(earlier, start, before, end), not end.is_below(step.time)
  require is_next_step(step, before.rows(), after.rows()), after.tracks() == before.tracks()

  claim steps_are_partway(events, start, after, end)

  unfold steps_are_partway(earlier, start, before, end)
  agenda.stays_short(step, before, after, end)
  prove every at, row in before.rows() {
    if row.track.id == step.id {
      start.now.is_below(step.time)
        and start.tracks.get(step.id) == row.track
        and row.track.motion is :planned(_)
    }
  } by {
    is_taken_when_due(row.track.motion, row.taken, start.now)
    prove start.agenda.tracks()[at] == row.track
  }
}

proof fn crossing_takes_no_step<Id: Key + Ordered + Copy + Owned>(
  earlier: [Event<Id>],
  crossing: Crossing<Id>,
  start: MovingMap<Id>,
  queue: Agenda<Id>,
  end: Fraction,
) {
  spec events = earlier + [Event<Id>.crossing(crossing)]

  require steps_are_partway(earlier, start, queue, end)

  claim steps_are_partway(events, start, queue, end)
}

proof fn event_precedes_the_rest<Id: Key + Ordered + Copy + Owned>(
  event: Event<Id>,
  lineup_before: Lineup<Id>,
  agenda_before: Agenda<Id>,
  lineup_after: Lineup<Id>,
  agenda_after: Agenda<Id>,
) {
  require is_next_event(event, lineup_before, agenda_before, lineup_after, agenda_after)
  claim precedes_the_rest(event, lineup_after, agenda_after)

  if event is :step(step) {
    prove every at, row in agenda_after.rows() {
      if row.due() is some(due) { goes_first(step, due, row.track.id) }
    } by {
      steps_are_in_order(row.track.motion, agenda_before.rows()[at].taken)
    }
  }
}

proof fn earlier_precedes_the_rest<Id: Key + Ordered + Copy + Owned>(
  earlier: Event<Id>,
  event: Event<Id>,
  lineup_before: Lineup<Id>,
  agenda_before: Agenda<Id>,
  lineup_after: Lineup<Id>,
  agenda_after: Agenda<Id>,
) {
  require is_next_event(event, lineup_before, agenda_before, lineup_after, agenda_after)
  require precedes_the_rest(earlier, lineup_before, agenda_before),
    precedes_the_rest(event, lineup_after, agenda_after)
  claim may_precede(earlier, event) and precedes_the_rest(earlier, lineup_after, agenda_after)

  unfold precedes_the_rest(event, lineup_after, agenda_after)
  prove may_precede(earlier, event)

  prove every row in agenda_after.rows() {
    if row.due() is some(due) { may_precede_step(earlier, due, row.track.id) }
  }
}

proof fn history_ends<Id: Key + Ordered + Copy + Owned>(
  events: [Event<Id>],
  start: MovingMap<Id>,
  lineup: Lineup<Id>,
  queue: Agenda<Id>,
  end: Fraction,
) {
  spec tracks = lineup.tracks()

  require is_history_partway(events, start, lineup, queue, end)
  require order.is_clear_until(lineup, end), queue.is_clear_until(end)

  claim is_sequence(crossings_in(events), start.order(), start.now, tracks, end)
  claim is_sorted(tracks, end) and is_permutation(tracks, start.order())
  claim not end.is_below(lineup.now)
    and every _, track in start.tracks { track.motion.has_begun(end) }
  claim queue.tracks() == start.agenda.tracks() and queue.is_at(end)
  claim steps_are_partway(events, start, queue, end) and are_in_turn(events)

  advance_ends(crossings_in(events), start, lineup, end)
}

proof fn history_is_complete<Id: Key + Ordered + Copy + Owned>(
  events: [Event<Id>],
  start: MovingMap<Id>,
  map: MovingMap<Id>,
) {
  require start.leads_to(crossings_in(events), map), are_in_turn(events)
  require steps_are_partway(events, start, map.agenda, map.now)
  claim map.is_history_since(events, start)

  sequence_is_report(crossings_in(events), start, map)
  prove every event in events {
    start.now.is_below(event.time()) and not map.now.is_below(event.time())
  }

  prove every _, track in map.tracks {
    are_steps_of(
      steps_by(events, track.id),
      track,
      track.motion.taken_by(start.now),
      track.motion.taken_by(map.now),
    )
  } by {
    if track.motion is :steady(_) {
      prove every event in events {
        if event is :step(step) { step.id != track.id }
      }
    } else {
      prove any row in map.agenda.rows() { row.track == track }
    }
  }
}
