// What holds between one event and the next, in an advance that reports steps too.

part of moving_keys

import ../agenda { is_next_step }
import ../motion { is_taken_when_due, steps_are_in_order }

// The event is the first that was due, and takes the advance from one stage to the next.
spec fn is_next_event<Id: Key + Ordered + Copy + Owned>(
  event: Event<Id>,
  before: Stage<Id>,
  after: Stage<Id>,
) -> Bool {
  match event {
    :step(step) => is_next_step(step, before.agenda.rows(), after.agenda.rows())
      and after.agenda.tracks() == before.agenda.tracks()
      and after.agenda.pending_count() < before.agenda.pending_count()
      and is_no_later(step.time, before.lineup.soonest()?.time)
      and identical(after.lineup, before.lineup)
      and after.time == before.time
    :crossing(crossing) => is_next_crossing(crossing, before, after)
      and before.lineup.soonest()?.time == crossing.time
      and before.agenda.is_clear_until(crossing.time)
  }
}

// The advance began with this map, and has reported these events and reached this stage.
spec fn is_history_partway<Id: Key + Ordered + Copy + Owned>(
  events: [Event<Id>],
  start: MovingMap<Id>,
  stage: Stage<Id>,
  end: Fraction,
) -> Bool {
  opaque
  swaps_are_partway(crossings_in(events), start, stage, end)
    and steps_are_partway(events, start, stage.agenda, end)
    and are_in_event_order(events)
    and every event in events { precedes_the_rest(event, stage) }
}

spec fn steps_are_partway<Id: Key + Ordered + Copy + Owned>(
  events: [Event<Id>],
  start: MovingMap<Id>,
  queue: Agenda<Id>,
  end: Fraction,
) -> Bool {
  opaque
  queue.tracks() == start.agenda.tracks()
    and queue.is_short_of(end)
    and (every event in events {
      if event is :step(step) {
        start.now.is_below(step.time)
          and not end.is_below(step.time)
          and start.tracks.get(step.id) is some(track)
          and track.motion is :planned(_)
      }
    })
    and every row in queue.rows() {
      are_steps_of(
        steps_by(events, row.track.id),
        row.track,
        row.track.motion.taken_by(start.now),
        row.taken,
      )
    }
}

spec fn precedes_the_rest<Id: Key + Ordered + Copy + Owned>(
  event: Event<Id>,
  stage: Stage<Id>,
) -> Bool {
  opaque
  is_no_later(event.time(), stage.lineup.soonest()?.time) and every row in stage.agenda.rows() {
    if row.due() is some(due) { may_precede_step(event, due, row.track.id) }
  }
}

proof fn history_goes_on<Id: Key + Ordered + Copy + Owned>(
  earlier: [Event<Id>],
  event: Event<Id>,
  start: MovingMap<Id>,
  before: Stage<Id>,
  after: Stage<Id>,
  end: Fraction,
) {
  require is_history_partway(earlier, start, before, end)
  require is_next_event(event, before, after), not end.is_below(event.time())
  claim is_history_partway(earlier + [event], start, after, end)
  claim event is :step(_) or has_less_left(after, before)

  match event {
    :step(step) => {
      step_is_counted(earlier, step, start, before.agenda, after.agenda, end)
    }
    :crossing(crossing) => {
      swaps_go_on(crossings_in(earlier), crossing, start, before, after, end)
      crossing_takes_no_step(earlier, crossing, start, before.agenda, end)
    }
  }

  event_precedes_the_rest(event, before, after)
  prove every other in earlier {
    may_precede(other, event) and precedes_the_rest(other, after)
  } by {
    earlier_precedes_the_rest(other, event, before, after)
  }
}

proof fn step_is_counted<Id: Key + Ordered + Copy + Owned>(
  earlier: [Event<Id>],
  step: TakenStep<Id>,
  start: MovingMap<Id>,
  before: Agenda<Id>,
  after: Agenda<Id>,
  end: Fraction,
) {
  spec events = earlier + [Event<Id>.step(step)]

  require steps_are_partway(earlier, start, before, end), not end.is_below(step.time)
  require is_next_step(step, before.rows(), after.rows()), after.tracks() == before.tracks()

  claim steps_are_partway(events, start, after, end)

  unfold steps_are_partway(earlier, start, before, end)
  agenda.stays_short(step, before, after, end)
  prove every at, row in before.rows() {
    if row.track.id == step.id {
      start.now.is_below(step.time)
        and start.tracks.get(step.id) == row.track
        and row.track.motion is :planned(_)
    }
  } by {
    is_taken_when_due(row.track.motion, row.taken, start.now)
    prove start.agenda.tracks()[at] == row.track
  }
}

proof fn crossing_takes_no_step<Id: Key + Ordered + Copy + Owned>(
  earlier: [Event<Id>],
  crossing: Crossing<Id>,
  start: MovingMap<Id>,
  queue: Agenda<Id>,
  end: Fraction,
) {
  spec events = earlier + [Event<Id>.crossing(crossing)]

  require steps_are_partway(earlier, start, queue, end)

  claim steps_are_partway(events, start, queue, end)
}

proof fn event_precedes_the_rest<Id: Key + Ordered + Copy + Owned>(
  event: Event<Id>,
  before: Stage<Id>,
  after: Stage<Id>,
) {
  require is_next_event(event, before, after)
  claim precedes_the_rest(event, after)

  if event is :step(step) {
    prove every at, row in after.agenda.rows() {
      if row.due() is some(due) { goes_first(step, due, row.track.id) }
    } by {
      steps_are_in_order(row.track.motion, before.agenda.rows()[at].taken)
    }
  }
}

proof fn earlier_precedes_the_rest<Id: Key + Ordered + Copy + Owned>(
  earlier: Event<Id>,
  event: Event<Id>,
  before: Stage<Id>,
  after: Stage<Id>,
) {
  require is_next_event(event, before, after)
  require precedes_the_rest(earlier, before), precedes_the_rest(event, after)
  claim may_precede(earlier, event) and precedes_the_rest(earlier, after)

  unfold precedes_the_rest(event, after)
  prove may_precede(earlier, event)

  prove every row in after.agenda.rows() {
    if row.due() is some(due) { may_precede_step(earlier, due, row.track.id) }
  }
}

proof fn history_is_complete<Id: Key + Ordered + Copy + Owned>(
  events: [Event<Id>],
  start: MovingMap<Id>,
  map: MovingMap<Id>,
) {
  require start.leads_to(crossings_in(events), map), are_in_event_order(events)
  require steps_are_partway(events, start, map.agenda, map.now)
  claim map.is_history_since(events, start)

  sequence_is_report(crossings_in(events), start, map)
  prove every event in events {
    start.now.is_below(event.time()) and not map.now.is_below(event.time())
  }

  prove every _, track in map.tracks {
    are_steps_of(
      steps_by(events, track.id),
      track,
      track.motion.taken_by(start.now),
      track.motion.taken_by(map.now),
    )
  } by {
    if track.motion is :steady(_) {
      prove every event in events {
        if event is :step(step) { step.id != track.id }
      }
    } else {
      prove any row in map.agenda.rows() { row.track == track }
    }
  }
}
