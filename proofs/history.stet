// Why there's only one history of the time from one moment to another, however it's cut up.

part of moving_keys

internal proof fn empty_history<Id: Key + Ordered + Copy + Owned>(
  events: [Event<Id>],
  map: MovingMap<Id>,
) {
  require events.size == 0
  claim map.is_history_since(events, map)

  sequence_is_report(crossings_in(events), map, map)
}

internal proof fn histories_join<Id: Key + Ordered + Copy + Owned>(
  start: MovingMap<Id>,
  first: [Event<Id>],
  midway: MovingMap<Id>,
  second: [Event<Id>],
  map: MovingMap<Id>,
) {
  spec both = first + second

  require midway.is_history_since(first, start), midway.is_advanced_from(start, midway.now)
  require map.is_history_since(second, midway), map.is_advanced_from(midway, map.now)

  claim map.is_history_since(both, start)

  history_has_sequence(first, start, midway)
  history_has_sequence(second, midway, map)
  unfold midway.is_history_since(first, start)
  unfold map.is_history_since(second, midway)
  sequences_join(
    crossings_in(first),
    crossings_in(second),
    start.order(),
    start.now,
    midway.order(),
    midway.now,
    map.order(),
    map.now,
  )
  prove crossings_in(both) == crossings_in(first) + crossings_in(second)
  sequence_is_report(crossings_in(both), start, map)

  prove every event in both {
    start.now.is_below(event.time()) and not map.now.is_below(event.time())
  } by {
    order_is_transitive(start.now, midway.now, event.time())
    order_is_transitive(event.time(), midway.now, map.now)
  }

  prove every event in first {
    every later in second { may_precede(event, later) }
  } by {
    order_is_transitive(event.time(), midway.now, later.time())
  }

  prove are_in_event_order(both)
  prove every _, track in map.tracks {
    are_steps_of(
      steps_by(both, track.id),
      track,
      track.motion.taken_by(start.now),
      track.motion.taken_by(map.now),
    )
  } by {
    prove steps_by(both, track.id) == steps_by(first, track.id) + steps_by(second, track.id)
  }
}

proof fn history_has_sequence<Id: Key + Ordered + Copy + Owned>(
  events: [Event<Id>],
  start: MovingMap<Id>,
  map: MovingMap<Id>,
) {
  require map.is_history_since(events, start)
  claim is_sequence(crossings_in(events), start.order(), start.now, map.order(), map.now)
    and not map.now.is_below(start.now)
}

proof fn steps_are_unique<Id: Key + Ordered + Copy + Owned>(
  a: [TakenStep<Id>],
  b: [TakenStep<Id>],
  track: Track<Id>,
  start: Int,
  end: Int,
) {
  require are_steps_of(a, track, start, end), are_steps_of(b, track, start, end)
  claim a == b

  prove every at in 0..a.size { a[at] == b[at] } by {
    if track.motion is :planned(timetable) {
      value_is_unique(timetable.legs[start + at].line, a[at].time, a[at].value, b[at].value)
    }
  }
}

spec fn have_same_parts<Id: Key + Ordered + Copy + Owned>(a: [Event<Id>], b: [Event<Id>]) -> Bool {
  crossings_in(a) == crossings_in(b) and every id: Id { steps_by(a, id) == steps_by(b, id) }
}

proof fn first_is_in_both<Id: Key + Ordered + Copy + Owned>(a: [Event<Id>], b: [Event<Id>]) {
  require have_same_parts(a, b), a.size > 0
  claim b.has(a[0])

  match a[0] {
    :step(step) => {
      prove steps_by(a, step.id).has(step) and steps_by(b, step.id).has(step)
    }
    :crossing(crossing) => {
      prove crossings_in(a).has(crossing) and crossings_in(b).has(crossing)
    }
  }
}

// The crossings, and each entry's steps, can be merged in just one way.
proof fn merge_is_unique<Id: Key + Ordered + Copy + Owned>(a: [Event<Id>], b: [Event<Id>]) {
  require have_same_parts(a, b), are_in_event_order(a), are_in_event_order(b)
  decreases a.size
  claim a == b

  if b.size > 0 { first_is_in_both(b, a) }
  if a.size > 0 {
    first_is_in_both(a, b)
    prove a == [a[0]] + a[1..] and b == [b[0]] + b[1..]
    prove a[0] == b[0] or (may_precede(a[0], b[0]) and may_precede(b[0], a[0]))
    if a[0] is :step(step) {
      prove steps_by(a, step.id)[0] == step and steps_by(b, step.id)[0] == step
    }

    prove a[0] == b[0]
    prove every id: Id { steps_by(a[1..], id) == steps_by(b[1..], id) } by {
      prove steps_by(a, id) == steps_by([a[0]], id) + steps_by(a[1..], id)
    }

    merge_is_unique(a[1..], b[1..])
  }
}

internal proof fn history_is_unique<Id: Key + Ordered + Copy + Owned>(
  start: MovingMap<Id>,
  a: [Event<Id>],
  end_a: MovingMap<Id>,
  b: [Event<Id>],
  end_b: MovingMap<Id>,
) {
  spec end = end_a.now

  require end_a.is_history_since(a, start), end_a.is_advanced_from(start, end)
  require end_b.is_history_since(b, start), end_b.is_advanced_from(start, end)

  claim a == b and end_a.order() == end_b.order()

  sequence_is_unique(
    crossings_in(a),
    crossings_in(b),
    start.order(),
    start.now,
    end_a.order(),
    end_b.order(),
    end,
  )
  prove every id: Id { steps_by(a, id) == steps_by(b, id) } by {
    if start.tracks.get(id) is some(track) {
      steps_are_unique(
        steps_by(a, id),
        steps_by(b, id),
        track,
        track.motion.taken_by(start.now),
        track.motion.taken_by(end),
      )
    }
  }

  merge_is_unique(a, b)
}
