// This file is only here for its proofs, and the package's users can't import it.

import ./moving_keys {
  Crossing, Event, Fraction, MovingMap, Step, crossings_in, empty_history, handed_over,
  histories_join, history_is_unique, is_sequence, sequence_is_report, sequence_is_unique,
  sequences_join,
}

// One long advance returns the very list that many short ones add up to, and leaves the same order.
fn long_advance_has_same_crossings<Id: Key + Ordered + Copy + Owned>(
  map: MovingMap<Id>,
  stops: [Fraction],
) -> ProofOnly<Bool> {
  claim if succeeds { result }
  claim fails == not is_rising(map.now, stops)

  var stopped = copy map, direct = copy map
  in_parts = crossings_in_parts(edit stopped, stops)
  at_once = direct.advance_to(stopped.now)
  proof sequence_is_unique(
    in_parts,
    at_once,
    map.order(),
    map.now,
    stopped.order(),
    direct.order(),
    stopped.now,
  )
  proof_only(at_once == in_parts and direct.order() == stopped.order())
}

spec fn is_rising(start: Fraction, stops: [Fraction]) -> Bool {
  every at, stop in stops {
    not stop.is_below(if at == 0 { start } else { stops[at - 1] })
  }
}

// However an advance is cut into short ones, their crossings add up to a full report, which is what
// `advance_to` claims of one long advance.
fn crossings_in_parts<Id: Key + Ordered + Copy + Owned>(
  edit map: MovingMap<Id>,
  stops: [Fraction],
) -> List<Crossing<Id>> {
  claim if succeeds {
    map.is_advanced_from(old map, stops.last() else old map.now)
      and not map.now.is_below(old map.now)
      and map.is_full_report(result, old map.now)
      and is_sequence(result, (old map).order(), old map.now, map.order(), map.now)
  }

  claim fails == not is_rising(old map.now, stops)

  var crossings = List<Crossing<Id>>()
  for stop in stops {
    // The crossings so far are the sequence of the time so far.
    invariant is_sequence(crossings, (old map).order(), old map.now, map.order(), map.now)

    spec midway = map
    latest = map.advance_to(stop)
    proof sequences_join(
      crossings,
      latest,
      (old map).order(),
      old map.now,
      midway.order(),
      midway.now,
      map.order(),
      map.now,
    )
    crossings.append(latest)
  }

  proof sequence_is_report(crossings, old map, map)
  crossings
}

// The same goes for steps and crossings together.
fn long_advance_has_same_events<Id: Key + Ordered + Copy + Owned>(
  map: MovingMap<Id>,
  stops: [Fraction],
) -> ProofOnly<Bool> {
  claim if succeeds { result }
  claim fails == not is_rising(map.now, stops)

  var stopped = copy map, direct = copy map
  in_parts = events_in_parts(edit stopped, stops)
  at_once = direct.advance_with_steps(stopped.now)
  proof history_is_unique(map, in_parts, stopped, at_once, direct)
  proof_only(at_once == in_parts and direct.order() == stopped.order())
}

fn events_in_parts<Id: Key + Ordered + Copy + Owned>(
  edit map: MovingMap<Id>,
  stops: [Fraction],
) -> List<Event<Id>> {
  claim if succeeds {
    map.is_advanced_from(old map, stops.last() else old map.now)
      and not map.now.is_below(old map.now)
      and map.is_history_since(result, old map)
  }

  claim fails == not is_rising(old map.now, stops)

  var events = List<Event<Id>>()
  proof empty_history(events, map)
  for stop in stops {
    // The events so far are the history of the time so far.
    invariant map.is_advanced_from(old map, map.now) and map.is_history_since(events, old map)

    spec midway = map
    latest = map.advance_with_steps(stop)
    proof histories_join(old map, events, midway, latest, map)
    events.append(latest)
  }

  events
}

// An advance that reports only crossings reports the same ones, and leaves the same map.
fn advances_agree<Id: Key + Ordered + Copy + Owned>(
  map: MovingMap<Id>,
  time: Fraction,
) -> ProofOnly<Bool> {
  claim if succeeds { result }
  claim fails == time.is_below(map.now)

  var plain = copy map, full = copy map
  crossings = plain.advance_to(time)
  events = full.advance_with_steps(time)
  proof sequence_is_unique(
    crossings,
    crossings_in(events),
    map.order(),
    map.now,
    plain.order(),
    full.order(),
    time,
  )
  proof_only(
    crossings == crossings_in(events)
      and plain.order() == full.order()
      and plain.is_advanced_from(full, full.now)
  )
}

// The claim on `advance_each` is about the calls of its helper. This says that those are what
// `visit` gets, and that the advance has no panic of its own.
fn collect_visits<Id: Key + Ordered + Copy + Owned>(
  edit map: MovingMap<Id>,
  time: Fraction,
) -> List<Crossing<Id>> {
  claim if succeeds { result == crossings_in(handed_over<Id>()) }
  claim never panics except ["deep recursion"]

  var visited = List<Crossing<Id>>()
  map.advance_each(time, crossing => visited.push(crossing))
  visited
}

// The same goes for `advance_each_with_steps`.
fn collect_events<Id: Key + Ordered + Copy + Owned>(
  edit map: MovingMap<Id>,
  time: Fraction,
) -> List<Event<Id>> {
  claim if succeeds { result == handed_over<Id>() }
  claim never panics except ["deep recursion"]

  var visited = List<Event<Id>>()
  map.advance_each_with_steps(time, event => visited.push(event))
  visited
}

// Whatever the map and the arguments, every query gives an answer.
fn query_all<Id: Key + Ordered + Copy + Owned>(
  map: MovingMap<Id>,
  id: Id,
  low: Fraction,
  high: Fraction,
  start: Int,
  end: Int,
) {
  claim terminates
  claim never panics except ["deep recursion"]

  _ = (map.next_change(), map.size(), map.has(id), map.get(id), map.entries())
  _ = (map.next_step(), map.plan(id))
  _ = (map.rank(id), map.at_rank(start), map.in_ranks(start, end))
  _ = (map.between(low, high), map.count_between(low, high))
  _ = (map.count_below(low), map.count_at_most(high))
}

// A generic function is proved for the types that it's given, so these call each one with every
// kind of identifier that the README names.
pub fn use_with_ints(
  edit map: MovingMap<Int>,
  id: Int,
  new_id: Int,
  number: Fraction,
  stops: [Fraction],
  steps: [Step],
) {
  use_all(edit map, id, new_id, number, stops, steps)
}

pub fn use_with_texts(
  edit map: MovingMap<Text>,
  id: Text,
  new_id: Text,
  number: Fraction,
  stops: [Fraction],
  steps: [Step],
) {
  use_all(edit map, id, new_id, number, stops, steps)
}

pub fn use_with_pairs(
  edit map: MovingMap<(Text, Int)>,
  id: (Text, Int),
  new_id: (Text, Int),
  number: Fraction,
  stops: [Fraction],
  steps: [Step],
) {
  use_all(edit map, id, new_id, number, stops, steps)
}

fn use_all<Id: Key + Ordered + Copy + Owned>(
  edit map: MovingMap<Id>,
  id: Id,
  new_id: Id,
  number: Fraction,
  stops: [Fraction],
  steps: [Step],
) {
  _ = MovingMap<Id>.new(number)
  map.insert(id, number, number)
  _ = map.set_rate(id, number)
  _ = map.set_plan(id, steps)
  _ = long_advance_has_same_crossings(map, stops)
  _ = long_advance_has_same_events(map, stops)
  _ = advances_agree(map, number)
  _ = collect_visits(edit map, number)
  _ = collect_events(edit map, number)
  query_all(map, id, number, number, 0, 0)
  _ = map.rename(id, new_id)
  _ = map.remove(new_id)
}
