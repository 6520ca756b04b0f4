// The definitions that the claims in moving_keys.stet are written in terms of. None is compiled.

part of moving_keys

import ./agenda { goes_first }
import ./lineup { is_first_crossing, stays_in_order, swapped }

internal spec fn MovingMap.order(self) -> [Track<Id>] { @lineup.tracks() }

// Whether this entry is that track, as of now.
spec fn MovingMap.shows(self, entry: Entry<Id>, track: Track<Id>) -> Bool {
  entry.id == track.id and entry.rate == track.rate(@now) and track.has_value(@now, entry.value)
}

spec fn MovingMap.is_within(self, track: Track<Id>, low: Fraction, high: Fraction) -> Bool {
  track.height_over(low, @now) >= 0 and track.height_over(high, @now) <= 0
}

// No other entry has changed, and the old identifier is free unless it's the new one too. An edit
// that renames nothing gives the same identifier twice.
spec fn MovingMap.replaces_only(self, old_id: Id, id: Id, before: MovingMap<Id>) -> Bool {
  @now == before.now and (old_id == id or not @tracks.has(old_id)) and every other: Id {
    other == old_id or other == id or @tracks.get(other) == before.tracks.get(other)
  }
}

// Whether another entry has the same value and rate as this one.
spec fn MovingMap.is_tied(self, id: Id) -> Bool {
  @tracks.get(id) is some(track) and any other in @order() {
    other.id != id and other.meets(track, @now) and other.rate(@now) == track.rate(@now)
  }
}

internal spec fn MovingMap.is_advanced_from(self, before: MovingMap<Id>, time: Fraction) -> Bool {
  @now == time and identical(@tracks, before.tracks)
}

// The events that an advance has given to its `visit`.
internal spec fn handed_over<Id: Key + Ordered + Copy + Owned>() -> [Event<Id>] {
  hand_over<Id>.calls.filter_map(call => call.result)
}

// All that's promised of an advance's crossings.
spec fn MovingMap.is_report_since(self, crossings: [Crossing<Id>], before: MovingMap<Id>) -> Bool {
  opaque
  @is_full_report(crossings, before.now)
    and is_chronological(crossings)
    and is_sequence(crossings, before.order(), before.now, @order(), @now)
    and can_be_mirrored(crossings, ids_of(before.order()), ids_of(@order()))
}

// Each crossing is real, and each overtaking since the start is reported once.
internal spec fn MovingMap.is_full_report(
  self,
  crossings: [Crossing<Id>],
  start: Fraction,
) -> Bool {
  (every crossing in crossings { is_real(crossing, @tracks, start, @now) })
    and every _, a in @tracks {
      every _, b in @tracks { reports_pair(crossings, a, b, start, @now) }
    }
}

// There's one crossing for each moment at which `a` passes `b`, and no other. If neither takes a
// step, there's one in all if the two have changed order.
spec fn reports_pair<Id: Key + Ordered + Copy + Owned>(
  crossings: [Crossing<Id>],
  a: Track<Id>,
  b: Track<Id>,
  start: Fraction,
  end: Fraction,
) -> Bool {
  opaque
  (every moment: Fraction {
    times_passed_at(crossings, a.id, b.id, moment)
      == if start.is_below(moment) and not end.is_below(moment) and a.passes(b, moment) {
        1
      } else {
        0
      }
  })
    and if a.is_steady(start) and b.is_steady(start) {
      times_passed(crossings, a.id, b.id)
        == if a.is_before(b, start) and b.is_before(a, end) { 1 } else { 0 }
    }
}

// The crossings are between the edited entry and those that are level with it, here and now. Each
// pair that the edit reordered is reported once, and no other. The entry had `old_id` before.
spec fn MovingMap.is_report_of_edit(
  self,
  crossings: [Crossing<Id>],
  old_id: Id,
  id: Id,
  before: MovingMap<Id>,
) -> Bool {
  (every crossing in crossings {
    crossing.time == @now
      and (crossing.overtaker == id or crossing.overtaken == id)
      and @tracks.get(crossing.overtaker) is some(a)
      and @tracks.get(crossing.overtaken) is some(b)
      and a.meets(b, @now)
      and @tracks.get(id) is some(edited)
      and edited.has_value(@now, crossing.value)
  })
    and every _, a in @tracks {
      every _, b in @tracks {
        was_behind = before.is_behind(renamed(a.id, id, old_id), renamed(b.id, id, old_id))
        times_passed(crossings, a.id, b.id)
          == if was_behind and @is_behind(b.id, a.id) { 1 } else { 0 }
      }
    }
}

spec fn MovingMap.is_behind(self, id: Id, other: Id) -> Bool {
  @tracks.get(id) is some(a) and @tracks.get(other) is some(b) and a.is_before(b, @now)
}

// The two entries change order at the crossing's time, when both have its value. That time is after
// the start and no later than the end. If neither takes a step, the overtaker is the faster.
spec fn is_real<Id: Key + Ordered + Copy + Owned>(
  crossing: Crossing<Id>,
  tracks: Map<Id, Track<Id>>,
  start: Fraction,
  end: Fraction,
) -> Bool {
  tracks.get(crossing.overtaker) is some(a)
    and tracks.get(crossing.overtaken) is some(b)
    and a.passes(b, crossing.time)
    and (if a.is_steady(start) and b.is_steady(start) { b.rate(start).is_below(a.rate(start)) })
    and a.meets(b, crossing.time)
    and a.has_value(crossing.time, crossing.value)
    and start.is_below(crossing.time)
    and not end.is_below(crossing.time)
}

spec fn times_passed<Id: Key + Ordered + Copy + Owned>(
  crossings: [Crossing<Id>],
  overtaker: Id,
  overtaken: Id,
) -> Int {
  crossings.count(crossing => crossing.overtaker == overtaker and crossing.overtaken == overtaken)
}

spec fn times_passed_at<Id: Key + Ordered + Copy + Owned>(
  crossings: [Crossing<Id>],
  overtaker: Id,
  overtaken: Id,
  moment: Fraction,
) -> Int {
  crossings.count(
    crossing => crossing.overtaker == overtaker
      and crossing.overtaken == overtaken
      and crossing.time == moment
  )
}

spec fn is_chronological<Id: Key + Ordered + Copy + Owned>(crossings: [Crossing<Id>]) -> Bool {
  every i in 1..crossings.size { not crossings[i].time.is_below(crossings[i - 1].time) }
}

// Each crossing in turn is the one that's due next, and together they turn the order at the start
// into that at the end. Between one and the next, the order holds.
internal spec fn is_sequence<Id: Key + Ordered + Copy + Owned>(
  crossings: [Crossing<Id>],
  before: [Track<Id>],
  start: Fraction,
  after: [Track<Id>],
  end: Fraction,
) -> Bool {
  first = crossings.first() else return before == after and stays_in_order(before, start, end)
  is_next_swap(first, before, start)
    and is_sequence(crossings[1..], swapped(before, first.rank), first.time, after, end)
}

spec fn is_next_swap<Id: Key + Ordered + Copy + Owned>(
  crossing: Crossing<Id>,
  tracks: [Track<Id>],
  start: Fraction,
) -> Bool {
  is_first_crossing(tracks, crossing.rank, start, crossing.time)
    and crossing.overtaker == tracks[crossing.rank].id
    and crossing.overtaken == tracks[crossing.rank + 1].id
    and tracks[crossing.rank].has_value(crossing.time, crossing.value)
}

// A caller who swaps the items at `rank` and `rank + 1` for each crossing finds the two that it
// names there, and ends up with the new order.
spec fn can_be_mirrored<Id: Key + Ordered + Copy + Owned>(
  crossings: [Crossing<Id>],
  before: [Id],
  after: [Id],
) -> Bool {
  first = crossings.first() else return before == after
  rank = first.rank
  rank + 1 < before.size
    and before[rank] == first.overtaker
    and before[rank + 1] == first.overtaken
    and can_be_mirrored(
      crossings[1..],
      before.with_item_at(rank, first.overtaken).with_item_at(rank + 1, first.overtaker),
      after,
    )
}

spec fn ids_of<Id: Key + Ordered + Copy + Owned>(tracks: [Track<Id>]) -> [Id] {
  tracks.map(track => track.id)
}

spec fn renamed<Id: Key + Ordered + Copy + Owned>(id: Id, from: Id, to: Id) -> Id {
  if id == from { to } else { id }
}

spec fn renamed_ids<Id: Key + Ordered + Copy + Owned>(
  tracks: [Track<Id>],
  from: Id,
  to: Id,
) -> [Id] {
  tracks.map(track => renamed(track.id, from, to))
}

internal spec fn crossings_in<Id: Key + Ordered + Copy + Owned>(
  events: [Event<Id>],
) -> [Crossing<Id>] {
  events.filter_map(event => if event is :crossing(crossing) { crossing } else { none })
}

// The events are this many of the track's steps, from its first, and then only crossings.
spec fn starts_with_steps<Id: Key + Ordered + Copy + Owned>(
  events: [Event<Id>],
  track: Track<Id>,
  count: Int,
) -> Bool {
  count <= events.size and every at, event in events {
    if at < count {
      event is :step(step) and track.is_reported_by(step, at)
    } else {
      event is :crossing(_)
    }
  }
}

// All that's promised of an advance's steps and crossings together.
internal spec fn MovingMap.is_history_since(
  self,
  events: [Event<Id>],
  before: MovingMap<Id>,
) -> Bool {
  opaque
  @is_report_since(crossings_in(events), before)
    and @reports_steps(events, before.now)
    and are_in_event_order(events)
}

// Each entry's steps are just those that came due since the start, once each and in plan order.
spec fn MovingMap.reports_steps(self, events: [Event<Id>], start: Fraction) -> Bool {
  (every event in events {
    start.is_below(event.time())
      and not @now.is_below(event.time())
      and if event is :step(step) { @tracks.has(step.id) }
  })
    and every _, track in @tracks {
      are_steps_of(
        steps_by(events, track.id),
        track,
        track.motion.taken_by(start),
        track.motion.taken_by(@now),
      )
    }
}

spec fn steps_by<Id: Key + Ordered + Copy + Owned>(events: [Event<Id>], id: Id) -> [TakenStep<Id>] {
  events.filter_map(event => if event is :step(step) and step.id == id { step } else { none })
}

// These are the reports of the track's steps whose positions are at least `start` and less than
// `end`.
spec fn are_steps_of<Id: Key + Ordered + Copy + Owned>(
  steps: [TakenStep<Id>],
  track: Track<Id>,
  start: Int,
  end: Int,
) -> Bool {
  steps.size == end - start and every at, step in steps { track.is_reported_by(step, start + at) }
}

// The events are in order of time. At one moment the steps come first, by identifier.
spec fn are_in_event_order<Id: Key + Ordered + Copy + Owned>(events: [Event<Id>]) -> Bool {
  every j in 0..events.size {
    every i in 0..j { may_precede(events[i], events[j]) }
  }
}

spec fn may_precede<Id: Key + Ordered + Copy + Owned>(event: Event<Id>, later: Event<Id>) -> Bool {
  match later {
    :step(step) => may_precede_step(event, step.time, step.id)
    :crossing(crossing) => not crossing.time.is_below(event.time())
  }
}

spec fn may_precede_step<Id: Key + Ordered + Copy + Owned>(
  event: Event<Id>,
  due: Fraction,
  id: Id,
) -> Bool {
  match event {
    :step(step) => goes_first(step, due, id)
    :crossing(crossing) => crossing.time.is_below(due)
  }
}

spec fn Event.time(self) -> Fraction {
  match self {
    :step(step) => step.time
    :crossing(crossing) => crossing.time
  }
}
