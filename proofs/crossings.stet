// Why an advance reports each overtaking once, and in order of time.

part of moving_keys

import ../lineup { is_closing }
import ../fraction { order_is_transitive }
import ../track { order_changes_once, order_is_total, passes_when_they_meet }

// The crossings so far are those of the pairs that are no longer in their starting order.
spec fn counts_each_swap<Id: Key + Ordered + Copy + Owned>(
  crossings: [Crossing<Id>],
  tracks: [Track<Id>],
  start: Fraction,
) -> Bool {
  opaque
  every i in 0..tracks.size {
    every j in 0..tracks.size {
      times_passed(crossings, tracks[i].id, tracks[j].id)
        == if j < i and tracks[i].is_before(tracks[j], start) { 1 } else { 0 }
    }
  }
}

spec fn last_time<Id: Key + Ordered + Copy + Owned>(
  crossings: [Crossing<Id>],
  start: Fraction,
) -> Fraction {
  if crossings.size == 0 { start } else { crossings[crossings.size - 1].time }
}

proof fn starts_with_no_swaps<Id: Key + Ordered + Copy + Owned>(
  crossings: [Crossing<Id>],
  tracks: [Track<Id>],
  start: Fraction,
) {
  require is_sorted(tracks, start), crossings.size == 0
  claim counts_each_swap(crossings, tracks, start) and order.has_rising_values(tracks, start)

  prove every i in 0..tracks.size {
    every j in 0..i { not tracks[i].is_before(tracks[j], start) }
  } by {
    order_is_total(tracks[i], tracks[j], start)
  }
}

proof fn swap_is_real<Id: Key + Ordered + Copy + Owned>(
  crossing: Crossing<Id>,
  tracks: [Track<Id>],
  by_id: Map<Id, Track<Id>>,
  start: Fraction,
  end: Fraction,
) {
  require is_next_swap(crossing, tracks),
    not end.is_below(crossing.time),
    order.is_between(tracks, start, end)
  require every track in tracks { by_id.get(track.id) == track }
  claim is_real(crossing, by_id, start, end)

  passes_when_they_meet(tracks[crossing.rank], tracks[crossing.rank + 1], crossing.time, start)
  passes_when_they_meet(tracks[crossing.rank], tracks[crossing.rank + 1], crossing.time, end)
}

proof fn swap_is_counted<Id: Key + Ordered + Copy + Owned>(
  crossing: Crossing<Id>,
  earlier: [Crossing<Id>],
  tracks: [Track<Id>],
  start: Fraction,
  end: Fraction,
) {
  require is_next_swap(crossing, tracks),
    not end.is_below(crossing.time),
    order.is_between(tracks, start, end)
  require counts_each_swap(earlier, tracks, start)
  claim counts_each_swap(earlier + [crossing], order.swapped(tracks, crossing.rank), start)

  passes_when_they_meet(tracks[crossing.rank], tracks[crossing.rank + 1], crossing.time, end)
  order_is_total(tracks[crossing.rank], tracks[crossing.rank + 1], start)
  unfold counts_each_swap(earlier, tracks, start)
}

proof fn swap_is_latest<Id: Key + Ordered + Copy + Owned>(
  crossing: Crossing<Id>,
  earlier: [Crossing<Id>],
  tracks: [Track<Id>],
  start: Fraction,
) {
  require is_next_swap(crossing, tracks),
    is_chronological(earlier),
    order.has_rising_values(tracks, last_time(earlier, start))
  claim is_chronological(earlier + [crossing])
  claim order.has_rising_values(order.swapped(tracks, crossing.rank), crossing.time)

  order.swap_keeps_values_rising(tracks, crossing.rank, last_time(earlier, start), crossing.time)
}

proof fn counts_are_complete<Id: Key + Ordered + Copy + Owned>(
  crossings: [Crossing<Id>],
  tracks: [Track<Id>],
  start: Fraction,
  end: Fraction,
) {
  require counts_each_swap(crossings, tracks, start), is_sorted(tracks, end)
  claim every a in tracks {
    every b in tracks {
      times_passed(crossings, a.id, b.id)
        == if a.is_before(b, start) and b.is_before(a, end) { 1 } else { 0 }
    }
  }

  prove every i in 0..tracks.size {
    every j in 0..tracks.size { tracks[j].is_before(tracks[i], end) == (j < i) }
  } by {
    order_is_total(tracks[i], tracks[j], end)
  }
}

// The reports of two advances in a row make a full report of both.
internal proof fn reports_join<Id: Key + Ordered + Copy + Owned>(
  start: Fraction,
  first: [Crossing<Id>],
  midway: MovingMap<Id>,
  second: [Crossing<Id>],
  map: MovingMap<Id>,
) {
  require not midway.now.is_below(start), midway.is_full_report(first, start)
  require not map.now.is_below(midway.now),
    map.is_advanced_from(midway, map.now),
    map.is_full_report(second, midway.now)
  claim map.is_full_report(first + second, start) and not map.now.is_below(start)

  prove every _, a in map.tracks {
    every _, b in map.tracks {
      times_passed(first + second, a.id, b.id)
        == if a.is_before(b, start) and b.is_before(a, map.now) { 1 } else { 0 }
    }
  } by {
    order_changes_once(a, b, start, midway.now, map.now)
    order_changes_once(b, a, start, midway.now, map.now)
    order_is_total(a, b, midway.now)
  }
}

// Before any time has passed, there's nothing to report.
internal proof fn empty_report_is_full<Id: Key + Ordered + Copy + Owned>(
  crossings: [Crossing<Id>],
  map: MovingMap<Id>,
) {
  require crossings.size == 0
  claim map.is_full_report(crossings, map.now)
}
