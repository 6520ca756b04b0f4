// Why a sequence of swaps reports each overtaking once, and nothing else.

part of moving_keys

import ../track { only_faster_passes }

spec fn rank_after_swap(rank: Int, swap_rank: Int) -> Int {
  if rank == swap_rank { rank + 1 } else if rank == swap_rank + 1 { swap_rank } else { rank }
}

// The sequence may start partway through a moment, with some of that moment's swaps still to come.
proof fn moment_is_counted<Id: Key + Ordered + Copy + Owned>(
  crossings: [Crossing<Id>],
  before: [Track<Id>],
  start: Fraction,
  after: [Track<Id>],
  end: Fraction,
  i: Int,
  j: Int,
  moment: Fraction,
) {
  require is_sequence(crossings, before, start, after, end),
    has_distinct_ids(before),
    is_sorted(after, end)
  require 0 <= i < before.size, 0 <= j < before.size
  decreases crossings.size
  claim times_passed_at(crossings, before[i].id, before[j].id, moment)
    == if is_to_come(before[i], before[j], i < j, start, end, moment) { 1 } else { 0 }

  (a, b) = (before[i], before[j])
  until = if crossings.size > 0 { crossings[0].time } else { end }
  order.ranks_give_order(before, j, i, start, until, moment)
  order.ranks_give_passing(before, i, j, start, until, moment)
  equality_is_by_value(moment, start)
  equality_is_by_value(moment, until)
  order_is_total(a, b, moment)
  if crossings.first() is some(first) {
    next = swapped(before, first.rank)
    (next_i, next_j) = (rank_after_swap(i, first.rank), rank_after_swap(j, first.rank))
    moment_is_counted(crossings[1..], next, until, after, end, next_i, next_j, moment)
    sequence_is_chronological(crossings, before, start, after, end)

    // The first swap counts only if it's of these two, at this moment.
    prove next[next_i] == a and next[next_j] == b
    prove times_passed_at(crossings, a.id, b.id, moment)
      == times_passed_at(crossings[1..], a.id, b.id, moment)
        + if i == first.rank and j == i + 1 and until == moment { 1 } else { 0 }
  }
}

spec fn is_to_come<Id: Key + Ordered + Copy + Owned>(
  a: Track<Id>,
  b: Track<Id>,
  is_behind: Bool,
  start: Fraction,
  end: Fraction,
  moment: Fraction,
) -> Bool {
  if moment == start { return is_behind and b.is_before(a, start) }
  start.is_below(moment) and not end.is_below(moment) and a.passes(b, moment)
}

// Two tracks pass each other in turn.
proof fn passings_cancel<Id: Key + Ordered + Copy + Owned>(
  crossings: [Crossing<Id>],
  before: [Track<Id>],
  start: Fraction,
  after: [Track<Id>],
  end: Fraction,
  i: Int,
  j: Int,
) {
  require is_sequence(crossings, before, start, after, end),
    has_distinct_ids(before),
    is_sorted(after, end)
  require 0 <= i < before.size, 0 <= j < before.size
  decreases crossings.size
  claim times_passed(crossings, before[i].id, before[j].id)
      - times_passed(crossings, before[j].id, before[i].id)
    == (if i < j { 1 } else { 0 }) - if before[i].is_before(before[j], end) { 1 } else { 0 }

  order_is_total(before[i], before[j], end)
  if crossings.first() is some(first) {
    next = swapped(before, first.rank)
    (next_i, next_j) = (rank_after_swap(i, first.rank), rank_after_swap(j, first.rank))
    passings_cancel(crossings[1..], next, first.time, after, end, next_i, next_j)
    prove crossings == [first] + crossings[1..]
  }
}

spec fn is_meeting<Id: Key + Ordered + Copy + Owned>(
  crossing: Crossing<Id>,
  by_id: Map<Id, Track<Id>>,
) -> Bool {
  by_id.get(crossing.overtaker) is some(a)
    and by_id.get(crossing.overtaken) is some(b)
    and a.meets(b, crossing.time)
    and a.has_value(crossing.time, crossing.value)
}

proof fn swaps_are_meetings<Id: Key + Ordered + Copy + Owned>(
  crossings: [Crossing<Id>],
  before: [Track<Id>],
  start: Fraction,
  after: [Track<Id>],
  end: Fraction,
  by_id: Map<Id, Track<Id>>,
) {
  require is_sequence(crossings, before, start, after, end)
  require every track in before { by_id.get(track.id) == track }
  decreases crossings.size
  claim every crossing in crossings { is_meeting(crossing, by_id) }

  if crossings.first() is some(first) {
    swaps_are_meetings(crossings[1..], swapped(before, first.rank), first.time, after, end, by_id)
  }
}

spec fn MovingMap.leads_to(self, crossings: [Crossing<Id>], map: MovingMap<Id>) -> Bool {
  is_sequence(crossings, @order(), @now, map.order(), map.now) and identical(map.tracks, @tracks)
}

proof fn rank_exists<Id: Key + Ordered + Copy + Owned>(map: MovingMap<Id>, track: Track<Id>) {
  require map.tracks.get(track.id) == track
  claim map.order().find(track) is some(rank)
    and rank < map.order().size
    and map.order()[rank] == track
}

proof fn pair_is_counted<Id: Key + Ordered + Copy + Owned>(
  crossings: [Crossing<Id>],
  start: MovingMap<Id>,
  map: MovingMap<Id>,
  a: Track<Id>,
  b: Track<Id>,
  moment: Fraction,
) {
  require start.leads_to(crossings, map), start.tracks.get(a.id) == a, start.tracks.get(b.id) == b
  claim times_passed_at(crossings, a.id, b.id, moment)
    == if start.now.is_below(moment) and not map.now.is_below(moment) and a.passes(b, moment) {
      1
    } else {
      0
    }

  rank_exists(start, a)
  rank_exists(start, b)
  order_is_total(a, b, start.now)
  if start.order().find(a) is some(i) and start.order().find(b) is some(j) {
    moment_is_counted(crossings, start.order(), start.now, map.order(), map.now, i, j, moment)
  }
}

proof fn crossings_are_real<Id: Key + Ordered + Copy + Owned>(
  crossings: [Crossing<Id>],
  start: MovingMap<Id>,
  map: MovingMap<Id>,
) {
  require start.leads_to(crossings, map)
  claim every crossing in crossings { is_real(crossing, start.tracks, start.now, map.now) }

  swaps_are_meetings(crossings, start.order(), start.now, map.order(), map.now, start.tracks)
  prove every crossing in crossings { is_real(crossing, start.tracks, start.now, map.now) } by {
    if start.tracks.get(crossing.overtaker) is some(a)
        and start.tracks.get(crossing.overtaken) is some(b) {
      pair_is_counted(crossings, start, map, a, b, crossing.time)
      only_faster_passes(a, b, start.now, crossing.time)
    }
  }
}

proof fn pair_is_reported<Id: Key + Ordered + Copy + Owned>(
  crossings: [Crossing<Id>],
  start: MovingMap<Id>,
  map: MovingMap<Id>,
  a: Track<Id>,
  b: Track<Id>,
) {
  require start.leads_to(crossings, map), start.tracks.get(a.id) == a, start.tracks.get(b.id) == b
  claim reports_pair(crossings, a, b, start.now, map.now)

  prove every moment: Fraction {
    times_passed_at(crossings, a.id, b.id, moment)
      == if start.now.is_below(moment) and not map.now.is_below(moment) and a.passes(b, moment) {
        1
      } else {
        0
      }
  } by {
    pair_is_counted(crossings, start, map, a, b, moment)
  }

  if a.is_steady(start.now) and b.is_steady(start.now) {
    steady_pair_is_counted(crossings, start, map, a, b)
  }
}

// Only the faster of two steady tracks passes the other, so it can't do so twice.
proof fn steady_pair_is_counted<Id: Key + Ordered + Copy + Owned>(
  crossings: [Crossing<Id>],
  start: MovingMap<Id>,
  map: MovingMap<Id>,
  a: Track<Id>,
  b: Track<Id>,
) {
  require start.leads_to(crossings, map), start.tracks.get(a.id) == a, start.tracks.get(b.id) == b
  require a.is_steady(start.now), b.is_steady(start.now)
  claim times_passed(crossings, a.id, b.id)
    == if a.is_before(b, start.now) and b.is_before(a, map.now) { 1 } else { 0 }

  crossings_are_real(crossings, start, map)
  (slow, fast) = if b.rate(start.now).is_below(a.rate(start.now)) { (b, a) } else { (a, b) }
  prove every crossing in crossings {
    crossing.overtaker != slow.id or crossing.overtaken != fast.id
  }

  order_is_total(a, b, start.now)
  order_is_total(a, b, map.now)

  // Both are in the order, so the two `find`s succeed.
  rank_exists(start, a)
  rank_exists(start, b)
  if start.order().find(a) is some(i) and start.order().find(b) is some(j) {
    passings_cancel(crossings, start.order(), start.now, map.order(), map.now, i, j)
  }
}

// All that's promised of an advance's crossings follows from their being a sequence.
internal proof fn sequence_is_report<Id: Key + Ordered + Copy + Owned>(
  crossings: [Crossing<Id>],
  start: MovingMap<Id>,
  map: MovingMap<Id>,
) {
  require is_sequence(crossings, start.order(), start.now, map.order(), map.now),
    map.is_advanced_from(start, map.now)
  claim map.is_report_since(crossings, start) and map.is_full_report(crossings, start.now)
  claim not map.now.is_below(start.now)

  crossings_are_real(crossings, start, map)
  sequence_is_chronological(crossings, start.order(), start.now, map.order(), map.now)
  sequence_can_be_mirrored(crossings, start.order(), start.now, map.order(), map.now)
  prove every _, a in map.tracks {
    every _, b in map.tracks { reports_pair(crossings, a, b, start.now, map.now) }
  } by {
    pair_is_reported(crossings, start, map, a, b)
  }
}
