// Why swapping the neighbors that cross is enough to keep a lineup sorted.

part of order

import ../lineup { is_closing }
import ../track {
  before_is_transitive, gaps_add_up, heights_keep_order, order_is_total, passes_when_they_meet,
  stays_behind,
}

// A binary search only looks at the tracks on each side of its answer, but that settles the rest.
proof fn splits_at<Id: Key + Ordered + Copy + Owned>(
  tracks: [Track<Id>],
  track: Track<Id>,
  rank: Int,
  time: Fraction,
) {
  require is_sorted(tracks, time), 0 <= rank <= tracks.size
  require rank == 0 or tracks[rank - 1].is_before(track, time)
  require rank == tracks.size or not tracks[rank].is_before(track, time)
  claim every i in 0..tracks.size { tracks[i].is_before(track, time) == (i < rank) }
  claim if tracks.has(track) { rank < tracks.size and tracks[rank] == track }

  prove every i in 0..rank { tracks[i].is_before(track, time) } by {
    before_is_transitive(tracks[i], tracks[rank - 1], track, time)
  }

  order_is_total(track, track, time)
}

// If the neighbors are in order, so is every pair.
proof fn neighbors_suffice<Id: Key + Ordered + Copy + Owned>(
  tracks: [Track<Id>],
  i: Int,
  j: Int,
  time: Fraction,
) {
  require 0 <= i < j < tracks.size
  require every rank in 0..tracks.size - 1 { tracks[rank].is_before(tracks[rank + 1], time) }
  decreases j
  claim tracks[i].is_before(tracks[j], time)

  if i < j - 1 {
    neighbors_suffice(tracks, i, j - 1, time)
    before_is_transitive(tracks[i], tracks[j - 1], tracks[j], time)
  }
}

// A swap that's due by the end puts one pair in its final order, and leaves the others as they
// were.
pub proof fn swap_stays_between<Id: Key + Ordered + Copy + Owned>(
  tracks: [Track<Id>],
  rank: Int,
  moment: Fraction,
  start: Fraction,
  end: Fraction,
) {
  require is_closing(tracks, rank),
    tracks[rank].meets(tracks[rank + 1], moment),
    not end.is_below(moment)
  claim if is_between(tracks, start, end) { is_between(swapped(tracks, rank), start, end) }

  passes_when_they_meet(tracks[rank], tracks[rank + 1], moment, end)
  order_is_total(tracks[rank], tracks[rank + 1], end)
}

// Once no more swaps are due, the lineup is sorted.
pub proof fn arrives_sorted<Id: Key + Ordered + Copy + Owned>(
  lineup: Lineup<Id>,
  start: Fraction,
  end: Fraction,
) {
  spec tracks = lineup.tracks()

  require is_between(tracks, start, end), not end.is_below(start), is_clear_until(lineup, end)

  claim is_sorted(tracks, end)

  prove every rank in 0..tracks.size - 1 { tracks[rank].is_before(tracks[rank + 1], end) } by {
    if is_closing(tracks, rank) {
      lineup.nothing_is_sooner(rank, end)
    } else {
      stays_behind(tracks[rank], tracks[rank + 1], start, end)
    }
  }

  prove every j in 0..tracks.size {
    every i in 0..j { tracks[i].is_before(tracks[j], end) }
  } by {
    neighbors_suffice(tracks, i, j, end)
  }
}

// A sorted lineup stays sorted until its soonest crossing, and no longer.
pub proof fn stays_sorted_while_clear<Id: Key + Ordered + Copy + Owned>(
  lineup: Lineup<Id>,
  start: Fraction,
  end: Fraction,
) {
  spec tracks = lineup.tracks()

  require is_sorted(tracks, start)

  claim end.is_below(start) or is_sorted(tracks, end) == is_clear_until(lineup, end)

  if is_clear_until(lineup, end) {
    if not end.is_below(start) { arrives_sorted(lineup, start, end) }
  } else if lineup.soonest() is some(next) {
    passes_when_they_meet(tracks[next.rank], tracks[next.rank + 1], next.time, end)
  }
}

pub proof fn soonest_is_first<Id: Key + Ordered + Copy + Owned>(lineup: Lineup<Id>) {
  spec tracks = lineup.tracks()
  claim if lineup.soonest() is some(next) { is_first_crossing(tracks, next.rank, next.time) }

  if lineup.soonest() is some(next) {
    prove every i in 0..tracks.size - 1 {
      if is_closing(tracks, i) {
        tracks[i].gap_to(tracks[i + 1], next.time) >= if i < next.rank { 1 } else { 0 }
      }
    } by {
      lineup.nothing_is_sooner(i, next.time)
    }
  }
}

// The first crossing can't be in the past, and the two tracks that it swaps are level.
pub proof fn swap_keeps_values_rising<Id: Key + Ordered + Copy + Owned>(
  tracks: [Track<Id>],
  rank: Int,
  clock: Fraction,
  moment: Fraction,
) {
  require is_first_crossing(tracks, rank, moment), has_rising_values(tracks, clock)
  claim not moment.is_below(clock) and has_rising_values(swapped(tracks, rank), moment)

  (a, b) = (tracks[rank], tracks[rank + 1])
  passes_when_they_meet(a, b, moment, clock)
  prove every i in 0..tracks.size - 1 { tracks[i].gap_to(tracks[i + 1], moment) >= 0 } by {
    if not is_closing(tracks, i) { stays_behind(tracks[i], tracks[i + 1], clock, moment) }
  }

  if rank > 0 { gaps_add_up(tracks[rank - 1], a, b, moment) }
  if rank + 2 < tracks.size { gaps_add_up(a, b, tracks[rank + 2], moment) }
}
