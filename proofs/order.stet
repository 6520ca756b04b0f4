// Why the order of all the tracks follows from that of neighbors.

part of order

import ../fraction { equality_is_by_value }
import ../lineup { is_first_crossing, stays_in_order }
import ../track {
  before_is_transitive, heights_keep_order, order_is_total, passes_after_trailing, stays_behind,
  trails_is_transitive, trails_split,
}

// A binary search only looks at the tracks on each side of its answer, but that settles the rest.
proof fn splits_at<Id: Key + Ordered + Copy + Owned>(
  tracks: [Track<Id>],
  track: Track<Id>,
  rank: Int,
  time: Fraction,
) {
  require is_sorted(tracks, time), 0 <= rank <= tracks.size
  require rank == 0 or tracks[rank - 1].is_before(track, time)
  require rank == tracks.size or not tracks[rank].is_before(track, time)
  claim every i in 0..tracks.size { tracks[i].is_before(track, time) == (i < rank) }
  claim if tracks.has(track) { rank < tracks.size and tracks[rank] == track }

  prove every i in 0..rank { tracks[i].is_before(track, time) } by {
    before_is_transitive(tracks[i], tracks[rank - 1], track, time)
  }

  order_is_total(track, track, time)
}

// If the neighbors stay in order, so does every pair.
proof fn neighbors_suffice<Id: Key + Ordered + Copy + Owned>(
  tracks: [Track<Id>],
  i: Int,
  j: Int,
  start: Fraction,
  end: Fraction?,
) {
  require 0 <= i < j < tracks.size, stays_in_order(tracks, start, end)
  decreases j
  claim tracks[i].trails(tracks[j], start, end)

  if i < j - 1 {
    neighbors_suffice(tracks, i, j - 1, start, end)
    trails_is_transitive(tracks[i], tracks[j - 1], tracks[j], start, end)
  }
}

pub proof fn spans_join<Id: Key + Ordered + Copy + Owned>(
  tracks: [Track<Id>],
  start: Fraction,
  middle: Fraction,
  end: Fraction,
) {
  require stays_in_order(tracks, start, middle), stays_in_order(tracks, middle, end)
  claim stays_in_order(tracks, start, end)
}

// While the order holds, the ranks of two tracks say which comes first.
pub proof fn ranks_give_order<Id: Key + Ordered + Copy + Owned>(
  tracks: [Track<Id>],
  i: Int,
  j: Int,
  start: Fraction,
  end: Fraction?,
  time: Fraction,
) {
  require 0 <= i < tracks.size, 0 <= j < tracks.size, stays_in_order(tracks, start, end)
  claim if time.is_in_span(start, end) { tracks[i].is_before(tracks[j], time) == (i < j) }

  order_is_total(tracks[i], tracks[j], time)
  if i != j and time.is_in_span(start, end) {
    neighbors_suffice(tracks, min(i, j), max(i, j), start, end)
  }
}

// While the order holds, and at the moment when it ends, only a track of lower rank can pass.
pub proof fn ranks_give_passing<Id: Key + Ordered + Copy + Owned>(
  tracks: [Track<Id>],
  i: Int,
  j: Int,
  start: Fraction,
  end: Fraction,
  moment: Fraction,
) {
  require 0 <= i < tracks.size, 0 <= j < tracks.size, stays_in_order(tracks, start, end)
  claim if start.is_below(moment) and not end.is_below(moment) {
    tracks[i].passes(tracks[j], moment) == (i < j and tracks[j].is_before(tracks[i], moment))
  }

  order_is_total(tracks[i], tracks[j], moment)
  if i != j and start.is_below(moment) and not end.is_below(moment) {
    (low, high) = (tracks[min(i, j)], tracks[max(i, j)])
    neighbors_suffice(tracks, min(i, j), max(i, j), start, end)
    trails_split(low, high, start, moment, end)
    passes_after_trailing(low, high, start, moment)
  }
}

// The tracks are sorted for as long as their order holds.
pub proof fn stays_sorted<Id: Key + Ordered + Copy + Owned>(
  tracks: [Track<Id>],
  start: Fraction,
  end: Fraction?,
  time: Fraction,
) {
  require has_distinct_ids(tracks), stays_in_order(tracks, start, end), time.is_in_span(start, end)
  claim is_sorted(tracks, time) and stays_in_order(tracks, start, time)

  prove every j in 0..tracks.size {
    every i in 0..j { tracks[i].is_before(tracks[j], time) }
  } by {
    ranks_give_order(tracks, i, j, start, end, time)
  }
}

// A crossing that's still to come is in the future, and without steps it's for good.
pub proof fn crossing_unsorts<Id: Key + Ordered + Copy + Owned>(
  tracks: [Track<Id>],
  rank: Int,
  start: Fraction,
  moment: Fraction,
) {
  require is_sorted(tracks, start), is_first_crossing(tracks, rank, start, moment)
  claim start.is_below(moment) and not is_sorted(tracks, moment)
  claim if tracks.all(track => track.is_steady(start)) {
    every time: Fraction { time.is_below(moment) or not is_sorted(tracks, time) }
  }

  (a, b) = (tracks[rank], tracks[rank + 1])
  equality_is_by_value(start, moment)
  order_is_total(a, b, moment)
  if a.is_steady(start) and b.is_steady(start) {
    stays_behind(a, b, start, start, moment)
    prove every time: Fraction {
      if not time.is_below(moment) { not a.is_before(b, time) }
    } by {
      stays_behind(b, a, start, moment, time)
      order_is_total(a, b, time)
    }
  }
}
