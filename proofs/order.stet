// Why swapping the neighbors that cross is enough to keep a lineup sorted.

part of order

import ../track { before_is_transitive, gaps_add_up, heights_keep_order, order_is_total }

// A binary search only looks at the tracks on each side of its answer, but that settles the rest.
proof fn splits_at<Id: Key + Ordered + Copy + Owned>(
  tracks: [Track<Id>],
  track: Track<Id>,
  rank: Int,
  time: Fraction,
) {
  require is_sorted(tracks, time), 0 <= rank <= tracks.size
  require rank == 0 or tracks[rank - 1].is_before(track, time)
  require rank == tracks.size or not tracks[rank].is_before(track, time)
  claim every i in 0..tracks.size { tracks[i].is_before(track, time) == (i < rank) }
  claim if tracks.has(track) { rank < tracks.size and tracks[rank] == track }

  prove every i in 0..rank { tracks[i].is_before(track, time) } by {
    before_is_transitive(tracks[i], tracks[rank - 1], track, time)
  }

  order_is_total(track, track, time)
}

// If the neighbors are in order, so is every pair.
proof fn neighbors_suffice<Id: Key + Ordered + Copy + Owned>(
  tracks: [Track<Id>],
  i: Int,
  j: Int,
  time: Fraction,
) {
  require 0 <= i < j < tracks.size
  require every rank in 0..tracks.size - 1 { tracks[rank].is_before(tracks[rank + 1], time) }
  decreases j
  claim tracks[i].is_before(tracks[j], time)

  if i < j - 1 {
    neighbors_suffice(tracks, i, j - 1, time)
    before_is_transitive(tracks[i], tracks[j - 1], tracks[j], time)
  }
}
