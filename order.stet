// Finds, adds and removes tracks in a lineup that's sorted as of some time, which each call is
// given.

part proofs/order

import ./fraction { Fraction }
import ./lineup { Lineup }
import ./track { Track }
import ./tree { Boundary }

// The place that a track has in the order at some time.
type Place<Id: Key + Ordered + Copy + Owned> { track: read Track<Id>, time: read Fraction }

Place<Id: Key + Ordered + Copy + Owned> is Boundary<Track<Id>> {
  spec fn lies_after(self, other: Track<Id>) -> Bool { other.is_before(@track, @time) }
  fn is_after(self, other: Track<Id>) -> Bool { other.precedes(@track, @time) }
}

// The place just below or just above the tracks that have some value at some time.
pub data Level<Id> { value: Fraction, time: Fraction, is_above: Bool }

pub Level<Id: Key + Ordered + Copy + Owned> is Boundary<Track<Id>> {
  spec fn lies_after(self, track: Track<Id>) -> Bool {
    height = track.height_over(@value, @time)
    if @is_above { height <= 0 } else { height < 0 }
  }

  fn is_after(self, track: Track<Id>) -> Bool {
    side = track.compare_value(@value, @time)
    if @is_above { side <= 0 } else { side < 0 }
  }
}

// Returns the rank that a track has, or would have if it were added.
pub fn rank_of<Id: Key + Ordered + Copy + Owned>(
  lineup: Lineup<Id>,
  track: Track<Id>,
  time: Fraction,
) -> Size {
  spec tracks = lineup.tracks()
  proved require is_sorted(tracks, time)
  claim result <= tracks.size
  claim every rank, other in tracks { other.is_before(track, time) == (rank < result) }
  claim if tracks.has(track) { result < tracks.size and tracks[result] == track }

  rank = lineup.count_before(Place { track, time })
  proof splits_at(tracks, track, rank, time)
  rank
}

// Returns how many tracks are before a level.
pub fn count_before<Id: Key + Ordered + Copy + Owned>(
  lineup: Lineup<Id>,
  level: Level<Id>,
) -> Size {
  spec tracks = lineup.tracks()
  proved require is_sorted(tracks, level.time)
  claim result <= tracks.size
  claim every rank, track in tracks { level.lies_after(track) == (rank < result) }

  count = lineup.count_before(level)
  prove every i in 0..count - 1 { level.lies_after(tracks[i]) } by {
    heights_keep_order(tracks[i], tracks[count - 1], level.value, level.time)
  }

  prove every i in count + 1..tracks.size { not level.lies_after(tracks[i]) } by {
    heights_keep_order(tracks[count], tracks[i], level.value, level.time)
  }

  count
}

// Adds a track where it belongs, and returns its rank.
pub fn insert<Id: Key + Ordered + Copy + Owned>(
  edit lineup: Lineup<Id>,
  track: Track<Id>,
  time: Fraction,
) -> Size {
  spec before = (old lineup).tracks()
  proved require lineup.is_at(time),
    is_sorted(before, time),
    every other in before { other.id != track.id }
  claim result <= before.size
    and identical(lineup.tracks(), before[..result] + [track] + before[result..])
  claim lineup.is_at(time) and is_sorted(lineup.tracks(), time)
  claim every other: Track<Id> {
    lineup.tracks().has(other) == (before.has(other) or other == track)
  }

  rank = rank_of(lineup, track, time)
  prove every i in rank..before.size { track.is_before(before[i], time) } by {
    order_is_total(track, before[i], time)
  }

  lineup.insert(rank, track, time)
  rank
}

// Removes a track, and returns the rank that it had.
pub fn remove<Id: Key + Ordered + Copy + Owned>(
  edit lineup: Lineup<Id>,
  track: Track<Id>,
  time: Fraction,
) -> Size {
  spec before = (old lineup).tracks()
  proved require lineup.is_at(time), is_sorted(before, time), before.has(track)
  claim result < before.size and before[result] == track
  claim identical(lineup.tracks(), before.without(result))
  claim lineup.is_at(time) and is_sorted(lineup.tracks(), time)
  claim every other: Track<Id> {
    lineup.tracks().has(other) == (before.has(other) and other.id != track.id)
  }

  rank = rank_of(lineup, track, time)
  lineup.remove(rank, time)
  rank
}

// The claims are written in terms of these definitions.

// The tracks are in the order of a fresh sort, and no two have the same identifier.
pub spec fn is_sorted<Id: Key + Ordered + Copy + Owned>(
  tracks: [Track<Id>],
  time: Fraction,
) -> Bool {
  every j in 0..tracks.size {
    every i in 0..j {
      tracks[i].id != tracks[j].id and tracks[i].is_before(tracks[j], time)
    }
  }
}

pub spec fn has_distinct_ids<Id: Key + Ordered + Copy + Owned>(tracks: [Track<Id>]) -> Bool {
  every j in 0..tracks.size {
    every i in 0..j { tracks[i].id != tracks[j].id }
  }
}

// No crossing is predicted up to and including this time.
pub spec fn is_clear_until<Id: Key + Ordered + Copy + Owned>(
  lineup: Lineup<Id>,
  time: Fraction,
) -> Bool {
  if lineup.soonest() is some(next) { time.is_below(next.time) } else { true }
}
