// A row of tracks, in which each knows when it will overtake the one after it. Only neighbors need
// a prediction, since two tracks have to be neighbors before they can change places.

import ./fraction { Fraction }
import ./line { gap_is_opposite }
import ./track { Track, gaps_add_up, trails_split }
import ./tree { Boundary, Slot, Soonest, Tree }

// Two tracks may cross several times, so a prediction is of their first crossing from some time on.
// A lineup keeps no time of its own, and each edit is given the map's.
pub type Lineup<Id: Key + Ordered + Copy + Owned> { tree: Tree<Track<Id>> }
  claim @tree.has_balance()

pub fn Lineup.new() -> Lineup<Id> {
  claim result.tracks().size == 0 and every time: Fraction { result.is_at(time) }

  Lineup { tree: Tree.new() }
}

pub fn Lineup.size(self) -> Size {
  claim result == @tracks().size

  @tree.size
}

pub fn Lineup.get(self, rank: Int) -> read Track<Id> {
  proved require 0 <= rank < @size()
  claim identical(result, @tracks()[rank])

  @tree.get(rank)
}

// Returns the tracks whose ranks are at least `start` and less than `end`.
pub fn Lineup.slice(self, start: Int, end: Int) -> List<Track<Id>> {
  proved require 0 <= start <= end <= @size()
  claim identical(result, @tracks()[start..end])

  @tree.slice(start, end)
}

// Counts the tracks before a boundary, which all have to come before those that aren't.
pub fn Lineup.count_before(self, boundary: any Boundary<Track<Id>>) -> Size {
  claim result <= @size()
  claim result == 0 or boundary.lies_after(@tracks()[result - 1])
  claim result == @size() or not boundary.lies_after(@tracks()[result])

  @tree.count_before(boundary)
}

// Returns the first overtaking to come, with the rank of the track that overtakes.
pub fn Lineup.soonest(self) -> Soonest? { @tree.soonest }

pub fn Lineup.insert(edit self, rank: Int, take track: Track<Id>, now: Fraction) {
  spec before = (old self).tracks()
  proved require @is_at(now), 0 <= rank <= @size()
  proved require rank == 0 or @tracks()[rank - 1].gap_to(track, now) >= 0
  proved require rank == @size() or track.gap_to(@tracks()[rank], now) >= 0
  claim @is_at(now) and identical(@tracks(), before[..rank] + [old track] + before[rank..])

  @tree.insert(rank, slot_behind(@tree, track, rank, now))
  predict_behind(edit @tree, rank, now)
}

pub fn Lineup.remove(edit self, rank: Int, now: Fraction) {
  proved require @is_at(now), 0 <= rank < @size()
  claim @is_at(now) and identical(@tracks(), (old self).tracks().without(rank))

  proof if 0 < rank < @size() - 1 { gap_spans_track(self, rank, now) }
  _ = @tree.remove(rank)
  predict_behind(edit @tree, rank, now)
}

// Swaps the track at this rank with the one after it, which is level with it.
pub fn Lineup.swap(edit self, rank: Int, now: Fraction) {
  spec before = (old self).tracks()
  proved require @is_at(now),
    0 <= rank < @size() - 1,
    @tracks()[rank].meets(@tracks()[rank + 1], now)
  claim @is_at(now) and identical(@tracks(), swapped(before, rank))

  proof if rank > 0 { gap_spans_track(self, rank, now) }
  proof if rank + 2 < @size() { gap_spans_track(self, rank + 1, now) }
  proof gap_is_opposite(before[rank].motion.line(now), before[rank + 1].motion.line(now), now)
  first = copy @tree.get(rank)
  second = copy @tree.get(rank + 1)
  @tree.set(rank + 1, slot_behind(@tree, first, rank + 2, now))
  @tree.set(rank, slot_behind(@tree, second, rank + 1, now))
  predict_behind(edit @tree, rank, now)
}

// Makes a slot for a track that will be just behind the one that has this rank, if there is one.
fn slot_behind<Id: Key + Ordered + Copy + Owned>(
  tree: Tree<Track<Id>>,
  take track: Track<Id>,
  rank: Int,
  now: Fraction,
) -> Slot<Track<Id>> {
  proved require 0 <= rank, rank >= tree.size or track.gap_to(tree.slots()[rank].item, now) >= 0
  claim identical(result.item, old track)
  claim if rank < tree.size {
    result.item.trails_just_until(tree.slots()[rank].item, now, result.due)
  } else {
    result.due is none
  }

  due = if rank < tree.size { track.overtakes_at(tree.get(rank), now) } else { none }
  Slot { item: track, due }
}

// Renews the prediction of the track that's just behind this rank, since it has a new neighbor.
fn predict_behind<Id: Key + Ordered + Copy + Owned>(
  edit tree: Tree<Track<Id>>,
  rank: Int,
  now: Fraction,
) {
  proved require 0 <= rank <= tree.size
  proved require if 0 < rank < tree.size {
    tree.slots()[rank - 1].item.gap_to(tree.slots()[rank].item, now) >= 0
  }

  proved require every other in 0..tree.size {
    other == rank - 1 or is_predicted(tree.slots(), other, now)
  }

  claim every other in 0..tree.size { is_predicted(tree.slots(), other, now) }
  claim identical(tree.slots().map(slot => slot.item), (old tree).slots().map(slot => slot.item))
  claim if (old tree).has_balance() { tree.has_balance() }

  if rank > 0 {
    tree.set(rank - 1, slot_behind(tree, tree.get(rank - 1), rank, now))
  }
}

// The claims are written in terms of these definitions.

pub spec fn Lineup.tracks(self) -> [Track<Id>] { @tree.slots().map(slot => slot.item) }

// Each prediction is of the first crossing from this time on.
pub spec fn Lineup.is_at(self, time: Fraction) -> Bool {
  opaque
  every rank in 0..@tree.size { is_predicted(@tree.slots(), rank, time) }
}

// Each track trails the next from `start` until just before `end`, or forever if there's no end.
pub spec fn stays_in_order<Id: Key + Ordered + Copy + Owned>(
  tracks: [Track<Id>],
  start: Fraction,
  end: Fraction?,
) -> Bool {
  (if end is some(last) { not last.is_below(start) })
    and every rank in 0..tracks.size - 1 { tracks[rank].trails(tracks[rank + 1], start, end) }
}

// The order holds from `start` until this moment. Then the track at this rank and the next are the
// lowest pair that's out of order.
pub spec fn is_first_crossing<Id: Key + Ordered + Copy + Owned>(
  tracks: [Track<Id>],
  rank: Int,
  start: Fraction,
  moment: Fraction,
) -> Bool {
  0 <= rank < tracks.size - 1
    and stays_in_order(tracks, start, moment)
    and tracks[rank].meets(tracks[rank + 1], moment)
    and not tracks[rank].is_before(tracks[rank + 1], moment)
    and every lower in 0..rank { tracks[lower].is_before(tracks[lower + 1], moment) }
}

pub spec fn swapped<Id: Key + Ordered + Copy + Owned>(
  tracks: [Track<Id>],
  rank: Int,
) -> [Track<Id>] {
  require 0 <= rank < tracks.size - 1

  tracks.with_item_at(rank, tracks[rank + 1]).with_item_at(rank + 1, tracks[rank])
}

spec fn is_predicted<Id: Key + Ordered + Copy + Owned>(
  slots: [Slot<Track<Id>>],
  rank: Int,
  now: Fraction,
) -> Bool {
  require 0 <= rank < slots.size

  if rank + 1 < slots.size {
    slots[rank].item.trails_just_until(slots[rank + 1].item, now, slots[rank].due)
  } else {
    slots[rank].due is none
  }
}

// The soonest prediction is of the first overtaking to come.
pub proof fn Lineup.soonest_comes_first(self, now: Fraction) {
  require @is_at(now)
  claim if @soonest() is some(next) {
    is_first_crossing(@tracks(), next.rank, now, next.time)
  } else {
    stays_in_order(@tracks(), now, none)
  }

  if @tree.soonest is some(next) { is_predicted_from(@tree, now, next.time) }
}

// Time can move on as far as the soonest crossing, with no change to the lineup.
pub proof fn Lineup.is_still_at(self, now: Fraction, time: Fraction) {
  require @is_at(now), not time.is_below(now)
  require if @soonest() is some(next) { not next.time.is_below(time) }
  claim @is_at(time)

  is_predicted_from(@tree, now, time)
}

// Every prediction still holds at any time up to the soonest one.
proof fn is_predicted_from<Id: Key + Ordered + Copy + Owned>(
  tree: Tree<Track<Id>>,
  now: Fraction,
  time: Fraction,
) {
  spec slots = tree.slots()

  require every rank in 0..slots.size { is_predicted(slots, rank, now) }
  require not time.is_below(now) or (tree.soonest is some(next) and next.time == time)
  require if tree.soonest is some(next) { not next.time.is_below(time) }

  claim not time.is_below(now)
  claim every rank in 0..slots.size { is_predicted(slots, rank, time) }
  claim every rank in 0..slots.size - 1 {
    (track, ahead) = (slots[rank].item, slots[rank + 1].item)
    track.trails(ahead, now, time)
      and track.gap_to(ahead, time) >= 0
      and track.is_before(ahead, time) == (slots[rank].due != time)
  }

  prove every rank in 0..slots.size - 1 {
    (track, ahead) = (slots[rank].item, slots[rank + 1].item)
    is_predicted(slots, rank, time)
      and track.trails(ahead, now, time)
      and track.gap_to(ahead, time) >= 0
      and track.is_before(ahead, time) == (slots[rank].due != time)
  } by {
    trails_split(slots[rank].item, slots[rank + 1].item, now, time, slots[rank].due)
  }
}

// A track's two neighbors are in order of value too.
proof fn gap_spans_track<Id: Key + Ordered + Copy + Owned>(
  lineup: Lineup<Id>,
  rank: Int,
  now: Fraction,
) {
  spec tracks = lineup.tracks()

  require lineup.is_at(now), 0 < rank < tracks.size - 1

  claim tracks[rank - 1].gap_to(tracks[rank + 1], now) >= 0

  prove is_predicted(lineup.tree.slots(), rank - 1, now)
    and is_predicted(lineup.tree.slots(), rank, now)
  gaps_add_up(tracks[rank - 1], tracks[rank], tracks[rank + 1], now)
}

pub proof fn Lineup.has_rising_values(self, now: Fraction) {
  require @is_at(now)
  claim every rank in 0..@tracks().size - 1 {
    @tracks()[rank].gap_to(@tracks()[rank + 1], now) >= 0
  }

  prove every rank in 0..@tracks().size - 1 {
    @tracks()[rank].gap_to(@tracks()[rank + 1], now) >= 0
  } by {
    prove is_predicted(@tree.slots(), rank, now)
  }
}
