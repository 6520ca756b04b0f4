// A row of tracks, in which each knows when it will overtake the one after it. Only neighbors need
// a prediction, since two tracks have to be neighbors before they can change places.

import ./fraction { Fraction, order_is_transitive }
import ./track { Track, passes_when_they_meet }
import ./tree { Boundary, Slot, Soonest, Tree }

pub type Lineup<Id: Key + Ordered + Copy + Owned> { tree: Tree<Track<Id>> }
  claim every rank in 0..@tree.size { is_predicted(@tree.slots(), rank) }
  claim @tree.has_balance()

pub fn Lineup.new() -> Lineup<Id> {
  claim result.tracks().size == 0

  Lineup { tree: Tree.new() }
}

pub fn Lineup.size(self) -> Size {
  claim result == @tracks().size

  @tree.size
}

pub fn Lineup.get(self, rank: Int) -> read Track<Id> {
  proved require 0 <= rank < @size()
  claim identical(result, @tracks()[rank])

  @tree.get(rank)
}

// Returns the tracks whose ranks are at least `start` and less than `end`.
pub fn Lineup.slice(self, start: Int, end: Int) -> List<Track<Id>> {
  proved require 0 <= start <= end <= @size()
  claim identical(result, @tracks()[start..end])

  @tree.slice(start, end)
}

// Counts the tracks before a boundary, which all have to come before those that aren't.
pub fn Lineup.count_before(self, boundary: any Boundary<Track<Id>>) -> Size {
  claim result <= @size()
  claim result == 0 or boundary.lies_after(@tracks()[result - 1])
  claim result == @size() or not boundary.lies_after(@tracks()[result])

  @tree.count_before(boundary)
}

// Returns the first overtaking to come, with the rank of the track that overtakes.
pub fn Lineup.soonest(self) -> Soonest? {
  claim if result is some(next) {
    next.rank + 1 < @size()
      and is_closing(@tracks(), next.rank)
      and @tracks()[next.rank].meets(@tracks()[next.rank + 1], next.time)
  }

  @tree.soonest
}

pub fn Lineup.insert(edit self, rank: Int, take track: Track<Id>) {
  spec before = (old self).tracks()
  proved require 0 <= rank <= @size()
  claim identical(@tracks(), before[..rank] + [old track] + before[rank..])

  @tree.insert(rank, slot_behind(@tree, track, rank))
  predict_behind(edit @tree, rank)
}

pub fn Lineup.remove(edit self, rank: Int) {
  proved require 0 <= rank < @size()
  claim identical(@tracks(), (old self).tracks().without(rank))

  _ = @tree.remove(rank)
  predict_behind(edit @tree, rank)
}

// Swaps the track at this rank with the one after it.
pub fn Lineup.swap(edit self, rank: Int) {
  spec before = (old self).tracks()
  proved require 0 <= rank < @size() - 1
  claim identical(
    @tracks(),
    before.with_item_at(rank, before[rank + 1]).with_item_at(rank + 1, before[rank]),
  )

  first = copy @tree.get(rank)
  second = copy @tree.get(rank + 1)
  @tree.set(rank + 1, slot_behind(@tree, first, rank + 2))
  @tree.set(rank, slot_behind(@tree, second, rank + 1))
  predict_behind(edit @tree, rank)
}

// Makes a slot for a track that will be just behind the one that has this rank, if there is one.
fn slot_behind<Id: Key + Ordered + Copy + Owned>(
  tree: Tree<Track<Id>>,
  take track: Track<Id>,
  rank: Int,
) -> Slot<Track<Id>> {
  proved require 0 <= rank
  claim identical(result.item, old track)
  claim if rank < tree.size {
    predicts(result, tree.slots()[rank].item)
  } else {
    result.due is none
  }

  due = if rank < tree.size { track.overtakes_at(tree.get(rank)) } else { none }
  Slot { item: track, due }
}

// Renews the prediction of the track that's just behind this rank, since it has a new neighbor.
fn predict_behind<Id: Key + Ordered + Copy + Owned>(edit tree: Tree<Track<Id>>, rank: Int) {
  proved require 0 <= rank <= tree.size
  proved require every other in 0..tree.size {
    other == rank - 1 or is_predicted(tree.slots(), other)
  }

  claim every other in 0..tree.size { is_predicted(tree.slots(), other) }
  claim identical(tree.slots().map(slot => slot.item), (old tree).slots().map(slot => slot.item))
  claim if (old tree).has_balance() { tree.has_balance() }

  if rank > 0 {
    tree.set(rank - 1, slot_behind(tree, tree.get(rank - 1), rank))
  }
}

// The claims are written in terms of these definitions.

pub spec fn Lineup.tracks(self) -> [Track<Id>] { @tree.slots().map(slot => slot.item) }

// Whether the track at this rank is faster than the one after it.
pub spec fn is_closing<Id: Key + Ordered + Copy + Owned>(tracks: [Track<Id>], rank: Int) -> Bool {
  0 <= rank < tracks.size - 1 and tracks[rank + 1].line.rate.is_below(tracks[rank].line.rate)
}

spec fn predicts<Id: Key + Ordered + Copy + Owned>(
  slot: Slot<Track<Id>>,
  ahead: Track<Id>,
) -> Bool {
  opaque
  is_faster = ahead.line.rate.is_below(slot.item.line.rate)
  if slot.due is some(time) { is_faster and slot.item.meets(ahead, time) } else { not is_faster }
}

spec fn is_predicted<Id: Key + Ordered + Copy + Owned>(
  slots: [Slot<Track<Id>>],
  rank: Int,
) -> Bool {
  require 0 <= rank < slots.size

  if rank + 1 < slots.size {
    predicts(slots[rank], slots[rank + 1].item)
  } else {
    slots[rank].due is none
  }
}

// A track doesn't reach the one after it before the soonest crossing, or along with it if its rank
// is lower.
pub proof fn Lineup.nothing_is_sooner(self, rank: Int, time: Fraction) {
  spec tracks = @tracks()

  require is_closing(tracks, rank)

  claim @soonest() is some(next)
    and (next.time.is_below(time) or tracks[rank].gap_to(tracks[rank + 1], time) >= 0)
    and (not time.is_below(next.time) or tracks[rank].is_before(tracks[rank + 1], time))
  claim if @soonest() is some(next) and rank < next.rank {
    tracks[rank].gap_to(tracks[rank + 1], next.time) > 0
  }

  if @tree.slots()[rank].due is some(due) and @soonest() is some(next) {
    passes_when_they_meet(tracks[rank], tracks[rank + 1], due, time)
    passes_when_they_meet(tracks[rank], tracks[rank + 1], due, next.time)
  }
}
