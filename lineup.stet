// A row of tracks, in which each knows when it will overtake the one after it. Only neighbors need
// a prediction, since two tracks have to be neighbors before they can change places.

import ./track { Track }
import ./tree { Slot, Soonest, Tree }

pub type Lineup<Id: Key + Ordered + Copy + Owned> { tree: Tree<Track<Id>> }

pub fn Lineup.new() -> Lineup<Id> { Lineup { tree: Tree.new() } }

pub fn Lineup.size(self) -> Size { @tree.size }

pub fn Lineup.get(self, rank: Int) -> read Track<Id> { @tree.get(rank) }

// Returns the tracks whose ranks are at least `start` and less than `end`.
pub fn Lineup.slice(self, start: Int, end: Int) -> List<Track<Id>> { @tree.slice(start, end) }

// Counts the tracks that pass a test, which all have to come before those that don't.
pub fn Lineup.partition_point(self, passes: fn(Track<Id>) -> Bool) -> Size {
  @tree.partition_point(passes)
}

// Returns the first overtaking to come, with the rank of the track that overtakes.
pub fn Lineup.soonest(self) -> Soonest? { @tree.soonest }

pub fn Lineup.insert(edit self, rank: Int, take track: Track<Id>) {
  @tree.insert(rank, slot_behind(@tree, track, rank))
  predict_behind(edit @tree, rank)
}

pub fn Lineup.remove(edit self, rank: Int) {
  _ = @tree.remove(rank)
  predict_behind(edit @tree, rank)
}

// Swaps the track at this rank with the one after it.
pub fn Lineup.swap(edit self, rank: Int) {
  first = copy @tree.get(rank)
  second = copy @tree.get(rank + 1)
  @tree.set(rank + 1, slot_behind(@tree, first, rank + 2))
  @tree.set(rank, slot_behind(@tree, second, rank + 1))
  predict_behind(edit @tree, rank)
}

// Makes a slot for a track that will be just behind the one that has this rank, if there is one.
fn slot_behind<Id: Key + Ordered + Copy + Owned>(
  tree: Tree<Track<Id>>,
  take track: Track<Id>,
  rank: Int,
) -> Slot<Track<Id>> {
  due = if rank < tree.size { track.overtakes_at(tree.get(rank)) } else { none }
  Slot { item: track, due }
}

// Renews the prediction of the track that's just behind this rank, since it has a new neighbor.
fn predict_behind<Id: Key + Ordered + Copy + Owned>(edit tree: Tree<Track<Id>>, rank: Int) {
  if rank > 0 {
    tree.set(rank - 1, slot_behind(tree, tree.get(rank - 1), rank))
  }
}
