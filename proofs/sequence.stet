// Why the crossings come in one sequence, which a caller can follow.

part of moving_keys

internal proof fn sequences_join<Id: Key + Ordered + Copy + Owned>(
  first: [Crossing<Id>],
  second: [Crossing<Id>],
  before: [Track<Id>],
  midway: [Track<Id>],
  after: [Track<Id>],
) {
  require is_sequence(first, before, midway), is_sequence(second, midway, after)
  decreases first.size
  claim is_sequence(first + second, before, after)

  if first.size > 0 {
    sequences_join(first[1..], second, order.swapped(before, first[0].rank), midway, after)
    prove (first + second)[1..] == first[1..] + second
  }
}

proof fn sequence_gains_a_swap<Id: Key + Ordered + Copy + Owned>(
  earlier: [Crossing<Id>],
  crossing: Crossing<Id>,
  before: [Track<Id>],
  tracks: [Track<Id>],
) {
  require is_sequence(earlier, before, tracks), is_next_swap(crossing, tracks)
  claim is_sequence(earlier + [crossing], before, order.swapped(tracks, crossing.rank))

  sequences_join(earlier, [crossing], before, tracks, order.swapped(tracks, crossing.rank))
}

proof fn sequence_keeps_in_step<Id: Key + Ordered + Copy + Owned>(
  crossings: [Crossing<Id>],
  before: [Track<Id>],
  after: [Track<Id>],
) {
  require is_sequence(crossings, before, after)
  decreases crossings.size
  claim keeps_in_step(crossings, ids_of(before), ids_of(after))

  if crossings.first() is some(first) {
    next = order.swapped(before, first.rank)
    sequence_keeps_in_step(crossings[1..], next, after)
    prove ids_of(next) == ids_of(before)
      .with_item_at(first.rank, first.overtaken)
      .with_item_at(first.rank + 1, first.overtaker)
  }
}
