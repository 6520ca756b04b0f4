// Why the crossings come in one sequence, which a caller can follow.

part of moving_keys

import ../fraction { equality_is_by_value }
import ../line { value_is_unique }
import ../order { has_distinct_ids }

internal proof fn sequences_join<Id: Key + Ordered + Copy + Owned>(
  first: [Crossing<Id>],
  second: [Crossing<Id>],
  before: [Track<Id>],
  start: Fraction,
  midway: [Track<Id>],
  middle: Fraction,
  after: [Track<Id>],
  end: Fraction,
) {
  require is_sequence(first, before, start, midway, middle),
    is_sequence(second, midway, middle, after, end)
  decreases first.size
  claim is_sequence(first + second, before, start, after, end)

  if first.size > 0 {
    sequences_join(
      first[1..],
      second,
      swapped(before, first[0].rank),
      first[0].time,
      midway,
      middle,
      after,
      end,
    )
  } else {
    order.spans_join(before, start, middle, if second.size > 0 { second[0].time } else { end })
  }
}

proof fn sequence_keeps_tracks<Id: Key + Ordered + Copy + Owned>(
  crossings: [Crossing<Id>],
  before: [Track<Id>],
  start: Fraction,
  after: [Track<Id>],
  end: Fraction,
) {
  require is_sequence(crossings, before, start, after, end), has_distinct_ids(before)
  decreases crossings.size
  claim has_distinct_ids(after) and is_permutation(after, before)

  if crossings.first() is some(first) {
    sequence_keeps_tracks(crossings[1..], swapped(before, first.rank), first.time, after, end)
  }
}

proof fn sequence_is_chronological<Id: Key + Ordered + Copy + Owned>(
  crossings: [Crossing<Id>],
  before: [Track<Id>],
  start: Fraction,
  after: [Track<Id>],
  end: Fraction,
) {
  require is_sequence(crossings, before, start, after, end)
  decreases crossings.size
  claim not end.is_below(start) and is_chronological(crossings)
  claim if crossings.first() is some(first) {
    not first.time.is_below(start) and not end.is_below(first.time)
  }

  if crossings.first() is some(first) {
    sequence_is_chronological(crossings[1..], swapped(before, first.rank), first.time, after, end)
  }
}

proof fn sequence_can_be_mirrored<Id: Key + Ordered + Copy + Owned>(
  crossings: [Crossing<Id>],
  before: [Track<Id>],
  start: Fraction,
  after: [Track<Id>],
  end: Fraction,
) {
  require is_sequence(crossings, before, start, after, end)
  decreases crossings.size
  claim can_be_mirrored(crossings, ids_of(before), ids_of(after))

  if crossings.first() is some(first) {
    sequence_can_be_mirrored(crossings[1..], swapped(before, first.rank), first.time, after, end)
  }
}

// Only one crossing can be next.
proof fn next_swap_is_unique<Id: Key + Ordered + Copy + Owned>(
  a: Crossing<Id>,
  b: Crossing<Id>,
  tracks: [Track<Id>],
  start: Fraction,
) {
  require is_next_swap(a, tracks, start), is_next_swap(b, tracks, start)
  claim a == b

  order.ranks_give_order(tracks, a.rank, a.rank + 1, start, b.time, a.time)
  order.ranks_give_order(tracks, b.rank, b.rank + 1, start, a.time, b.time)
  equality_is_by_value(a.time, b.time)
  value_is_unique(tracks[a.rank].motion.line(a.time), a.time, a.value, b.value)
}

// Two sequences from one order can't differ in a swap. Nor can one go on longer, since nothing more
// is due once the order is sorted.
internal proof fn sequence_is_unique<Id: Key + Ordered + Copy + Owned>(
  a: [Crossing<Id>],
  b: [Crossing<Id>],
  before: [Track<Id>],
  start: Fraction,
  after_a: [Track<Id>],
  after_b: [Track<Id>],
  end: Fraction,
) {
  require is_sequence(a, before, start, after_a, end), is_sorted(after_a, end)
  require is_sequence(b, before, start, after_b, end), is_sorted(after_b, end)
  decreases a.size
  claim a == b and after_a == after_b

  if a.size > 0 and b.size > 0 {
    next_swap_is_unique(a[0], b[0], before, start)
    sequence_is_unique(a[1..], b[1..], swapped(before, a[0].rank), a[0].time, after_a, after_b, end)
  } else if a.size + b.size > 0 {
    extra = if a.size > 0 { a[0] } else { b[0] }
    sequence_is_chronological(a, before, start, after_a, end)
    sequence_is_chronological(b, before, start, after_b, end)
    order.ranks_give_order(before, extra.rank, extra.rank + 1, start, end, extra.time)
    equality_is_by_value(extra.time, end)
  }
}
