// Why the crossings come in one sequence, which a caller can follow.

part of moving_keys

internal proof fn sequences_join<Id: Key + Ordered + Copy + Owned>(
  first: [Crossing<Id>],
  second: [Crossing<Id>],
  before: [Track<Id>],
  midway: [Track<Id>],
  after: [Track<Id>],
) {
  require is_sequence(first, before, midway), is_sequence(second, midway, after)
  decreases first.size
  claim is_sequence(first + second, before, after)

  if first.size > 0 {
    sequences_join(first[1..], second, order.swapped(before, first[0].rank), midway, after)
  }
}

proof fn sequence_gains_a_swap<Id: Key + Ordered + Copy + Owned>(
  earlier: [Crossing<Id>],
  crossing: Crossing<Id>,
  before: [Track<Id>],
  tracks: [Track<Id>],
) {
  require is_sequence(earlier, before, tracks), is_next_swap(crossing, tracks)
  claim is_sequence(earlier + [crossing], before, order.swapped(tracks, crossing.rank))
}

proof fn sequence_keeps_in_step<Id: Key + Ordered + Copy + Owned>(
  crossings: [Crossing<Id>],
  before: [Track<Id>],
  after: [Track<Id>],
) {
  require is_sequence(crossings, before, after)
  decreases crossings.size
  claim keeps_in_step(crossings, ids_of(before), ids_of(after))

  if crossings.first() is some(first) {
    next = order.swapped(before, first.rank)
    sequence_keeps_in_step(crossings[1..], next, after)
  }
}

// Only one crossing can be next.
proof fn next_swap_is_unique<Id: Key + Ordered + Copy + Owned>(
  a: Crossing<Id>,
  b: Crossing<Id>,
  tracks: [Track<Id>],
) {
  require is_next_swap(a, tracks), is_next_swap(b, tracks)
  claim a == b

  passes_when_they_meet(tracks[a.rank], tracks[a.rank + 1], a.time, b.time)
  passes_when_they_meet(tracks[b.rank], tracks[b.rank + 1], b.time, a.time)
  fraction.equality_is_by_value(a.time, b.time)
  gap_compares_values(tracks[a.rank], tracks[a.rank], a.time, a.value, b.value)

  // The values are `==` too, since both are in lowest terms.
  fraction.equality_is_by_value(a.value, b.value)
}

// Two sequences from one order can't differ in a step. Nor can one go on longer, since nothing more
// is due once the order is sorted.
proof fn sequence_is_unique<Id: Key + Ordered + Copy + Owned>(
  a: [Crossing<Id>],
  b: [Crossing<Id>],
  before: [Track<Id>],
  after_a: [Track<Id>],
  after_b: [Track<Id>],
  end: Fraction,
) {
  require is_sequence(a, before, after_a), is_sorted(after_a, end)
  require is_sequence(b, before, after_b), is_sorted(after_b, end)
  require every crossing in a { not end.is_below(crossing.time) }
  require every crossing in b { not end.is_below(crossing.time) }
  decreases a.size
  claim a == b and after_a == after_b

  if a.size > 0 and b.size > 0 {
    next_swap_is_unique(a[0], b[0], before)
    sequence_is_unique(a[1..], b[1..], order.swapped(before, a[0].rank), after_a, after_b, end)
  } else if (a + b).first() is some(extra) {
    passes_when_they_meet(before[extra.rank], before[extra.rank + 1], extra.time, end)
  }
}

// There's only one report of the time from one moment to another.
internal proof fn report_is_unique<Id: Key + Ordered + Copy + Owned>(
  start: MovingMap<Id>,
  a: [Crossing<Id>],
  end_a: MovingMap<Id>,
  b: [Crossing<Id>],
  end_b: MovingMap<Id>,
) {
  require end_a.is_full_report(a, start.now), is_sequence(a, start.order(), end_a.order())
  require end_b.is_full_report(b, start.now), is_sequence(b, start.order(), end_b.order())
  require end_a.now == end_b.now
  claim a == b and end_a.order() == end_b.order()

  sequence_is_unique(a, b, start.order(), end_a.order(), end_b.order(), end_a.now)
}
