// What holds between one swap of an advance and the next.

part of moving_keys

// The advance began with this map, and has reported these crossings and reached this order.
spec fn is_partway<Id: Key + Ordered + Copy + Owned>(
  crossings: [Crossing<Id>],
  start: MovingMap<Id>,
  tracks: [Track<Id>],
  end: Fraction,
) -> Bool {
  opaque
  order.is_between(tracks, start.now, end)
    and is_permutation(tracks, start.order())
    and (every crossing in crossings { is_real(crossing, start.tracks, start.now, end) })
    and counts_each_swap(crossings, tracks, start.now)
    and is_sequence(crossings, start.order(), tracks)
    and is_chronological(crossings)
    and order.has_rising_values(tracks, last_time(crossings, start.now))
}

proof fn advance_starts<Id: Key + Ordered + Copy + Owned>(
  crossings: [Crossing<Id>],
  start: MovingMap<Id>,
  end: Fraction,
) {
  require crossings.size == 0
  claim is_partway(crossings, start, start.order(), end)

  starts_with_no_swaps(crossings, start.order(), start.now)
}

proof fn advance_goes_on<Id: Key + Ordered + Copy + Owned>(
  earlier: [Crossing<Id>],
  crossing: Crossing<Id>,
  start: MovingMap<Id>,
  tracks: [Track<Id>],
  end: Fraction,
) {
  require is_partway(earlier, start, tracks, end)
  require is_next_swap(crossing, tracks), not end.is_below(crossing.time)
  claim is_partway(earlier + [crossing], start, order.swapped(tracks, crossing.rank), end)

  unfold is_partway(earlier, start, tracks, end)
  order.swap_stays_between(tracks, crossing.rank, crossing.time, start.now, end)
  swap_is_real(crossing, tracks, start.tracks, start.now, end)
  swap_is_counted(crossing, earlier, tracks, start.now, end)
  swap_is_latest(crossing, earlier, tracks, start.now)
  sequence_gains_a_swap(earlier, crossing, start.order(), tracks)
}

proof fn advance_ends<Id: Key + Ordered + Copy + Owned>(
  crossings: [Crossing<Id>],
  start: MovingMap<Id>,
  lineup: Lineup<Id>,
  end: Fraction,
) {
  spec tracks = lineup.tracks()

  require is_partway(crossings, start, tracks, end)
  require order.is_clear_until(lineup, end), not end.is_below(start.now)

  claim is_sorted(tracks, end) and is_permutation(tracks, start.order())
  claim MovingMap { now: end, tracks: start.tracks, lineup }.is_report_since(crossings, start)

  order.arrives_sorted(lineup, start.now, end)
  counts_are_complete(crossings, tracks, start.now, end)
  sequence_keeps_in_step(crossings, start.order(), tracks)
}

// Counts the pairs, neighbors or not, in which the faster track is still behind.
spec fn closing_pairs<Id: Key + Ordered + Copy + Owned>(tracks: [Track<Id>]) -> Int {
  claim result >= 0

  first = tracks.first() else return 0
  tracks[1..].count(other => other.line.rate.is_below(first.line.rate)) + closing_pairs(tracks[1..])
}

// Each swap puts a faster track ahead, so an advance can't go on forever.
proof fn swap_settles_a_pair<Id: Key + Ordered + Copy + Owned>(tracks: [Track<Id>], rank: Int) {
  require is_closing(tracks, rank)
  decreases rank
  claim closing_pairs(order.swapped(tracks, rank)) == closing_pairs(tracks) - 1

  after = order.swapped(tracks, rank)
  if rank > 0 {
    swap_settles_a_pair(tracks[1..], rank - 1)
    prove after[1..] == order.swapped(tracks[1..], rank - 1)
  } else {
    prove after[1..] == [tracks[0]] + tracks[2..] and tracks[1..] == [tracks[1]] + tracks[2..]
  }
}
