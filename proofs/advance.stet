// What holds between one swap of an advance and the next, and why the swaps come to an end.

part of moving_keys

import ../motion { taken_by_grows }

// The advance began with this map, and has reported these crossings and reached this lineup.
spec fn is_partway<Id: Key + Ordered + Copy + Owned>(
  crossings: [Crossing<Id>],
  start: MovingMap<Id>,
  lineup: Lineup<Id>,
  end: Fraction,
) -> Bool {
  opaque
  is_sequence(crossings, start.order(), start.now, lineup.tracks(), lineup.now)
    and not end.is_below(lineup.now)
}

proof fn advance_starts<Id: Key + Ordered + Copy + Owned>(
  crossings: [Crossing<Id>],
  start: MovingMap<Id>,
  end: Fraction,
) {
  require crossings.size == 0, not end.is_below(start.now)
  claim is_partway(crossings, start, start.lineup, end)
}

proof fn advance_goes_on<Id: Key + Ordered + Copy + Owned>(
  earlier: [Crossing<Id>],
  crossing: Crossing<Id>,
  start: MovingMap<Id>,
  before: Lineup<Id>,
  after: Lineup<Id>,
  end: Fraction,
) {
  spec tracks = before.tracks()

  require is_partway(earlier, start, before, end),
    makes_swap(crossing, before, after),
    not end.is_below(crossing.time)

  claim is_partway(earlier + [crossing], start, after, end)
  claim has_less_left(after, before)

  unfold is_partway(earlier, start, before, end)
  after.has_rising_values()
  empty_sequence([crossing][1..], after.tracks(), after.now)
  sequences_join(
    earlier,
    [crossing],
    start.order(),
    start.now,
    tracks,
    before.now,
    after.tracks(),
    after.now,
  )

  sequence_keeps_tracks(earlier, start.order(), start.now, tracks, before.now)
  swap_leaves_less(crossing, before, after)
}

proof fn advance_ends<Id: Key + Ordered + Copy + Owned>(
  crossings: [Crossing<Id>],
  start: MovingMap<Id>,
  lineup: Lineup<Id>,
  end: Fraction,
) {
  spec tracks = lineup.tracks()

  require is_partway(crossings, start, lineup, end), order.is_clear_until(lineup, end)

  claim is_sequence(crossings, start.order(), start.now, tracks, end)
  claim is_sorted(tracks, end) and is_permutation(tracks, start.order())
  claim not end.is_below(lineup.now)
    and every _, track in start.tracks { track.motion.has_begun(end) }

  sequence_keeps_tracks(crossings, start.order(), start.now, tracks, lineup.now)
  order.stays_sorted(tracks, lineup.now, lineup.soonest()?.time, end)
  sequences_join(
    crossings,
    crossings[..0],
    start.order(),
    start.now,
    tracks,
    lineup.now,
    tracks,
    end,
  )
  sequence_is_chronological(crossings, start.order(), start.now, tracks, end)
}

// Each swap either comes after another step, or leaves fewer pairs in which the one behind is bound
// to pass. So an advance can't go on forever.

spec fn has_less_left<Id: Key + Ordered + Copy + Owned>(
  after: Lineup<Id>,
  before: Lineup<Id>,
) -> Bool {
  turns_left(after) < turns_left(before)
    or (turns_left(after) == turns_left(before) and swaps_left(after) < swaps_left(before))
}

spec fn turns_left<Id: Key + Ordered + Copy + Owned>(lineup: Lineup<Id>) -> Int {
  claim result >= 0

  turns_after(lineup.tracks(), lineup.now)
}

spec fn swaps_left<Id: Key + Ordered + Copy + Owned>(lineup: Lineup<Id>) -> Int {
  claim result >= 0

  closing_pairs(paces(lineup.tracks(), lineup.now))
}

spec fn turns_after<Id: Key + Ordered + Copy + Owned>(tracks: [Track<Id>], time: Fraction) -> Int {
  claim result >= 0

  tracks.sum(track => track.steps_to_come(time))
}

// What settles a tie.
data Pace<Id: Key + Ordered + Copy + Owned> { rate: Fraction, id: Id }

spec fn paces<Id: Key + Ordered + Copy + Owned>(tracks: [Track<Id>], time: Fraction) -> [Pace<Id>] {
  tracks.map(track => Pace { rate: track.rate(time), id: track.id })
}

spec fn Pace.outruns(self, other: Pace<Id>) -> Bool {
  other.rate.is_below(@rate) or (not @rate.is_below(other.rate) and other.id < @id)
}

// Counts the pairs, neighbors or not, in which the one that would win a tie is still behind.
spec fn closing_pairs<Id: Key + Ordered + Copy + Owned>(row: [Pace<Id>]) -> Int {
  claim result >= 0

  first = row.first() else return 0
  row[1..].count(other => first.outruns(other)) + closing_pairs(row[1..])
}

spec fn exchanged<Id: Key + Ordered + Copy + Owned>(row: [Pace<Id>], rank: Int) -> [Pace<Id>] {
  require 0 <= rank < row.size - 1

  row.with_item_at(rank, row[rank + 1]).with_item_at(rank + 1, row[rank])
}

proof fn swap_settles_a_pair<Id: Key + Ordered + Copy + Owned>(row: [Pace<Id>], rank: Int) {
  require 0 <= rank < row.size - 1, row[rank].outruns(row[rank + 1])
  decreases rank
  claim closing_pairs(exchanged(row, rank)) == closing_pairs(row) - 1

  after = exchanged(row, rank)
  if rank > 0 {
    swap_settles_a_pair(row[1..], rank - 1)
    prove after[1..] == exchanged(row[1..], rank - 1)
  } else {
    prove after[1..] == [row[0]] + row[2..] and row[1..] == [row[1]] + row[2..]
  }
}

// Rates only change at steps.
proof fn time_takes_turns<Id: Key + Ordered + Copy + Owned>(
  tracks: [Track<Id>],
  start: Fraction,
  end: Fraction,
) {
  require not end.is_below(start)
  decreases tracks.size
  claim turns_after(tracks, end) <= turns_after(tracks, start)
  claim turns_after(tracks, end) < turns_after(tracks, start)
    or paces(tracks, end) == paces(tracks, start)

  if tracks.first() is some(first) {
    time_takes_turns(tracks[1..], start, end)
    taken_by_grows(first.motion, start, end)
  }
}

proof fn swap_keeps_turns<Id: Key + Ordered + Copy + Owned>(
  tracks: [Track<Id>],
  rank: Int,
  time: Fraction,
) {
  require 0 <= rank < tracks.size - 1
  claim turns_after(swapped(tracks, rank), time) == turns_after(tracks, time)
  claim paces(swapped(tracks, rank), time) == exchanged(paces(tracks, time), rank)
}

proof fn swap_leaves_less<Id: Key + Ordered + Copy + Owned>(
  crossing: Crossing<Id>,
  before: Lineup<Id>,
  after: Lineup<Id>,
) {
  spec tracks = before.tracks()

  require makes_swap(crossing, before, after), has_distinct_ids(tracks)

  claim has_less_left(after, before)

  time_takes_turns(tracks, before.now, after.now)
  swap_keeps_turns(tracks, crossing.rank, after.now)
  swap_settles_a_pair(paces(tracks, after.now), crossing.rank)
}
