// What holds between one swap of an advance and the next, and why the swaps come to an end.

part of moving_keys

import ../motion { taken_by_grows }

// The crossing is the next from `start` on, and turns the one lineup into the other.
spec fn makes_swap<Id: Key + Ordered + Copy + Owned>(
  crossing: Crossing<Id>,
  before: Lineup<Id>,
  start: Fraction,
  after: Lineup<Id>,
) -> Bool {
  is_next_swap(crossing, before.tracks(), start)
    and after.tracks() == swapped(before.tracks(), crossing.rank)
    and after.is_at(crossing.time)
}

spec fn is_next_crossing<Id: Key + Ordered + Copy + Owned>(
  crossing: Crossing<Id>,
  before: Stage<Id>,
  after: Stage<Id>,
) -> Bool {
  makes_swap(crossing, before.lineup, before.time, after.lineup)
    and after.time == crossing.time
    and identical(after.agenda, before.agenda)
}

// The advance began with this map, and has reported these crossings and reached this stage.
spec fn swaps_are_partway<Id: Key + Ordered + Copy + Owned>(
  crossings: [Crossing<Id>],
  start: MovingMap<Id>,
  stage: Stage<Id>,
  end: Fraction,
) -> Bool {
  opaque
  is_sequence(crossings, start.order(), start.now, stage.lineup.tracks(), stage.time)
    and not end.is_below(stage.time)
}

proof fn swaps_go_on<Id: Key + Ordered + Copy + Owned>(
  earlier: [Crossing<Id>],
  crossing: Crossing<Id>,
  start: MovingMap<Id>,
  before: Stage<Id>,
  after: Stage<Id>,
  end: Fraction,
) {
  spec tracks = before.lineup.tracks()

  require swaps_are_partway(earlier, start, before, end),
    is_next_crossing(crossing, before, after),
    not end.is_below(crossing.time)

  claim swaps_are_partway(earlier + [crossing], start, after, end)
  claim has_less_left(after, before)

  after.lineup.has_rising_values(after.time)
  sequences_join(
    earlier,
    [crossing],
    start.order(),
    start.now,
    tracks,
    before.time,
    after.lineup.tracks(),
    after.time,
  )

  sequence_keeps_tracks(earlier, start.order(), start.now, tracks, before.time)
  swap_leaves_less(crossing, before, after)
}

proof fn swaps_end<Id: Key + Ordered + Copy + Owned>(
  crossings: [Crossing<Id>],
  start: MovingMap<Id>,
  stage: Stage<Id>,
  end: Fraction,
) {
  spec tracks = stage.lineup.tracks()

  require swaps_are_partway(crossings, start, stage, end), stage.lineup.is_at(stage.time)
  require order.is_clear_until(stage.lineup, end)

  claim is_sequence(crossings, start.order(), start.now, tracks, end)
  claim is_sorted(tracks, end) and is_permutation(tracks, start.order())
  claim stage.lineup.is_at(end) and every _, track in start.tracks { track.motion.has_begun(end) }

  sequence_keeps_tracks(crossings, start.order(), start.now, tracks, stage.time)
  stage.lineup.soonest_comes_first(stage.time)
  stage.lineup.is_still_at(stage.time, end)
  order.stays_sorted(tracks, stage.time, stage.lineup.soonest()?.time, end)
  sequences_join(
    crossings,
    crossings[..0],
    start.order(),
    start.now,
    tracks,
    stage.time,
    tracks,
    end,
  )
  sequence_is_chronological(crossings, start.order(), start.now, tracks, end)
}

// Each swap either comes after another step, or leaves fewer pairs in which the one behind is bound
// to pass. So an advance can't go on forever.

spec fn has_less_left<Id: Key + Ordered + Copy + Owned>(
  after: Stage<Id>,
  before: Stage<Id>,
) -> Bool {
  after.steps_to_come() < before.steps_to_come()
    or (after.steps_to_come() == before.steps_to_come()
      and after.swaps_to_come() < before.swaps_to_come())
}

spec fn Stage.steps_to_come(self) -> Int {
  claim result >= 0

  steps_to_come(@lineup.tracks(), @time)
}

spec fn Stage.swaps_to_come(self) -> Int {
  claim result >= 0

  closing_pairs(paces(@lineup.tracks(), @time))
}

spec fn steps_to_come<Id: Key + Ordered + Copy + Owned>(
  tracks: [Track<Id>],
  time: Fraction,
) -> Int {
  claim result >= 0

  tracks.sum(track => track.steps_to_come(time))
}

// What settles a tie.
data Pace<Id: Key + Ordered + Copy + Owned> { rate: Fraction, id: Id }

spec fn paces<Id: Key + Ordered + Copy + Owned>(tracks: [Track<Id>], time: Fraction) -> [Pace<Id>] {
  tracks.map(track => Pace { rate: track.rate(time), id: track.id })
}

spec fn Pace.outruns(self, other: Pace<Id>) -> Bool {
  other.rate.is_below(@rate) or (not @rate.is_below(other.rate) and other.id < @id)
}

// Counts the pairs, neighbors or not, that would swap if they were level: the one behind has the
// greater rate, or the same rate and the greater identifier.
spec fn closing_pairs<Id: Key + Ordered + Copy + Owned>(row: [Pace<Id>]) -> Int {
  claim result >= 0

  first = row.first() else return 0
  row[1..].count(other => first.outruns(other)) + closing_pairs(row[1..])
}

spec fn exchanged<Id: Key + Ordered + Copy + Owned>(row: [Pace<Id>], rank: Int) -> [Pace<Id>] {
  require 0 <= rank < row.size - 1

  row.with_item_at(rank, row[rank + 1]).with_item_at(rank + 1, row[rank])
}

proof fn swap_settles_a_pair<Id: Key + Ordered + Copy + Owned>(row: [Pace<Id>], rank: Int) {
  require 0 <= rank < row.size - 1, row[rank].outruns(row[rank + 1])
  decreases rank
  claim closing_pairs(exchanged(row, rank)) == closing_pairs(row) - 1

  after = exchanged(row, rank)
  if rank > 0 {
    swap_settles_a_pair(row[1..], rank - 1)
    prove after[1..] == exchanged(row[1..], rank - 1)
  } else {
    prove after[1..] == [row[0]] + row[2..] and row[1..] == [row[1]] + row[2..]
  }
}

// Rates only change at steps.
proof fn time_takes_steps<Id: Key + Ordered + Copy + Owned>(
  tracks: [Track<Id>],
  start: Fraction,
  end: Fraction,
) {
  require not end.is_below(start)
  decreases tracks.size
  claim steps_to_come(tracks, end) <= steps_to_come(tracks, start)
  claim steps_to_come(tracks, end) < steps_to_come(tracks, start)
    or paces(tracks, end) == paces(tracks, start)

  if tracks.first() is some(first) {
    time_takes_steps(tracks[1..], start, end)
    taken_by_grows(first.motion, start, end)
  }
}

proof fn swap_keeps_steps<Id: Key + Ordered + Copy + Owned>(
  tracks: [Track<Id>],
  rank: Int,
  time: Fraction,
) {
  require 0 <= rank < tracks.size - 1
  claim steps_to_come(swapped(tracks, rank), time) == steps_to_come(tracks, time)
  claim paces(swapped(tracks, rank), time) == exchanged(paces(tracks, time), rank)
}

proof fn swap_leaves_less<Id: Key + Ordered + Copy + Owned>(
  crossing: Crossing<Id>,
  before: Stage<Id>,
  after: Stage<Id>,
) {
  spec tracks = before.lineup.tracks()

  require is_next_crossing(crossing, before, after), has_distinct_ids(tracks)

  claim has_less_left(after, before)

  time_takes_steps(tracks, before.time, after.time)
  swap_keeps_steps(tracks, crossing.rank, after.time)
  swap_settles_a_pair(paces(tracks, after.time), crossing.rank)
}
