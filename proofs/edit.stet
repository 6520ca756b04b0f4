// Why a new rate, plan or identifier reports each entry that it moves past.

part of moving_keys

import ../track { gaps_add_up, id_only_settles_ties, order_is_total }

// The crossings of one entry that moves a rank at a time, among others that keep their order.
spec fn is_slide<Id: Key + Ordered + Copy + Owned>(
  crossings: [Crossing<Id>],
  id: Id,
  others: [Track<Id>],
  from: Int,
  to: Int,
  time: Fraction,
  value: Fraction,
) -> Bool {
  0 <= from <= others.size
    and 0 <= to <= others.size
    and crossings.size == max(to - from, from - to)
    and every at, crossing in crossings {
      crossing.time == time
        and crossing.value == value
        and if from < to {
          crossing.rank == from + at
            and crossing.overtaker == id
            and crossing.overtaken == others[from + at].id
        } else {
          crossing.rank == from - 1 - at
            and crossing.overtaken == id
            and crossing.overtaker == others[from - 1 - at].id
        }
    }
}

spec fn placed<Id: Key + Ordered + Copy + Owned>(
  others: [Track<Id>],
  rank: Int,
  track: Track<Id>,
) -> [Track<Id>] {
  require 0 <= rank <= others.size

  others[..rank] + [track] + others[rank..]
}

proof fn slide_can_be_mirrored<Id: Key + Ordered + Copy + Owned>(
  crossings: [Crossing<Id>],
  others: [Track<Id>],
  previous: Track<Id>,
  track: Track<Id>,
  from: Int,
  to: Int,
  time: Fraction,
  value: Fraction,
) {
  require is_slide(crossings, track.id, others, from, to, time, value)
  require every other in others { other.id != previous.id }
  decreases crossings.size
  claim can_be_mirrored(
    crossings,
    renamed_ids(placed(others, from, previous), previous.id, track.id),
    ids_of(placed(others, to, track)),
  )

  if crossings.first() is some(first) {
    next = if from < to { from + 1 } else { from - 1 }
    slide_can_be_mirrored(crossings[1..], others, previous, track, next, to, time, value)
  }
}

// The entry passes, or is passed by, each of those between its two ranks once.
proof fn slide_is_counted<Id: Key + Ordered + Copy + Owned>(
  crossings: [Crossing<Id>],
  id: Id,
  others: [Track<Id>],
  from: Int,
  to: Int,
  time: Fraction,
  value: Fraction,
  rank: Int,
) {
  require is_slide(crossings, id, others, from, to, time, value), 0 <= rank < others.size
  require is_sorted(others, time), every other in others { other.id != id }
  decreases crossings.size
  claim times_passed(crossings, id, others[rank].id) == if from <= rank < to { 1 } else { 0 }
  claim times_passed(crossings, others[rank].id, id) == if to <= rank < from { 1 } else { 0 }

  if crossings.size > 0 {
    next = if from < to { from + 1 } else { from - 1 }
    slide_is_counted(crossings[1..], id, others, next, to, time, value, rank)
  }
}

// Where a track is placed in a sorted list says how it compares with each of the others.
proof fn rank_settles_order<Id: Key + Ordered + Copy + Owned>(
  others: [Track<Id>],
  rank: Int,
  track: Track<Id>,
  time: Fraction,
  at: Int,
) {
  require 0 <= rank <= others.size,
    0 <= at < others.size,
    is_sorted(placed(others, rank, track), time)
  claim others[at].id != track.id
  claim others[at].is_before(track, time) == (at < rank)
    and track.is_before(others[at], time) == (rank <= at)

  order_is_total(others[at], track, time)
}

// A track that gets a new identifier, and isn't tied with another, has the same rank as before.
proof fn untied_keeps_rank<Id: Key + Ordered + Copy + Owned>(
  before: MovingMap<Id>,
  others: [Track<Id>],
  previous: Track<Id>,
  track: Track<Id>,
  from: Int,
  to: Int,
) {
  require 0 <= from <= others.size, before.order() == placed(others, from, previous)
  require 0 <= to <= others.size, is_sorted(placed(others, to, track), before.now)
  require before.tracks.get(previous.id) == previous
  claim if previous.motion == track.motion and not before.is_tied(previous.id) { from == to }

  if from != to and previous.motion == track.motion {
    // This track would come before one of the two and after the other, which takes a tie.
    at = min(from, to)
    rank_settles_order(others, from, previous, before.now, at)
    rank_settles_order(others, to, track, before.now, at)
    id_only_settles_ties(others[at], previous, track, before.now)
  }
}

// A track that comes between two level ones is level with them.
proof fn between_is_level<Id: Key + Ordered + Copy + Owned>(
  a: Track<Id>,
  b: Track<Id>,
  c: Track<Id>,
  time: Fraction,
) {
  require a.meets(c, time) or c.meets(a, time)
  claim if a.is_before(b, time) and b.is_before(c, time) {
    a.meets(b, time) and b.meets(a, time) and b.meets(c, time) and c.meets(b, time)
  }

  gaps_add_up(a, b, c, time)
}

proof fn slide_is_report<Id: Key + Ordered + Copy + Owned>(
  crossings: [Crossing<Id>],
  before: MovingMap<Id>,
  map: MovingMap<Id>,
  others: [Track<Id>],
  previous: Track<Id>,
  track: Track<Id>,
  from: Int,
  to: Int,
  value: Fraction,
) {
  spec (old_id, id, now) = (previous.id, track.id, map.now)

  require is_slide(crossings, id, others, from, to, now, value), is_sorted(others, now)
  require before.order() == placed(others, from, previous), map.order() == placed(others, to, track)
  require map.replaces_only(old_id, id, before),
    before.tracks.get(old_id) == previous,
    map.tracks.get(id) == track
  require track.meets(previous, now), track.has_value(now, value)

  claim map.is_report_of_edit(crossings, old_id, id, before)

  prove every at, other in others {
    other.id != id
      and other.id != old_id
      and map.tracks.get(other.id) == other
      and other.is_before(previous, now) == (at < from)
      and previous.is_before(other, now) == (from <= at)
      and other.is_before(track, now) == (at < to)
      and track.is_before(other, now) == (to <= at)
      and if min(from, to) <= at < max(from, to) {
        other.meets(track, now) and track.meets(other, now)
      }
  } by {
    rank_settles_order(others, from, previous, now, at)
    rank_settles_order(others, to, track, now, at)
    between_is_level(previous, other, track, now)
    between_is_level(track, other, previous, now)
  }

  prove every at, other in others {
    times_passed(crossings, id, other.id) == (if from <= at < to { 1 } else { 0 })
      and times_passed(crossings, other.id, id) == (if to <= at < from { 1 } else { 0 })
  } by {
    slide_is_counted(crossings, id, others, from, to, now, value, at)
  }

  prove every _, a in map.tracks {
    every _, b in map.tracks {
      was_behind = before.is_behind(renamed(a.id, id, old_id), renamed(b.id, id, old_id))
      times_passed(crossings, a.id, b.id)
        == if was_behind and map.is_behind(b.id, a.id) { 1 } else { 0 }
    }
  } by {
    order_is_total(a, b, now)
    prove a == track or others.has(a)
    prove b == track or others.has(b)
  }
}
