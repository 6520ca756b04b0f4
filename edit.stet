// How a new rate, plan or identifier moves an entry, and what that reports.

part of moving_keys

// Moves an entry to a new track, which has the same value now as its old one, and may have another
// identifier. Returns the crossings with others that have that value.
fn MovingMap.replace_track(
  edit self,
  old_id: Id,
  track: Track<Id>,
  value: Fraction,
) -> List<Crossing<Id>> {
  proved require @tracks.get(old_id) is some(before) and before.has_value(@now, value)
  proved require track.id == old_id or not @tracks.has(track.id)
  proved require track.has_value(@now, value), track.motion.has_begun(@now)
  claim @tracks.get(track.id) == track and @replaces_only(old_id, track.id, old self)
  claim (old @tracks).get(old_id) is some(before) and track.meets(before, @now)
  claim @get(track.id)?.value == (old self).get(old_id)?.value
  claim @order().size == (old self).order().size
  claim @is_report_of_edit(result, old_id, track.id, old self)
  claim can_be_mirrored(result, renamed_ids((old self).order(), old_id, track.id), ids_of(@order()))
  claim if (old @tracks).get(old_id)?.motion == track.motion and not (old self).is_tied(old_id) {
    result.is_empty()
  }

  spec old_track = @tracks.get(old_id) else track
  proof gap_compares_values(track, old_track, @now, value, value)
  (from, to) = @move_entry(old_id, track)
  crossings = @report_slide(track.id, from, to, value)

  spec others = (old self).order().without(from)
  proof slide_is_report(crossings, old self, self, others, old_track, track, from, to, value)
  proof untied_keeps_rank(old self, others, old_track, track, from, to)
  proof slide_can_be_mirrored(crossings, others, old_track, track, from, to, @now, value)
  proof if (old self).get(old_id) is some(before) and @get(track.id) is some(after) {
    gap_compares_values(track, old_track, @now, after.value, before.value)
    fraction.equality_is_by_value(after.value, before.value)
  }

  crossings
}

// Takes an entry's old track out and puts its new one in. Returns its old rank and its new one.
fn MovingMap.move_entry(edit self, old_id: Id, track: Track<Id>) -> (Size, Size) {
  proved require @tracks.has(old_id), track.id == old_id or not @tracks.has(track.id)
  proved require track.motion.has_begun(@now)
  claim @tracks.get(track.id) == track and @replaces_only(old_id, track.id, old self)
  claim result.0 < (old self).order().size
    and (old @tracks).get(old_id) == (old self).order()[result.0]
  claim result.1 < (old self).order().size
    and @order() == placed((old self).order().without(result.0), result.1, track)

  previous = @tracks.get(old_id) else panic("the entry is in the map")
  @agenda.remove(previous)
  @agenda.insert(track, @now)
  from = order.remove(edit @lineup, previous, @now)
  to = order.insert(edit @lineup, track, @now)
  if track.id != old_id { _ = @tracks.swap_remove(old_id) }
  @tracks[track.id] = track
  (from, to)
}

// Returns the crossings of an entry that has just moved between these ranks, as if it had gone one
// rank at a time. Each rank that it left on the way now has the entry that it changed places with.
fn MovingMap.report_slide(
  self,
  id: Id,
  from: Size,
  to: Size,
  value: Fraction,
) -> List<Crossing<Id>> {
  spec others = @order().without(to)
  proved require from < @size(), to < @size()
  claim is_slide(result, id, others, from, to, @now, value)

  var crossings = List<Crossing<Id>>(), rank = from
  while rank != to {
    invariant min(from, to) <= rank <= max(from, to)
      and is_slide(crossings, id, others, from, rank, @now, value)
    decreases max(to - rank, rank - to)

    other = @lineup.get(rank).id
    (overtaker, overtaken, next) = if rank < to {
      (id, other, rank + 1)
    } else {
      (other, id, rank - 1)
    }

    crossings.push(Crossing { time: @now, value, overtaker, overtaken, rank: min(rank, next) })
    rank = next
  }

  crossings
}
