// How a new rate, plan or identifier moves an entry, and what that reports.

part of moving_keys

// Moves an entry to a new track, which has the same value now as its old one, and may have another
// identifier. Returns the crossings with others that have that value.
fn MovingMap.replace_track(
  edit self,
  old_id: Id,
  track: Track<Id>,
  value: Fraction,
) -> List<Crossing<Id>> {
  proved require @tracks.get(old_id) is some(before) and before.has_value(@now, value)
  proved require track.id == old_id or not @tracks.has(track.id)
  proved require track.has_value(@now, value), track.motion.has_begun(@now)
  claim @tracks.get(track.id) == track and @replaces_only(old_id, track.id, old self)
  claim (old @tracks).get(old_id) is some(before) and track.meets(before, @now)
  claim @get(track.id)?.value == (old self).get(old_id)?.value
  claim @order().size == (old self).order().size
  claim @is_report_of_edit(result, old_id, track.id, old self)
  claim keeps_in_step(result, renamed_ids((old self).order(), old_id, track.id), ids_of(@order()))
  claim if (old @tracks).get(old_id)?.motion == track.motion and not (old self).is_tied(old_id) {
    result.is_empty()
  }

  id = track.id
  previous = @tracks.get(old_id) else panic("the entry is in the map")
  proof gap_compares_values(track, previous, @now, value, value)
  spec (old_track, new_track) = (previous, track)
  @agenda.remove(previous)
  @agenda.insert(track, @now)
  from = order.remove(edit @lineup, previous, @now)
  spec others = @lineup.tracks()
  to = order.insert(edit @lineup, track, @now)
  if id != old_id { _ = @tracks.swap_remove(old_id) }
  @tracks[id] = track

  var crossings = List<Crossing<Id>>()
  for rank in from..to {
    invariant is_slide(crossings, id, others, from, rank, @now, value)

    crossings.push(Crossing {
      time: @now,
      value,
      overtaker: id,
      overtaken: @lineup.get(rank).id,
      rank,
    })
  }

  for rank in reverse to..from {
    invariant is_slide(crossings, id, others, from, if from < to { to } else { rank }, @now, value)

    crossings.push(Crossing {
      time: @now,
      value,
      overtaker: @lineup.get(rank + 1).id,
      overtaken: id,
      rank,
    })
  }

  proof slide_is_report(crossings, old self, self, others, old_track, new_track, from, to, value)
  proof untied_keeps_rank(old self, others, old_track, new_track, from, to)
  proof slide_keeps_in_step(crossings, others, old_track, new_track, from, to, @now, value)
  proof if (old self).get(old_id) is some(before) and @get(id) is some(after) {
    gap_compares_values(new_track, old_track, @now, after.value, before.value)
    fraction.equality_is_by_value(after.value, before.value)
  }

  crossings
}
