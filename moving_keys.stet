// An ordered collection whose keys change steadily with time, such as vehicles on a route, or
// priorities that grow with waiting.
//
// Entries are ordered by value, then by rate, then by identifier, all ascending. An entry's *rank*
// is the number of entries before it. Times, values and rates are exact fractions of any size.

pub module

// This file has the public calls. Their machinery is in advance.stet and edit.stet, and the terms
// of their claims are defined in promises.stet.
part advance, edit, promises
part proofs/advance, proofs/crossings, proofs/edit, proofs/events, proofs/history
part proofs/sequence, proofs/swaps

import ./agenda { Agenda }
import ./fraction
import ./lineup { Lineup }
import ./motion { Motion, resumes }
import ./order { Level, is_sorted }
import ./plan { has_no_negative_wait }
import ./track { Track, gap_compares_values, is_no_later }
import ./tree

pub type Fraction = fraction.Fraction
pub type Trigger = plan.Trigger
pub type Step = plan.Step
pub type TakenStep<Id> = track.TakenStep<Id>

// An entry as it is at the map's current time. The rate is the change in value per unit of time.
pub data Entry<Id> { id: Id, value: Fraction, rate: Fraction }

// One entry passing its neighbor, at a moment when both have this value. The overtaker moves up
// from `rank` to `rank + 1`, and the overtaken entry moves down to `rank`.
pub data Crossing<Id> { time: Fraction, value: Fraction, overtaker: Id, overtaken: Id, rank: Size }

pub type Event<Id> = step(TakenStep<Id>) | crossing(Crossing<Id>)

pub data DuplicateId {}

DuplicateId is Shown {
  fn text(self) -> Text { "the map already has an entry with that identifier" }
}

pub data UnknownId {}

UnknownId is Shown {
  fn text(self) -> Text { "the map has no entry with that identifier" }
}

// The position is that of the plan's first step with a negative wait, counting from 0.
pub data NegativeWait { position: Size }

NegativeWait is Shown {
  fn text(self) -> Text {
    "the step at position {@position} of the plan has a negative wait"
  }
}

pub data TimeInPast { now: Fraction, requested: Fraction }

TimeInPast is Shown {
  fn text(self) -> Text { "the map can't go back from time {@now} to {@requested}" }
}

// An entry is found in the lineup by searching for its track, so a swap needn't touch `tracks`. A
// track holds all that its plan will do, so a step touches nothing but the agenda.
pub type MovingMap<Id: Key + Ordered + Copy + Owned> {
  pub readonly now: Fraction,
  tracks: Map<Id, Track<Id>>,
  lineup: Lineup<Id>,
  agenda: Agenda<Id>,
}
  // The order is always that of a fresh sort, and has each entry once.
  claim is_sorted(@lineup.tracks(), @now) and @lineup.is_at(@now)
  claim every track in @lineup.tracks() { @tracks.get(track.id) == track }
  claim every id, track in @tracks { track.id == id and @lineup.tracks().has(track) }

  // The agenda has just the tracks with a plan, and has taken just the steps that are due by now.
  claim every track in @agenda.tracks() {
    @tracks.get(track.id) == track and track.motion is :planned(_)
  }
  claim every _, track in @tracks { track.motion is :steady(_) or @agenda.tracks().has(track) }
  claim @agenda.is_at(@now) and every _, track in @tracks { track.motion.has_begun(@now) }

// Returns an empty map whose time is `start`.
pub fn MovingMap.new(start: Fraction = Fraction(0)) -> MovingMap<Id> {
  claim result.now == start and result.order().size == 0

  MovingMap { now: start, tracks: Map(), lineup: Lineup.new(), agenda: Agenda.new() }
}

// Adds an entry that has this value now.
pub fn MovingMap.insert(edit self, id: Id, value: Fraction, rate: Fraction) fails DuplicateId {
  claim fails == (old self).has(id)
  claim if succeeds {
    @tracks.get(id) is some(track)
      and track.has_value(@now, value)
      and track.rate(@now) == rate
      and track.motion is :steady(_)
  }

  claim if succeeds { @replaces_only(id, id, old self) } else { identical(self, old self) }
  claim terminates
  claim never panics except ["deep recursion", tree.too_many_slots]

  if @tracks.has(id) { fail DuplicateId {} }
  track = Track { id, motion: Motion.through(@now, value, rate, []) }
  _ = order.insert(edit @lineup, track, @now)
  @tracks[id] = track
}

// Removes an entry and its plan. Returns the entry, or none if there's no such entry.
pub fn MovingMap.remove(edit self, id: Id) -> Entry<Id>? {
  claim if (old @tracks).get(id) is some(track) {
    result is some(entry) and @shows(entry, track)
  } else {
    result is none
  }

  claim not @has(id) and @replaces_only(id, id, old self)
  claim terminates
  claim never panics except ["deep recursion", tree.too_many_slots]

  track = try @tracks.get(id)
  entry = @entry_of(track)
  _ = order.remove(edit @lineup, track, @now)
  @agenda.remove(track)
  _ = @tracks.swap_remove(id)
  entry
}

// Changes an entry's rate from now on, and leaves its value and its plan as they are. Ties are
// settled by rate, so the entry may pass others that have the same value. Returns those crossings.
pub fn MovingMap.set_rate(edit self, id: Id, rate: Fraction) -> List<Crossing<Id>> fails UnknownId {
  claim fails == not (old self).has(id)

  // The old and the new track have the same value now.
  claim if (old @tracks).get(id) is some(before) {
    @tracks.get(id) is some(after) and after.meets(before, @now) and after.rate(@now) == rate
  }

  // No caller sees the value jump, and no step is taken, lost or restarted.
  claim @get(id)?.value == (old self).get(id)?.value
  claim @plan(id) == (old self).plan(id)
  claim if (old self).get(id) is some(entry) and (old self).plan(id) is some(steps) {
    @tracks.get(id) is some(after)
      and after.motion.sets_out(@now, entry.value, rate, steps)
      and after.motion.taken_by(@now) == 0
  }

  claim if succeeds { @replaces_only(id, id, old self) } else { identical(self, old self) }
  claim if succeeds { @is_report_of_edit(result, id, id, old self) }
  claim if succeeds {
    can_be_mirrored(result, ids_of((old self).order()), ids_of(@order()))
  }

  claim terminates
  claim never panics except ["deep recursion", tree.too_many_slots]

  previous = @tracks.get(id) else fail UnknownId {}
  value = previous.value_at(@now)
  track = Track {
    id,
    motion: Motion.through(@now, value, rate, previous.motion.find_steps_left(@now)),
  }

  proof resumes(previous.motion, track.motion, @now, value, rate)
  @replace_track(id, track, value)
}

// Gives an entry a plan, in place of any that it had. Steps that are due now are taken at once.
// Returns their reports, and then any crossings that the final rate causes.
pub fn MovingMap.set_plan(edit self, id: Id, steps: [Step]) -> List<Event<Id>>
    fails UnknownId | NegativeWait {
  claim if not (old self).has(id) {
    fails UnknownId
  } else if has_no_negative_wait(steps) {
    succeeds
  } else {
    fails NegativeWait
  }

  // The new track starts with the value and rate that the entry had, and follows just these steps.
  claim if succeeds {
    (old self).get(id) is some(entry)
      and @tracks.get(id) is some(after)
      and after.motion.sets_out(@now, entry.value, entry.rate, steps)
      and starts_with_steps(result, after, after.motion.taken_by(@now))
  }

  // No caller sees the value jump.
  claim @get(id)?.value == (old self).get(id)?.value

  claim if succeeds { @replaces_only(id, id, old self) } else { identical(self, old self) }
  claim if succeeds { @is_report_of_edit(crossings_in(result), id, id, old self) }
  claim if succeeds {
    can_be_mirrored(crossings_in(result), ids_of((old self).order()), ids_of(@order()))
  }

  claim terminates
  claim never panics except ["deep recursion", tree.too_many_slots]

  entry = @get(id) else fail UnknownId {}
  if steps.find_where(step => step.has_negative_wait()) is some(position) {
    fail NegativeWait { position }
  }

  track = Track { id, motion: Motion.through(@now, entry.value, entry.rate, steps) }
  var events = List<Event<Id>>()
  taken = track.motion.count_taken_by(@now)
  for position in 0..taken {
    invariant events.size == position
      and starts_with_steps(events, track, position)
      and crossings_in(events).size == 0

    events.push(:step(track.report(position)))
  }

  crossings = @replace_track(id, track, entry.value)
  for at, crossing in crossings {
    invariant starts_with_steps(events, track, taken) and crossings_in(events) == crossings[..at]

    events.push(:crossing(crossing))
  }

  events
}

// Gives an entry a new identifier, and leaves its value, its rate and its plan as they are. Ties
// are settled by identifier, so it may change places with others that have the same value and rate.
// Returns those crossings, which use the new identifier.
pub fn MovingMap.rename(edit self, id: Id, new_id: Id) -> List<Crossing<Id>>
    fails UnknownId | DuplicateId {
  claim if not (old self).has(id) {
    fails UnknownId
  } else if new_id != id and (old self).has(new_id) {
    fails DuplicateId
  } else {
    succeeds
  }

  claim if fails or new_id == id { identical(self, old self) }

  // A motion gives the entry's value, rate and steps at every time to come.
  claim if succeeds {
    @tracks.get(new_id)?.motion == (old @tracks).get(id)?.motion
      and @replaces_only(id, new_id, old self)
  }

  // No caller sees the entry jump, or lose a step or restart a wait.
  claim if succeeds {
    @get(new_id)?.value == (old self).get(id)?.value
      and @get(new_id)?.rate == (old self).get(id)?.rate
      and @plan(new_id) == (old self).plan(id)
  }

  // No entry is lost, and only a tie in both value and rate can cost this one its place.
  claim @size() == (old self).size()
  claim if succeeds and not (old self).is_tied(id) {
    result.is_empty() and @rank(new_id) == (old self).rank(id)
  }

  claim if succeeds { @is_report_of_edit(result, id, new_id, old self) }
  claim if succeeds {
    can_be_mirrored(result, renamed_ids((old self).order(), id, new_id), ids_of(@order()))
  }

  claim terminates
  claim never panics except ["deep recursion", tree.too_many_slots]

  previous = @tracks.get(id) else fail UnknownId {}
  if new_id == id { return [] }
  if @tracks.has(new_id) { fail DuplicateId {} }

  track = Track { id: new_id, motion: previous.motion }
  @replace_track(id, track, track.value_at(@now))
}

// Moves the time forward, and returns the crossings up to and including that time, earliest first.
// Plans are followed, but their steps aren't reported. Where several crossings are at one moment,
// the lowest pair of neighbors that's due always goes next.
pub fn MovingMap.advance_to(edit self, time: Fraction) -> List<Crossing<Id>> fails TimeInPast {
  claim fails == time.is_below(old @now)
  claim if fails refusal { refusal.now == @now and refusal.requested == time }
  claim if succeeds { @is_advanced_from(old self, time) } else { identical(self, old self) }
  claim if succeeds { @is_report_since(result, old self) }
  claim terminates
  claim never panics except ["deep recursion"]

  var crossings = List<Crossing<Id>>()
  reported = @advance(time, reports_steps: false, event => if take event is :crossing(crossing) {
    crossings.push(crossing)
  })

  prove crossings == crossings_in(reported)
  crossings
}

// Does what `advance_to` does, but hands each crossing to `visit` and keeps none, since n entries
// can cross n(n - 1)/2 times in one advance.
pub fn MovingMap.advance_each(edit self, time: Fraction, visit: fn(Crossing<Id>)) fails TimeInPast {
  claim fails == time.is_below(old @now)
  claim if fails refusal { refusal.now == @now and refusal.requested == time }
  claim if succeeds { @is_advanced_from(old self, time) } else { identical(self, old self) }
  claim if succeeds {
    @is_report_since(crossings_in(handed_over<Id>()), old self)
  } else {
    handed_over<Id>().size == 0
  } except [visit]

  claim terminates

  _ = @advance(time, reports_steps: false, event => if event is :crossing(crossing) {
    visit(crossing)
  })
}

// Does what `advance_to` does, but returns the steps that are taken too. At each moment the steps
// come first, by identifier and then in plan order, and then the crossings.
pub fn MovingMap.advance_with_steps(edit self, time: Fraction) -> List<Event<Id>> fails TimeInPast {
  claim fails == time.is_below(old @now)
  claim if fails refusal { refusal.now == @now and refusal.requested == time }
  claim if succeeds { @is_advanced_from(old self, time) } else { identical(self, old self) }
  claim if succeeds { @is_history_since(result, old self) }
  claim terminates
  claim never panics except ["deep recursion"]

  var events = List<Event<Id>>()
  reported = @advance(time, reports_steps: true, event => events.push(event))
  prove events == reported
  events
}

// Does what `advance_with_steps` does, but hands each event to `visit` and keeps none.
pub fn MovingMap.advance_each_with_steps(edit self, time: Fraction, visit: fn(Event<Id>))
    fails TimeInPast {
  claim fails == time.is_below(old @now)
  claim if fails refusal { refusal.now == @now and refusal.requested == time }
  claim if succeeds { @is_advanced_from(old self, time) } else { identical(self, old self) }
  claim if succeeds {
    @is_history_since(handed_over<Id>(), old self)
  } else {
    handed_over<Id>().size == 0
  } except [visit]

  claim terminates

  _ = @advance(time, reports_steps: true, event => visit(event))
}

// Returns when the order will next change if nothing is edited, which is always later than now.
// Returns none if it never will.
pub fn MovingMap.next_change(self) -> Fraction? {
  claim every time: Fraction {
    if time.is_in_span(@now, result) { is_sorted(@order(), time) }
  }

  claim if result is some(change) { @now.is_below(change) and not is_sorted(@order(), change) }

  // Only a step can bring the old order back.
  claim if result is some(change) and @order().all(track => track.is_steady(@now)) {
    every time: Fraction { time.is_below(change) or not is_sorted(@order(), time) }
  }

  next = @lineup.soonest()
  proof @lineup.soonest_comes_first(@now)
  proof if next is some(first) {
    order.crossing_unsorts(@order(), first.rank, @now, first.time)
  }

  prove every time: Fraction {
    if time.is_in_span(@now, next?.time) { is_sorted(@order(), time) }
  } by {
    order.stays_sorted(@order(), @now, next?.time, time)
  }

  next?.time
}

// Returns when any entry will next take a step if nothing is edited, which is always later than
// now. Returns none if none ever will.
pub fn MovingMap.next_step(self) -> Fraction? {
  claim every _, track in @tracks { is_no_later(result, track.motion.step_after(@now)) }
  claim if result is some(time) {
    @now.is_below(time) and any _, track in @tracks { track.motion.step_after(@now) == time }
  }

  @agenda.soonest()
}

// Returns the steps that an entry has yet to take, or none if there's no such entry. A wait that's
// running reads back as a step at the time when it ends.
pub fn MovingMap.plan(self, id: Id) -> List<Step>? {
  claim if @tracks.get(id) is some(track) {
    result is some(steps) and steps == track.motion.steps_left(@now)
  } else {
    result is none
  }

  (try @tracks.get(id)).motion.find_steps_left(@now)
}

pub fn MovingMap.size(self) -> Size {
  claim result == @order().size

  @lineup.size()
}

pub fn MovingMap.has(self, id: Id) -> Bool { @tracks.has(id) }

pub fn MovingMap.get(self, id: Id) -> Entry<Id>? {
  claim if @tracks.get(id) is some(track) {
    result is some(entry) and @shows(entry, track)
  } else {
    result is none
  }

  @entry_of(try @tracks.get(id))
}

// Returns all the entries, in order.
pub fn MovingMap.entries(self) -> List<Entry<Id>> {
  claim result.size == @size() and every rank, entry in result { @shows(entry, @order()[rank]) }

  @in_ranks(0, @size())
}

// Returns how many entries come before this one, or none if there's no such entry.
pub fn MovingMap.rank(self, id: Id) -> Size? {
  claim (result is not none) == @has(id)
  claim if result is some(rank) { rank < @size() and @order()[rank].id == id }

  order.rank_of(@lineup, try @tracks.get(id), @now)
}

// Returns the entry that has this rank, if there is one.
pub fn MovingMap.at_rank(self, rank: Int) -> Entry<Id>? {
  claim (result is not none) == (0 <= rank < @size())
  claim if result is some(entry) { @shows(entry, @order()[rank]) }

  if 0 <= rank < @size() { @entry_of(@lineup.get(rank)) } else { none }
}

// Returns the entries whose ranks are at least `start` and less than `end`, in order.
pub fn MovingMap.in_ranks(self, start: Int, end: Int) -> List<Entry<Id>> {
  claim result.size == max(min(end, @size()) - max(start, 0), 0)
  claim every at, entry in result { @shows(entry, @order()[max(start, 0) + at]) }

  first = max(start, 0)
  after_last = min(end, @size())
  if first >= after_last { return [] }
  @lineup.slice(first, after_last).map(track => @entry_of(track))
}

// Returns how many entries have a value that's less than this one.
pub fn MovingMap.count_below(self, value: Fraction) -> Size {
  claim result <= @size()
  claim every rank, track in @order() { (rank < result) == (track.height_over(value, @now) < 0) }

  order.count_before(@lineup, Level<Id> { value, time: @now, is_above: false })
}

// Returns how many entries have a value that's at most this one.
pub fn MovingMap.count_at_most(self, value: Fraction) -> Size {
  claim result <= @size()
  claim every rank, track in @order() { (rank < result) == (track.height_over(value, @now) <= 0) }

  order.count_before(@lineup, Level<Id> { value, time: @now, is_above: true })
}

// Returns the entries whose values are from `low` to `high`, including both, in order.
pub fn MovingMap.between(self, low: Fraction, high: Fraction) -> List<Entry<Id>> {
  spec inside = @order().filter(track => @is_within(track, low, high))
  claim result.size == inside.size and every at, entry in result { @shows(entry, inside[at]) }

  (start, end) = @ranks_between(low, high)
  @in_ranks(start, end)
}

// Returns how many entries `between` would, without visiting them.
pub fn MovingMap.count_between(self, low: Fraction, high: Fraction) -> Size {
  claim result == @order().filter(track => @is_within(track, low, high)).size

  (start, end) = @ranks_between(low, high)
  end - start
}

fn MovingMap.ranks_between(self, low: Fraction, high: Fraction) -> (Size, Size) {
  claim result.0 <= result.1 <= @size()
  claim @order().filter(track => @is_within(track, low, high)) == @order()[result.0..result.1]

  // The range is empty if `high` is less than `low`.
  start = @count_below(low)
  end = max(start, @count_at_most(high))
  prove every n in 0..=@size() {
    @order()[..n].filter(track => @is_within(track, low, high))
      == @order()[min(start, n)..min(end, n)]
  }

  (start, end)
}

fn MovingMap.entry_of(self, track: Track<Id>) -> Entry<Id> {
  claim @shows(result, track)

  line = track.motion.find_line(@now)
  Entry { id: track.id, value: line.value_at(@now), rate: line.rate }
}
