// The queue of steps, which has every track that follows a plan.
//
// The tracks are in order of identifier. The tree settles a tie by rank, so of the steps that are
// due together, it gives the one with the lowest identifier.

import ./fraction { Fraction, order_is_transitive }
import ./motion { taken_by_grows }
import ./track { TakenStep, Track, is_no_later }
import ./tree { Boundary, Slot, Tree }

// A track, and how many of its steps have been taken.
pub data Progress<Id: Key + Ordered + Copy + Owned> { track: Track<Id>, taken: Size }

pub type Agenda<Id: Key + Ordered + Copy + Owned> { tree: Tree<Progress<Id>> }
  claim every slot in @tree.slots() { slot.due == slot.item.due() }
  claim has_rising_ids(@rows())
  claim @tree.has_balance()

// The place that an identifier has in the agenda.
type Place<Id: Key + Ordered + Copy + Owned> { id: read Id }

Place<Id: Key + Ordered + Copy + Owned> is Boundary<Progress<Id>> {
  spec fn lies_after(self, row: Progress<Id>) -> Bool { row.track.id < @id }
  fn is_after(self, row: Progress<Id>) -> Bool { row.track.id < @id }
}

pub fn Agenda.new() -> Agenda<Id> {
  claim result.rows().size == 0

  Agenda { tree: Tree.new() }
}

// Adds a track, if it has a plan. Its steps up to and including this time count as taken.
pub fn Agenda.insert(edit self, track: Track<Id>, now: Fraction) {
  proved require @is_at(now), every other in @tracks() { other.id != track.id }
  claim @is_at(now)
  claim every other: Track<Id> {
    @tracks().has(other)
      == ((old self).tracks().has(other) or (other == track and track.motion is :planned(_)))
  }

  if track.motion is :steady(_) { return }
  rank = @tree.count_before(Place { id: track.id })
  @tree.insert(rank, slot_for(track, track.motion.count_taken_by(now)))
}

// Removes a track that was given to `insert`.
pub fn Agenda.remove(edit self, track: Track<Id>) {
  proved require @tracks().has(track) == (track.motion is :planned(_))
  claim every time: Fraction {
    if (old self).is_at(time) { @is_at(time) }
  }

  claim every other: Track<Id> {
    @tracks().has(other) == ((old self).tracks().has(other) and other != track)
  }

  if track.motion is :steady(_) { return }
  _ = @tree.remove(@tree.count_before(Place { id: track.id }))
}

// Returns when the next step is due, if one ever is.
pub fn Agenda.soonest(self) -> Fraction? {
  claim every row in @rows() { is_no_later(result, row.due()) }
  claim result is none or any row in @rows() { row.due() == result }

  @tree.soonest?.time
}

// Takes the step that's due first, unless that's later than `until`.
pub fn Agenda.take_next(edit self, until: Fraction) -> TakenStep<Id>? {
  claim @tracks() == (old self).tracks()
  claim if result is some(step) {
    not until.is_below(step.time)
      and is_next_step(step, (old self).rows(), @rows())
      and @pending_count() < (old self).pending_count()
  } else {
    @is_clear_until(until) and identical(self, old self)
  }

  next = try @tree.soonest
  prove every row in @rows() {
    if row.due() is some(due) and until.is_below(next.time) { until.is_below(due) }
  } by {
    if row.due() is some(due) { order_is_transitive(until, next.time, due) }
  }

  if until.is_less_than(next.time) { return none }
  row = @tree.get(next.rank)
  step = row.track.report(row.taken)
  @tree.set(next.rank, slot_for(row.track, row.taken + 1))
  step
}

// Takes every step up to and including this time, and reports none.
pub fn Agenda.take_all(edit self, until: Fraction) {
  proved require @is_short_of(until)
  claim @tracks() == (old self).tracks() and @is_at(until)

  loop {
    decreases @pending_count()

    spec before = self
    step = @take_next(until) else break
    proof stays_short(step, before, self, until)
  }
}

fn slot_for<Id: Key + Ordered + Copy + Owned>(track: Track<Id>, taken: Size) -> Slot<Progress<Id>> {
  Slot { item: Progress { track, taken }, due: track.motion.find_due(taken) }
}

// The claims are written in terms of these definitions.

pub spec fn Agenda.rows(self) -> [Progress<Id>] { @tree.slots().map(slot => slot.item) }

pub spec fn Agenda.tracks(self) -> [Track<Id>] { @rows().map(row => row.track) }

pub spec fn Progress.due(self) -> Fraction? { @track.motion.due(@taken) }

// The steps that have been taken are just those that are due by this time.
pub spec fn Agenda.is_at(self, time: Fraction) -> Bool {
  every row in @rows() { row.taken == row.track.motion.taken_by(time) }
}

// No step that's due after this time has been taken.
pub spec fn Agenda.is_short_of(self, time: Fraction) -> Bool {
  every row in @rows() { row.taken <= row.track.motion.taken_by(time) }
}

// No step that's left is due up to and including this time.
pub spec fn Agenda.is_clear_until(self, time: Fraction) -> Bool {
  every row in @rows() {
    if row.due() is some(due) { time.is_below(due) }
  }
}

// Counts the steps that have yet to be taken.
pub spec fn Agenda.pending_count(self) -> Int {
  claim result >= 0

  @rows().sum(row => max(row.track.motion.step_count() - row.taken, 0))
}

// The step is the live one of its own track, and no other track moves on. No step is due before it,
// and none of a lower identifier is due with it.
pub spec fn is_next_step<Id: Key + Ordered + Copy + Owned>(
  step: TakenStep<Id>,
  before: [Progress<Id>],
  after: [Progress<Id>],
) -> Bool {
  after.size == before.size
    and (any row in before { row.track.id == step.id })
    and every at, row in before {
      after[at].track == row.track
        and (if row.due() is some(due) { goes_first(step, due, row.track.id) })
        and if row.track.id == step.id {
          row.track.is_reported_by(step, row.taken) and after[at].taken == row.taken + 1
        } else {
          after[at].taken == row.taken
        }
    }
}

pub spec fn has_rising_ids<Id: Key + Ordered + Copy + Owned>(rows: [Progress<Id>]) -> Bool {
  every j in 0..rows.size {
    every i in 0..j { rows[i].track.id < rows[j].track.id }
  }
}

// Whether this step may be taken before one that's due at that time, for that identifier.
pub spec fn goes_first<Id: Key + Ordered + Copy + Owned>(
  step: TakenStep<Id>,
  due: Fraction,
  id: Id,
) -> Bool {
  if id < step.id { step.time.is_below(due) } else { not due.is_below(step.time) }
}

pub proof fn sets_off<Id: Key + Ordered + Copy + Owned>(
  agenda: Agenda<Id>,
  start: Fraction,
  end: Fraction,
) {
  require agenda.is_at(start), not end.is_below(start)
  claim agenda.is_short_of(end)

  prove every row in agenda.rows() { row.taken <= row.track.motion.taken_by(end) } by {
    taken_by_grows(row.track.motion, start, end)
  }
}

pub proof fn stays_short<Id: Key + Ordered + Copy + Owned>(
  step: TakenStep<Id>,
  before: Agenda<Id>,
  after: Agenda<Id>,
  end: Fraction,
) {
  require is_next_step(step, before.rows(), after.rows()),
    before.is_short_of(end),
    not end.is_below(step.time)
  claim after.is_short_of(end)
}
