// The queue of steps, which has every track that follows a plan.
//
// The tracks are in order of identifier. The tree settles a tie by rank, so of the steps that are
// due together, it gives the one with the lowest identifier.

import ./fraction { Fraction }
import ./track { TakenStep, Track }
import ./tree { Boundary, Slot, Tree }

// A track, and how many of its steps have been taken.
pub data Progress<Id: Key + Ordered + Copy + Owned> { track: Track<Id>, taken: Size }

pub type Agenda<Id: Key + Ordered + Copy + Owned> { tree: Tree<Progress<Id>> }
  claim every slot in @tree.slots() { slot.due == slot.item.track.motion.time_of(slot.item.taken) }
  claim has_rising_ids(@rows())
  claim @tree.has_balance()

// The place that an identifier has in the agenda.
type Place<Id: Key + Ordered + Copy + Owned> { id: read Id }

Place<Id: Key + Ordered + Copy + Owned> is Boundary<Progress<Id>> {
  spec fn lies_after(self, row: Progress<Id>) -> Bool { row.track.id < @id }
  fn is_after(self, row: Progress<Id>) -> Bool { row.track.id < @id }
}

pub fn Agenda.new() -> Agenda<Id> {
  claim result.rows().size == 0

  Agenda { tree: Tree.new() }
}

// Adds a track, if it has a plan. Its steps up to and including this time count as taken.
pub fn Agenda.insert(edit self, track: Track<Id>, now: Fraction) {
  if track.motion is :steady(_) { return }
  rank = @tree.count_before(Place { id: track.id })
  @tree.insert(rank, slot_for(track, track.motion.count_taken(now)))
}

// Removes a track that was given to `insert`.
pub fn Agenda.remove(edit self, track: Track<Id>) {
  if track.motion is :steady(_) { return }
  _ = @tree.remove(@tree.count_before(Place { id: track.id }))
}

// Returns when the next step is due, if one ever is.
pub fn Agenda.soonest(self) -> Fraction? { @tree.soonest?.time }

// Takes the step that's due first, unless that's later than `until`.
pub fn Agenda.take_next(edit self, until: Fraction) -> TakenStep<Id>? {
  next = try @tree.soonest
  if until.is_less_than(next.time) { return none }
  row = @tree.get(next.rank)
  step = row.track.report(row.taken)
  @tree.set(next.rank, slot_for(row.track, row.taken + 1))
  step
}

// Takes every step up to and including this time, and reports none.
pub fn Agenda.take_all(edit self, until: Fraction) {
  while @take_next(until) is not none {}
}

fn slot_for<Id: Key + Ordered + Copy + Owned>(track: Track<Id>, taken: Size) -> Slot<Progress<Id>> {
  Slot { item: Progress { track, taken }, due: track.motion.due(taken) }
}

// The claims are written in terms of these definitions.

pub spec fn Agenda.rows(self) -> [Progress<Id>] { @tree.slots().map(slot => slot.item) }

pub spec fn has_rising_ids<Id: Key + Ordered + Copy + Owned>(rows: [Progress<Id>]) -> Bool {
  every j in 0..rows.size {
    every i in 0..j { rows[i].track.id < rows[j].track.id }
  }
}
