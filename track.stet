// How one entry moves, and when it passes another.

part proofs/track

import ./fraction { Fraction }
import ./line
import ./motion { Motion }
import ./outline { shortest_stretch }
import ./stretch { Stretch }

pub data Track<Id: Key + Ordered + Copy + Owned> { id: Id, motion: Motion }

// An entry taking one step of its plan, at a moment when it has this value.
pub data TakenStep<Id> {
  time: Fraction,
  id: Id,
  value: Fraction,
  old_rate: Fraction,
  new_rate: Fraction,
}

pub fn Track.value_at(self, time: Fraction) -> Fraction {
  claim @has_value(time, result)

  @motion.find_line(time).value_at(time)
}

// Returns the report of the step at this position in the plan.
pub fn Track.report(self, position: Size) -> TakenStep<Id> {
  proved require position < @motion.step_count()
  claim @is_reported_by(result, position)

  :planned(plan) = @motion else panic("a track that takes a step has a plan")
  leg = plan.legs[position]
  next = plan.legs[position + 1]
  TakenStep {
    time: next.start,
    id: @id,
    value: leg.line.value_at(next.start),
    old_rate: leg.line.rate,
    new_rate: next.line.rate,
  }
}

// Whether this track comes first at that time: by value, then by rate, then by identifier.
pub fn Track.precedes(self, other: Track<Id>, time: Fraction) -> Bool {
  claim result == @is_before(other, time)

  own_line = @motion.find_line(time)
  other_line = other.motion.find_line(time)
  value = own_line.value_at(time)
  other_value = other_line.value_at(time)
  proof gap_compares_values(self, other, time, value, other_value)
  by_value = value.compare(other_value)
  if by_value != 0 { return by_value < 0 }
  by_rate = own_line.rate.compare(other_line.rate)
  if by_rate != 0 { by_rate < 0 } else { @id < other.id }
}

// Returns -1, 0 or 1, as the track is below, at or above this value at that time.
pub fn Track.compare_value(self, level: Fraction, time: Fraction) -> Int {
  claim (result < 0) == (@height_over(level, time) < 0)
    and (result > 0) == (@height_over(level, time) > 0)

  value = @value_at(time)
  proof line.height_compares_values(@motion.line(time), time, value, level)
  value.compare(level)
}

// Returns the first moment, no earlier than `start`, at which this track doesn't precede the one
// ahead. Returns none if it always will.
pub fn Track.overtakes_at(self, ahead: Track<Id>, start: Fraction) -> Fraction? {
  proved require @gap_to(ahead, start) >= 0
  claim @trails_just_until(ahead, start, result)

  // Most searches end within a few steps, and those needn't pay for an attempt to skip. So this
  // walks for the length of a short stretch, skips what it can, and then walks again.
  var time = copy start
  loop {
    // There's no crossing before `time`.
    invariant @trails(ahead, start, time)
    decreases @steps_with(ahead, time)

    spec steps_before = @steps_with(ahead, time)
    for walked in 0..shortest_stretch {
      invariant @trails(ahead, start, time) and @steps_with(ahead, time) <= steps_before - walked

      // Both tracks are straight until either takes a step.
      own_line = @motion.find_line(time)
      line_ahead = ahead.motion.find_line(time)
      if own_line == line_ahead and not (@id < ahead.id) { return time }

      meeting = own_line.catches_at(line_ahead)
      next_step = earlier(@motion.find_step_after(time), ahead.motion.find_step_after(time))
      proof trails_while_straight(self, ahead, start, time, meeting, next_step)
      time = next_step else return meeting

      // If they meet just as one takes a step, its new rate decides.
      if meeting is some(moment) and moment.is_less_than(time) { return moment }
    }

    time = @skip_behind(ahead, time)
  }
}

// Skips the stretches in which this track plainly stays behind the other, and returns the time that
// it got to. It tries a longer one after each success and a shorter one after each failure, so a
// parked neighbor takes O(log n) tries for n steps.
fn Track.skip_behind(self, ahead: Track<Id>, start: Fraction) -> Fraction {
  proved require @gap_to(ahead, start) >= 0
  claim @trails(ahead, start, result)
  claim @steps_with(ahead, result) <= @steps_with(ahead, start)

  var time = copy start, tier: Size = 0
  loop {
    // No skip has passed a crossing.
    invariant @trails(ahead, start, time)
    decreases (@steps_with(ahead, time), tier)

    if @clears_stretch(ahead, time, tier) is some(end) {
      proof trails_join(self, ahead, start, time, end)
      time = end
      tier += 1
    } else if tier > 0 {
      tier -= 1
    } else {
      return time
    }
  }
}

// Looks ahead by one stretch of this tier. Returns the time when that ends, if the bounds show that
// this track stays behind the other until then.
fn Track.clears_stretch(self, ahead: Track<Id>, start: Fraction, tier: Size) -> Fraction? {
  proved require @gap_to(ahead, start) >= 0
  claim if result is some(end) {
    @trails(ahead, start, end) and @steps_with(ahead, end) < @steps_with(ahead, start)
  }

  (own, other, end) = try shared_bounds(@motion, ahead.motion, start, tier)

  // Its values are all under the other's, or it starts behind and is never the faster.
  is_clear = own.lies_under(other, has_lower_id: @id < ahead.id)
    or (own.never_gains_on(other) and @precedes(ahead, start))
  if not is_clear { return none }
  proof trails_within_bounds(self, ahead, own, other, start, end)
  proof taken_by_grows(@motion, start, end)
  proof taken_by_grows(ahead.motion, start, end)
  end
}

// Returns bounds on each of two motions, and the time until which both hold. That's the first end
// of a stretch of this tier, since two plans' stretches seldom line up.
fn shared_bounds(
  a: Motion,
  b: Motion,
  start: Fraction,
  tier: Size,
) -> (Stretch, Stretch, Fraction)? {
  (of_a, of_b) = (a.stretch_at(start, tier), b.stretch_at(start, tier))
  end = try earlier(of_a?.end, of_b?.end)
  (try a.tightest_bounds(start, end, of_a), try b.tightest_bounds(start, end, of_b), end)
}

fn earlier(take a: Fraction?, take b: Fraction?) -> Fraction? {
  claim is_earlier_of(result, old a, old b)

  first = a else return b
  if b is some(second) and second.is_less_than(first) { second } else { first }
}

// The claims are written in terms of these definitions.

pub spec fn Track.rate(self, time: Fraction) -> Fraction { @motion.line(time).rate }

// Whether the track takes no step after this time, as is always so without a plan.
pub spec fn Track.is_steady(self, time: Fraction) -> Bool { @steps_to_come(time) == 0 }

pub spec fn Track.steps_to_come(self, time: Fraction) -> Int {
  claim result >= 0

  @motion.step_count() - @motion.taken_by(time)
}

// Counts the steps that this track and the other have yet to take.
spec fn Track.steps_with(self, other: Track<Id>, time: Fraction) -> Int {
  @steps_to_come(time) + other.steps_to_come(time)
}

// Whether this is the report of the step at that position in the plan.
pub spec fn Track.is_reported_by(self, step: TakenStep<Id>, position: Int) -> Bool {
  @motion is :planned(plan)
    and 0 <= position < plan.legs.size - 1
    and step.id == @id
    and step.time == plan.legs[position + 1].start
    and plan.legs[position].line.has_value(step.time, step.value)
    and step.old_rate == plan.legs[position].line.rate
    and step.new_rate == plan.steps[position].rate
}

pub spec fn Track.has_value(self, time: Fraction, value: Fraction) -> Bool {
  @motion.line(time).has_value(time, value)
}

// This has the sign of the track's value minus the level.
pub spec fn Track.height_over(self, level: Fraction, time: Fraction) -> Int {
  @motion.line(time).height_over(level, time)
}

// This has the sign of the other track's value minus this one's.
pub spec fn Track.gap_to(self, other: Track<Id>, time: Fraction) -> Int {
  @motion.line(time).gap_to(other.motion.line(time), time)
}

pub spec fn Track.meets(self, other: Track<Id>, time: Fraction) -> Bool {
  @gap_to(other, time) == 0
}

// The order of a fresh sort.
pub spec fn Track.is_before(self, other: Track<Id>, time: Fraction) -> Bool {
  opaque
  if not @meets(other, time) { return @gap_to(other, time) > 0 }
  (rate, other_rate) = (@rate(time), other.rate(time))
  rate.is_below(other_rate) or (not other_rate.is_below(rate) and @id < other.id)
}

// This track comes first from `start` until just before `end`, and isn't above the other at either
// of the two. With no end, it comes first forever.
pub spec fn Track.trails(self, other: Track<Id>, start: Fraction, end: Fraction?) -> Bool {
  opaque
  @gap_to(other, start) >= 0
    and (every time: Fraction {
      if time.is_in_span(start, end) { @is_before(other, time) }
    })
    and if end is some(last) { not last.is_below(start) and @gap_to(other, last) >= 0 }
}

// It trails the other until `end`, and at that moment no longer comes first.
pub spec fn Track.trails_just_until(
  self,
  other: Track<Id>,
  start: Fraction,
  end: Fraction?,
) -> Bool {
  @trails(other, start, end) and if end is some(last) { not @is_before(other, last) }
}

// This track comes first for a while up to that moment, and then the other does.
pub spec fn Track.passes(self, other: Track<Id>, moment: Fraction) -> Bool {
  opaque
  other.is_before(self, moment)
    and any start: Fraction { start.is_below(moment) and @trails(other, start, moment) }
}

// None stands for never.
spec fn is_earlier_of(first: Fraction?, a: Fraction?, b: Fraction?) -> Bool {
  (first == a or first == b) and is_no_later(first, a) and is_no_later(first, b)
}

pub spec fn is_no_later(a: Fraction?, b: Fraction?) -> Bool {
  if b is some(limit) { a is some(time) and not limit.is_below(time) } else { true }
}
