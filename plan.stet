// The steps of a plan, and when each one is taken.
//
// A trigger depends only on the time and on its own entry's value. So a whole plan can be worked
// out when it's given, and nothing but an edit of that entry can change the outcome.

part proofs/plan

import ./fraction { Fraction }
import ./line { Line, meeting_shares_value, value_is_unique }
import ./outline { Outline, are_values_of }

// A step is taken at the first moment, from when it became live, at which its trigger holds.
pub type Trigger =
  | at_value(Fraction)    // The entry has exactly this value, from either direction.
  | at_time(Fraction)     // The time is this or later.
  | after_wait(Fraction)  // This long has passed since the step became live.

// Taking a step sets the entry's rate, and keeps its value.
pub data Step { trigger: Trigger, rate: Fraction }

// The part of a motion from one step to the next.
pub data Leg { start: Fraction, line: Line }

// A plan that has been worked out. Step i is live during leg i, and taking it starts leg i + 1. If
// a value is never reached, the legs end there.
pub type Timetable {
  pub readonly steps: List<Step>,
  pub readonly legs: List<Leg>,
  pub readonly outline: Outline,
}
  claim 1 <= @legs.size <= @steps.size + 1 and has_no_negative_wait(@steps)
  claim every at in 1..@legs.size { takes(@steps[at - 1], @legs[at - 1], @legs[at]) }
  claim @legs.size > @steps.size or is_held_up(@steps[@legs.size - 1], @legs[@legs.size - 1])
  claim @outline.is_of(@legs)

// Works out the plan of an entry that has this value and rate at this time.
pub fn Timetable.new(time: Fraction, value: Fraction, rate: Fraction, steps: [Step]) -> Timetable {
  proved require has_no_negative_wait(steps)
  claim result.steps == steps and result.legs[0].start == time
  claim result.legs[0].line.rate == rate and result.legs[0].line.has_value(time, value)

  // Each step gives the value that its leg starts at, which the next step and the outline need. The
  // leg's line would give it again, but at the cost of a product and a sum of numbers that may be
  // long. So the values are kept until the plan is worked out, and then dropped to save memory.
  var legs: List<Leg> = [Leg { start: time, line: Line.through(time, value, rate) }]
  var values: List<Fraction> = [value]
  legs.reserve(steps.size)
  values.reserve(steps.size)
  for position, step in steps {
    invariant legs.size == position + 1 and are_values_of(values, legs)

    (leg, start_value) = step.next_leg(legs[position], values[position]) else break
    legs.push(leg)
    values.push(start_value)
  }

  outline = Outline.new(legs, values)
  Timetable { steps, legs, outline }
}

// Counts the steps that are taken up to and including this time.
pub fn Timetable.count_taken_by(self, time: Fraction) -> Size {
  claim result == @taken_by(time)

  count = @legs[1..].partition_point(leg => not time.is_less_than(leg.start))
  proof taken_by_splits(self, time, count + 1)
  count
}

// Returns the steps that are left at this time. A wait that's running becomes the time when it
// ends, so they mean the same as a plan that's given afresh.
pub fn Timetable.find_steps_left(self, time: Fraction) -> List<Step> {
  claim result == @steps_left(time) and has_no_negative_wait(result)

  taken = @count_taken_by(time)
  var left = copy @steps[taken..]
  if left.first() is some(live) and live.trigger is :after_wait(_) {
    left[0].trigger = :at_time(@legs[taken + 1].start)
  }

  left
}

internal fn Step.has_negative_wait(self) -> Bool {
  claim result == (@trigger is :after_wait(wait) and wait.top() < 0)

  @trigger is :after_wait(wait) and wait.is_less_than(Fraction(0))
}

// Returns the leg that starts when this step is taken and the value then, or none if it never is.
// It's given the leg in which the step is live, and the value at its start.
fn Step.next_leg(self, leg: Leg, start_value: Fraction) -> (Leg, Fraction)? {
  proved require leg.line.has_value(leg.start, start_value)
  proved require if @trigger is :after_wait(wait) { wait.top() >= 0 }
  claim if result is some((next, value)) {
    takes(self, leg, next)
      and leg.line.has_value(next.start, value)
      and next.line.has_value(next.start, value)
  } else {
    is_held_up(self, leg)
  }

  proof if @trigger is :at_value(target) {
    value_is_unique(leg.line, leg.start, start_value, target)
  }

  start = match @trigger {
    :at_value(target) if target == start_value => leg.start
    :at_value(target) => try leg.line.reaches(target, leg.start)
    :at_time(time) => if time.is_less_than(leg.start) { leg.start } else { time }
    :after_wait(wait) => leg.start.add(wait)
  }

  proof if @trigger is :after_wait(wait) { wait_ends_at_sum(leg, wait, start) }
  value = if @trigger is :at_value(target) { target } else { leg.line.value_at(start) }
  next = Leg { start, line: Line.through(start, value, @rate) }
  proof meeting_shares_value(next.line, leg.line, start, value)
  (next, value)
}

// The claims are written in terms of these definitions.

pub spec fn has_no_negative_wait(steps: [Step]) -> Bool {
  every step in steps {
    if step.trigger is :after_wait(wait) { wait.top() >= 0 }
  }
}

pub spec fn Timetable.taken_by(self, time: Fraction) -> Int {
  opaque

  claim 0 <= result < @legs.size
  claim result == 0 or not time.is_below(@legs[result].start)
  claim result + 1 == @legs.size or time.is_below(@legs[result + 1].start)

  @legs[1..].find_where(leg => time.is_below(leg.start)) else (@legs.size - 1)
}

pub spec fn Timetable.steps_left(self, time: Fraction) -> [Step] {
  taken = @taken_by(time)
  if taken + 1 < @legs.size and @steps[taken].trigger is :after_wait(_) {
    [Step { ..@steps[taken], trigger: :at_time(@legs[taken + 1].start) }] + @steps[taken + 1..]
  } else {
    @steps[taken..]
  }
}

// Whether a step that becomes live at this time, when its entry has this value, is taken at once.
internal spec fn Step.is_due(self, time: Fraction, value: Fraction) -> Bool {
  match @trigger {
    :at_value(target) => value == target
    :at_time(due) => not time.is_below(due)
    :after_wait(wait) => wait.top() <= 0
  }
}

// Whether the trigger of a step that became live at the start of this leg holds at that time.
internal spec fn Trigger.holds(self, leg: Leg, time: Fraction) -> Bool {
  match self {
    :at_value(value) => leg.line.has_value(time, value)
    :at_time(due) => not time.is_below(due)
    :after_wait(wait) => time.excess_over(leg.start) * wait.bottom()
      >= wait.top() * (time.bottom() * leg.start.bottom())
  }
}

// The trigger doesn't hold from the start of the leg until just before `end`.
pub spec fn waits_until(trigger: Trigger, leg: Leg, end: Fraction?) -> Bool {
  every time: Fraction {
    if time.is_in_span(leg.start, end) { not trigger.holds(leg, time) }
  }
}

// The next leg starts at the first moment at which the step's trigger holds, with the step's rate
// and with no jump in value.
pub spec fn takes(step: Step, leg: Leg, next: Leg) -> Bool {
  opaque
  not next.start.is_below(leg.start)
    and waits_until(step.trigger, leg, next.start)
    and step.trigger.holds(leg, next.start)
    and next.line.rate == step.rate
    and next.line.meets(leg.line, next.start)
}

// The step is at a value that the leg never reaches.
spec fn is_held_up(step: Step, leg: Leg) -> Bool {
  opaque
  step.trigger is :at_value(_) and waits_until(step.trigger, leg, none)
}
