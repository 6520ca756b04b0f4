// Why a motion is straight from one step to the next, and never jumps.

part of motion

import ../fraction { equality_is_by_value, order_is_transitive }
import ../line { meeting_shares_value }
import ../outline { covers }
import ../plan { first_step_waits, legs_meet, live_step_waits, taken_by_splits }
import ../stretch { meeting_shares_bounds }

proof fn starts_with_no_jump(plan: Timetable, value: Fraction) {
  spec first = plan.legs[0]
  spec taken = plan.taken_by(first.start)

  require first.line.has_value(first.start, value)

  claim plan.legs[taken].line.has_value(first.start, value)

  legs_meet(plan, 0, taken, first.start)
  meeting_shares_value(plan.legs[taken].line, first.line, first.start, value)
}

// A step has been taken by some time exactly if it's due by then.
pub proof fn is_taken_when_due(motion: Motion, position: Int, time: Fraction) {
  claim if motion.due(position) is some(due) {
    (position < motion.taken_by(time)) == not time.is_below(due)
  }

  if motion is :planned(plan) { taken_by_splits(plan, time, position + 1) }
}

pub proof fn steps_are_in_order(motion: Motion, position: Int) {
  claim if motion.due(position) is some(due) and motion.due(position + 1) is some(next) {
    not next.is_below(due)
  }
}

pub proof fn taken_by_grows(motion: Motion, start: Fraction, end: Fraction) {
  require not end.is_below(start)
  claim motion.taken_by(start) <= motion.taken_by(end)
  claim (motion.taken_by(start) == motion.taken_by(end))
    == end.is_in_span(start, motion.step_after(start))
  claim if motion.taken_by(start) == motion.taken_by(end) { motion.line(start) == motion.line(end) }
  claim if motion.has_begun(start) { motion.has_begun(end) }

  if motion is :planned(plan) { taken_by_splits(plan, end, plan.taken_by(start)) }
}

// Up to and including the moment of the next step, the value is that of the line at the start.
pub proof fn never_jumps(motion: Motion, start: Fraction, end: Fraction) {
  require not end.is_below(start),
    if motion.step_after(start) is some(next_step) { not next_step.is_below(end) }
  claim motion.line(end).meets(motion.line(start), end)

  taken_by_grows(motion, start, end)
  if motion is :planned(plan) {
    legs_meet(plan, plan.taken_by(start), plan.taken_by(end), end)
  }
}

// Setting out afresh with the steps that are left takes none of them, and keeps the plan as it is.
pub proof fn resumes(
  before: Motion,
  after: Motion,
  time: Fraction,
  value: Fraction,
  rate: Fraction,
) {
  require before.has_begun(time), before.line(time).has_value(time, value)
  require after.sets_out(time, value, rate, before.steps_left(time))
  claim after.taken_by(time) == 0 and after.line(time).rate == rate
  claim after.steps_left(time) == before.steps_left(time)

  if before is :planned(plan) { live_step_waits(plan, time, value) }
  if after is :planned(plan) { first_step_waits(plan, value) }
}

// A stretch that covers a plan's legs bounds its motion, and ends at a step.
proof fn keeps_within_cover(motion: Motion, plan: Timetable, stretch: Stretch, start: Fraction) {
  require motion is :planned(own) and own == plan
  require covers(stretch, plan.legs), start.is_below(stretch.end)
  claim motion.keeps_within(stretch) and motion.taken_by(start) < motion.taken_by(stretch.end)

  prove every at in 1..plan.legs.size {
    if plan.legs[at].start == stretch.end
        and stretch.bounds_value(plan.legs[at - 1].line, stretch.end) {
      plan.taken_by(start) < plan.taken_by(stretch.end)
        and stretch.bounds_value(motion.line(stretch.end), stretch.end)
    }
  } by {
    taken_by_splits(plan, stretch.end, at)
    legs_meet(plan, at - 1, plan.taken_by(stretch.end), stretch.end)
    meeting_shares_bounds(stretch, motion.line(stretch.end), plan.legs[at - 1].line, stretch.end)
  }

  prove every time: Fraction {
    if time.is_in_span(stretch.start, stretch.end) { stretch.bounds(motion.line(time), time) }
  } by {
    prove every at in 1..plan.legs.size {
      if time.is_in_span(plan.legs[at - 1].start, plan.legs[at].start) {
        plan.taken_by(time) == at - 1
      }
    }
  }
}

proof fn is_straight_between(motion: Motion, start: Fraction, end: Fraction) {
  require if motion.step_after(start) is some(next_step) { not next_step.is_below(end) }
  claim every time: Fraction {
    if time.is_in_span(start, end) { motion.line(time) == motion.line(start) }
  }

  prove every time: Fraction {
    if time.is_in_span(start, end) { motion.line(time) == motion.line(start) }
  } by {
    taken_by_grows(motion, start, time)
  }
}

pub proof fn keeps_within_part(motion: Motion, stretch: Stretch, start: Fraction, end: Fraction) {
  require motion.keeps_within(stretch), start.is_below(end)
  require not start.is_below(stretch.start), not stretch.end.is_below(end)
  claim stretch.bounds_value(motion.line(end), end)
  claim every time: Fraction {
    if time.is_in_span(start, end) { stretch.bounds(motion.line(time), time) }
  }

  prove every time: Fraction {
    if time.is_in_span(start, end) { stretch.bounds(motion.line(time), time) }
  }

  order_is_transitive(stretch.start, start, end)
  equality_is_by_value(end, stretch.end)
}
