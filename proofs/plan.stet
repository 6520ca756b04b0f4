// Why a timetable's steps come in order, and its value never jumps.

part of plan

import ../fraction { equality_is_by_value }
import ../line { gaps_add_up }
import ./algebra

proof fn wait_ends_at_sum(leg: Leg, wait: Fraction, end: Fraction) {
  spec start = leg.start
  spec (top, bottom) =
    (start.top() * wait.bottom() + wait.top() * start.bottom(), start.bottom() * wait.bottom())

  require end.is_ratio(top, bottom), wait.top() >= 0

  claim every time: Fraction {
    Trigger.after_wait(wait).holds(leg, time) == not time.is_below(end)
  }

  claim not end.is_below(start)

  prove every time: Fraction {
    Trigger.after_wait(wait).holds(leg, time) == not time.is_below(end)
  } by {
    algebra.substitute_in_comparison(
      time.top(),
      time.bottom(),
      end.top(),
      end.bottom(),
      time.top(),
      time.bottom(),
      top,
      bottom,
    )
  }
}

proof fn legs_are_in_order(plan: Timetable, i: Int, j: Int) {
  require 0 <= i <= j < plan.legs.size
  decreases j
  claim not plan.legs[j].start.is_below(plan.legs[i].start)

  if i < j { legs_are_in_order(plan, i, j - 1) }
}

// The steps that are taken by some time are just those that are due by then.
pub proof fn taken_by_splits(plan: Timetable, time: Fraction, at: Int) {
  claim if 1 <= at < plan.legs.size {
    (at <= plan.taken_by(time)) == not time.is_below(plan.legs[at].start)
  }

  taken = plan.taken_by(time)

  // The legs start in order, so the two on each side of the time settle the rest.
  if 1 <= at <= taken { legs_are_in_order(plan, at, taken) }
  if taken < at < plan.legs.size { legs_are_in_order(plan, taken + 1, at) }
}

// The steps of one moment all leave the value as it is.
pub proof fn legs_meet(plan: Timetable, i: Int, j: Int, time: Fraction) {
  require 0 <= i <= j < plan.legs.size
  require i == j
    or (not plan.legs[i + 1].start.is_below(time) and not time.is_below(plan.legs[j].start))
  decreases j - i
  claim plan.legs[j].line.meets(plan.legs[i].line, time)

  if i < j {
    legs_are_in_order(plan, i + 1, j)
    equality_is_by_value(plan.legs[i + 1].start, time)
    legs_meet(plan, i + 1, j, time)
    gaps_add_up(plan.legs[j].line, plan.legs[i + 1].line, plan.legs[i].line, time)
  }
}

// A step is only taken at the start if it's due then.
pub proof fn first_step_waits(plan: Timetable, value: Fraction) {
  spec first = plan.legs[0]

  require first.line.has_value(first.start, value)

  claim plan.taken_by(first.start) == 0 or plan.steps[0].is_due(first.start, value)

  if plan.taken_by(first.start) > 0 {
    unfold takes(plan.steps[0], first, plan.legs[1])
    equality_is_by_value(plan.legs[1].start, first.start)
    if plan.steps[0].trigger is :at_value(target) {
      value_is_unique(first.line, first.start, value, target)
    }
  }
}

// No step that's left is overdue.
pub proof fn live_step_waits(plan: Timetable, time: Fraction, value: Fraction) {
  spec taken = plan.taken_by(time)

  require not time.is_below(plan.legs[0].start), plan.legs[taken].line.has_value(time, value)

  claim if plan.steps_left(time).first() is some(live) {
    not live.is_due(time, value) and live.trigger is not :after_wait(_)
  }

  // If its trigger held, the step would have been taken.
  if taken + 1 < plan.legs.size {
    prove not plan.steps[taken].trigger.holds(plan.legs[taken], time)
  }
}
