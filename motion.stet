// A value at every time to come, with or without a plan.
//
// A motion doesn't change as time passes. Which steps have been taken follows from the time.
//
// A function such as `find_due` or `count_taken_by` works out what the spec function without the
// verb defines.

part proofs/motion

import ./fraction { Fraction }
import ./line { Line }
import ./plan { Step, Timetable, has_no_negative_wait }
import ./stretch { Stretch }

// A timetable is shared, since a track is copied at each of its crossings.
pub type Motion = steady(Line) | planned(Frozen<Timetable>)

// Returns the motion that has this value and rate at this time, and then follows these steps.
pub fn Motion.through(time: Fraction, value: Fraction, rate: Fraction, steps: [Step]) -> Motion {
  proved require has_no_negative_wait(steps)
  claim result.sets_out(time, value, rate, steps)
  claim result.line(time).has_value(time, value)

  if steps.is_empty() { return :steady(Line.through(time, value, rate)) }
  plan = Timetable.new(time, value, rate, steps)
  proof starts_with_no_jump(plan, value)
  :planned(Frozen.of(plan))
}

// Returns the line that's followed from this time on, after any steps that are due then.
pub fn Motion.find_line(self, time: Fraction) -> read Line {
  from self
  claim result == @line(time)

  match self {
    :steady(line) => line
    :planned(plan) => plan.legs[plan.count_taken_by(time)].line
  }
}

// Counts the steps that are taken up to and including this time.
pub fn Motion.count_taken_by(self, time: Fraction) -> Size {
  claim result == @taken_by(time)

  if self is :planned(plan) { plan.count_taken_by(time) } else { 0 }
}

// Returns when the step at this position in the plan is taken, if it ever is.
pub fn Motion.find_due(self, position: Size) -> Fraction? {
  claim result == @due(position)

  :planned(plan) = self else return none
  plan.legs.get(position + 1)?.start
}

// Returns when the first step that's later than this time is taken, if one ever is.
pub fn Motion.find_step_after(self, time: Fraction) -> Fraction? {
  claim result == @step_after(time)

  @find_due(@count_taken_by(time))
}

pub fn Motion.find_steps_left(self, time: Fraction) -> List<Step> {
  claim result == @steps_left(time) and has_no_negative_wait(result)

  if self is :planned(plan) { plan.find_steps_left(time) } else { [] }
}

// Returns the stretch that has this time, in this tier of a long plan's outline.
pub fn Motion.stretch_at(self, time: Fraction, tier: Size) -> Stretch? {
  claim if result is some(stretch) {
    time.is_in_span(stretch.start, stretch.end)
      and @keeps_within(stretch)
      and @taken_by(time) < @taken_by(stretch.end)
  }

  :planned(plan) = self else return none
  stretch = try plan.outline.stretch_at(time, tier)
  proof keeps_within_cover(self, plan, stretch, time)
  stretch
}

// Returns the best bounds that are known from `start` until just before `end`. Those are the
// outline's, unless no step comes between the two times. Then the line's own are exact, while an
// outline's stretch may reach far past either time, and a motion with no outline has no others.
pub fn Motion.tightest_bounds(
  self,
  start: Fraction,
  end: Fraction,
  take outlined: Stretch?,
) -> Stretch? {
  proved require start.is_below(end)
  claim result == old outlined
    or (result is some(stretch)
      and stretch.start == start
      and stretch.end == end
      and @keeps_within(stretch))

  if @find_step_after(start) is some(next_step) and next_step.is_less_than(end) { return outlined }
  proof is_straight_between(self, start, end)
  line = @find_line(start)
  stretch = Stretch.straight(line, start, line.value_at(start), end, line.value_at(end))
  proof never_jumps(self, start, end)
  proof meeting_shares_bounds(stretch, @line(end), line, end)
  stretch
}

// The claims are written in terms of these definitions.

pub spec fn Motion.keeps_within(self, stretch: Stretch) -> Bool {
  opaque
  stretch.bounds_value(@line(stretch.end), stretch.end) and every time: Fraction {
    if time.is_in_span(stretch.start, stretch.end) { stretch.bounds(@line(time), time) }
  }
}

// The motion has this value and rate at that time, before any step, and then follows just this
// plan.
pub spec fn Motion.sets_out(
  self,
  time: Fraction,
  value: Fraction,
  rate: Fraction,
  steps: [Step],
) -> Bool {
  match self {
    :steady(line) => steps.size == 0 and line.rate == rate and line.has_value(time, value)
    :planned(plan) => {
      first = plan.legs[0]
      plan.steps == steps
        and steps.size > 0
        and first.start == time
        and first.line.rate == rate
        and first.line.has_value(time, value)
    }
  }
}

// Whether any plan had been given by this time.
pub spec fn Motion.has_begun(self, time: Fraction) -> Bool {
  if self is :planned(plan) { not time.is_below(plan.legs[0].start) } else { true }
}

pub spec fn Motion.line(self, time: Fraction) -> Line {
  opaque
  match self {
    :steady(line) => line
    :planned(plan) => plan.legs[plan.taken_by(time)].line
  }
}

// Counts the steps that are ever taken.
pub spec fn Motion.step_count(self) -> Int {
  claim result >= 0

  if self is :planned(plan) { plan.legs.size - 1 } else { 0 }
}

pub spec fn Motion.taken_by(self, time: Fraction) -> Int {
  claim 0 <= result <= @step_count()

  if self is :planned(plan) { plan.taken_by(time) } else { 0 }
}

pub spec fn Motion.due(self, position: Int) -> Fraction? {
  claim (result is not none) == (0 <= position < @step_count())

  if self is :planned(plan) and 0 <= position < @step_count() {
    plan.legs[position + 1].start
  } else {
    none
  }
}

pub spec fn Motion.step_after(self, time: Fraction) -> Fraction? { @due(@taken_by(time)) }

pub spec fn Motion.steps_left(self, time: Fraction) -> [Step] {
  if self is :planned(plan) { plan.steps_left(time) } else { [] }
}
