// How the order of tracks follows from that of their lines, and how long it lasts.

part of track

import ../fraction { equality_is_by_value, order_is_transitive }
import ../line { Line }
import ../motion { keeps_within_part, never_jumps, taken_by_grows }
import ../stretch { slower_never_gains, under_comes_first, under_is_not_above }

pub proof fn gaps_add_up<Id: Key + Ordered + Copy + Owned>(
  a: Track<Id>,
  b: Track<Id>,
  c: Track<Id>,
  time: Fraction,
) {
  claim if a.gap_to(b, time) >= 0 and b.gap_to(c, time) >= 0 {
    a.gap_to(c, time) >= 0 and a.meets(c, time) == (a.meets(b, time) and b.meets(c, time))
  }

  line.gaps_add_up(a.motion.line(time), b.motion.line(time), c.motion.line(time), time)
}

pub proof fn order_is_total<Id: Key + Ordered + Copy + Owned>(
  a: Track<Id>,
  b: Track<Id>,
  time: Fraction,
) {
  claim not (a.is_before(b, time) and b.is_before(a, time))
  claim a.id == b.id or a.is_before(b, time) or b.is_before(a, time)
}

// Two tracks with one motion are on the same side of another, unless it has their value and rate.
pub proof fn id_only_settles_ties<Id: Key + Ordered + Copy + Owned>(
  other: Track<Id>,
  a: Track<Id>,
  b: Track<Id>,
  time: Fraction,
) {
  require a.motion == b.motion
  claim other.is_before(a, time) == other.is_before(b, time)
    or (other.meets(a, time) and other.rate(time) == a.rate(time))

  fraction.equality_is_by_value(other.rate(time), a.rate(time))
}

pub proof fn before_is_transitive<Id: Key + Ordered + Copy + Owned>(
  a: Track<Id>,
  b: Track<Id>,
  c: Track<Id>,
  time: Fraction,
) {
  claim if a.is_before(b, time) and b.is_before(c, time) { a.is_before(c, time) }

  gaps_add_up(a, b, c, time)
}

// The gap has the sign of the difference between the two values.
pub proof fn gap_compares_values<Id: Key + Ordered + Copy + Owned>(
  a: Track<Id>,
  b: Track<Id>,
  time: Fraction,
  x: Fraction,
  y: Fraction,
) {
  require a.has_value(time, x), b.has_value(time, y)
  claim (a.gap_to(b, time) > 0) == x.is_below(y)
  claim (a.gap_to(b, time) < 0) == y.is_below(x)

  line.gap_compares_values(a.motion.line(time), b.motion.line(time), time, x, y)
}

// A track that comes later is at least as high.
pub proof fn heights_keep_order<Id: Key + Ordered + Copy + Owned>(
  a: Track<Id>,
  b: Track<Id>,
  level: Fraction,
  time: Fraction,
) {
  require a.is_before(b, time)
  claim if a.height_over(level, time) >= 0 { b.height_over(level, time) >= 0 }
  claim if a.height_over(level, time) > 0 { b.height_over(level, time) > 0 }

  line.heights_keep_order(a.motion.line(time), b.motion.line(time), level, time)
}

proof fn trails_join<Id: Key + Ordered + Copy + Owned>(
  a: Track<Id>,
  b: Track<Id>,
  start: Fraction,
  middle: Fraction,
  end: Fraction?,
) {
  require a.trails(b, start, middle), a.trails(b, middle, end)
  claim a.trails(b, start, end)
}

pub proof fn trails_split<Id: Key + Ordered + Copy + Owned>(
  a: Track<Id>,
  b: Track<Id>,
  start: Fraction,
  middle: Fraction,
  end: Fraction?,
) {
  require a.trails(b, start, end), not middle.is_below(start), is_no_later(middle, end)
  claim a.trails(b, start, middle) and a.trails(b, middle, end)
  claim a.gap_to(b, middle) >= 0 and (end == middle or a.is_before(b, middle))

  if end is some(last) { equality_is_by_value(middle, last) }
}

pub proof fn trails_is_transitive<Id: Key + Ordered + Copy + Owned>(
  a: Track<Id>,
  b: Track<Id>,
  c: Track<Id>,
  start: Fraction,
  end: Fraction?,
) {
  require a.trails(b, start, end), b.trails(c, start, end)
  claim a.trails(c, start, end)

  gaps_add_up(a, b, c, start)
  if end is some(last) { gaps_add_up(a, b, c, last) }
  prove every time: Fraction {
    if time.is_in_span(start, end) { a.is_before(c, time) }
  } by {
    before_is_transitive(a, b, c, time)
  }
}

// What holds at some time before either track has taken another step, or as it does.
proof fn is_straight_until<Id: Key + Ordered + Copy + Owned>(
  a: Track<Id>,
  b: Track<Id>,
  start: Fraction,
  time: Fraction,
  meeting: Fraction?,
) {
  spec (own, ahead) = (a.motion.line(start), b.motion.line(start))
  spec (own_step, step_ahead) = (a.motion.step_after(start), b.motion.step_after(start))

  require a.gap_to(b, start) >= 0, own != ahead or a.id < b.id, is_meeting(own, ahead, meeting)
  require not time.is_below(start),
    is_no_later(time, meeting),
    is_no_later(time, own_step),
    is_no_later(time, step_ahead)

  claim a.gap_to(b, time) >= 0
  claim if time.is_in_span(start, own_step) and time.is_in_span(start, step_ahead) {
    a.is_before(b, time) == time.is_in_span(start, meeting)
  }

  if meeting is some(moment) {
    line.passes_when_they_meet(own, ahead, moment, time)
  } else {
    line.stays_behind(own, ahead, start, time)
    if not own.rate.is_below(ahead.rate) { line.parallel_lines_never_meet(own, ahead, time) }
  }

  taken_by_grows(a.motion, start, time)
  taken_by_grows(b.motion, start, time)
  never_jumps(a.motion, start, time)
  never_jumps(b.motion, start, time)
  line.gap_is_opposite(ahead, b.motion.line(time), time)
  line.gaps_add_up(own, ahead, b.motion.line(time), time)
  line.gaps_add_up(a.motion.line(time), own, b.motion.line(time), time)
}

spec fn is_meeting(own: Line, ahead: Line, meeting: Fraction?) -> Bool {
  is_faster = ahead.rate.is_below(own.rate)
  if meeting is some(moment) { is_faster and own.meets(ahead, moment) } else { not is_faster }
}

// From `time` on, a track trails until the two lines meet or either track takes a step.
proof fn trails_while_straight<Id: Key + Ordered + Copy + Owned>(
  a: Track<Id>,
  b: Track<Id>,
  start: Fraction,
  time: Fraction,
  meeting: Fraction?,
  next_step: Fraction?,
) {
  spec (own, ahead) = (a.motion.line(time), b.motion.line(time))
  spec (own_step, step_ahead) = (a.motion.step_after(time), b.motion.step_after(time))
  spec meets_first = next_step is none or not is_no_later(next_step, meeting)
  spec end = if meets_first { meeting } else { next_step }

  require a.trails(b, start, time), own != ahead or a.id < b.id, is_meeting(own, ahead, meeting)
  require is_earlier_of(next_step, own_step, step_ahead)

  claim a.trails(b, start, end)
  claim if end is some(last) {
    if meets_first {
      not a.is_before(b, last)
    } else {
      a.steps_to_come(last) + b.steps_to_come(last) < a.steps_to_come(time) + b.steps_to_come(time)
    }
  }

  prove a.gap_to(b, time) >= 0
  if meeting is some(moment) { line.passes_when_they_meet(own, ahead, moment, time) }
  if end is some(last) {
    if next_step is some(first) and own_step is some(limit) {
      order_is_transitive(last, first, limit)
    }

    if next_step is some(first) and step_ahead is some(limit) {
      order_is_transitive(last, first, limit)
    }

    is_straight_until(a, b, time, last, meeting)
    taken_by_grows(a.motion, time, last)
    taken_by_grows(b.motion, time, last)
  }

  prove every moment: Fraction {
    if moment.is_in_span(time, end) { a.is_before(b, moment) }
  } by {
    // The moment comes before the meeting, and before each track's next step.
    if end is some(last) and meeting is some(limit) { order_is_transitive(moment, last, limit) }
    if end is some(last) and own_step is some(limit) { order_is_transitive(moment, last, limit) }
    if end is some(last) and step_ahead is some(limit) { order_is_transitive(moment, last, limit) }
    is_straight_until(a, b, time, moment, meeting)
  }

  // That span follows on from the one before it.
  prove a.trails(b, time, end)
  trails_join(a, b, start, time, end)
}

// Of two tracks that take no more steps, one that isn't faster stays behind.
pub proof fn stays_behind<Id: Key + Ordered + Copy + Owned>(
  a: Track<Id>,
  b: Track<Id>,
  since: Fraction,
  start: Fraction,
  end: Fraction,
) {
  require a.is_steady(since), b.is_steady(since), not start.is_below(since), not end.is_below(start)
  claim if a.is_before(b, start) and not b.rate(since).is_below(a.rate(since)) {
    a.is_before(b, end)
  }

  taken_by_grows(a.motion, since, start)
  taken_by_grows(b.motion, since, start)
  taken_by_grows(a.motion, since, end)
  taken_by_grows(b.motion, since, end)
  if not b.rate(since).is_below(a.rate(since)) {
    line.stays_behind(a.motion.line(since), b.motion.line(since), start, end)
  }
}

// Of two tracks that take no more steps, only the faster can pass.
pub proof fn only_faster_passes<Id: Key + Ordered + Copy + Owned>(
  a: Track<Id>,
  b: Track<Id>,
  since: Fraction,
  moment: Fraction,
) {
  require a.passes(b, moment), since.is_below(moment)
  claim if a.is_steady(since) and b.is_steady(since) { b.rate(since).is_below(a.rate(since)) }

  order_is_total(a, b, moment)
  prove every start: Fraction {
    if a.is_steady(since)
        and b.is_steady(since)
        and start.is_below(moment)
        and a.trails(b, start, moment) {
      b.rate(since).is_below(a.rate(since))
    }
  } by {
    later = if start.is_below(since) { since } else { start }
    stays_behind(a, b, since, later, moment)
  }
}

// A track that has trailed another up to some moment passes it if it's then ahead, and can't be
// passed by it then.
pub proof fn passes_after_trailing<Id: Key + Ordered + Copy + Owned>(
  a: Track<Id>,
  b: Track<Id>,
  since: Fraction,
  moment: Fraction,
) {
  require a.trails(b, since, moment), since.is_below(moment)
  claim a.passes(b, moment) == b.is_before(a, moment) and not b.passes(a, moment)

  prove every start: Fraction {
    if start.is_below(moment) { not b.trails(a, start, moment) }
  } by {
    later = if start.is_below(since) { since } else { start }
    trails_split(a, b, since, later, moment)
    if b.trails(a, start, moment) { trails_split(b, a, start, later, moment) }
  }
}

spec fn is_never_faster<Id: Key + Ordered + Copy + Owned>(
  a: Track<Id>,
  b: Track<Id>,
  start: Fraction,
  end: Fraction,
) -> Bool {
  every time: Fraction {
    if time.is_in_span(start, end) { not b.rate(time).is_below(a.rate(time)) }
  }
}

// A track that trails until `time`, and is never the faster, trails to the end.
proof fn trails_while_slower<Id: Key + Ordered + Copy + Owned>(
  a: Track<Id>,
  b: Track<Id>,
  start: Fraction,
  time: Fraction,
  end: Fraction,
) {
  require is_never_faster(a, b, start, end), a.trails(b, start, time), time.is_in_span(start, end)
  require a.motion.line(time) != b.motion.line(time) or a.id < b.id
  decreases a.steps_to_come(time) + b.steps_to_come(time)
  claim a.trails(b, start, end)

  (own_step, step_ahead) = (a.motion.step_after(time), b.motion.step_after(time))
  next_step = if is_no_later(own_step, step_ahead) { own_step } else { step_ahead }
  trails_while_straight(a, b, start, time, none, next_step)
  if next_step is some(next) and next.is_below(end) {
    lines_stay_apart(a, b, time, next)
    trails_while_slower(a, b, start, next, end)
  } else {
    trails_split(a, b, start, end, next_step)
  }
}

// A track that isn't the faster can't have joined the other's line by the next step.
proof fn lines_stay_apart<Id: Key + Ordered + Copy + Owned>(
  a: Track<Id>,
  b: Track<Id>,
  start: Fraction,
  next_step: Fraction,
) {
  spec (own, ahead) = (a.motion.line(start), b.motion.line(start))

  require is_earlier_of(next_step, a.motion.step_after(start), b.motion.step_after(start))
  require a.gap_to(b, start) >= 0, not ahead.rate.is_below(own.rate)

  claim own == ahead or a.motion.line(next_step) != b.motion.line(next_step)

  never_jumps(a.motion, start, next_step)
  never_jumps(b.motion, start, next_step)
  line.meets_later_only_if_same(own, ahead, start, next_step)
  line.gaps_add_up(own, a.motion.line(next_step), ahead, next_step)
}

proof fn trails_within_bounds<Id: Key + Ordered + Copy + Owned>(
  a: Track<Id>,
  b: Track<Id>,
  own: Stretch,
  other: Stretch,
  start: Fraction,
  end: Fraction,
) {
  spec is_under = own.is_under(other, a.id < b.id)

  require a.motion.keeps_within(own), b.motion.keeps_within(other), start.is_below(end)
  require not start.is_below(own.start), not own.end.is_below(end)
  require not start.is_below(other.start), not other.end.is_below(end)
  require is_under or (not other.slowest.is_below(own.fastest) and a.is_before(b, start))

  claim a.trails(b, start, end)

  keeps_within_part(a.motion, own, start, end)
  keeps_within_part(b.motion, other, start, end)
  if is_under {
    prove every time: Fraction {
      if time.is_in_span(start, end) { a.is_before(b, time) }
    } by {
      under_comes_first(own, other, a.id < b.id, a.motion.line(time), b.motion.line(time), time)
    }

    under_is_not_above(own, other, a.motion.line(end), b.motion.line(end), end)
  } else {
    prove every time: Fraction {
      if time.is_in_span(start, end) { not b.rate(time).is_below(a.rate(time)) }
    } by {
      slower_never_gains(own, other, a.motion.line(time), b.motion.line(time), time)
    }

    trails_while_slower(a, b, start, start, end)
  }
}
