// Why the order of two tracks changes once at most, and only when they meet.

part of track

import ../fraction { order_is_transitive }

pub proof fn gaps_add_up<Id: Key + Ordered + Copy + Owned>(
  a: Track<Id>,
  b: Track<Id>,
  c: Track<Id>,
  time: Fraction,
) {
  claim if a.gap_to(b, time) >= 0 and b.gap_to(c, time) >= 0 {
    a.gap_to(c, time) >= 0 and a.meets(c, time) == (a.meets(b, time) and b.meets(c, time))
  }

  line.gaps_add_up(a.line, b.line, c.line, time)
}

pub proof fn order_is_total<Id: Key + Ordered + Copy + Owned>(
  a: Track<Id>,
  b: Track<Id>,
  time: Fraction,
) {
  claim not (a.is_before(b, time) and b.is_before(a, time))
  claim a.id == b.id or a.is_before(b, time) or b.is_before(a, time)
}

pub proof fn before_is_transitive<Id: Key + Ordered + Copy + Owned>(
  a: Track<Id>,
  b: Track<Id>,
  c: Track<Id>,
  time: Fraction,
) {
  claim if a.is_before(b, time) and b.is_before(c, time) { a.is_before(c, time) }

  gaps_add_up(a, b, c, time)
}

// A faster track is behind until the moment that the two meet, and ahead afterward.
pub proof fn passes_when_they_meet<Id: Key + Ordered + Copy + Owned>(
  a: Track<Id>,
  b: Track<Id>,
  moment: Fraction,
  time: Fraction,
) {
  require b.line.rate.is_below(a.line.rate), a.meets(b, moment)
  claim (a.gap_to(b, time) > 0) == time.is_below(moment)
  claim (a.gap_to(b, time) < 0) == moment.is_below(time)
  claim a.is_before(b, time) == time.is_below(moment)

  line.passes_when_they_meet(a.line, b.line, moment, time)
}

// A track that isn't faster stays behind.
pub proof fn stays_behind<Id: Key + Ordered + Copy + Owned>(
  a: Track<Id>,
  b: Track<Id>,
  start: Fraction,
  end: Fraction,
) {
  require not b.line.rate.is_below(a.line.rate), not end.is_below(start)
  claim if a.gap_to(b, start) >= 0 { a.gap_to(b, end) >= 0 }
  claim if a.is_before(b, start) { a.is_before(b, end) }

  line.stays_behind(a.line, b.line, start, end)
}

// The gap has the sign of the difference between the two values.
pub proof fn gap_compares_values<Id: Key + Ordered + Copy + Owned>(
  a: Track<Id>,
  b: Track<Id>,
  time: Fraction,
  x: Fraction,
  y: Fraction,
) {
  require a.has_value(time, x), b.has_value(time, y)
  claim (a.gap_to(b, time) > 0) == x.is_below(y)
  claim (a.gap_to(b, time) < 0) == y.is_below(x)

  line.gap_compares_values(a.line, b.line, time, x, y)
}

// A track that comes later is at least as high.
pub proof fn heights_keep_order<Id: Key + Ordered + Copy + Owned>(
  a: Track<Id>,
  b: Track<Id>,
  level: Fraction,
  time: Fraction,
) {
  require a.is_before(b, time)
  claim if a.height_over(level, time) >= 0 { b.height_over(level, time) >= 0 }
  claim if a.height_over(level, time) > 0 { b.height_over(level, time) > 0 }

  line.heights_keep_order(a.line, b.line, level, time)
}

// A track that has been overtaken doesn't get ahead again.
pub proof fn order_changes_once<Id: Key + Ordered + Copy + Owned>(
  a: Track<Id>,
  b: Track<Id>,
  start: Fraction,
  middle: Fraction,
  end: Fraction,
) {
  require not middle.is_below(start), not end.is_below(middle)
  claim if a.is_before(b, start) and b.is_before(a, middle) { b.is_before(a, end) }

  if b.line.rate.is_below(a.line.rate) {
    stays_behind(b, a, middle, end)
  } else {
    stays_behind(a, b, start, middle)
  }
}
