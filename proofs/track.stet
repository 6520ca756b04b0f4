// Why the order of two tracks changes once at most, and only when they meet.

part of track

import ../fraction { order_is_transitive }
import ./algebra

proof fn value_is_sum<Id: Key + Ordered + Copy + Owned>(
  track: Track<Id>,
  time: Fraction,
  travel: Fraction,
  value: Fraction,
) {
  spec origin = track.origin
  spec rate = track.rate

  require travel.is_ratio(rate.top() * time.top(), rate.bottom() * time.bottom())
  require value.is_ratio(
    origin.top() * travel.bottom() + travel.top() * origin.bottom(),
    origin.bottom() * travel.bottom(),
  )

  claim track.has_value(time, value)

  algebra.substitute_in_sum(
    value.top(),
    value.bottom(),
    origin.top(),
    origin.bottom(),
    travel.top(),
    travel.bottom(),
    rate.top() * time.top(),
    rate.bottom() * time.bottom(),
  )
}

proof fn meeting_is_quotient<Id: Key + Ordered + Copy + Owned>(
  a: Track<Id>,
  b: Track<Id>,
  gap: Fraction,
  closing_rate: Fraction,
  time: Fraction,
) {
  require gap.is_ratio(b.origin.excess_over(a.origin), b.origin.bottom() * a.origin.bottom())
  require closing_rate.is_ratio(a.rate.excess_over(b.rate), a.rate.bottom() * b.rate.bottom())
  require time.is_ratio(gap.top() * closing_rate.bottom(), gap.bottom() * closing_rate.top())
  claim a.meets(b, time)

  algebra.substitute_in_quotient(
    time.top(),
    time.bottom(),
    gap.top(),
    gap.bottom(),
    closing_rate.top(),
    closing_rate.bottom(),
    b.origin.excess_over(a.origin),
    b.origin.bottom() * a.origin.bottom(),
    a.rate.excess_over(b.rate),
    a.rate.bottom() * b.rate.bottom(),
  )
}

pub proof fn gaps_add_up<Id: Key + Ordered + Copy + Owned>(
  a: Track<Id>,
  b: Track<Id>,
  c: Track<Id>,
  time: Fraction,
) {
  claim if a.gap_to(b, time) >= 0 and b.gap_to(c, time) >= 0 {
    a.gap_to(c, time) >= 0 and a.meets(c, time) == (a.meets(b, time) and b.meets(c, time))
  }

  prove a.gap_to(c, time) * b.scale()
    == a.gap_to(b, time) * c.scale() + b.gap_to(c, time) * a.scale()
}

pub proof fn order_is_total<Id: Key + Ordered + Copy + Owned>(
  a: Track<Id>,
  b: Track<Id>,
  time: Fraction,
) {
  claim not (a.is_before(b, time) and b.is_before(a, time))
  claim a.id == b.id or a.is_before(b, time) or b.is_before(a, time)
}

pub proof fn before_is_transitive<Id: Key + Ordered + Copy + Owned>(
  a: Track<Id>,
  b: Track<Id>,
  c: Track<Id>,
  time: Fraction,
) {
  claim if a.is_before(b, time) and b.is_before(c, time) { a.is_before(c, time) }

  gaps_add_up(a, b, c, time)
}

// Whether the gap grows or shrinks from one time to another depends only on which track is faster.
pub proof fn gap_moves_steadily<Id: Key + Ordered + Copy + Owned>(
  a: Track<Id>,
  b: Track<Id>,
  start: Fraction,
  end: Fraction,
) {
  claim a.gap_to(b, end) * start.bottom() - a.gap_to(b, start) * end.bottom()
    == b.rate.excess_over(a.rate) * end.excess_over(start) * (a.origin.bottom() * b.origin.bottom())
}

// A faster track is behind until the moment that the two meet, and ahead afterward.
pub proof fn passes_when_they_meet<Id: Key + Ordered + Copy + Owned>(
  a: Track<Id>,
  b: Track<Id>,
  moment: Fraction,
  time: Fraction,
) {
  require b.rate.is_below(a.rate), a.meets(b, moment)
  claim (a.gap_to(b, time) > 0) == time.is_below(moment)
  claim (a.gap_to(b, time) < 0) == moment.is_below(time)
  claim a.is_before(b, time) == time.is_below(moment)

  gap_moves_steadily(a, b, moment, time)
  algebra.sign_of_product(b.rate.excess_over(a.rate), time.excess_over(moment))
}

// A track that isn't faster stays behind.
pub proof fn stays_behind<Id: Key + Ordered + Copy + Owned>(
  a: Track<Id>,
  b: Track<Id>,
  start: Fraction,
  end: Fraction,
) {
  require not b.rate.is_below(a.rate), not end.is_below(start)
  claim if a.gap_to(b, start) >= 0 { a.gap_to(b, end) >= 0 }
  claim if a.is_before(b, start) { a.is_before(b, end) }

  gap_moves_steadily(a, b, start, end)
  mul_nonnegative(b.rate.excess_over(a.rate), end.excess_over(start))
}

// The gap has the sign of the difference between the two values.
pub proof fn gap_compares_values<Id: Key + Ordered + Copy + Owned>(
  a: Track<Id>,
  b: Track<Id>,
  time: Fraction,
  x: Fraction,
  y: Fraction,
) {
  require a.has_value(time, x), b.has_value(time, y)
  claim (a.gap_to(b, time) > 0) == x.is_below(y)
  claim (a.gap_to(b, time) < 0) == y.is_below(x)

  unfold a.has_value(time, x)
  (p, q) = (a.top_at(time), a.scale() * time.bottom())
  (r, s) = (b.top_at(time), b.scale() * time.bottom())
  algebra.substitute_in_comparison(x.top(), x.bottom(), y.top(), y.bottom(), p, q, r, s)
}

// The height has the sign of the difference between the track's value and the level.
pub proof fn height_compares_values<Id: Key + Ordered + Copy + Owned>(
  track: Track<Id>,
  time: Fraction,
  value: Fraction,
  level: Fraction,
) {
  require track.has_value(time, value)
  claim (track.height_over(level, time) < 0) == value.is_below(level)
  claim (track.height_over(level, time) > 0) == level.is_below(value)

  (p, q) = (track.top_at(time), track.scale() * time.bottom())
  (r, s) = (level.top(), level.bottom())
  algebra.substitute_in_comparison(value.top(), value.bottom(), r, s, p, q, r, s)
}

// A track that comes later is at least as high.
pub proof fn heights_keep_order<Id: Key + Ordered + Copy + Owned>(
  a: Track<Id>,
  b: Track<Id>,
  level: Fraction,
  time: Fraction,
) {
  require a.is_before(b, time)
  claim if a.height_over(level, time) >= 0 { b.height_over(level, time) >= 0 }
  claim if a.height_over(level, time) > 0 { b.height_over(level, time) > 0 }

  prove b.height_over(level, time) * a.scale() - a.height_over(level, time) * b.scale()
    == a.gap_to(b, time) * level.bottom()

  mul_nonnegative(a.gap_to(b, time), level.bottom())
}

// A track that has been overtaken doesn't get ahead again.
pub proof fn order_changes_once<Id: Key + Ordered + Copy + Owned>(
  a: Track<Id>,
  b: Track<Id>,
  start: Fraction,
  middle: Fraction,
  end: Fraction,
) {
  require not middle.is_below(start), not end.is_below(middle)
  claim if a.is_before(b, start) and b.is_before(a, middle) { b.is_before(a, end) }

  if b.rate.is_below(a.rate) {
    stays_behind(b, a, middle, end)
  } else {
    stays_behind(a, b, start, middle)
  }
}
