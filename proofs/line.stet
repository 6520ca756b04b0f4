// The algebra of lines: how their values compare, and how the gap between two of them changes.

part of line

import ../fraction { equality_is_by_value }
import ./algebra

proof fn value_is_sum(line: Line, time: Fraction, travel: Fraction, value: Fraction) {
  spec origin = line.origin
  spec rate = line.rate

  require travel.is_ratio(rate.top() * time.top(), rate.bottom() * time.bottom())
  require value.is_ratio(
    origin.top() * travel.bottom() + travel.top() * origin.bottom(),
    origin.bottom() * travel.bottom(),
  )

  claim line.has_value(time, value)

  algebra.substitute_in_sum(
    value.top(),
    value.bottom(),
    origin.top(),
    origin.bottom(),
    travel.top(),
    travel.bottom(),
    rate.top() * time.top(),
    rate.bottom() * time.bottom(),
  )
}

proof fn meeting_is_quotient(
  a: Line,
  b: Line,
  gap: Fraction,
  closing_rate: Fraction,
  time: Fraction,
) {
  require gap.is_ratio(b.origin.excess_over(a.origin), b.origin.bottom() * a.origin.bottom())
  require closing_rate.is_ratio(a.rate.excess_over(b.rate), a.rate.bottom() * b.rate.bottom())
  require time.is_ratio(gap.top() * closing_rate.bottom(), gap.bottom() * closing_rate.top())
  claim a.meets(b, time)

  algebra.substitute_in_quotient(
    time.top(),
    time.bottom(),
    gap.top(),
    gap.bottom(),
    closing_rate.top(),
    closing_rate.bottom(),
    b.origin.excess_over(a.origin),
    b.origin.bottom() * a.origin.bottom(),
    a.rate.excess_over(b.rate),
    a.rate.bottom() * b.rate.bottom(),
  )
}

proof fn arrival_is_quotient(line: Line, value: Fraction, travel: Fraction, time: Fraction) {
  spec (origin, rate) = (line.origin, line.rate)

  require travel.is_ratio(value.excess_over(origin), value.bottom() * origin.bottom())
  require time.is_ratio(travel.top() * rate.bottom(), travel.bottom() * rate.top())

  claim line.has_value(time, value)
}

pub proof fn value_is_unique(line: Line, time: Fraction, value: Fraction, other: Fraction) {
  require line.has_value(time, value)
  claim line.has_value(time, other) == (value == other)

  height_compares_values(line, time, value, other)
  equality_is_by_value(value, other)
}

// A line that moves has each value at just one moment, and one that doesn't has its value always.
proof fn value_comes_once(line: Line, value: Fraction, start: Fraction, end: Fraction) {
  claim if line.rate.top() == 0 {
    line.has_value(start, value) == line.has_value(end, value)
  } else if line.has_value(start, value) {
    line.has_value(end, value) == (start == end)
  }

  prove line.height_over(value, end) * start.bottom()
      - line.height_over(value, start) * end.bottom()
    == line.rate.top() * end.excess_over(start) * (line.origin.bottom() * value.bottom())

  prove line.has_value(start, value) == (line.height_over(value, start) == 0)
  prove line.has_value(end, value) == (line.height_over(value, end) == 0)

  algebra.sign_of_product(line.rate.top(), end.excess_over(start))
  equality_is_by_value(start, end)
}

// Lines that meet have the same value.
pub proof fn meeting_shares_value(a: Line, b: Line, time: Fraction, value: Fraction) {
  require b.has_value(time, value)
  claim a.has_value(time, value) == a.meets(b, time) and a.meets(b, time) == b.meets(a, time)

  prove b.height_over(value, time) * a.scale() - a.height_over(value, time) * b.scale()
    == a.gap_to(b, time) * value.bottom()
  prove b.height_over(value, time) == 0
  prove (a.height_over(value, time) == 0) == a.has_value(time, value)
}

pub proof fn gap_is_opposite(a: Line, b: Line, time: Fraction) {
  claim a.gap_to(b, time) == -b.gap_to(a, time)
}

pub proof fn parallel_lines_never_meet(a: Line, b: Line, time: Fraction) {
  require not a.rate.is_below(b.rate), not b.rate.is_below(a.rate)
  claim a.meets(b, time) == (a == b)

  equality_is_by_value(a.rate, b.rate)
  equality_is_by_value(a.origin, b.origin)
  prove a.gap_to(b, time)
    == b.origin.excess_over(a.origin) * (a.rate.bottom() * a.rate.bottom() * time.bottom())
}

pub proof fn gaps_add_up(a: Line, b: Line, c: Line, time: Fraction) {
  claim if a.gap_to(b, time) >= 0 and b.gap_to(c, time) >= 0 {
    a.gap_to(c, time) >= 0 and a.meets(c, time) == (a.meets(b, time) and b.meets(c, time))
  }

  prove a.gap_to(c, time) * b.scale()
    == a.gap_to(b, time) * c.scale() + b.gap_to(c, time) * a.scale()
}

// Whether the gap grows or shrinks from one time to another depends only on which line is faster.
proof fn gap_moves_steadily(a: Line, b: Line, start: Fraction, end: Fraction) {
  claim a.gap_to(b, end) * start.bottom() - a.gap_to(b, start) * end.bottom()
    == b.rate.excess_over(a.rate) * end.excess_over(start) * (a.origin.bottom() * b.origin.bottom())
}

// A faster line is behind until the moment that the two meet, and ahead afterward.
pub proof fn passes_when_they_meet(a: Line, b: Line, moment: Fraction, time: Fraction) {
  require b.rate.is_below(a.rate), a.meets(b, moment)
  claim (a.gap_to(b, time) > 0) == time.is_below(moment)
  claim (a.gap_to(b, time) < 0) == moment.is_below(time)

  gap_moves_steadily(a, b, moment, time)
  algebra.sign_of_product(b.rate.excess_over(a.rate), time.excess_over(moment))
}

// A line that isn't faster stays behind.
pub proof fn stays_behind(a: Line, b: Line, start: Fraction, end: Fraction) {
  require not b.rate.is_below(a.rate), not end.is_below(start)
  claim if a.gap_to(b, start) >= 0 { a.gap_to(b, end) >= 0 }
  claim if a.gap_to(b, start) > 0 { a.gap_to(b, end) > 0 }

  gap_moves_steadily(a, b, start, end)
  mul_nonnegative(b.rate.excess_over(a.rate), end.excess_over(start))
}

// The gap has the sign of the difference between the two values.
pub proof fn gap_compares_values(a: Line, b: Line, time: Fraction, x: Fraction, y: Fraction) {
  require a.has_value(time, x), b.has_value(time, y)
  claim (a.gap_to(b, time) > 0) == x.is_below(y)
  claim (a.gap_to(b, time) < 0) == y.is_below(x)

  unfold a.has_value(time, x)
  (p, q) = (a.top_at(time), a.scale() * time.bottom())
  (r, s) = (b.top_at(time), b.scale() * time.bottom())
  algebra.substitute_in_comparison(x.top(), x.bottom(), y.top(), y.bottom(), p, q, r, s)
}

// The height has the sign of the difference between the line's value and the level.
pub proof fn height_compares_values(line: Line, time: Fraction, value: Fraction, level: Fraction) {
  require line.has_value(time, value)
  claim (line.height_over(level, time) < 0) == value.is_below(level)
  claim (line.height_over(level, time) > 0) == level.is_below(value)

  (p, q) = (line.top_at(time), line.scale() * time.bottom())
  (r, s) = (level.top(), level.bottom())
  algebra.substitute_in_comparison(value.top(), value.bottom(), r, s, p, q, r, s)
}

// A line that's at least as high as another is above any level that the other is above.
pub proof fn heights_keep_order(a: Line, b: Line, level: Fraction, time: Fraction) {
  require a.gap_to(b, time) >= 0
  claim if a.height_over(level, time) >= 0 { b.height_over(level, time) >= 0 }
  claim if a.height_over(level, time) > 0 { b.height_over(level, time) > 0 }

  prove b.height_over(level, time) * a.scale() - a.height_over(level, time) * b.scale()
    == a.gap_to(b, time) * level.bottom()
}

// A line that isn't faster, and isn't ahead, only meets the other later if the two are the same.
pub proof fn meets_later_only_if_same(a: Line, b: Line, start: Fraction, end: Fraction) {
  require not b.rate.is_below(a.rate), start.is_below(end), a.gap_to(b, start) >= 0
  claim a.meets(b, end) == (a == b)

  // These steps keep the proof within an importer's plain search.
  if a.rate.is_below(b.rate) {
    if a.meets(b, end) {
      gap_is_opposite(a, b, end)
      passes_when_they_meet(b, a, end, start)
      gap_is_opposite(a, b, start)
    }
  } else {
    parallel_lines_never_meet(a, b, end)
  }
}

// A rising line is under a value until it has it, and over it afterward. A falling one is the
// opposite.
pub proof fn passes_value(line: Line, moment: Fraction, value: Fraction, time: Fraction) {
  spec (height, direction) = (line.height_over(value, time), line.rate.top())

  require line.has_value(moment, value)

  claim (height == 0) == (direction == 0 or time.excess_over(moment) == 0)
  claim (height > 0)
    == ((direction > 0 and moment.is_below(time)) or (direction < 0 and time.is_below(moment)))

  prove line.height_over(value, time) * moment.bottom()
      - line.height_over(value, moment) * time.bottom()
    == line.rate.top() * time.excess_over(moment) * (line.origin.bottom() * value.bottom())
  prove line.height_over(value, moment) == 0
}

// A line that's at or above one level is above any lower one.
pub proof fn levels_keep_order(line: Line, time: Fraction, low: Fraction, high: Fraction) {
  claim if low.is_below(high) and line.height_over(high, time) >= 0 {
    line.height_over(low, time) > 0
  }

  claim low.is_below(high) or high.is_below(low) or low == high

  equality_is_by_value(low, high)
  prove line.height_over(low, time) * high.bottom() - line.height_over(high, time) * low.bottom()
    == high.excess_over(low) * (line.scale() * time.bottom())
}

// Two lines on opposite sides of a level only meet on it.
pub proof fn level_parts_lines(a: Line, b: Line, level: Fraction, time: Fraction) {
  spec (own, other) = (a.height_over(level, time), b.height_over(level, time))

  require own <= 0 <= other

  claim a.gap_to(b, time) >= 0 and a.meets(b, time) == (own == 0 and other == 0)

  prove b.height_over(level, time) * a.scale() - a.height_over(level, time) * b.scale()
    == a.gap_to(b, time) * level.bottom()
}
