// Why wider bounds still hold, and what two sets of bounds say about the order.

part of stretch

import ../line { heights_keep_order, level_parts_lines, levels_keep_order, passes_value }

proof fn wider_includes(wide: Stretch, narrow: Stretch) {
  require wide.low.value.is_below(narrow.low.value) or wide.low.is_as_closed_as(narrow.low)
  require narrow.high.value.is_below(wide.high.value) or wide.high.is_as_closed_as(narrow.high)
  require not narrow.slowest.is_below(wide.slowest), not wide.fastest.is_below(narrow.fastest)
  claim wide.includes(narrow)

  prove every line: Line, time: Fraction {
    (if narrow.bounds(line, time) { wide.bounds(line, time) })
      and if narrow.bounds_value(line, time) { wide.bounds_value(line, time) }
  } by {
    levels_keep_order(line, time, wide.low.value, narrow.low.value)
    levels_keep_order(line, time, narrow.high.value, wide.high.value)
  }
}

spec fn Edge.is_as_closed_as(self, other: Edge) -> Bool {
  @value.excess_over(other.value) == 0 and (@is_closed or not other.is_closed)
}

pub proof fn under_comes_first(
  a: Stretch,
  b: Stretch,
  has_lower_id: Bool,
  own: Line,
  other: Line,
  time: Fraction,
) {
  require a.is_under(b, has_lower_id), a.bounds(own, time), b.bounds(other, time)
  claim own.gap_to(other, time) > 0
    or (own.meets(other, time)
      and (own.rate.is_below(other.rate) or (has_lower_id and not other.rate.is_below(own.rate))))

  levels_keep_order(other, time, a.high.value, b.low.value)
  level_parts_lines(own, other, a.high.value, time)
}

pub proof fn slower_never_gains(a: Stretch, b: Stretch, own: Line, other: Line, time: Fraction) {
  require not b.slowest.is_below(a.fastest), a.bounds(own, time), b.bounds(other, time)
  claim not other.rate.is_below(own.rate)
}

pub proof fn under_is_not_above(a: Stretch, b: Stretch, own: Line, other: Line, time: Fraction) {
  require not b.low.value.is_below(a.high.value),
    a.bounds_value(own, time),
    b.bounds_value(other, time)
  claim own.gap_to(other, time) >= 0

  levels_keep_order(other, time, a.high.value, b.low.value)
  level_parts_lines(own, other, a.high.value, time)
}

pub proof fn meeting_shares_bounds(stretch: Stretch, a: Line, b: Line, time: Fraction) {
  require stretch.bounds_value(b, time), a.meets(b, time)
  claim stretch.bounds_value(a, time)

  heights_keep_order(a, b, stretch.high.value, time)
  heights_keep_order(b, a, stretch.low.value, time)
}
