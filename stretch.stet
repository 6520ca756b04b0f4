// Bounds on an entry's value and rate over a span of time. With them, a search for a crossing can
// skip many steps at once.

part proofs/stretch

import ./fraction { Fraction }
import ./line { Line }

// One end of a range of values. An entry may touch either end, but stands still only at a closed
// one. That settles who comes first when it touches a parked entry.
pub data Edge { value: Fraction, is_closed: Bool }

// The span is from `start` until just before `end`.
pub data Stretch {
  start: Fraction,
  end: Fraction,
  low: Edge,
  high: Edge,
  slowest: Fraction,
  fastest: Fraction,
}

// Returns the bounds of a line, given its values at the start and the end.
pub fn Stretch.straight(
  line: Line,
  start: Fraction,
  first_value: Fraction,
  end: Fraction,
  last_value: Fraction,
) -> Stretch {
  proved require line.has_value(start, first_value), line.has_value(end, last_value)
  proved require start.is_below(end)
  claim result.start == start and result.end == end and result.bounds_value(line, end)
  claim every time: Fraction {
    if time.is_in_span(start, end) { result.bounds(line, time) }
  }

  direction = line.rate.compare(Fraction(0))
  (low, high) = if direction < 0 { (last_value, first_value) } else { (first_value, last_value) }
  stretch = Stretch {
    start,
    end,
    low: Edge { value: low, is_closed: direction == 0 },
    high: Edge { value: high, is_closed: direction == 0 },
    slowest: line.rate,
    fastest: line.rate,
  }

  prove every time: Fraction {
    if time.is_in_span(start, end) { stretch.bounds(line, time) }
  } by {
    passes_value(line, start, first_value, time)
    passes_value(line, end, last_value, time)
  }

  proof passes_value(line, start, first_value, end)
  proof passes_value(line, end, last_value, end)
  stretch
}

// Makes the stretch go on to the end of the next, and widens its bounds to suit.
pub fn Stretch.extend(edit self, next: Stretch) {
  claim @start == old @start and @end == next.end
  claim @includes(old self) and @includes(next)

  @end = next.end
  @low.lower_to(next.low)
  @high.raise_to(next.high)
  if next.slowest.is_less_than(@slowest) { @slowest = next.slowest }
  if @fastest.is_less_than(next.fastest) { @fastest = next.fastest }
  proof wider_includes(self, old self)
  proof wider_includes(self, next)
}

// Of two edges with one value, a closed one allows more, so these two keep that.

fn Edge.lower_to(edit self, other: Edge) {
  order = other.value.compare(@value)
  if order < 0 or (order == 0 and other.is_closed) { self = other }
}

fn Edge.raise_to(edit self, other: Edge) {
  order = other.value.compare(@value)
  if order > 0 or (order == 0 and other.is_closed) { self = other }
}

// Whether the values show that an entry within this stretch comes before one within the other.
// If both can stand still at one value, it only does with the lower identifier.
pub fn Stretch.lies_under(self, other: Stretch, has_lower_id: Bool) -> Bool {
  claim result == @is_under(other, has_lower_id)

  order = @high.value.compare(other.low.value)
  order < 0 or (order == 0 and (has_lower_id or not @high.is_closed or not other.low.is_closed))
}

// Whether an entry within this stretch is never faster than one within the other.
pub fn Stretch.never_gains_on(self, other: Stretch) -> Bool {
  not other.slowest.is_less_than(@fastest)
}

// The claims are written in terms of these definitions.

// The line's value at that time, and its rate, are within the bounds.
pub spec fn Stretch.bounds(self, line: Line, time: Fraction) -> Bool {
  opaque
  (over_low, over_high) = (line.height_over(@low.value, time), line.height_over(@high.value, time))
  direction = line.rate.top()
  (over_low > 0 or (over_low == 0 and (direction > 0 or (direction == 0 and @low.is_closed))))
    and (over_high < 0
      or (over_high == 0 and (direction < 0 or (direction == 0 and @high.is_closed))))
    and not line.rate.is_below(@slowest)
    and not @fastest.is_below(line.rate)
}

// All that holds at the very end of a stretch, where a step may have changed the rate.
pub spec fn Stretch.bounds_value(self, line: Line, time: Fraction) -> Bool {
  opaque
  line.height_over(@low.value, time) >= 0 and line.height_over(@high.value, time) <= 0
}

pub spec fn Stretch.is_under(self, other: Stretch, has_lower_id: Bool) -> Bool {
  @high.value.is_below(other.low.value)
    or (@high.value.excess_over(other.low.value) == 0
      and (has_lower_id or not @high.is_closed or not other.low.is_closed))
}

// Whatever is within the other's bounds is within these.
pub spec fn Stretch.includes(self, other: Stretch) -> Bool {
  every line: Line, time: Fraction {
    (if other.bounds(line, time) { @bounds(line, time) })
      and if other.bounds_value(line, time) { @bounds_value(line, time) }
  }
}
