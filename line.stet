// A value that changes at one steady rate, and when it meets another.

part proofs/line

import ./fraction { Fraction }

// The value at any time is `origin + rate * time`.
pub data Line { origin: Fraction, rate: Fraction }

// Returns the line that has this value at this time.
pub fn Line.through(time: Fraction, value: Fraction, rate: Fraction) -> Line {
  claim result.rate == rate and result.has_value(time, value)

  travel = rate.mul(time)
  line = Line { origin: value.sub(travel), rate }
  proof value_is_sum(line, time, travel, value)
  line
}

pub fn Line.value_at(self, time: Fraction) -> Fraction {
  claim @has_value(time, result)

  travel = @rate.mul(time)
  value = @origin.add(travel)
  proof value_is_sum(self, time, travel, value)
  value
}

// Returns the moment at which this line meets the one ahead. Returns none if it isn't the faster of
// the two.
pub fn Line.catches_at(self, ahead: Line) -> Fraction? {
  claim (result is not none) == ahead.rate.is_below(@rate)
  claim if result is some(time) { @meets(ahead, time) }

  if not ahead.rate.is_less_than(@rate) { return none }
  gap = ahead.origin.sub(@origin)
  closing_rate = @rate.sub(ahead.rate)
  time = gap.div(closing_rate)
  proof if time is some(moment) { meeting_is_quotient(self, ahead, gap, closing_rate, moment) }
  time
}

// Returns the first moment after `start` at which the line has this value, which it doesn't have
// then.
pub fn Line.reaches(self, value: Fraction, start: Fraction) -> Fraction? {
  proved require not @has_value(start, value)
  claim if result is some(time) { @has_value(time, value) and not time.is_below(start) }
  claim every time: Fraction {
    if time.is_in_span(start, result) { not @has_value(time, value) }
  }

  travel = value.sub(@origin)
  arrival = travel.div(@rate)
  proof if arrival is some(moment) { arrival_is_quotient(self, value, travel, moment) }
  prove every moment: Fraction { @has_value(moment, value) == (arrival == moment) } by {
    value_comes_once(self, value, arrival else start, moment)
  }

  time = try arrival
  if time.is_less_than(start) { none } else { time }
}

// The claims are written in terms of these definitions.

// The value `origin + rate * time` is `top_at(time) / (scale() * time.bottom())`.
pub spec fn Line.top_at(self, time: Fraction) -> Int {
  @origin.top() * @rate.bottom() * time.bottom() + @rate.top() * time.top() * @origin.bottom()
}

pub spec fn Line.scale(self) -> Int {
  claim result > 0

  @origin.bottom() * @rate.bottom()
}

pub spec fn Line.has_value(self, time: Fraction, value: Fraction) -> Bool {
  opaque
  value.is_ratio(@top_at(time), @scale() * time.bottom())
}

// This has the sign of the line's value minus the level.
pub spec fn Line.height_over(self, level: Fraction, time: Fraction) -> Int {
  opaque
  @top_at(time) * level.bottom() - level.top() * (@scale() * time.bottom())
}

// This has the sign of the other line's value minus this one's.
pub spec fn Line.gap_to(self, other: Line, time: Fraction) -> Int {
  opaque
  other.top_at(time) * @scale() - @top_at(time) * other.scale()
}

pub spec fn Line.meets(self, other: Line, time: Fraction) -> Bool { @gap_to(other, time) == 0 }
