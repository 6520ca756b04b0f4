// How one entry moves, and when it passes another.

part proofs/track

import ./fraction { Fraction }

// An entry's value at any time is `origin + rate * time`.
pub data Track<Id: Key + Ordered + Copy + Owned> { id: Id, origin: Fraction, rate: Fraction }

// Returns the track that has this value at this time.
pub fn Track.through(id: Id, time: Fraction, value: Fraction, rate: Fraction) -> Track<Id> {
  claim result.id == id and result.rate == rate and result.has_value(time, value)

  travel = rate.mul(time)
  track = Track { id, origin: value.sub(travel), rate }
  proof value_is_sum(track, time, travel, value)
  track
}

pub fn Track.value_at(self, time: Fraction) -> Fraction {
  claim @has_value(time, result)

  travel = @rate.mul(time)
  value = @origin.add(travel)
  proof value_is_sum(self, time, travel, value)
  value
}

// Whether this track comes first at that time: by value, then by rate, then by identifier.
pub fn Track.precedes(self, other: Track<Id>, time: Fraction) -> Bool {
  claim result == @is_before(other, time)

  value = @value_at(time)
  other_value = other.value_at(time)
  proof gap_compares_values(self, other, time, value, other_value)
  by_value = value.compare(other_value)
  if by_value != 0 { return by_value < 0 }
  by_rate = @rate.compare(other.rate)
  if by_rate != 0 { by_rate < 0 } else { @id < other.id }
}

// Returns -1, 0 or 1, as the track is below, at or above this value at that time.
pub fn Track.compare_value(self, level: Fraction, time: Fraction) -> Int {
  claim (result < 0) == (@height_over(level, time) < 0)
    and (result > 0) == (@height_over(level, time) > 0)

  value = @value_at(time)
  proof height_compares_values(self, time, value, level)
  value.compare(level)
}

// Returns the moment from which this track no longer precedes the one ahead. Returns none if it
// isn't the faster of the two.
pub fn Track.overtakes_at(self, ahead: Track<Id>) -> Fraction? {
  claim (result is not none) == ahead.rate.is_below(@rate)
  claim if result is some(time) { @meets(ahead, time) }

  if not ahead.rate.is_less_than(@rate) { return none }
  gap = ahead.origin.sub(@origin)
  closing_rate = @rate.sub(ahead.rate)
  time = gap.div(closing_rate)
  proof if time is some(moment) { meeting_is_quotient(self, ahead, gap, closing_rate, moment) }
  time
}

// The claims are written in terms of these definitions.

// The value `origin + rate * time` is `top_at(time) / (scale() * time.bottom())`.
pub spec fn Track.top_at(self, time: Fraction) -> Int {
  @origin.top() * @rate.bottom() * time.bottom() + @rate.top() * time.top() * @origin.bottom()
}

pub spec fn Track.scale(self) -> Int {
  claim result > 0

  @origin.bottom() * @rate.bottom()
}

pub spec fn Track.has_value(self, time: Fraction, value: Fraction) -> Bool {
  opaque
  value.is_ratio(@top_at(time), @scale() * time.bottom())
}

// This has the sign of the track's value minus the level.
pub spec fn Track.height_over(self, level: Fraction, time: Fraction) -> Int {
  opaque
  @top_at(time) * level.bottom() - level.top() * (@scale() * time.bottom())
}

// This has the sign of the other track's value minus this one's.
pub spec fn Track.gap_to(self, other: Track<Id>, time: Fraction) -> Int {
  opaque
  other.top_at(time) * @scale() - @top_at(time) * other.scale()
}

pub spec fn Track.meets(self, other: Track<Id>, time: Fraction) -> Bool {
  @gap_to(other, time) == 0
}

// The order of a fresh sort.
pub spec fn Track.is_before(self, other: Track<Id>, time: Fraction) -> Bool {
  opaque
  if not @meets(other, time) { return @gap_to(other, time) > 0 }
  @rate.is_below(other.rate) or (not other.rate.is_below(@rate) and @id < other.id)
}
