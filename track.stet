// How one entry moves, and when it passes another.

part proofs/track

import ./fraction { Fraction }
import ./line { Line }

pub data Track<Id: Key + Ordered + Copy + Owned> { id: Id, line: Line }

// Returns the track that has this value at this time.
pub fn Track.through(id: Id, time: Fraction, value: Fraction, rate: Fraction) -> Track<Id> {
  claim result.id == id and result.line.rate == rate and result.has_value(time, value)

  Track { id, line: Line.through(time, value, rate) }
}

pub fn Track.value_at(self, time: Fraction) -> Fraction {
  claim @has_value(time, result)

  @line.value_at(time)
}

// Whether this track comes first at that time: by value, then by rate, then by identifier.
pub fn Track.precedes(self, other: Track<Id>, time: Fraction) -> Bool {
  claim result == @is_before(other, time)

  value = @value_at(time)
  other_value = other.value_at(time)
  proof gap_compares_values(self, other, time, value, other_value)
  by_value = value.compare(other_value)
  if by_value != 0 { return by_value < 0 }
  by_rate = @line.rate.compare(other.line.rate)
  if by_rate != 0 { by_rate < 0 } else { @id < other.id }
}

// Returns -1, 0 or 1, as the track is below, at or above this value at that time.
pub fn Track.compare_value(self, level: Fraction, time: Fraction) -> Int {
  claim (result < 0) == (@height_over(level, time) < 0)
    and (result > 0) == (@height_over(level, time) > 0)

  value = @value_at(time)
  proof line.height_compares_values(@line, time, value, level)
  value.compare(level)
}

// Returns the moment from which this track no longer precedes the one ahead. Returns none if it
// isn't the faster of the two.
pub fn Track.overtakes_at(self, ahead: Track<Id>) -> Fraction? {
  claim (result is not none) == ahead.line.rate.is_below(@line.rate)
  claim if result is some(time) { @meets(ahead, time) }

  @line.catches_at(ahead.line)
}

// The claims are written in terms of these definitions.

pub spec fn Track.has_value(self, time: Fraction, value: Fraction) -> Bool {
  @line.has_value(time, value)
}

// This has the sign of the track's value minus the level.
pub spec fn Track.height_over(self, level: Fraction, time: Fraction) -> Int {
  @line.height_over(level, time)
}

// This has the sign of the other track's value minus this one's.
pub spec fn Track.gap_to(self, other: Track<Id>, time: Fraction) -> Int {
  @line.gap_to(other.line, time)
}

pub spec fn Track.meets(self, other: Track<Id>, time: Fraction) -> Bool {
  @gap_to(other, time) == 0
}

// The order of a fresh sort.
pub spec fn Track.is_before(self, other: Track<Id>, time: Fraction) -> Bool {
  opaque
  if not @meets(other, time) { return @gap_to(other, time) > 0 }
  @line.rate.is_below(other.line.rate)
    or (not other.line.rate.is_below(@line.rate) and @id < other.id)
}
