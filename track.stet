// How one entry moves, and when it passes another.

import ./fraction { Fraction }

// An entry's value at any time is `origin + rate * time`.
pub data Track<Id: Key + Ordered + Copy + Owned> { id: Id, origin: Fraction, rate: Fraction }

// Returns the track that has this value at this time.
pub fn Track.through(id: Id, time: Fraction, value: Fraction, rate: Fraction) -> Track<Id> {
  Track { id, origin: value.sub(rate.mul(time)), rate }
}

pub fn Track.value_at(self, time: Fraction) -> Fraction { @origin.add(@rate.mul(time)) }

// Whether this track comes first at that time: by value, then by rate, then by identifier.
pub fn Track.precedes(self, other: Track<Id>, time: Fraction) -> Bool {
  by_value = @value_at(time).compare(other.value_at(time))
  if by_value != 0 { return by_value < 0 }
  by_rate = @rate.compare(other.rate)
  if by_rate != 0 { by_rate < 0 } else { @id < other.id }
}

// Returns the moment from which this track no longer precedes the one ahead. Returns none if it
// isn't the faster of the two.
pub fn Track.overtakes_at(self, ahead: Track<Id>) -> Fraction? {
  if not ahead.rate.is_less_than(@rate) { return none }
  ahead.origin.sub(@origin).div(@rate.sub(ahead.rate))
}
