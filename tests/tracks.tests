// A short way to write a track, for the tests of the private modules that use one.

import ../fraction { Fraction }
import ../motion { Motion }
import ../track { Track }
import ./helpers { at_time }

// Makes a track that has this value and rate at time 0. Each stop is a time, and the rate from then
// on.
pub fn from_zero(id: Int, value: Int, rate: Int, stops: [(Int, Int)] = []) -> Track<Int> {
  steps = stops.map(((time, new_rate)) => at_time(time, new_rate))
  Track { id, motion: Motion.through(Fraction(0), Fraction(value), Fraction(rate), steps) }
}
