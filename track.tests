fn from_zero(id: Int, value: Int, rate: Int) -> Track<Int> {
  Track.through(id, Fraction(0), Fraction(value), Fraction(rate))
}

test "a track moves steadily from the value that it was given" {
  track = Track<Int>.through(1, Fraction(1, 3), Fraction(10), Fraction(-3))
  expect track.value_at(Fraction(1, 3)) == Fraction(10)
  expect track.value_at(Fraction(1, 2)) == Fraction(19, 2)
}

test "only a faster track overtakes, at an exact moment" {
  expect from_zero(1, 0, 5).overtakes_at(from_zero(2, 10, 2)) == Fraction(10, 3)
  expect from_zero(1, 0, -2).overtakes_at(from_zero(2, 10, -5)) == Fraction(10, 3)
  expect from_zero(1, 0, each(1, 2)).overtakes_at(from_zero(2, 10, 2)) is none
}

test "ties are settled by rate, and then by identifier" {
  now = Fraction(0)
  expect from_zero(9, 0, 9).precedes(from_zero(1, 1, 1), now)
  expect from_zero(9, 1, 1).precedes(from_zero(1, 1, 9), now)
  expect from_zero(1, 1, 1).precedes(from_zero(9, 1, 1), now)
  expect not from_zero(1, 1, 1).precedes(from_zero(1, 1, 1), now)
}

test "two tracks have changed places by the moment that they meet" {
  fast = from_zero(1, 0, 5)
  slow = from_zero(2, 10, 2)
  expect fast.precedes(slow, Fraction(3_333_333, 1_000_000))
  expect slow.precedes(fast, Fraction(10, 3))
}
