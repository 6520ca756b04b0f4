import ./tests/tracks { from_zero }

test "a track moves steadily from the value that it was given" {
  track = Track<Int> {
    id: 1,
    motion: Motion.through(Fraction(1, 3), Fraction(10), Fraction(-3), []),
  }

  expect track.value_at(Fraction(1, 3)) == Fraction(10)
  expect track.value_at(Fraction(1, 2)) == Fraction(19, 2)
}

test "only a faster track overtakes, at an exact moment" {
  expect from_zero(1, 0, 5).overtakes_at(from_zero(2, 10, 2), Fraction(0)) == Fraction(10, 3)
  expect from_zero(1, 0, -2).overtakes_at(from_zero(2, 10, -5), Fraction(0)) == Fraction(10, 3)
  expect from_zero(1, 0, each(1, 2)).overtakes_at(from_zero(2, 10, 2), Fraction(0)) is none
}

test "ties are settled by rate, and then by identifier" {
  now = Fraction(0)
  expect from_zero(9, 0, 9).precedes(from_zero(1, 1, 1), now)
  expect from_zero(9, 1, 1).precedes(from_zero(1, 1, 9), now)
  expect from_zero(1, 1, 1).precedes(from_zero(9, 1, 1), now)
  expect not from_zero(1, 1, 1).precedes(from_zero(1, 1, 1), now)
}

test "two tracks have changed places by the moment that they meet" {
  fast = from_zero(1, 0, 5)
  slow = from_zero(2, 10, 2)
  expect fast.precedes(slow, Fraction(3_333_333, 1_000_000))
  expect slow.precedes(fast, Fraction(10, 3))
}

test "an overtaking is predicted across the steps of both tracks, from any start" {
  hare = from_zero(1, 0, 4, [(1, 0), (5, 4), (8, 0), (12, 4)])
  tortoise = from_zero(2, 5, 1, [(6, 2)])
  expect hare.overtakes_at(tortoise, Fraction(0)) == Fraction(15, 2)
  expect tortoise.overtakes_at(hare, Fraction(15, 2)) == Fraction(17, 2)
  expect hare.overtakes_at(tortoise, Fraction(17, 2)) == Fraction(31, 2)
}

test "if a step is taken just as two tracks meet, the new rate and then the identifier decide" {
  parked = from_zero(5, 10, 0)
  start = Fraction(0)
  expect from_zero(1, 0, 5, [(2, 1)]).overtakes_at(parked, start) == Fraction(2)
  expect from_zero(9, 0, 5, [(2, -1)]).overtakes_at(parked, start) is none
  expect from_zero(1, 0, 5, [(2, 0)]).overtakes_at(parked, start) is none
  expect from_zero(9, 0, 5, [(2, 0)]).overtakes_at(parked, start) == Fraction(2)
  expect from_zero(1, 0, 5, [(2, 0), (7, 1)]).overtakes_at(parked, start) == Fraction(7)
}

// The entry makes 100 laps from 0 to 1 and back, and then takes these steps, which count from 200.
fn after_laps(id: Int, stops: [(Int, Int)]) -> Track<Int> {
  laps = List.filled_by(199, at => (at + 1, if at % 2 == 0 { -1 } else { 1 }))
  from_zero(id, 0, 1, laps + stops.map(((time, rate)) => (200 + time, rate)))
}

// The answers would still be right without skips, but slow.
test "a whole plan is skipped beside an entry that it only touches, or never gains on" {
  shuttle = after_laps(5, [(0, 0)])
  (start, end) = (Fraction(0), Fraction(200))
  expect shuttle.skip_behind(from_zero(each(1, 9), each(1, 2), 0), start) == end
  expect from_zero(each(1, 9), each(0, -1), 0).skip_behind(shuttle, start) == end
  expect shuttle.skip_behind(from_zero(9, 0, 1), start) == end
  expect from_zero(1, 0, -1).skip_behind(shuttle, start) == end
}

test "no skip passes a halt beside a parked entry, if the identifiers make that a crossing" {
  laps_after = List.filled_by(100, at => (at + 2, if at % 2 == 0 { -1 } else { 1 }))
  shuttle = after_laps(5, [(0, 1), (1, 0)] + laps_after + [(102, 0)])
  expect shuttle.overtakes_at(from_zero(1, 1, 0), Fraction(0)) == Fraction(201)
  expect shuttle.overtakes_at(from_zero(9, 1, 0), Fraction(0)) is none
}
