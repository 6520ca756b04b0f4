import ./fraction { Fraction }
import ./tests/tracks { from_zero }

test "a prediction follows each change of neighbor" {
  var lineup = Lineup<Int>.new(), now = Fraction(0)
  lineup.insert(0, from_zero(1, 0, 3), now)
  expect lineup.soonest() is none

  lineup.insert(1, from_zero(2, 10, 0), now)
  expect lineup.soonest() == Soonest { time: Fraction(10, 3), rank: 0 }

  lineup.insert(1, from_zero(3, 1, 1), now)
  expect lineup.soonest() == Soonest { time: Fraction(1, 2), rank: 0 }

  now = Fraction(1, 2)
  lineup.swap(0, now)
  expect lineup.slice(0, 3).map(track => track.id) == [3, 1, 2]
  expect lineup.soonest() == Soonest { time: Fraction(10, 3), rank: 1 }

  lineup.remove(1, now)
  expect lineup.soonest() == Soonest { time: Fraction(9), rank: 0 }

  lineup.remove(1, now)
  expect lineup.soonest() is none
}
