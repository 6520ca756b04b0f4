import tasks
import ./tests/helpers { map_of }

fn ids(entries: [Entry<Text>]) -> Text { entries.map(entry => entry.id).join(" ") }

test "entries are ordered by value, then rate, then identifier" {
  map = map_of([("a", 5, 1), ("d", 2, 0), ("b", 2, 7), ("c", 2, 0), ("e", -1, 9)])
  expect ids(map.entries()) == "e c d b a"
  expect map.rank("e") == 0 and map.rank("d") == 2 and map.rank("z") is none
  expect map.at_rank(3) == Entry<Text> { id: "b", value: Fraction(2), rate: Fraction(7) }
  expect map.at_rank(each(-1, 5, Int.min_value(), Int.max_value())) is none
}

data Plate { region: Text, number: u32 }

Plate is Ordered

test "a record can be an identifier, and its fields settle ties" {
  plates = [("", 7), ("Z", 2), ("Z", 10), ("a", 1), ("é", 0)].map(((region, number)) => Plate {
    region,
    number: u32(number),
  })

  var map = MovingMap<Plate>.new()
  for at in [3, 0, 4, 2, 1] { map.insert(plates[at], Fraction(0), Fraction(1)) }
  expect map.entries().map(entry => entry.id) == plates

  expect map.set_rate(plates[1], Fraction(2)).map(crossing => crossing.overtaken) == plates[2..]
  expect map.remove(plates[2])?.id == plates[2] and map.rank(plates[1]) == 3
}

test "a range of values includes both ends" {
  map = map_of([("a", 1, 0), ("b", 2, -1), ("c", 2, 1), ("d", 3, 0), ("e", 4, 0)])
  expect ids(map.between(Fraction(2), Fraction(3))) == "b c d"
  expect map.count_between(Fraction(2), Fraction(2)) == 2
  expect map.count_below(Fraction(2)) == 1 and map.count_at_most(Fraction(2)) == 3
  expect map.between(Fraction(4), Fraction(1)).is_empty()
  expect map.count_between(Fraction(4), Fraction(1)) == 0
}

test "a range of ranks may reach past the entries" {
  map = map_of([("a", 1, 0), ("b", 2, 0), ("c", 3, 0)])
  expect ids(map.in_ranks(1, 2)) == "b"
  expect ids(map.in_ranks(map.size() - 10, map.size())) == "a b c"
  expect ids(map.in_ranks(Int.min_value(), Int.max_value())) == "a b c"
  expect map.in_ranks(Int.max_value(), Int.min_value()).is_empty()
}

test "an identifier can't be used twice, until its entry is removed" {
  var map = map_of([("a", 1, 2), ("b", 1, 2)])
  expect map.insert("a", Fraction(9), Fraction(9)) fails refusal
    and "{refusal}" == "the map already has an entry with that identifier"
  expect map.remove("a") == Entry<Text> { id: "a", value: Fraction(1), rate: Fraction(2) }
  expect map.remove("a") is none and map.get("a") is none and not map.has("a")

  map.insert("a", Fraction(9), Fraction(9))
  expect ids(map.entries()) == "b a"
}

test "a starting value is the value at the map's current time" {
  var map = MovingMap<Int>.new(Fraction(-7, 2))
  map.insert(1, Fraction(10), Fraction(3))
  expect map.get(1)?.value == Fraction(10)
}

// Writes "a>b at 1" if a passes b at time 1.
fn overtakings(crossings: [Crossing<Text>]) -> Text {
  crossings.map(each => "{each.overtaker}>{each.overtaken} at {each.time}").join(", ")
}

test "a crossing is reported by the advance that reaches its moment, and by no other" {
  var map = map_of([("car", 0, 5), ("bus", 10, 2)])
  expect map.next_change() == Fraction(10, 3)
  expect map.advance_to(Fraction(3)).is_empty()
  expect map.advance_to(Fraction(10, 3)) == [
    Crossing<Text> {
      time: Fraction(10, 3),
      value: Fraction(50, 3),
      overtaker: "car",
      overtaken: "bus",
      rank: 0,
    },
  ]

  expect ids(map.entries()) == "bus car" and map.next_change() is none
  expect map.advance_to(Fraction(10, 3)).is_empty() and map.advance_to(Fraction(99)).is_empty()
  expect map.get("car")?.value == Fraction(495)
}

test "when several entries meet at one point, each pair crosses once" {
  var map = map_of([("a", -2, 2), ("b", -1, 1), ("c", 0, 0), ("d", 0, 0)])
  expect overtakings(map.advance_to(Fraction(1)))
    == "a>b at 1, a>c at 1, b>c at 1, a>d at 1, b>d at 1"
  expect ids(map.entries()) == "c d b a"
}

test "entries that start level, or move in parallel, never cross" {
  var map = map_of([("a", 0, 2), ("b", 0, 1), ("c", 0, 1), ("d", 5, 2)])
  expect map.next_change() is none and map.advance_to(Fraction(Int.max_value())).is_empty()
}

test "an entry that's removed is never overtaken" {
  var map = map_of([("a", 0, 2), ("b", 1, 1), ("c", 8, 0)])
  _ = map.remove("b")
  expect overtakings(map.advance_to(Fraction(100))) == "a>c at 4"
}

test "crossings that a float couldn't tell apart come in the right order" {
  most = Int.max_value()
  var map = map_of([("a", -most, most), ("b", -1, 0), ("c", 1, most - 1), ("d", most - 1, 0)])
  expect overtakings(map.advance_to(Fraction(1)))
    == "c>d at {most - 2}/{most - 1}, a>b at {most - 1}/{most}"
}

test "time can't go back" {
  var map = map_of([("a", 0, 2), ("b", 1, 1)])
  _ = map.advance_to(Fraction(2))
  expect map.advance_to(Fraction(1, 2)) fails refusal
    and "{refusal}" == "the map can't go back from time 2 to 1/2"
  expect map.now == Fraction(2) and ids(map.entries()) == "b a"
}

test "a visit gets each crossing in turn, and none if the advance is refused" {
  var map = map_of([("a", -2, 2), ("b", -1, 1), ("c", 0, 0), ("d", 6, -1)])
  var visited = List<Crossing<Text>>()
  expect map.advance_each(Fraction(-1), crossing => visited.push(crossing)) fails TimeInPast { .. }
  expect visited.is_empty()

  map.advance_each(Fraction(3), crossing => visited.push(crossing))
  expect overtakings(visited) == "a>b at 1, a>c at 1, b>c at 1, a>d at 8/3"
  expect visited.map(crossing => crossing.rank) == [0, 1, 0, 2]
}

// As a list, these crossings would take several times the limit.
test "crossings that are handed to a visit take up no memory" {
  size = 300
  count = tasks.isolated(limits: tasks.Limits { memory: 1 << 20 }, () => {
    var map = MovingMap<Int>.new(), visits = 0
    for id in 0..size { map.insert(id, Fraction(-id), Fraction(id)) }
    map.advance_each(Fraction(1), _ => visits += 1)
    visits
  })

  expect count == size * (size - 1) / 2
}

test "an empty map keeps time" {
  var map = MovingMap<Int>.new()
  expect map.advance_to(Fraction(5)).is_empty() and map.now == Fraction(5)
  expect map.next_change() is none and map.entries().is_empty() and map.at_rank(0) is none
}

test "a new rate carries on from the current value, and moves the next crossing" {
  var map = map_of([("car", 0, 5), ("bus", 10, 2)])
  _ = map.advance_to(Fraction(1, 3))
  expect map.set_rate("car", Fraction(11)).is_empty()
  expect map.get("car") == Entry<Text> { id: "car", value: Fraction(5, 3), rate: Fraction(11) }
  expect map.next_change() == Fraction(4, 3)

  _ = map.set_rate("bus", Fraction(11))
  expect map.next_change() is none
}

test "a new rate that reorders level entries reports the crossings" {
  var map = map_of([("a", 0, 1), ("b", 0, 2), ("c", 0, 3), ("d", 1, 9)])
  expect overtakings(map.set_rate("a", Fraction(9))) == "a>b at 0, a>c at 0"
  expect overtakings(map.set_rate("a", Fraction(2))) == "c>a at 0, b>a at 0"
  expect map.set_rate("a", Fraction(2)).is_empty()
  expect ids(map.entries()) == "a b c d" and map.next_change() is none
}

test "an unknown entry's rate can't be set" {
  var map = map_of([("a", 0, 1)])
  expect map.set_rate("b", Fraction(1)) fails refusal
    and "{refusal}" == "the map has no entry with that identifier"
  expect ids(map.entries()) == "a"
}

test "the numbers stay exact when changes of rate make them outgrow a float" {
  trips = 150
  var map = map_of([("dog", 0, 1009), ("home", -1, 0), ("walker", 1, 1)])

  // The dog runs back and forth. Each round trip multiplies the walker's distance from home by
  // (1009 + 1) / (1009 - 1), and they first meet at a distance of 2 + 1/1008.
  var distance = Fraction(2017, 1008)
  for _ in 0..trips {
    expect overtakings(map.advance_to(distance.sub(Fraction(2)))) == "dog>walker at {map.now}"
    expect overtakings(map.set_rate("dog", Fraction(-1009))) == "walker>dog at {map.now}"
    _ = map.advance_to(map.next_change() else panic("the dog is running home"))
    expect map.get("dog")?.value == Fraction(-1)
    _ = map.set_rate("dog", Fraction(1009))
    distance = distance.mul(Fraction(1010, 1008))
  }

  expect map.now.denominator().magnitude.bit_length() > 1200

  // The dog is home again, having run back from the last meeting.
  last_meeting = 2017.0 / 1008.0 * (1010.0 / 1008.0).powi(trips - 1)
  expect map.now.to_float() is some(now)
    and (now - (last_meeting - 2.0 + last_meeting / 1009.0)).abs() < 1e-12
}
