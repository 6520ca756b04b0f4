// This file is only here for its proofs, and the package's users can't import it.

import ./moving_keys { Crossing, Fraction, MovingMap, empty_report_is_full, reports_join }

// However an advance is cut into short ones, their crossings add up to a full report, which is what
// `advance_to` claims of one long advance.
fn advance_in_steps<Id: Key + Ordered + Copy + Owned>(
  edit map: MovingMap<Id>,
  stops: [Fraction],
) -> List<Crossing<Id>> {
  claim if succeeds {
    map.is_advanced_from(old map, stops.last() else old map.now)
      and map.is_full_report(result, old map.now)
  }

  var crossings = List<Crossing<Id>>()
  proof empty_report_is_full(crossings, map)
  for stop in stops {
    // The crossings so far are a full report of the time so far.
    invariant not map.now.is_below(old map.now) and map.is_full_report(crossings, old map.now)

    spec midway = map
    latest = map.advance_to(stop)
    proof reports_join(old map.now, crossings, midway, latest, map)
    crossings.append(latest)
  }

  crossings
}

// A generic function is proved for the types that it's given, so these call each one with both
// kinds of identifier that the README names.
pub fn use_with_ints(edit map: MovingMap<Int>, id: Int, number: Fraction) {
  use_all(edit map, id, number)
}

pub fn use_with_texts(edit map: MovingMap<Text>, id: Text, number: Fraction) {
  use_all(edit map, id, number)
}

fn use_all<Id: Key + Ordered + Copy + Owned>(edit map: MovingMap<Id>, id: Id, number: Fraction) {
  _ = MovingMap<Id>.new(number)
  map.insert(id, number, number)
  _ = map.set_rate(id, number)
  _ = advance_in_steps(edit map, [number])
  map.advance_each(number, _ => {})
  _ = (map.next_change(), map.has(id), map.get(id), map.rank(id), map.at_rank(0), map.entries())
  _ = (map.between(number, number), map.count_between(number, number))
  _ = map.remove(id)
}
