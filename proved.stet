// This file is only here for its proofs, and the package's users can't import it.

import ./moving_keys { Fraction, MovingMap }

// A generic function is proved for the types that it's given, so these call each one with both
// kinds of identifier that the README names.
pub fn use_with_ints(edit map: MovingMap<Int>, id: Int, number: Fraction) {
  use_all(edit map, id, number)
}

pub fn use_with_texts(edit map: MovingMap<Text>, id: Text, number: Fraction) {
  use_all(edit map, id, number)
}

fn use_all<Id: Key + Ordered + Copy + Owned>(edit map: MovingMap<Id>, id: Id, number: Fraction) {
  _ = MovingMap<Id>.new(number)
  map.insert(id, number, number)
  _ = map.set_rate(id, number)
  _ = map.advance_to(number)
  map.advance_each(number, _ => {})
  _ = (map.next_change(), map.has(id), map.get(id), map.rank(id), map.at_rank(0), map.entries())
  _ = (map.between(number, number), map.count_between(number, number))
  _ = map.remove(id)
}
