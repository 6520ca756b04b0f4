// How the order of tracks follows from that of their lines.

part of track

import ../fraction { order_is_transitive }

pub proof fn gaps_add_up<Id: Key + Ordered + Copy + Owned>(
  a: Track<Id>,
  b: Track<Id>,
  c: Track<Id>,
  time: Fraction,
) {
  claim if a.gap_to(b, time) >= 0 and b.gap_to(c, time) >= 0 {
    a.gap_to(c, time) >= 0 and a.meets(c, time) == (a.meets(b, time) and b.meets(c, time))
  }

  line.gaps_add_up(a.motion.line(time), b.motion.line(time), c.motion.line(time), time)
}

pub proof fn order_is_total<Id: Key + Ordered + Copy + Owned>(
  a: Track<Id>,
  b: Track<Id>,
  time: Fraction,
) {
  claim not (a.is_before(b, time) and b.is_before(a, time))
  claim a.id == b.id or a.is_before(b, time) or b.is_before(a, time)
}

pub proof fn before_is_transitive<Id: Key + Ordered + Copy + Owned>(
  a: Track<Id>,
  b: Track<Id>,
  c: Track<Id>,
  time: Fraction,
) {
  claim if a.is_before(b, time) and b.is_before(c, time) { a.is_before(c, time) }

  gaps_add_up(a, b, c, time)
}

// The gap has the sign of the difference between the two values.
pub proof fn gap_compares_values<Id: Key + Ordered + Copy + Owned>(
  a: Track<Id>,
  b: Track<Id>,
  time: Fraction,
  x: Fraction,
  y: Fraction,
) {
  require a.has_value(time, x), b.has_value(time, y)
  claim (a.gap_to(b, time) > 0) == x.is_below(y)
  claim (a.gap_to(b, time) < 0) == y.is_below(x)

  line.gap_compares_values(a.motion.line(time), b.motion.line(time), time, x, y)
}

// A track that comes later is at least as high.
pub proof fn heights_keep_order<Id: Key + Ordered + Copy + Owned>(
  a: Track<Id>,
  b: Track<Id>,
  level: Fraction,
  time: Fraction,
) {
  require a.is_before(b, time)
  claim if a.height_over(level, time) >= 0 { b.height_over(level, time) >= 0 }
  claim if a.height_over(level, time) > 0 { b.height_over(level, time) > 0 }

  line.heights_keep_order(a.motion.line(time), b.motion.line(time), level, time)
}
