// Why each stretch of an outline bounds the legs that it spans.

part of outline

// Each stretch is right, and starts where the one before it ends.
spec fn is_tier(stretches: [Stretch], legs: [Leg]) -> Bool {
  (every stretch in stretches { covers(stretch, legs) })
    and every at in 1..stretches.size { stretches[at - 1].end == stretches[at].start }
}

proof fn extension_covers(joined: Stretch, first: Stretch, next: Stretch, legs: [Leg]) {
  require covers(first, legs), covers(next, legs), first.end == next.start
  require joined.start == first.start,
    joined.end == next.end,
    joined.includes(first),
    joined.includes(next)
  claim covers(joined, legs)

  prove every time: Fraction {
    if time.is_in_span(joined.start, joined.end) { bounds_a_leg(joined, legs, time) }
  }
}
