// The stretches of a long plan, in tiers from fine to coarse. Each tier cuts the plan into about
// half as many stretches as the one below, and the top one has a single stretch.

part proofs/outline

import ./fraction { Fraction, equality_is_by_value }
import ./plan { Leg }
import ./stretch { Stretch }

// How many legs a stretch of the lowest tier has. It's as quick to walk fewer, so a plan that's no
// longer than this has no tiers.
pub const shortest_stretch = 16

pub type Outline { tiers: List<List<Stretch>> }

// Takes the legs of a plan, and the values that they start at.
pub fn Outline.new(legs: [Leg], values: [Fraction]) -> Outline {
  proved require are_values_of(values, legs)
  claim result.is_of(legs)
  claim terminates

  var tiers = List<List<Stretch>>()
  if legs.size <= shortest_stretch { return Outline { tiers } }

  var tier = join_legs(legs, values)
  while tier.size > 1 {
    decreases tier.size

    above = join_pairs(tier, proof_only(legs))
    tiers.push(tier)
    tier = above
  }

  tiers.push(tier)
  Outline { tiers }
}

// Returns the stretch of this tier that has this time, if there is one. The last leg has no end,
// so it isn't in any.
pub fn Outline.stretch_at(self, time: Fraction, tier: Size) -> Stretch? {
  claim if result is some(stretch) {
    time.is_in_span(stretch.start, stretch.end) and tier < @tiers.size and @tiers[tier].has(stretch)
  }

  stretches = try @tiers.get(tier)
  begun = stretches.partition_point(stretch => not time.is_less_than(stretch.start))
  latest = try stretches.get(begun - 1)
  if latest.start.compare(time) <= 0 and time.is_less_than(latest.end) { latest } else { none }
}

// Makes the lowest tier. A leg that lasts no time is left out, since the entry never has its rate.
fn join_legs(legs: [Leg], values: [Fraction]) -> List<Stretch> {
  proved require are_values_of(values, legs)
  claim is_tier(result, legs)

  var stretches = List<Stretch>(), count = 0
  for at in 1..legs.size {
    invariant is_tier(stretches, legs) and (count == 0) == stretches.is_empty() and 0 <= count < at
    invariant if stretches.last() is some(last) { last.end == legs[at - 1].start }

    (leg, end) = (legs[at - 1], legs[at].start)
    proof equality_is_by_value(leg.start, end)
    if leg.start == end { continue }
    stretch = Stretch.straight(leg.line, leg.start, values[at - 1], end, values[at])
    if count % shortest_stretch == 0 {
      stretches.push(stretch)
    } else {
      spec first = stretches[stretches.size - 1]
      stretches[stretches.size - 1].extend(stretch)
      proof extension_covers(stretches[stretches.size - 1], first, stretch, legs)
    }

    count += 1
  }

  stretches
}

// Makes the tier above this one.
fn join_pairs(tier: [Stretch], legs: ProofOnly<[Leg]>) -> List<Stretch> {
  proved require is_tier(tier, legs)
  claim is_tier(result, legs) and result.size == (tier.size + 1) / 2

  var pairs = List<Stretch>()
  for at, stretch in tier {
    invariant is_tier(pairs, legs) and pairs.size == (at + 1) / 2
    invariant if pairs.last() is some(last) { last.end == tier[at - 1].end }

    if at % 2 == 0 {
      pairs.push(stretch)
    } else {
      spec first = pairs[pairs.size - 1]
      pairs[pairs.size - 1].extend(stretch)
      proof extension_covers(pairs[pairs.size - 1], first, stretch, legs)
    }
  }

  pairs
}

// The claims are written in terms of these definitions.

pub spec fn Outline.is_of(self, legs: [Leg]) -> Bool {
  opaque
  every tier in @tiers {
    every stretch in tier { covers(stretch, legs) }
  }
}

// The stretch ends at a step, and at each of its times it bounds the leg that has that time.
pub spec fn covers(stretch: Stretch, legs: [Leg]) -> Bool {
  opaque
  (any at in 1..legs.size {
    legs[at].start == stretch.end and stretch.bounds_value(legs[at - 1].line, stretch.end)
  })
    and every time: Fraction {
      if time.is_in_span(stretch.start, stretch.end) { bounds_a_leg(stretch, legs, time) }
    }
}

spec fn bounds_a_leg(stretch: Stretch, legs: [Leg], time: Fraction) -> Bool {
  any at in 1..legs.size {
    time.is_in_span(legs[at - 1].start, legs[at].start) and stretch.bounds(legs[at - 1].line, time)
  }
}

// The legs are in order. Each starts at its value, and ends at the next one's.
pub spec fn are_values_of(values: [Fraction], legs: [Leg]) -> Bool {
  values.size == legs.size
    and (every at, leg in legs { leg.line.has_value(leg.start, values[at]) })
    and every at in 1..legs.size {
      not legs[at].start.is_below(legs[at - 1].start)
        and legs[at - 1].line.has_value(legs[at].start, values[at])
    }
}
