import ./plan { Step, Timetable }
import ./stretch { Edge }

// The entry starts at value 0 and rate 0. Each step is a wait, and the rate from then on.
fn outline_of(steps: [(Int, Int)]) -> Outline {
  plan = Timetable.new(
    time: Fraction(0),
    value: Fraction(0),
    rate: Fraction(0),
    steps: steps.map(((wait, rate)) => Step {
      trigger: :after_wait(Fraction(wait)),
      rate: Fraction(rate),
    }),
  )
  plan.outline
}

test "a short plan has no stretches" { expect outline_of(List.filled(10, (1, 1))).tiers.is_empty() }

test "each tier doubles the length of a stretch, until one has the whole plan" {
  outline = outline_of(List.filled(100, (1, 1)))
  spans = [0, 1, 2, 3, 4].map(
    tier => outline.stretch_at(Fraction(48), tier)
        .map(stretch => "{stretch.start} to {stretch.end}")
      else "none"
  )
  expect spans == ["48 to 64", "32 to 64", "0 to 64", "0 to 100", "none"]
  expect outline.stretch_at(Fraction(each(-1, 100)), each(0, 3)) is none
}

test "an edge is closed only if the entry halts there, and a rate that lasts no time is left out" {
  lap: List<(Int, Int)> = [(1, 3), (1, 99), (0, 0), (0, -1), (3, 0)]
  outline = outline_of(List.filled(20, lap).flat_map(steps => steps))
  expect outline.stretch_at(Fraction(0), outline.tiers.size - 1) == Stretch {
    start: Fraction(0),
    end: Fraction(100),
    low: Edge { value: Fraction(0), is_closed: true },
    high: Edge { value: Fraction(3), is_closed: false },
    slowest: Fraction(-1),
    fastest: Fraction(3),
  }
}

test "a plan whose steps are all due at once has no stretch" {
  expect outline_of(List.filled(100, (0, 1))).stretch_at(Fraction(0), 0) is none
}
