import ./motion { Motion }
import ./plan { Step }

// The track's first step sets its rate to 1, its second to 2, and so on.
fn stopping_at(id: Text, times: [Int]) -> Track<Text> {
  steps = List.filled_by(times.size, at => Step {
    trigger: :at_time(Fraction(times[at])),
    rate: Fraction(at + 1),
  })

  Track { id, motion: Motion.through(Fraction(0), Fraction(0), Fraction(0), steps) }
}

fn take_steps(edit agenda: Agenda<Text>, until: Int) -> Text {
  var told = List<Text>()
  while agenda.take_next(Fraction(until)) is some(step) {
    told.push("{step.id}{step.new_rate} at {step.time}")
  }

  told.join(", ")
}

test "steps come by time, then by identifier, then in plan order" {
  var agenda = Agenda<Text>.new()
  for track in [stopping_at("c", [1, 2]), stopping_at("a", [2, 2, 5]), stopping_at("b", [2])] {
    agenda.insert(track, Fraction(0))
  }

  expect agenda.soonest() == Fraction(1)
  expect take_steps(edit agenda, 2) == "c1 at 1, a1 at 2, a2 at 2, b1 at 2, c2 at 2"
  expect take_steps(edit agenda, 4) == "" and agenda.soonest() == Fraction(5)

  agenda.take_all(Fraction(5))
  expect agenda.soonest() is none
}

test "the agenda skips the steps that were due when a track was added, and those of one that's removed" {
  var agenda = Agenda<Text>.new()
  (a, b, c) = (stopping_at("a", []), stopping_at("b", [0, 3]), stopping_at("c", [1]))
  for track in [a, b, c] { agenda.insert(track, Fraction(0)) }
  agenda.remove(a)
  agenda.remove(c)
  expect take_steps(edit agenda, 9) == "b2 at 3"
}
