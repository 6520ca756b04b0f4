// Short ways to write the maps, steps and reports of an example. This isn't a .tests file, so that
// the scripts in test/ can import it too.

import moving_keys { Crossing, Entry, Event, Fraction, MovingMap, Step }

// Each entry is an identifier, a value and a rate.
pub fn map_of(entries: [(Str, Int, Int)], start: Int = 0) -> MovingMap<Text> {
  var map = MovingMap<Text>.new(Fraction(start))
  for (id, value, rate) in entries { map.insert(id, Fraction(value), Fraction(rate)) }
  map
}

pub fn at_value(value: Int, rate: Int) -> Step {
  Step { trigger: :at_value(Fraction(value)), rate: Fraction(rate) }
}

pub fn at_time(time: Int, rate: Int) -> Step {
  Step { trigger: :at_time(Fraction(time)), rate: Fraction(rate) }
}

pub fn after_wait(wait: Fraction, rate: Int) -> Step {
  Step { trigger: :after_wait(wait), rate: Fraction(rate) }
}

// The plan of an entry that goes from 0 to 2 and back this many times, at a speed of 2.
pub fn laps(count: Int) -> List<Step> {
  List.filled_by(2 * count, at => if at % 2 == 0 { at_value(2, -2) } else { at_value(0, 2) })
}

pub fn listing(entries: [Entry<Text>]) -> List<Text> {
  entries.map(entry => "{entry.id} ({entry.value}, {entry.rate})")
}

pub fn crossings_in<Id: Copy>(events: [Event<Id>]) -> List<Crossing<Id>> {
  events.filter_map(event => if event is :crossing(crossing) { crossing } else { none })
}

pub fn describe(crossing: Crossing<Text>) -> Text {
  "time {crossing.time}, value {crossing.value}: {crossing.overtaker} passes {crossing.overtaken} at rank {crossing.rank}"
}

pub fn story(events: [Event<Text>]) -> List<Text> {
  events.map(event => match event {
    :step(step) =>
      "time {step.time}, value {step.value}: {step.id} from {step.old_rate} to {step.new_rate}"
    :crossing(crossing) => describe(crossing)
  })
}
