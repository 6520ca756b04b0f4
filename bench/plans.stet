// Times one shape of long plan, or of numbers that grow. The README's figures come from here.

import moving_keys { Fraction, MovingMap, Step }

type Shape = shuttle | convoy | bus | side_by_side | trip | trip_past_posts | corrections | inserts

fn main() -> u8 {
  [name, number] = Env.args() else return usage()
  shape = Shape.from_name(name) else return usage()
  size = number.to_int() else return usage()
  if size < 1 { return usage() }

  var map = MovingMap<Int>.new()
  began = Clock.monotonic()
  match shape {
    :shuttle => shuttle(edit map, size, drift: 0)
    :convoy => shuttle(edit map, size, drift: 100)
    :bus => bus(edit map, size)
    :side_by_side => side_by_side(edit map, size)
    :trip => trip(edit map, size, posts: 0)
    :trip_past_posts => trip(edit map, size, posts: size / 10)
    :corrections => corrections(edit map, size)
    :inserts => inserts(edit map, size)
  }

  ready = Clock.monotonic()
  Console.print("calls before the last advance: {ready - began}")
  var events = 0
  while map.next_step() is some(time) { map.advance_each_with_steps(time, _ => events += 1) }
  Console.print("advancing through the steps: {events} events in {Clock.monotonic() - ready}")
  0
}

// The rate changes after each unit of time, to the first and the second in turn.
fn alternate(size: Int, first: Int, second: Int) -> List<Step> {
  List.filled_by(size, at => Step {
    trigger: :after_wait(Fraction(1)),
    rate: Fraction(if at % 2 == 0 { first } else { second }),
  })
}

// It keeps crossing one entry, and stays short of another. All three may drift along together.
fn shuttle(edit map: MovingMap<Int>, size: Int, drift: Int) {
  map.insert(0, Fraction(0), Fraction(drift + 2))
  map.insert(1, Fraction(1), Fraction(drift))
  map.insert(2, Fraction(10), Fraction(drift))
  _ = map.set_plan(0, alternate(size, drift - 2, drift + 2))
}

fn bus(edit map: MovingMap<Int>, size: Int) {
  map.insert(0, Fraction(0), Fraction(1))
  _ = map.set_plan(0, alternate(size, 1, 2))
  for id in reverse 1..=size { map.insert(id, Fraction(id), Fraction(0)) }
}

// Two entries keep close, and pass a parked one at about every step.
fn side_by_side(edit map: MovingMap<Int>, size: Int) {
  for id in [-1, 0] {
    map.insert(id, Fraction(id), Fraction(1))
    _ = map.set_plan(id, alternate(size, 1, 2))
  }

  for id in 1..=size { map.insert(id, Fraction(id), Fraction(0)) }
}

fn varied_rate(i: Int) -> Fraction { Fraction(3000 + 7919 * i % 6000, 100) }

fn trip(edit map: MovingMap<Int>, size: Int, posts: Int) {
  map.insert(0, Fraction(0), Fraction(50))
  _ = map.set_plan(0, List.filled_by(size, i => Step {
    trigger: :at_value(Fraction(i + 1)),
    rate: varied_rate(i),
  }))

  for id in 1..=posts { map.insert(id, Fraction(10 * id), Fraction(0)) }
}

// A bus has 500 stops, and gets a new rate each minute.
fn corrections(edit map: MovingMap<Int>, size: Int) {
  map.insert(0, Fraction(0), Fraction(50))
  _ = map.set_plan(0, List.filled_by(1000, at => if at % 2 == 0 {
    Step { trigger: :at_value(Fraction(10 + 5 * at)), rate: Fraction(0) }
  } else {
    Step { trigger: :after_wait(Fraction(1, 60)), rate: Fraction(50) }
  }))

  for i in 1..=size {
    _ = map.advance_with_steps(Fraction(i, 60))
    _ = map.set_rate(0, varied_rate(i))
  }
}

// At each change of order, the top entry leaves and a new one enters.
fn inserts(edit map: MovingMap<Int>, size: Int) {
  for id in 0..100 {
    map.insert(id, Fraction(10 * id), Fraction(1 + 37 * id % 59))
  }

  for id in 100..100 + size {
    _ = map.advance_to(map.next_change() else return)
    top = map.at_rank(99) else panic("there are 100 entries")
    _ = map.remove(top.id)
    map.insert(id, Fraction(0), Fraction(1 + 37 * id % 59))
  }
}

fn usage() -> u8 {
  Log.line("usage: plans SHAPE SIZE, with one of the shapes {Shape.all.map(shape => shape.name)}")
  2
}
