// Times each operation on a large map, and checks the order that results.
// The argument is the number of entries.

import moving_keys { Fraction, MovingMap, Step }
import random

data Unsorted { rank: Int }

fn main() -> u8 {
  [argument] = Env.args() else return usage()
  size = argument.to_int() else return usage()
  if size < 1 { return usage() }

  var map = MovingMap<Int>.new(), rng = random.new(1), began = Clock.monotonic()
  for id in 0..size {
    map.insert(id, Fraction(rng.below(size * 100)), Fraction(rng.below(1000)))
  }

  report("insert", size, edit began)

  var crossings = 0
  map.advance_each(Fraction(4, 3), _ => crossings += 1)
  report("crossing", crossings, edit began)

  for _ in 0..size { _ = map.set_rate(rng.below(size), Fraction(rng.below(1000))) }
  report("set_rate", size, edit began)

  var previous = (Fraction(-1), Fraction(0), 0)
  for rank, entry in map.entries() {
    is_sorted = (previous.0.compare(entry.value), previous.1.compare(entry.rate), previous.2)
      < (0, 0, entry.id)
    if not is_sorted or map.rank(entry.id) != rank { fail Unsorted { rank } }
    previous = (entry.value, entry.rate, entry.id)
  }

  report("rank", size, edit began)

  for id in 0..size { _ = map.rename(id, size + id) }
  report("rename", size, edit began)

  for id in 0..size { _ = map.remove(size + id) }
  report("remove", size, edit began)

  time_plans(size, edit rng)
  0
}

// Each entry halts five times, which is ten steps.
fn time_plans(size: Int, edit rng: random.Rng) {
  var map = MovingMap<Int>.new()
  starts = List.filled_by(size, _ => rng.below(size * 100))
  for id, start in starts {
    map.insert(id, Fraction(start), Fraction(100 + rng.below(100)))
  }

  var began = Clock.monotonic()
  for id, start in starts {
    plan = [1, 2, 3, 4, 5].flat_map(stop => [
      Step { trigger: :at_value(Fraction(start + 200 * stop)), rate: Fraction(0) },
      Step {
        trigger: :after_wait(Fraction(rng.below(10), 4)),
        rate: Fraction(100 + 10 * rng.below(10)),
      },
    ])

    _ = map.set_plan(id, plan)
  }

  report("set_plan", size, edit began)

  for entry in map.entries().sorted_by(entry => entry.id) { _ = map.set_rate(entry.id, entry.rate) }
  report("set_rate with a plan", size, edit began)

  for id in 0..size { _ = map.rename(id, size + id) }
  report("rename with a plan", size, edit began)

  var events = 0
  map.advance_each_with_steps(Fraction(25), _ => events += 1)
  report("step or crossing", events, edit began)
}

fn report(operation: Str, count: Int, edit began: MonotonicTime) {
  now = Clock.monotonic()
  Console.print(
    "{operation}: {count} in {now - began}, {(now - began).micros() * 1000 / max(count, 1)} ns each"
  )
  began = now
}

fn usage() -> u8 {
  Log.line("usage: bench ENTRIES")
  2
}
