// Four vehicles on a road. Positions are in km, and times are in hours.

import moving_keys { Crossing, Event, Fraction, MovingMap, Step }

fn print_crossings(crossings: [Crossing<Text>]) {
  for crossing in crossings {
    Console.print(
      "  hour {crossing.time}: the {crossing.overtaker} passes the {crossing.overtaken} at km {crossing.value}"
    )
  }
}

fn print_events(events: [Event<Text>]) {
  for event in events {
    match event {
      :step(step) => Console.print(
        "  hour {step.time}: the {step.id} goes from {step.old_rate} to {step.new_rate} km/h at km {step.value}"
      )
      :crossing(crossing) => print_crossings([crossing])
    }
  }
}

fn print_order(road: MovingMap<Text>) {
  places = road.entries().map(entry => "{entry.id} at km {entry.value}")
  Console.print("Hour {road.now}, from back to front: {places.join(", ")}")
}

fn main() {
  var road = MovingMap<Text>.new()
  road.insert("car", value: Fraction(0), rate: Fraction(100))
  road.insert("bus", value: Fraction(10), rate: Fraction(70))
  road.insert("bike", value: Fraction(30), rate: Fraction(25))
  road.insert("truck", value: Fraction(60), rate: Fraction(60))
  print_order(road)

  print_crossings(road.advance_to(Fraction(1)))
  print_order(road)

  Console.print("The car stops for fuel.")
  print_crossings(road.set_rate("car", Fraction(0)))
  if road.next_change() is some(time) {
    Console.print("The order will next change at hour {time}.")
  }

  print_crossings(road.advance_to(Fraction(3, 2)))
  print_order(road)

  nearby = road.between(Fraction(100), Fraction(120)).map(entry => entry.id)
  Console.print("From km 100 to km 120: {nearby.join(", ")}")
  if road.rank("car") is some(rank) { Console.print("The car is ahead of {rank} of the others.") }

  Console.print("The bus will halt at km 122 for half an hour, and the car will leave at hour 2.")
  print_events(road.set_plan("bus", [
    Step { trigger: :at_value(Fraction(122)), rate: Fraction(0) },
    Step { trigger: :after_wait(Fraction(1, 2)), rate: Fraction(70) },
  ]))

  print_events(road.set_plan("car", [Step { trigger: :at_time(Fraction(2)), rate: Fraction(100) }]))
  if road.next_step() is some(time) { Console.print("The next step will be at hour {time}.") }

  print_events(road.advance_with_steps(Fraction(3)))
  print_order(road)
}
