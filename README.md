# moving_keys
This package keeps a collection in order while its keys change steadily with time, as with vehicles on a route or priorities that grow with waiting. You give each entry an identifier, a value and a rate, and then advance the time. The map reports each *crossing*, which is one entry overtaking another, at its exact moment. Times, values and rates are exact fractions of any size.

## Using it
Add it to a Stet program with `stet add PATH/TO/THIS/FOLDER local/moving_keys`. This program runs as shown, and demo/main.stet is a longer one.

```stet
import local/moving_keys { Fraction, MovingMap, Step }

fn main() {
  var road = MovingMap<Text>.new()
  road.insert("car", value: Fraction(0), rate: Fraction(100))
  road.insert("bus", value: Fraction(10), rate: Fraction(70))

  // This prints "car passes bus at hour 1/3".
  for crossing in road.advance_to(Fraction(1, 2)) {
    Console.print("{crossing.overtaker} passes {crossing.overtaken} at hour {crossing.time}")
  }

  // The car stops at km 50, so this prints "next change at hour 4/7".
  _ = road.set_rate("car", Fraction(0))
  if road.next_change() is some(time) { Console.print("next change at hour {time}") }

  // The bus will halt at km 80, wait a quarter of an hour, and go on.
  _ = road.set_plan("bus", [
    Step { trigger: :at_value(Fraction(80)), rate: Fraction(0) },
    Step { trigger: :after_wait(Fraction(1, 4)), rate: Fraction(70) },
  ])

  // This prints "bus passes car at hour 4/7", "bus goes at 0 from hour 1"
  // and "bus goes at 70 from hour 5/4".
  for event in road.advance_with_steps(Fraction(2)) {
    Console.print(match event {
      :step(step) => "{step.id} goes at {step.new_rate} from hour {step.time}"
      :crossing(pass) => "{pass.overtaker} passes {pass.overtaken} at hour {pass.time}"
    })
  }
}
```

Entries are ordered by value, then by rate, then by identifier, all ascending. An entry's *rank* is the number of entries before it. An identifier can be of any type that has `<` and can be a Map's key. `Fraction(7, 2)` is three and a half, and has methods such as `add`, `compare` and `to_float`. The command `stet doc moving_keys.stet -v` lists every call.

- **To edit the map,** call `insert`, `remove`, `set_rate`, `set_plan` or `rename`. The last three keep the entry's value, and report any crossings that they cause among entries with that value.
- **To move the time forward,** call `advance_to`, which returns the crossings up to and including that time. `advance_with_steps` returns the steps of plans too. If there may be too many to keep, `advance_each` and `advance_each_with_steps` hand them to your function one at a time.
- **To read the map,** call `get`, `entries`, `plan`, `rank`, `at_rank` or `in_ranks`. `between` and `count_between` take a range of values, and include both ends. `next_change` and `next_step` say when the order will next change and when a step is next due.

A call fails if it's given a new identifier that another entry has (`DuplicateId`), an unknown identifier (`UnknownId`), a time before `now` (`TimeInPast`) or a negative wait (`NegativeWait`). `remove` and the queries return none for an unknown identifier instead.

A crossing's overtaker moves up from `rank` to `rank + 1`, so you can keep a list of your own in order by swapping those two items. The crossings of a `rename` use the new identifier, so rename your item before you swap.

### Plans
A *plan* is a list of *steps*, each of which has a trigger and a new rate. Only the first step that's left is live, and it's taken as soon as its trigger holds.

| Trigger | When it holds |
|-|-|
| `:at_value(value)` | The entry has exactly that value. A value that's never reached holds up the rest of the plan. |
| `:at_time(time)` | The time is that or later. |
| `:after_wait(wait)` | That long has passed since the step became live. |

The steps that are due at one moment are all taken first, by identifier and then in plan order. Then neighbors swap, using the final rates.

## Speed
Without plans, an edit, a query or a crossing takes O(log n) operations on fractions, plus a few for each item that it returns. That's 1 to 4 µs with a thousand entries, and 3 to 15 µs with a million. A plan is worked out in full when it's given, and stays in memory until its entry gets a new rate or plan, or is removed. A plan of 100,000 steps takes about a second to follow if its entry's neighbors are parked, or have no plan and only fall further behind.

Two shapes are slow:
- **Neighbors travel close together without crossing,** and the one behind is at times the faster. Their steps are then searched one by one whenever they become neighbors, so the time can grow with the square of a plan's length, even if only one has a plan. Two plans of 10,000 steps took 23 s to pass 10,000 parked entries side by side. Give such plans a part at a time.
- **The rate changes often under a long plan.** Each `set_rate` works out all the steps that are left again, so 6,000 corrections to a plan of 1,000 steps took 5 s. A shorter plan helps here too.

Numbers that outgrow 64 bits are slower, and take more memory. The moment of a crossing or of an `:at_value` step comes from a division, and an entry that starts or changes its rate then carries the divisor into its later times and values. So the numbers keep growing in two cases:
- **A plan has `:at_value` steps with many different rates,** or you keep correcting the rate on the way to them. A plan of 100,000 such steps reached times of 3,900 digits, and took 3 s and 830 MB. Use only a few different rates, or use `:at_time` and `:after_wait` steps with round times.
- **You insert entries, or change rates or plans, at the moments of crossings.** A loop that inserted at each `next_change()` gained a digit in each round, while its time hardly moved, and took 7 s for 4,000 rounds. Advance to round times, such as multiples of 1/100, and edit there. It does no harm to stop at a crossing and only read the map.

For the same reason, round any value or rate that you work out from the map's answers before you give it back.

## What's proved
These are proved for identifiers of Int, of Text and of `(Text, Int)`.
- After any advance or edit, the order is that of a fresh sort, and has each entry once. The queries agree with it.
- An advance reports every overtaking once and nothing else as one, earliest first, with its exact time and value. `set_rate`, `set_plan` and `rename` report one crossing for each pair that they reorder, and no other. Swapping at each crossing's rank keeps your own list in the map's order.
- Each step is taken at the first moment that it's live and its trigger holds. The advances that report steps report each one once, in the sequence given above.
- One long advance reports the same events as many short ones. Reporting the steps changes neither the crossings nor the map.
- No step, new rate, new plan or new identifier makes a value jump, and an edit changes no other entry. `set_rate` and `rename` keep the steps that are left.
- Unless you edit the map, the order first changes at `next_change()`, and the next step is taken at `next_step()`.
- A call fails exactly in the cases above, and then changes nothing.
- Arithmetic and comparison of fractions are exact. Every fraction is in lowest terms, and two are `==` exactly when they have the same value.
- Every edit, advance and query comes to an end, and none panics, short of 2^56 entries. Making, comparing or computing with fractions never panics either, except for `Fraction(n, 0)`.

The proofs assume the claims of Stet's own libraries. They leave out what the function that you pass to `advance_each` or `advance_each_with_steps` does, and suppose that it returns. Those two are proved not to panic only with a function that fills a list. The proofs don't rule out running out of memory or stack. The package uses recursion, so a program that says `must not panic` can't use it, though one that says `must only panic explicitly` can.

## What's only tested
- `to_float` gives the nearest float.
- Fractions and failures have the right text, and a `NegativeWait` names the right step.
- Records work as identifiers.
- `advance_each` and `advance_each_with_steps` keep no reports in memory.
- Calls stay fast, and within the stack, on maps of 200,000 entries, on plans of 100,000 steps among parked or slower entries, and on times of thousands of digits.

The map is also compared with a plain model on generated calls. The times under Speed are only measured, by the programs in bench/.

## Working on the package
Start at moving_keys.stet, which has the public calls and their claims. Each file says at its top what it's for. The lemmas are in proofs/, and the claims about several calls are in proved.stet.

The tests are in three places:
- A .tests file beside a module tests that module.
- tests/ has examples that use the package as an importer would, the model, and the helpers that tests share.
- test/ has scripts, which only `stet test --scripts` runs. They try the largest inputs against the clock, and run the example above.
