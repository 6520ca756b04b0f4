# moving_keys
An ordered collection whose keys change steadily with time, such as vehicles on a route or priorities that grow with waiting. Give each entry an identifier, a value and a rate, and then advance the time. The map predicts when neighbors will cross, swaps them at that moment, and reports each overtaking. An entry can follow a plan, which changes its rate at given values and times. Times, values and rates are exact fractions of any size.

Add it to a Stet program with `stet add PATH/TO/THIS/FOLDER local/moving_keys`.

```stet
import local/moving_keys { Fraction, MovingMap, Step }

fn main() {
  var road = MovingMap<Text>.new()
  road.insert("car", value: Fraction(0), rate: Fraction(100))
  road.insert("bus", value: Fraction(10), rate: Fraction(70))

  // This prints "car passes bus at hour 1/3".
  for crossing in road.advance_to(Fraction(1, 2)) {
    Console.print("{crossing.overtaker} passes {crossing.overtaken} at hour {crossing.time}")
  }

  // The car stops at km 50, so this prints "next change at hour 4/7".
  _ = road.set_rate("car", Fraction(0))
  if road.next_change() is some(time) { Console.print("next change at hour {time}") }

  // The bus will halt at km 80, wait a quarter of an hour, and go on.
  _ = road.set_plan("bus", [
    Step { trigger: :at_value(Fraction(80)), rate: Fraction(0) },
    Step { trigger: :after_wait(Fraction(1, 4)), rate: Fraction(70) },
  ])

  // This prints "bus passes car at hour 4/7", "bus goes at 0 from hour 1"
  // and "bus goes at 70 from hour 5/4".
  for event in road.advance_with_steps(Fraction(2)) {
    Console.print(match event {
      :step(step) => "{step.id} goes at {step.new_rate} from hour {step.time}"
      :crossing(pass) => "{pass.overtaker} passes {pass.overtaken} at hour {pass.time}"
    })
  }
}
```
demo/main.stet is a longer example.

## The calls
Entries are ordered by value, then by rate, then by identifier, all ascending. An entry's rank is the number of entries before it. An identifier can be of any type that has `<` and can be a Map's key.

| Call | What it does |
|-|-|
| `MovingMap<Id>.new(start)` | Makes an empty map. Its time, `now`, starts at 0 unless you give one. |
| `insert(id, value, rate)` | Adds an entry that has this value now. Fails with `DuplicateId` if the identifier is in use. |
| `remove(id)` | Takes an entry out and returns it, if it's there. Its plan is dropped. |
| `rename(id, new_id)` | Gives an entry a new identifier, and frees the old one. It keeps its value, its rate, its plan and the end of a running wait. It keeps its rank too, except among entries with the same value and rate, where it may move and returns those crossings. Fails with `UnknownId` if there's no such entry, or else with `DuplicateId` if another has the new identifier. |
| `set_rate(id, rate)` | Changes the rate, and keeps the value, the plan and the end of a running wait. If that reorders entries with the same value, it returns those crossings. Fails with `UnknownId` if there's no such entry. |
| `set_plan(id, steps)` | Replaces the entry's plan. Steps that are due now are taken at once, and it returns their events and then any crossings. Fails with `UnknownId`, or with `NegativeWait` if any step has one. |
| `plan(id)` | Returns the steps that are left, if there's such an entry. A running wait reads back as `:at_time` of its end. |
| `advance_to(time)` | Follows the plans, and returns the crossings up to and including that time, earliest first. Fails with `TimeInPast` if the time is before `now`. |
| `advance_each(time, visit)` | The same, but hands over one crossing at a time. Use it if there may be too many to keep: n entries can cross n(n − 1)/2 times. `visit` can't fail or stop the advance. If you need to, call `advance_to` with each `next_change()` in turn. |
| `advance_with_steps(time)`, `advance_each_with_steps(time, visit)` | The same two advances, but they report steps and crossings in one sequence of `Event`s. |
| `next_change()` | Says when the order will next change, if it ever will, however many steps come first. |
| `next_step()` | Says when any entry will next take a step, if one ever will. |
| `size()`, `has(id)`, `get(id)`, `entries()` | Read the entries. An `Entry` has an `id`, its current `value` and its `rate`. |
| `rank(id)`, `at_rank(rank)`, `in_ranks(start, end)` | Query by rank. `end` is left out. |
| `between(low, high)`, `count_between(low, high)` | Query by value. Both ends are included. |
| `count_below(value)`, `count_at_most(value)` | Count the entries up to a value. |

A `Crossing` has its `time`, the `value` where the two meet, the `overtaker`, the `overtaken` and a `rank`. The overtaker moves up from `rank` to `rank + 1`, so you can keep a list of your own in step by swapping those two items. When several entries meet at one point, each pair that changes order gets its own crossing. The crossings of a `rename` use the new identifier, so rename the item in your list before you swap.

`Fraction(7, 2)` is three and a half, and a denominator of 0 panics. `Fraction.of_integers` takes two `big.Integer`s, and returns none for a denominator of 0. A fraction has `add`, `sub`, `mul`, `div`, `compare`, `is_less_than`, `==`, `numerator`, `denominator` and `to_float`, and prints as `7/2`.

## Plans
A plan is a list of steps, and may be empty. A `Step` has a `trigger` and a new `rate`. Only the first step that's left is live. It's taken at the first moment, from when it became live, at which its trigger holds.

| Trigger | When it holds |
|-|-|
| `:at_value(value)` | The entry has exactly that value, from either direction. A value that's never reached holds up the rest of the plan. |
| `:at_time(time)` | The time is that or later, so a late bus leaves at once. |
| `:after_wait(wait)` | That long has passed since the step became live. |

Taking a step sets the rate, keeps the value and removes the step. The new rate may equal the old, just to learn of an arrival. An `Event` is either `:crossing(Crossing)` or `:step(TakenStep)`, which has the `time`, `id`, `value`, `old_rate` and `new_rate`.

All the steps that are due at a moment are taken first, by ascending identifier and then in plan order. Then neighbors swap, using the final rates, so only pairs whose order really changes are reported. A pair may cross again later in the same advance. Ties are still settled by identifier, so an entry that parks beside a parked one passes it if its own identifier is the greater.

## Speed
Without plans, each edit, query and crossing takes O(log n) operations on fractions, plus a few for each entry or crossing that it returns. Time in which nothing crosses costs nothing. bench/main.stet measured 1 to 4 µs a call with a thousand entries, and 3 to 15 µs with a million, in about 400 MB.

A plan is worked out in full when it's given. A step takes O(log n), and `next_change` and `next_step` take constant time. With 100,000 entries of ten steps each, the benchmark measured 14 µs for `set_plan` and 5 µs for a step or crossing, in about 200 MB. Steps that have been taken stay in memory until their entry gets a new rate or plan, or is removed.

With 100,000 entries, a `rename` or a `set_rate` took 5 to 8 µs without plans, and about 20 µs with ten steps an entry.

### Long plans
The figures from here on are from bench/plans.stet.

A crossing or an edit gives entries new neighbors, and looks ahead through their plans for each new pair's next crossing. It skips any run of steps in which one's values all stay under the other's, or in which the one behind is never the faster. So when an entry's neighbors are parked, or have no plan and only fall further behind it, an advance takes time about in step with its events. With 100,000 steps, a shuttle that keeps passing a post took 0.7 s, and a bus that passes 100,000 parked entries took 1.4 s.

These shapes are still slow:
- **Neighbors that travel close together without crossing,** while the one behind is at times the faster. Their steps are walked one by one. If they keep becoming neighbors anew, an advance takes time that grows with the square of the plan's length. Two plans of 10,000 steps side by side, which pass 10,000 parked entries, took 23 s. One plan is enough: the shuttle took 5 s for 10,000 steps when it and its neighbors all drifted along at a high rate. Give such plans a part at a time.
- **Many changes of rate under a long plan.** Each `set_rate` works out all the steps that are left again. 6,000 corrections to a bus with 500 stops took 5 s.

### Numbers that grow
Numbers that outgrow 64 bits are slower, and take more memory. The moment of a crossing, or of an `:at_value` step, is found by dividing by a rate or by a difference of rates. An entry that starts or changes its rate at that moment carries the divisor into its later times and values. So the numbers can keep growing in these cases:
- **A plan has `:at_value` steps with many different rates,** or you keep correcting the rate on the way to such steps. A trip of 100,000 steps, with a speed of two decimals for each km, has times of 3,900 digits. Giving it and advancing past its end took 3 s and 830 MB, and a trip of 10,000 steps took 0.2 s. To avoid that, use only a few different rates, or use `:at_time` and `:after_wait` steps with round times, such as whole seconds.
- **You insert entries, or change rates or plans, at the moments of crossings,** as when you advance to each `next_change()` and edit there. A loop that advanced to the next change, removed the top entry and inserted a new one gained a digit in each round, while its time stayed below 0.54. It took 0.4 s for 1,000 rounds, and 7 s for 4,000. To avoid that, advance to round times, such as multiples of 1/100, and edit there. It does no harm to advance to a crossing and just read the map.

Round any value or rate that you work out from the map's answers before you give it back, for the same reason.

## What's proved
These are proved for identifiers of Int, of Text and of `(Text, Int)`.
- After any advance or edit, the order is that of a fresh sort, and has each entry once.
- Every advance reports one crossing for each moment at which one entry passes another, and no other, earliest first, with the exact time and value at which they met. Two entries that have no steps to come cross once if they changed order, and otherwise never. Of the crossings that share a moment, the lowest pair that's due always goes next.
- Each step of a plan is taken at the first moment, from when it became live, at which its trigger holds. It sets the rate and keeps the value.
- The advances that report steps report each one that came due exactly once, and no other, with its exact time, value and rates. Events come earliest first. At one moment the steps come before the crossings, by identifier and then in plan order.
- One long `advance_to` returns the very list that many short ones add up to, in the same sequence and with the same ranks, and leaves the same order. So does `advance_with_steps`.
- `advance_to` and `advance_with_steps` report the same crossings, and leave the same map.
- `set_rate` sets the rate, and keeps the value and what `plan` returns. It reports each pair that it reordered exactly once, and no other, with the current time and the value that the two share.
- `set_plan` keeps the value, and the entry then follows just the new plan. It reports the steps that are due at once, and then the pairs that it reordered, as `set_rate` does.
- `rename` keeps the value, the rate and what `plan` returns, and the entry goes on to move and take its steps exactly as it would have. The old identifier is free, and a rename to the same one changes nothing. If no other entry has the same value and rate, it keeps the rank and reports nothing. Otherwise it reports the pairs that it reordered, as `set_rate` does. The new identifier settles later ties too, so later crossings may differ.
- If you swap the items at `rank` and `rank + 1` of your own list for each crossing of an advance, `set_rate` or `set_plan`, those are the two entries that it names, and your list ends up in the map's order. The same goes for `rename`, once you've renamed the item in your list.
- An edit changes no other entry, and an advance changes an entry's motion only as its plan says.
- Unless you edit the map, the order stays as it is until `next_change()`, and is different at that moment. If no entry has a step to come, the old order never comes back.
- `next_step()` is when the earliest step to come is taken, and `plan` returns the steps that are left.
- The rank and range queries give the entries that the current order and values call for.
- A call fails exactly when the table of calls says so, and then changes nothing and reports nothing. A `TimeInPast` has the map's time and the one that you asked for.
- Every edit, advance and query comes to an end, and the tree that holds the entries stays balanced.
- No edit, advance or query panics, and nor does making, comparing or computing with fractions, or `to_float`. The exceptions are below.
- Arithmetic and comparison of fractions are exact. Every fraction is in lowest terms, and two are `==` exactly when they have the same value.

Where the proofs stop:
- `Fraction(n, 0)` panics, and so would a map of more than 2^56 entries.
- They don't say how long a call takes. Speed, above, says which shapes are slow.
- They don't rule out running out of memory or stack. The tree and `big`, Stet's library of large numbers, both use recursion, so a program that says `must not panic` can't use this package. One that says `must only panic explicitly` can.
- They assume the claims of Stet's own libraries, such as those on `big`'s arithmetic.
- What's proved of `advance_each` and `advance_each_with_steps` leaves out what your `visit` does, and supposes that it returns. That they don't panic is proved with a `visit` that fills a list.

These are only tested:
- that `to_float` gives the nearest float, even when no float holds the numerator or the denominator
- the text of a fraction or a failure, and the position that a `NegativeWait` names
- identifiers that are records, which run the same code as the others
- that `advance_each` and `advance_each_with_steps` keep no reports in memory
- that calls stay fast, and within the stack, on maps of up to 200,000 entries, on 100,000 entries with ten steps each, on plans of up to 100,000 steps among parked or slower entries, and on plans whose times have thousands of digits

The map is also tested on generated calls, against a plain model that takes each step as it comes and sorts afresh. The times under Speed are only measured.
