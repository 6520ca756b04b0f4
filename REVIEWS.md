# Reviews

## 2027-01-08, at c73b194
**No bug found.** The gaps below are for the owner to decide.

### What was tried
All of it ran in programs that import the package.
- 128,000 random calls, each followed by the queries, against a new model in Python with exact fractions. They had many ties, renames among tied entries, plans with steps due at once, all four advances, refused calls, copies of a map, numbers around 2^63 and beyond, and identifiers that are empty or not ASCII. Every answer matched.
- 20,000 pairs of fractions of up to 8,000 bits, and 40,000 calls of `to_float`, with halfway cases at both ends of the floats' range. All matched Python.
- 2,000 entries that meet at one point (1.6 s), 500,000 tied entries that are each renamed and removed (2.5 s), and a queue that a million entries pass through (38 million crossings in 27 s).
- A `visit` that fails, leaves its caller, or reads or edits the map. The compiler refuses each, so none sees or leaves a map partway through an advance.
- Importers that say `must only panic explicitly`, with Int, Text, u64, byte lists and records as identifiers. Each is proved and runs. A release and `stet prove deps` pass too.

### For the owner to decide
1. **An advance can take time that grows with the square of a plan's length.** The ticket on plans lets a crossing's work grow with the plans involved, and README.md mentions the look-ahead, so this isn't counted as a bug. But it can turn a tenth of a second into minutes. Is that acceptable?
   - Insert a shuttle (value 0, rate 2) and a post (1, 0). Give the shuttle n steps that alternate "at value 2, rate -2" and "at value 0, rate 2", and call `advance_with_steps(n)`. For n = 100,000 that takes 0.1 s. Now also insert an entry (10, 0), which the shuttle never reaches. There are just as many events, but it takes **12 minutes**. It's 5 s for n = 10,000, and 23 s for 20,000.
   - Give a bus (0, 1) 10,000 steps of "after a wait of 1", with rates of 1 and 2 in turn, and park an entry at each value from 1 to 10,000. Inserting those and advancing to 10,000 takes 14 s, for 20,000 events.
2. **A plan alone can make the numbers grow.** README.md warns of that only for changes of rate at crossings. Insert (0, 50) and (1000, 20). Give the first 10,000 steps, where step i, from 0, is "at value i + 1, rate (3000 + 7919i mod 6000)/100", which is a speed with two decimals for each km. Giving the plan and advancing to its end takes 14 s, against 0.17 s for 1,000 steps. Exact times need those long numbers, so a warning under Speed may be all that's wanted.
3. **A rename can cause an overtaking that no vehicle made.** This is the open question in NOTES.md. With a (0, 1) and b (0, 1), renaming a to z returns "z passes b", though the ticket says that it keeps its place. It can also come later, after a rename that returns nothing. Take a (0, 5), with the plan "at value 10, rate 0", and b (10, 0). The order never changes. After renaming a to z, z passes b at time 2. Both follow from SPEC.md's rule on ties, but a caller who counts overtakings will count these.

## 2027-01-08, at 4dfcf7f
**One bug, of speed. No wrong answer was found.** This review looked where the one above didn't.

### The bug: a long plan with varied rates takes minutes where seconds would do
This is gap 2 above, at a larger size. That review put the time down to the long numbers that exact answers need. The numbers are needed, but most of the time isn't.
- **Input.** Insert one entry (value 0, rate 50). Give it 100,000 steps, where step i, from 0, is "at value i + 1, rate (3000 + 7919i mod 6000)/100". Then call `advance_each_with_steps` up to time 100,000. A recorded trip, with a speed of two decimals for each stretch, has this shape, and README.md names plans of this length.
- **The right answer.** The same exact steps, in seconds. Python's `fractions` works out all their times in 1.7 s, or in 8 s if it also works out each step's value and line. The last time has a denominator of 3,898 digits, and is the same in both.
- **What it did.** `set_plan` alone took **125 s**, and the advance 19 s more, in a release on an idle machine. With 10,000 steps, `set_plan` takes 9 s, and with 3,000 it takes 0.8 s, which a fleet pays for each vehicle. README.md says only that numbers beyond 64 bits are "slower".

### What was tried
All of it ran in programs that import the package.
- Sixteen types of identifier, including Bool, Char, i128, Decimal, Duration, Moment, Date, arrays, lists, Box, Frozen and a distinct type, mostly with odd or extreme values. Each got 10,000 random calls with many ties, and answered just as small Ints in the same order do.
- The same 1,000 calls under 60 changes of origin and unit, for both time and value, with factors around 2^31, 2^53, 2^63, 2^127 and 2^400. Converted back, every answer was the same.
- Those runs as a development build and as Wasm, and with six changes of unit as JavaScript. Each printed what the native build did. JavaScript took about 25 times as long.
- 100 copies of one map with plans, edited and advanced on several cores at once. A `visit` that sleeps past its deadline, and one that panics in an isolated task. No event was lost, and the original map never changed.
- Two million entries that are each inserted, planned, renamed and removed (memory stays at 14 MB), 1,000 buses with 100 stops each (0.2 s), 3,000 priorities with one cap (3.4 million events in 4 s), and identifiers that differ only in their high bits (no slower).

### For the owner to decide
1. **Inserting at `next_change()` makes the numbers grow, though no rate is ever changed.** README.md warns only of changing rates at crossings. Insert entries i from 0 to 99, as (10i, 1 + 37i mod 59). Then repeat: advance to `next_change()`, remove the top entry, and insert the next i with value 0 and a rate by the same formula. The time gains about a digit in each round. So 1,000 rounds take 0.8 s, 4,000 take 24 s, and 8,000 were stopped after 150 s. The time also stays below 0.54 throughout, so a loop that waits for time 1 would seem to hang. Python gives the same times and is about as slow, so this isn't a bug. Advancing by 1/100 instead, 16,000 rounds take 0.8 s. Should README.md warn of it?
2. **Correcting the rate of an entry with a long plan is costly.** Give a bus (0, 50) 500 stops, where stop k, from 1, is "at value 10k, rate 0; after a wait of 1/60, rate 50". For i from 1 to 6,000, advance to i/60 and set its rate to (3000 + 7919i mod 6000)/100. That takes 58 s, against 3 ms without the plan. The ticket on plans allows it, and README.md says that each `set_rate` works the plan out again. Is that acceptable for live tracking?
