# Reviews

## 2027-01-08, at c73b194
**No bug found.** The gaps below are for the owner to decide.

### What was tried
All of it ran in programs that import the package.
- 128,000 random calls, each followed by the queries, against a new model in Python with exact fractions. They had many ties, renames among tied entries, plans with steps due at once, all four advances, refused calls, copies of a map, numbers around 2^63 and beyond, and identifiers that are empty or not ASCII. Every answer matched.
- 20,000 pairs of fractions of up to 8,000 bits, and 40,000 calls of `to_float`, with halfway cases at both ends of the floats' range. All matched Python.
- 2,000 entries that meet at one point (1.6 s), 500,000 tied entries that are each renamed and removed (2.5 s), and a queue that a million entries pass through (38 million crossings in 27 s).
- A `visit` that fails, leaves its caller, or reads or edits the map. The compiler refuses each, so none sees or leaves a map partway through an advance.
- Importers that say `must only panic explicitly`, with Int, Text, u64, byte lists and records as identifiers. Each is proved and runs. A release and `stet prove deps` pass too.

### For the owner to decide
1. **An advance can take time that grows with the square of a plan's length.** The ticket on plans lets a crossing's work grow with the plans involved, and README.md mentions the look-ahead, so this isn't counted as a bug. But it can turn a tenth of a second into minutes. Is that acceptable?
   - Insert a shuttle (value 0, rate 2) and a post (1, 0). Give the shuttle n steps that alternate "at value 2, rate -2" and "at value 0, rate 2", and call `advance_with_steps(n)`. For n = 100,000 that takes 0.1 s. Now also insert an entry (10, 0), which the shuttle never reaches. There are just as many events, but it takes **12 minutes**. It's 5 s for n = 10,000, and 23 s for 20,000.
   - Give a bus (0, 1) 10,000 steps of "after a wait of 1", with rates of 1 and 2 in turn, and park an entry at each value from 1 to 10,000. Inserting those and advancing to 10,000 takes 14 s, for 20,000 events.
2. **A plan alone can make the numbers grow.** README.md warns of that only for changes of rate at crossings. Insert (0, 50) and (1000, 20). Give the first 10,000 steps, where step i, from 0, is "at value i + 1, rate (3000 + 7919i mod 6000)/100", which is a speed with two decimals for each km. Giving the plan and advancing to its end takes 14 s, against 0.17 s for 1,000 steps. Exact times need those long numbers, so a warning under Speed may be all that's wanted.
3. **A rename can cause an overtaking that no vehicle made.** This is the open question in NOTES.md. With a (0, 1) and b (0, 1), renaming a to z returns "z passes b", though the ticket says that it keeps its place. It can also come later, after a rename that returns nothing. Take a (0, 5), with the plan "at value 10, rate 0", and b (10, 0). The order never changes. After renaming a to z, z passes b at time 2. Both follow from SPEC.md's rule on ties, but a caller who counts overtakings will count these.
