# Notes

## Rules that must always hold
1. The order is what a fresh sort would give: by value, then by rate, then by identifier, all ascending. Rank and range queries agree with it, and with the values at the current time.
2. Every overtaking is reported once, at its exact moment, and nothing else is reported as one. That includes one that a new rate, plan or identifier causes among level entries. So a list that's swapped at each crossing's `rank` stays in the map's order.
3. One long advance reports the same steps and crossings as many short ones, in the same sequence.
4. An entry's value never jumps, whether it takes a step or gets a new rate, plan or identifier.
5. An entry takes each step of its plan once, in order, at the exact moment that it's due. All the steps of a moment are taken before any neighbors swap, so only the final rates settle a tie.
6. The order next changes, and the next step is taken, exactly when the map says.
7. An edit touches no other entry, and a call that's refused changes nothing.
8. A renamed entry moves, and takes its steps, exactly as it would have under its old identifier. An entry that's inserted under the old one inherits nothing.
9. Two fractions are `==` exactly when they have the same value.
10. No step, crossing or edit walks all the entries, and nor does asking for the next change or step. When an entry's neighbors are parked, or have no plan and only fall further behind it, an advance takes time about in step with its events, however long the entry's plan is.

## Other rules that a user would notice
- Two entries that meet are already in the order that they'll have just afterward. So an entry that parks beside a parked one passes it only if its own identifier is the greater.
- When several entries meet at one point, each pair that changes order gets its own crossing. The lowest pair of neighbors that's out of order always swaps next.
- Inserting or removing an entry reports no crossing, even if it's level with others.
- `to_float` gives the even one of two floats that are as near. It returns none if the nearest would be infinite.
- Advancing to the current time is allowed, and reports nothing. A function that's passed to an advance can't fail or stop it.
- Times, values and rates may be negative. The overtaker is the entry with the greater rate, even if both are falling. If the two have the same rate, as after a rename, a new rate or a step, it's the one whose identifier is now the greater.
- A range whose low end is above its high end is empty, and a range of ranks leaves out its end and may reach past the entries.
- `set_plan` replaces any plan, and at once takes the steps that are due. It reports those, and then any crossings.
- An `:at_value` step is taken from either direction. A step may keep the same rate, just to report an arrival.
- A negative wait is refused even if it comes after a value that will never be reached. If the identifier is unknown too, the plan is refused for that.
- A running wait reads back as an `:at_time` step at its end, which a new rate or identifier doesn't move. A later wait hasn't started, so it reads back as a wait.
- A rename to the same identifier changes nothing. One from an unknown identifier is refused for that, even if the new one is taken.
- After a rename, the new identifier settles the sequence of steps that share a moment, as well as later ties. So a rename can change `next_change`, if plans will bring two entries to the same value and rate.
- Maps and fractions have no format for saving, and can't be read from text.
