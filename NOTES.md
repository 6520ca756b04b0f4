# Notes

## Open questions about the spec
None.

## Rules that must always hold
1. The order is what a fresh sort would give: by value, then by rate, then by identifier, all ascending. Ties go by identifier even after a rename.
2. Every overtaking is reported once, at its exact moment, and nothing else is reported. That includes one that a new rate, plan or identifier causes among level entries.
3. One long advance reports the same steps and crossings as many short ones, in the same sequence.
4. Changing an entry's rate or plan never makes its value jump, and doesn't touch any other entry.
5. An entry takes each step of its plan once, in order, at the exact moment that it's due, and its value never jumps.
6. All the steps that are due at a moment are taken before any neighbors swap, so only the final rates settle a tie.
7. The order next changes, and the next step is taken, exactly when the map says.
8. Rank and range queries agree with the order and the values at the current time.
9. A call that's refused changes nothing.
10. A list that's swapped at each crossing's `rank` stays in the map's order.
11. No step, crossing or edit walks all the entries, and nor does asking for the next change or step.
12. Two fractions are `==` exactly when they have the same value.
13. A renamed entry moves, and takes its steps, exactly as it would have under its old identifier. An entry that's inserted under the old one inherits nothing.
14. When an entry's neighbors are parked, or have no plan and only fall further behind it, an advance takes time about in step with its events, however long the entry's plan is.

## Other rules that a user would notice
- Two entries that meet are already in the order that they'll have just afterward, so a crossing belongs to the advance that reaches its moment.
- Of the crossings at one moment, the lowest pair of neighbors that's out of order always swaps next. So their sequence doesn't depend on how the map was built.
- Inserting or removing an entry reports no crossing, even if it's level with others.
- `to_float` gives the nearest float, or the even one of two that are as near. It returns none if that would be infinite.
- Advancing to the current time is allowed, and reports nothing.
- Times, values and rates may be negative. The overtaker is the entry with the greater rate, even if both are falling. If a new rate or a step makes two level entries' rates equal and that reorders them, it's the one with the greater identifier.
- A range whose low end is above its high end is empty, and a range of ranks may reach past the entries.
- A plan that has a negative wait, and is for an unknown identifier too, is refused for the identifier.
- A negative wait is refused even if it comes after a value that will never be reached.
- Only the live step of a plan reads back as a time. A later wait hasn't started, so it reads back as a wait.
- The crossings that a rename returns already use the new identifier, and their overtaker is the entry whose identifier is now the greater.
- After a rename, the new identifier settles later ties too, and the sequence of steps that share a moment. So a rename can change `next_change`, if plans will bring two entries to the same value and rate.
- Maps and fractions have no format for saving, and can't be read from text.
