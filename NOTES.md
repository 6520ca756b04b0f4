# Notes

## Open questions about the spec
- **Which way do ties go?** SPEC.md says "by rate and then identifier". Both are taken as ascending, like the values. So two entries that meet are already in the order that they'll have just afterward, and a crossing belongs to the advance that reaches its moment.
- **Is it an overtaking when a change of rate reorders entries that are level?** It's taken to be one, and `set_rate` reports it. Otherwise the order would change with no report.
- **Should a caller be able to stop `advance_each` partway?** Its `visit` can't fail, so one that writes to a file has to catch the failure and let the advance finish. If it could stop among crossings that share a moment, the order wouldn't be that of a fresh sort. The alternative is to finish that moment, and lose or keep its other reports.
- **Should a map or a fraction be read from text, or saved?** Neither has a format, and a fraction can't be made from a float or a decimal text. A caller can save `now` and `entries()` by their numerators and denominators, and insert them again.

## Rules that must always hold
1. The order is what a fresh sort would give: by value, then by rate, then by identifier.
2. Every overtaking is reported once, at its exact moment, and nothing else is reported.
3. One long advance reports the same crossings as many short ones, in the same sequence.
4. Changing an entry's rate never makes its value jump, and doesn't touch any other entry.
5. The order next changes exactly when the map says it will.
6. Rank and range queries agree with the order and the values at the current time.
7. A call that's refused changes nothing.
8. A list that's swapped at each crossing's `rank` stays in the map's order.
9. Two fractions are `==` exactly when they have the same value.

## Other rules that a user would notice
- Of the crossings at one moment, the lowest pair of neighbors that's out of order always swaps next. So their sequence doesn't depend on how the map was built.
- Inserting or removing an entry reports no crossing, even if it's level with others.
- `to_float` gives the nearest float, or the even one of two that are as near. It returns none if that would be infinite.
- Advancing to the current time is allowed, and reports nothing.
- Times, values and rates may be negative. The overtaker is the entry with the greater rate, even if both are falling. If `set_rate` makes two level entries' rates equal and that reorders them, it's the one with the greater identifier.
- A range whose low end is above its high end is empty, and a range of ranks may reach past the entries.
