# Notes

## Open questions
- The spec gives no airspace, capacities or handover time. They are made up: six sectors, thirteen permitted groupings, and ten minutes for a handover. Should a trainer be able to load their own?
- "The staff available" is read as one number, which holds for the whole hour until the manager changes it. Is a roster with breaks wanted?
- "Occupancy" is read as the flights that are in a block at any time during a minute, and it's the only measure of workload. So a few overloaded minutes never have too many flights at the same instant. Should it be the most at any one time instead?
- A combined block has a higher capacity than its parts. So that combining can't hide an overload, each part keeps its own capacity too: 11 flights in SL are one too many, even as part of SOUTH. Is that right, or should only the combined figure count?
- "Unavoidable" is read as what the best plan for the hour leaves. In exercise 1 with two staff that's 28 minutes, though a preview of WEST/EAST clears 3 of them, at a greater cost in others. Should it count only the minutes that no plan clears?
- `x` cancels only the last change, and an earlier one goes by being replaced. Is a key wanted that cancels the change at the cursor?

## Rules that must always hold
1. A flight counts in a sector just when its route is inside it, whether it came in from the side, by climbing or by descending.
2. A flight counts once in a combined sector, even while crossing an internal border.
3. Every sector is worked by exactly one controller.
4. Nothing that is recommended or scheduled needs more controllers than are available.
5. Nothing is recommended or scheduled with less notice than a handover takes.
6. Unavoidable overloads stay visible. Combining sectors never hides one.
7. The flights listed behind a peak are the ones that were counted in it.

## Other rules
- A point on a border belongs to the sector that's east of it, north of it or above it.
- A block is overloaded when it, or any sector or block inside it, has more flights than its capacity. Its excess is the largest of theirs. It's yellow when one of them is at its capacity, or one below.
- The advice has the fewest flight-minutes over capacity in the hour. After that it prefers fewer controllers, fewer nearly full blocks and fewer handovers.
- What's already scheduled stays the advice while it has no more overload than the best plan, and hardly more effort.
- An overload is unavoidable if it remains under the advice. That includes one which could be cleared only by causing at least as much at another time.
- The Unavoidable line is about the advice, and the marks are about the plan that's drawn. So a minute that the line counts has no X if that plan clears it, at the cost of another.
- The reason for an overload is about the block that's named. "Needs 3 controllers" is the fewest who could clear its airspace in that minute without moving the overload elsewhere.
- Only one handover runs at a time, so changes are at least ten minutes apart. Once a handover has begun, its change can't be canceled.
- Scheduling a grouping replaces any scheduled change that's less than ten minutes from it. Scheduling the advice replaces them all. A preview says which would go.
- A list of changes that's too long for its two rows ends in an ellipsis. The chart still draws them all.
- Only the two latest updates are shown, even if a minute has more.
- Nothing is scheduled unless the manager presses Enter.
- Staff can't be reduced below what the open grouping or a scheduled one needs.
- The clock is held during a preview, and while the flight list or the help is open.
- Every exercise starts at 06:00 with all the sectors combined, has a rush every two hours, and runs until the manager quits. Nothing is saved.
- An update never changes where a flight has already been.
- The chart names a block only where its whole name fits between the overload digits. The legend on the left always names the blocks at the cursor.
- On a terminal that's too small, the chart gives way before the overload lines do, and so does everything else. Under 77 columns those lines wrap, and each row of marks says when it starts. If even they can't fit, they end in an ellipsis.
