# Notes

## Rules that must always hold
1. A flight counts in a sector just when its route, delayed by any hold, is inside it, whether it came in from the side, by climbing or by descending.
2. A flight counts once in a block, even while it's held or is crossing an internal border.
3. The flights listed behind a peak are the ones that were counted in it.
4. Every sector is worked by exactly one controller.
5. Nothing that is recommended or scheduled needs more controllers than are available, or has less notice than a handover takes.
6. Unavoidable overloads stay visible. Combining sectors never hides one.
7. On the chart, doing just what the Advice line says always makes the change that it names.
8. No hold moves a flight that has taken off, moves a take-off at less than ten minutes' notice, or exceeds 20 minutes.
9. Only Enter schedules a change, or sets or releases a hold. It does just what was previewed, and the preview's counts of flights and minutes are true.
10. `r`'s holds always lower the advice's overload in the hour, and never add to a single sector's in a later minute. It refuses only when no single permitted new or longer hold would do that.
11. `r` never suggests a needless hold. A hold is needless if leaving it out, and keeping the rest, raises neither the preview's figure for the hour nor any single sector's overload in a later minute.
12. `u` releases a hold or leaves it whole. It never adds, lengthens or shortens one.
13. The feed announces the same updates at the same times, whatever is held.
14. A minute lasts one pace of running time, however often the clock is paused or waits. Time spent paused or waiting is never made up.

## Other rules
- There's one made-up airspace. The staff available is one number, which holds until the manager changes it.
- A flight counts in a minute if it's in the block at any time during it.
- A point on a border belongs to the sector that's east of it, north of it or above it.
- A block is overloaded when it, or any sector or block inside it, has more flights than its capacity. Its excess is the largest of theirs. It's yellow when one of them is at its capacity, or one below.
- The advice has the fewest flight-minutes over capacity in the hour. After that it prefers fewer controllers, fewer nearly full blocks and fewer handovers.
- What's already scheduled stays the advice while it has no more overload than the best plan, and hardly more effort.
- An overload is unavoidable if it remains under the advice, given the holds that are set. That includes one which could be cleared only by causing at least as much at another time.
- The Unavoidable line is about the advice, and the marks are about the plan that's drawn. So a minute that the line counts has no X if that plan clears it, at the cost of another.
- The reason for an overload is about the block that's named. "Needs 3 controllers" is the fewest who could clear its airspace in that minute without moving the overload elsewhere.
- If the named block is a single sector, or one of its sectors is by itself as far over capacity as the block, the reason is "no grouping clears it", however soon the minute. That goes for the Unavoidable line and the cursor's line.
- Only one handover runs at a time, so changes are at least ten minutes apart. Once a handover has begun, its change can't be canceled.
- Scheduling a grouping replaces any scheduled change that's less than ten minutes from it. Scheduling the advice replaces them all. A preview says which would go.
- A list of changes that's too long for its two rows ends in an ellipsis. The chart still draws them all.
- Only the two latest updates are shown, with the newest first, even if a minute has more and one of the others is a late filing.
- When the cursor moves, the list behind a peak keeps the selected row, which may then be another flight's.
- `x` cancels only the last change. An earlier one goes by being replaced, or by scheduling the advice.
- The Advice line says "Replace" only where scheduling the new change by hand removes the named one and puts the new one in. Otherwise it says to cancel the old one if that's the last, or else to press `a` and Enter.
- Nothing is scheduled unless the manager presses Enter.
- Staff can't be reduced below what the open grouping or a scheduled one needs.
- The clock waits, and the header says "WAITING", during a preview, and while the flight list, the departures or the help is open.
- `n` ends the present minute at once, and the next one lasts a whole pace.
- Whole minutes that are missed while the program is suspended or busy are skipped, and the clock moves on by just one.
- Every exercise starts at 06:00 with all the sectors combined, has a rush every two hours, and runs until the manager quits. Nothing is saved.
- An update never changes where a flight has already been.
- The chart names a block only where its whole name fits between the overload digits. The legend on the left always names the blocks at the cursor.
- On a terminal that's too small, the chart gives way before the overload lines do, and so does everything else. Under 77 columns those lines wrap, and each row of marks says when it starts. If even they can't fit, they end in an ellipsis.

### Holds
- Only a flight that takes off from Westport, Norham or Sutton can be held, for 1 to 20 whole minutes in all. Both its present take-off and the new one must be at least ten minutes after the start of the present minute. Holds leave the schedule alone.
- An announced delay shortens a hold by as many minutes, down to none. A new route or level keeps it, and a cancellation ends it. A held flight counts until it really lands or leaves.
- A suggestion is built one new or longer hold at a time, under the groupings advised before any preview. Each removes the most overload per added minute. Ties go to fewer added minutes, then the first callsign. None may raise a single sector's excess in any minute after the hour, compared with the holds taken before it.
- `r` then leaves out the needless hold that adds the most minutes, with ties to the first callsign, and judges the rest afresh until none is needless. A flight that's left out keeps the hold that's already set.
- If there are no picks under those groupings, `r` weighs each new or longer hold by itself, by the preview's figure for the hour. It suggests the one that removes the most per added minute, with the same ties and the same rule for later minutes.
- A preview's "after" figure is for the advice as it would be with those holds, which may regroup.
- A suggestion of more than seven holds names five, and the Departures page marks them all.
- `u` releases every hold that can be released with ten minutes' notice, and its counts are of those alone. The holds that it says stay are the others on the Departures page. If all of them are too late, there's nothing to release, and it says why.
- `u` works on the chart and the Departures page, and only that page's bottom line has room to list it.
- Enter, `[`, `]`, `0` and `r` work only on the chart. From a list, Esc goes back to the chart and keeps the preview.
- A new preview replaces the one that's open, and starts from the holds that are set. If `h` is refused, or `r` or `u` finds nothing, the open one stays, and the refusal is about the holds that are set.
- The count of held flights is in the header. Where that's short of room, "Handover 10 min" gives way to it.
- The count of held flights is of the holds that are set, even during a preview, and leaves out flights that took off before the present minute.
