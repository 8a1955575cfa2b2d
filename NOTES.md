# Notes

## Rules that must always hold
1. A flight counts in a sector just when its route, delayed by any hold, is inside it, whether it came in from the side, by climbing or by descending.
2. A flight counts once in a block, even while it's held or is crossing an internal border.
3. The flights listed behind a peak are the ones that were counted in it.
4. Every sector is worked by exactly one controller.
5. Nothing that is recommended or scheduled needs more controllers than are available, or has less notice than a handover takes.
6. Unavoidable overloads stay visible. Combining sectors never hides one.
7. On the chart, doing just what the Advice line says always makes the change that it names.
8. No hold moves a flight that has taken off, moves a take-off at less than ten minutes' notice, or exceeds 20 minutes.
9. Only Enter schedules a change, or sets or releases a hold. It does just what was previewed, and the preview's counts of flights and minutes are true.
10. `r`'s holds always lower the advice's overload in the hour, and never add to a single sector's in a later minute. It refuses only when no single permitted new or longer hold would do that.
11. `r` never suggests a needless hold. A hold is needless if leaving it out, and keeping the rest, raises neither the preview's figure for the hour nor any single sector's overload in a later minute.
12. `u` releases a hold or leaves it whole. It never adds, lengthens or shortens one.
13. The feed announces the same updates at the same times, whatever is held.
14. A minute lasts one pace of running time, however often the clock is paused or waits. Time spent paused or waiting is never made up.

## Other rules
These are the ones that neither SPEC.md nor README.md gives.

### The exercise and its clock
- There's one made-up airspace. The staff available is one number, which holds until the manager changes it.
- Every exercise starts at 06:00 with all the sectors combined, has a rush every two hours, and runs until the manager quits. Nothing is saved.
- A point on a border belongs to the sector that's east of it, north of it or above it.
- An update never changes where a flight has already been.
- The clock waits, and the header says "WAITING", during a preview, and while the flight list, the departures or the help is open.
- `n` ends the present minute at once, and the next one lasts a whole pace.
- Whole minutes that are missed while the program is suspended or busy are skipped, and the clock moves on by just one.

### The schedule and the advice
- Among plans with the least overload, the advice prefers fewer controllers, fewer nearly full blocks and fewer handovers. What's already scheduled stays the advice while it has no more overload than the best plan, and hardly more effort.
- The advice may leave an overload that could be cleared only by causing at least as much at another time. The Unavoidable line counts it, but the marks are about the plan that's drawn, so it has no X if that plan clears it.
- Once a handover has begun, its change can't be canceled.
- Scheduling the advice replaces all the changes that could still be canceled. Any preview of a schedule says which would go.
- The Advice line says "Replace" only where scheduling the new change by hand removes the named one and puts the new one in. Otherwise it says to cancel the old one if that's the last, or else to press `a` and Enter.

### Holds
- Each of `r`'s picks is judged, for the minutes after the hour, against the holds that were picked before it. Ties go to fewer added minutes, then the first callsign.
- If there are no picks, the best single hold is the new or longer one that takes the most off the preview's figure for the hour per added minute, with the same ties.
- Of two needless holds that add as many minutes, `r` leaves out the first callsign's, and it judges the rest afresh each time. A flight that's left out keeps the hold that's already set.
- A suggestion of more than seven holds names five, and the Departures page marks them all.
- The holds that `u` says stay are the others on the Departures page. If all the holds are too late to release, it says so.
- Enter, `[`, `]` and `0` work only on the chart. From a list, Esc goes back to the chart and keeps the preview.
- A new preview replaces the one that's open, and starts from the holds that are set. If `h` is refused, or `r` or `u` finds nothing, the open one stays, and the refusal is about the holds that are set.

### The screen
- A block is nearly full, and is drawn in yellow, when it or any sector or block inside it is at its capacity, or one below.
- The chart names a block only where its whole name fits between the overload digits. The legend on the left always names the blocks at the cursor.
- A list of changes that's too long for its two rows ends in an ellipsis. The chart still draws them all.
- Only the two latest updates are shown, with the newest first, even if a minute has more and one of the others is a late filing.
- When the cursor moves, the list behind a peak keeps the selected row, which may then be another flight's.
- The header counts the holds that are set, even during a preview, and leaves out flights that took off before the present minute. Where it's short of room, "Handover 10 min" gives way to that count.
- Only the Departures page's bottom line has room to list `u`.
- On a terminal that's too small, the chart gives way before the overload lines do, and so does everything else. Under 77 columns those lines wrap, and each row of marks says when it starts. If even they can't fit, they end in an ellipsis.
