# Airspace Workload Outlook

This is a training display for air traffic watch managers, who decide how the airspace is shared among the controllers on duty. It follows made-up flights, charts how busy the coming hour will be, and advises when to split the airspace among more controllers or combine it again. Where that isn't enough, it suggests departures to keep on the ground for a few minutes. It runs in a terminal of at least 80 by 24.

## The words that it uses
- A **sector** is the smallest piece of airspace. West, North and South each have a high sector and a low one, which are called WH, WL, NH, NL, SH and SL.
- A **block** is the sectors that one controller works, such as WL alone, WEST (WH and WL) or ALL.
- A **grouping** is one of the permitted ways to divide all six sectors into blocks. WEST/NORTH/SOUTH is a grouping for three controllers. The **staff** is how many controllers are available.
- A **handover** is the ten minutes that the controllers need before a new grouping can start. The **schedule** is the changes of grouping that you have booked.
- A block's **capacity** is how many flights it can take in a minute. It's **overloaded** when it, or any sector or block inside it, has more flights than its own capacity, and its overload is the largest of theirs. So "SOUTH has 13 flights (SL +1)" is an overload, although SOUTH can take 14.
- Overload is added up in **flight-minutes**. Two flights too many for three minutes are six flight-minutes over capacity.
- A **peak** is the fullest minute of a spell in which a block is nearly full or overloaded.
- The **advice** is the schedule with the fewest flight-minutes over capacity in the coming hour. An overload that remains under the advice is called **unavoidable**.
- A **hold** keeps a departure on the ground, so that it flies its whole route later. That can clear an unavoidable overload.

## A first exercise
Build the program and start it:

    stet build
    tmp/main --pace 1h

`--pace` is how long a minute of the exercise lasts. It's normally five seconds, and an hour keeps the clock at 06:00 while you follow these steps. You have four controllers, and one of them is working all six sectors.

**1. Find a peak.** Press `p`. The cursor goes to 06:50, and a line below the chart says:

```
 At 06:50    ALL has 39 flights, 21 too many: the advice cuts that to 1
```

**2. List its flights.** Press `f`. The panel on the right says when, how and where the selected flight enters and leaves each sector, and ↑ and ↓ select another. The list begins:

```
╭ 39 flights in ALL at 06:50 ──────╮╭ ALB1801 through the sectors ─────────────╮
│Flight  Level Sector   Hold       ││06:17:13   →WL takeoff    FL000  40E  70N │
│ALB1801 FL280 NH       can hold  ┃││06:30:14 WL→WH climbing   FL245  89E  61N │
│ALB5398 FL207 WL       -         ┃││06:32:07 WH→SH crossing   FL270 100E  67N │
```

**3. Schedule the advice.** The Advice line gives the first thing to do, and what the whole advice would gain:

```
 Advice      Split into WEST/NORTH/SOUTH at 06:23. Decide by 06:13.
             Flight-minutes over capacity: 486 scheduled, 8 advised.
```

That line stays in sight under the lists and the help, but `a`, `g` and `x` work only on the chart, so press Esc first. Then press `a` to preview the advice, and Enter to schedule it.

**4. See what's left.** Press `p` five times. It goes through the peaks in turn, and reaches the first overload that remains:

```
 06:00 running  Outlook #1                 1 of 4 staff in use  Handover 10 min
                 ▏06:00    ▏06:10    ▏06:20          06:41▼        ▏06:50
 WH ┐ WH         ALL                    WEST         WH
    ┘ 7/12                              _____________▄▅▆▆▅▅▆▆▆▆▆▆▆▄▅▄▄▄▃▃▄▃▂▂
 WL ┐▶WL                                 ▂   ▂▃▃▃▂ ▃▅WL   11     221   1
    ┘ 11/10                             ████▇████████▇█▇▇█████▇▇▇████████████
 NH ┐ NORTH                             NORTH
    │ 9/14       _________________________________________┊__________________
 NL │                                  ▃ ▂▂▃▃▃▃▄▃▃▃▃▄▅▅▅▄▄▃▃▄▅▅▆▇▆▇█▇▇▆▅▇▆▅▅▅
    ┘                             ▃▃▆████████████████████████████████████████
 SH ┐ SOUTH                    ▃ ▃██████SOUTH
    │ 12/14       ▃▃▃▃▃▃▆▆▆██▆▆█████████__________________┊__________________
 SL │            ███████████████████████        ▄▅▇▇▇▆▅▄▅▄▆▄▃▅▄▂▂▂▃▃▃▃
    ┘            ███████████████████████▇▇▇▇▇▇▇███████████████████████▇██▆▆▆▆
 Controllers     1────────────▒▒▒▒▒▒▒▒▒▒3──▒▒▒▒▒▒▒▒▒▒4───────────────────────
 Overload        ·········································XX·····XXX···X·····
 Unavoidable 6 min. Worst WL +2 at 06:48: no grouping clears it
 At 06:41    WL has 11 flights, 1 too many: no grouping clears it
 Scheduled   06:23 WEST/NORTH/SOUTH, 06:36 WH/WL/NORTH/SOUTH

 Advice      Keep to the schedule.
             Flight-minutes over capacity: 8 scheduled, 8 advised.
 Scheduled.
 p peak  f flights  d holds  g grouping  a advice  space pause  ? help  q quit
```

Time runs from left to right. Each band is one controller's block, each bar is its flights in one minute, and a digit above a bar is how many too many it has. In the rows below the chart, `▒` is a handover, `X` is an unavoidable overload, and `!` is one that the advice would clear.

**5. Hold departures.** WL is a single sector, so it can't be split. Press `r` to preview the suggested holds:

```
 PREVIEW     Hold KES2607 3 min, KES4292 9 min, SKU7762 3 min.

 This hour   Flight-minutes over capacity with the advice: 8 to 0
 Later       Flight-minutes over capacity in single sectors: 0 to 0
```

Press Enter to set them, which leaves the hour with no overload:

```
 Unavoidable None this hour
```

Press `q` to quit. To practice with other traffic, fewer staff and a quicker clock, try `tmp/main --exercise 3 --staff 3 --pace 2s`. An exercise number always gives the same traffic. As the clock runs, a feed of made-up updates files new flights, and delays, reroutes or cancels others.

## The keys
| Key | What it does |
|-|-|
| ← → and `,` `.` | Move the cursor by one minute, or by ten |
| ↑ ↓ | Select a block, or a flight in the list |
| `p` | Go to the next peak |
| `f` | List the selected block's flights, with where and how each enters and leaves the sectors |
| `g` `G` | Preview the next or the previous grouping, from the cursor. `[` and `]` move its start |
| `a` | Preview the advice |
| `d` | List the departures |
| `h` | In either list, preview a hold for the selected flight. `[` and `]` change it by a minute, and `0` releases it |
| `r` | On the chart, preview the suggested holds |
| `u` | On the chart or the Departures page, preview releasing all the holds |
| Enter, Esc | Schedule the preview or set its holds, or go back |
| `x` | Cancel the scheduled change that comes last |
| `+` `-` | Change the staff available |
| Space, `n` | Pause, or step one minute |
| `?`, `q` | Show help, or quit |

After a pause, a page or a preview, the clock carries on from where it had got to in that minute.

## More about holds
A flight that takes off from Westport, Norham or Sutton can be held for 1 to 20 whole minutes in all. A hold can be set, changed or released only if both the present take-off and the new one are at least ten minutes away. The Departures page, which `d` opens, marks those that are too late to change. In the list behind a peak, `-` is a flight that can't be held, and `(fixed)` is a hold that can't be changed. The header counts the held flights that are on the Departures page, and their minutes.

The feed's updates are the same whatever is held. An announced delay uses up the hold first, a new route or level keeps it, and a cancellation ends it.

### The two figures
While holds are previewed, the chart, the lists and the Unavoidable line are as they would be with them. Two figures give the overload before and after. The first is for this hour, with the advice worked out again for those holds. The second is for the time after it, so a peak that's only pushed off the chart shows there. This is `h` on WRN7460 in exercise 18:

```
 PREVIEW     Hold WRN7460 for 5 min, to take off at 06:48:51.
             [ and ] change it, and 0 releases it.
 This hour   Flight-minutes over capacity with the advice: 26 to 23
 Later       Flight-minutes over capacity in single sectors: 8 to 13, WORSE
```

The later figure has two limits:
- It's of single sectors. With few staff, it can miss overload that holds push into a combined block after the hour.
- It's only of the flights that have been filed so far. Most file 70 minutes ahead, so a hold can move a flight into a rush that isn't known yet.

### Suggested holds
`r` keeps picking the new or longer hold that removes the most overload for each added minute, under the groupings that are already advised, until none removes any. It never picks one that adds to a single sector's overload after the hour, as far as the flights are known. It then leaves out any hold that the others have made needless, one at a time, starting with the one that adds the most minutes. If it could pick nothing, it previews the best single hold that helps once the advice regroups.

### Releasing all the holds
`u` previews releasing all the holds, so that the flights go back to their own take-off times, and `r` can start afresh. It says how many flights it releases and how many minutes of hold that saves, and `d` marks them. An announced delay isn't a hold, and stays. A release needs ten minutes' notice too, so a flight stays held if its own take-off time is past or closer than that, and the preview says how many do. `h` may still be able to shorten such a hold.

## What's proved
The proofs are about the values that the program works out. Turning them into words and marks on the screen is only tested, and so is which key does what, unless a rule below says otherwise. They don't rule out a panic, which is a check that fails at run time, and they take the made-up sectors, blocks, airports, capacities and handover time as given. Notice is counted from the start of the present minute.

**Flights and counts**
- A flight is in a sector in just those whole seconds when its route is inside it, by position and by level. The sectors have no gap or overlap.
- A block's count for a minute is the number of known flights that are in any of its sectors at any time in that minute, each counted once. The same flights are picked for its list.
- The forecast and the advice always match the known traffic.
- Every filing, amendment and cancellation that the feed announces is applied. The feed changes nothing else, except that it forgets a flight that can no longer count, even allowing for its hold.

**Schedules and advice**
- Every permitted grouping gives each sector to exactly one controller.
- No recommendation, preview or schedule needs more controllers than are available. Reducing the staff is refused just when the open grouping or a coming one needs more.
- Recommending, scheduling or canceling never alters what's worked before a handover could finish, and handovers never overlap.
- A scheduled grouping is worked from the minute that was asked for, or from the earliest that a handover allows. It replaces the changes that are less than a handover from it, and the others keep their effect.
- Canceling removes only the last change. Neither the clock nor a change of staff alters what's scheduled.
- The step that's picked for the Advice line does what it names. Scheduling a replacement puts it in and takes the named change out, a change to cancel is the last one, and a change to drop isn't in the advice. A grouping to add is worked from its minute.
- No schedule that the manager could choose, including the present one, has fewer flight-minutes over capacity than the advice. That's for this hour's forecast, with the holds as they are. It says nothing of other holds, later updates or the hour after.

**Overloads**
- Giving a controller more airspace never lessens their overload.
- An overloaded minute is never judged clear. It's judged unavoidable just when the advice leaves it overloaded too, so a hold may still clear it.
- It's always judged unavoidable if it's less than a handover away, if no grouping for the staff clears it, or if a single sector has too many flights.
- Each minute that the advice leaves overloaded is reported once, and no other is. The report names the advice's block that's furthest over capacity, and by how much. None is worse than the one that's picked as the worst.
- The reason that's given is true of that block. "Needs 3 controllers" is the fewest who could clear it in that minute without moving the overload elsewhere. "No grouping clears it" means that none clears all of it, though more staff may clear most.
- If one of the block's sectors is by itself as far over capacity as the block, the reason is "no grouping clears it", however soon the minute. "Too soon for a handover" is given only if some grouping, with enough staff, would have left each controller there less overloaded.

**Holds**
- A held flight is counted on its filed route, later by just its hold, which is at most 20 minutes.
- Holds are accepted just when each is for a departure whose old and new take-offs are both at least ten minutes away. They change no other flight, and leave the schedule alone.
- An announced delay shortens a hold by as many minutes, down to none. A cancellation ends it, and any other update keeps it.
- Apart from the clock, only Enter changes the traffic. After a preview of holds, it sets just the traffic, forecast and advice that were previewed.
- No suggested hold is needless. Leaving out any one of them, and keeping the rest, raises the advice's overload in the hour or a single sector's in a later minute.
- `r` finds nothing to suggest only when no single new or longer hold that's allowed would lower the advice's overload in the hour without adding to a single sector's in a later minute. Two holds together, or a shorter one, may still help.
- `u` previews releasing just the holds that can go with ten minutes' notice. The other flights keep theirs, so it never adds or lengthens one. If none can go, the open preview stays.
- A release's counts are the flights that lose a hold, and the minutes of those holds.
- The later figure is the single sectors' flight-minutes over capacity, from the end of the hour until the last known flight has gone.

## What's only tested
- The Overload row and the Unavoidable line show those values. They're compared with a plain model, which is a slow and simple version of the rules, on every page, through a rush in six exercises, after random keys, and on terminals down to 27 by 12 and 77 by 2.
- Examples check the advice's choice among plans with equal overload, and the words that describe it, including how much it leaves of the selected block's overload.
- The Advice line's words are those of its step. A test reads them on the chart and presses the keys, after random changes to the schedule.
- Enter schedules the grouping or advice that's being previewed, and no other key does.
- A change that would change nothing is dropped from the schedule.
- Examples check the peaks, the list of flights as it's drawn, and the place and manner of each entry and exit.
- `r` picks the same holds as a plain model, and leaves out the same needless ones, in nine exercises.
- `r` answers within two seconds, in a rush with one controller.
- The feed announces the same updates whatever is held, and a delay's minutes are the ones in its news.
- The preview of `u` shows the counts for its own release, and how many flights stay held. They're compared with the take-off times through a rush in three exercises.
- Examples check the Departures page, the count of held flights, and the reason that's given when a flight can't be held.
- Examples check the made-up flights. An update's news describes its new route and leaves the past alone, and the clock changes the traffic only through the feed.
- A minute passes for each pace of running time, between random keys that stop and start the clock.
- Examples check the keys and all else that's drawn, including the screens on this page. A whole day runs without a panic.

## What's checked at run time
The program checks for overflow and for indexes that are out of range. It also checks that a route's points are in order of time, and that the advice is given a forecast for the present minute.

Every suggestion of holds is checked before it's shown: the holds are allowed, they lower the advice's overload in the hour, and they add to no single sector's in any later minute. It's proved that the check means just that, and that `r` can't skip it.

## The code
`stet prove --thorough` proves the claims, and `stet test --thorough --scripts` runs the tests.

| In src/ | What it has |
|-|-|
| airspace, exercise_time | The sectors, capacities, airports and permitted groupings, and seconds and minutes |
| airways, feed | The made-up flights and their updates |
| route, traffic, forecast | Entries and exits, holds, and the counts that follow from them |
| schedule, advice, overload, peaks | The rules on staff and notice, the recommendation, and what it leaves |
| proofs/advice | Why no plan has less overload than the advice |
| next_step | What the Advice line tells the manager to do first |
| suggestion, suggestion/ | What's promised of the suggested holds, and the stages that find them |
| release, later | Releasing all the holds, and the overload after the hour |
| watch | The state of an exercise |
| app, app/, notices | The state of the display, what the manager can do to it, and the words that answer a key |
| running_clock | When a minute ends |
| main, view, chart, briefing, flight_list, departures, help, styles | The terminal, the keys and the drawing |
| screen_tests/ | The tests of the display, with a file for each subject, and their shared helpers in desk and reading |
