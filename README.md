# Airspace Workload Outlook

A watch manager's training display, for a terminal of at least 80 by 24. It projects made-up flights through six sectors, draws the coming hour's occupancy, and recommends when to split or combine them with the staff available.

    stet build
    tmp/main
    tmp/main --exercise 3 --staff 3 --pace 2s

An exercise number always gives the same traffic. `--pace` is how long one of its minutes lasts.

This is the first exercise after `a` and Enter have scheduled the advice, and `p` has been pressed three times:

```
 06:00 running  Outlook #1                 1 of 4 staff in use  Handover 10 min
                 ▏06:00    ▏06:10    ▏06:20          06:41▼        ▏06:50
 WH ┐ WH         ALL                    WEST         WH                WEST
    ┘ 7/12                              _____________▄▅▆▆▅▅▆▆▆▆▆▆▆▄▅▄▄▄______
 WL ┐▶WL                                 ▂   ▂▃▃▃▂ ▃▅WL   11     221   ██▇▆▆▆
    ┘ 11/10                             ████▇████████▇█▇▇█████▇▇▇████████████
 NH ┐ NORTH                             NORTH
    │ 9/14       _________________________________________┊__________________
 NL │                                  ▃ ▂▂▃▃▃▃▄▃▃▃▃▄▅▅▅▄▄▃▃▄▅▅▆▇▆▇█▇▇▆▅▇▆▅▅▅
    ┘                             ▃▃▆████████████████████████████████████████
 SH ┐ SOUTH                    ▃ ▃██████SOUTH
    │ 12/14       ▃▃▃▃▃▃▆▆▆██▆▆█████████__________________┊__________________
 SL │            ███████████████████████        ▄▅▇▇▇▆▅▄▅▄▆▄▃▅▄▂▂▂▃▃▃▃
    ┘            ███████████████████████▇▇▇▇▇▇▇███████████████████████▇██▆▆▆▆
 Controllers     1────────────▒▒▒▒▒▒▒▒▒▒3──▒▒▒▒▒▒▒▒▒▒4───────▒▒▒▒▒▒▒▒▒▒3─────
 Overload        ·········································XX·····XXX·········
 Unavoidable 5 min. Worst WL +2 at 06:48: no grouping clears it
 At 06:41    WL has 11 flights, 1 too many: no grouping clears it
 Scheduled   06:23 WEST/NORTH/SOUTH, 06:36 WH/WL/NORTH/SOUTH, 06:54
             WEST/NORTH/SOUTH
 Advice      Keep to the schedule.
             Flight-minutes over capacity: 7 scheduled, 7 advised.
 Scheduled.
 p peak  f flights  g grouping  a advice  space pause  ? help  q quit
```

West, North and South each have a high and a low sector. A band is one controller's block, and a digit above a bar is how many flights too many it has. `▒` is a handover, `!` an overload that the advice would clear, and `X` one that it can't.

| Key | What it does |
|-|-|
| ← → and `,` `.` | Move the cursor by one minute, or by ten |
| ↑ ↓ | Select a block, or a flight in the list |
| `p` | Go to the next peak |
| `f` | List the selected block's flights, with where and how each enters and leaves the sectors |
| `g` `G` | Preview the next or the previous grouping, from the cursor. `[` and `]` move its start |
| `a` | Preview the advice |
| Enter, Esc | Schedule the preview, or go back |
| `x` | Cancel the last scheduled change |
| `+` `-` | Change the staff available |
| Space, `n` | Pause, or step one minute |
| `?`, `q` | Show help, or quit |

## What's proved
These are about calls that return. Overflow and indexes are checked at run time.
- A flight is in a sector in just those whole seconds when its route is inside it, by position and by level. The sectors have no gap or overlap.
- A block's count for a minute is the number of known flights that are in any of its sectors in that minute, each counted once. The same flights are picked for its list. The forecast and the advice always match the known traffic.
- Every permitted grouping gives each sector to exactly one controller.
- No recommendation, preview or schedule needs more controllers than are available. Recommending, scheduling or canceling never alters what's worked before a handover could finish, and handovers never overlap.
- An overloaded minute is never judged clear. It's judged unavoidable if it's less than a handover away, or if no grouping for the staff clears it. Every minute that the advice leaves overloaded is among those reported as unavoidable.

## What's only tested
- That no plan has less overload than the advice. It's compared with trying every plan, on forecasts of 34 minutes.
- The reason that's given for an overload, the peaks, and the place and manner of each entry and exit.
- The made-up flights, and applying their updates.
- The keys, and all that's drawn, including that the overload marks stay on every page.

## The code
| In src/ | What it has |
|-|-|
| airspace, clock | The sectors, capacities and permitted groupings, and exercise time |
| airways, feed | The made-up flights and their updates |
| route, traffic, forecast | Entries and exits, and the counts that follow from them |
| schedule, advice, overload, peaks | The rules on staff and notice, the recommendation, and what it leaves |
| watch, app | The state of an exercise, and of the display |
| main, view, chart, briefing, flight_list, help, styles | The terminal, the keys and the drawing |
