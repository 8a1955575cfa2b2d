# Reviews

## 2027-01-08, at 06af22d
Two bugs, both seen in the built program at 80 by 24. I found no wrong count, no breach of the rules on staff or notice, no hidden overload in the hour, and no panic.

### What I tried
- About 27,000 random keys and short sequences, typed in bursts on a real terminal, in six exercises that ran for five to eight hours of their own time. Every flight list that I captured had its block's count.
- Each kind of preview, with the lists and help opened over one. Five scheduled changes, replaced and then canceled past the last. `u` when some holds are too late to release.
- Resizing from 1 by 1 to 200 by 50, each option at or past its limits, and no terminal.
- Pausing and opening lists while the clock runs, against a run that was left alone.
- `r` at 06:00 in exercises 1 to 60, with 1 to 6 staff, through a caller that isn't committed. Where it found nothing, I tried every allowed hold. Where it found some, I took each away in turn.

### Bugs
1. **`r` says that no hold cuts the overload, when one clears it.**
   - Input: `tmp/main --exercise 48 --staff 2 --pace 1h`, and then `r`, Enter and `r`.
   - It says "No holds to suggest: none cuts the overload without adding to a later one." The Unavoidable line says "1 min. Worst EAST +1 at 06:38: needs 3 controllers".
   - Now press `d`, ↓ 12 times, `h`, and `]` four times, which lengthens HRN3084's hold from 11 minutes to 15. The program's own preview gives 1 to 0 in the hour, 0 to 0 later, and "Unavoidable None this hour".
   - Right answer: it mustn't tell the trainee that no such hold exists. NOTES.md lets `r` pass over this one, since the advice has to regroup to gain from it, but the message gives no hint of that limit.
   - With the default staff, exercise 30 says the same after the same three keys, and holding PFN7131 for 19 minutes gives 3 to 2, and 0 to 0 later. The message was false in 21 of the 236 states where the sweep met it, all of them after `r` and Enter.
2. **Each pause, or look at a list, throws away the part of the minute that had run.**
   - Input: `tmp/main --pace 60s`. Every 50 seconds, press `f` twice, to open the list and close it.
   - After 200 seconds, with the list open for about one of them, the header still says "06:00 running". A run that was left alone said 06:03.
   - Right answer: 06:03. README.md says that `--pace` is how long a minute lasts, and NOTES.md that the clock only waits while the list is open. A trainee who looks at something once a minute never sees the exercise move.
   - At the default pace, `f` twice or Space twice, every 4 seconds, left it at 06:00 after 23 seconds. Moving the cursor as often gave 06:04.

### For the owner to decide
Each of these follows a ticket or NOTES.md, but could hurt a trainee. All start at 06:00.
- **Should `r` drop a hold that its later picks make needless?** In exercise 1, releasing GUL1501 after `r` and Enter gives 0 to 0. In exercise 28 with two staff, HRN4767 is held for 20 minutes for nothing. In exercise 34 with two, releasing GUL2255's 17 minutes improves the hour, from 290 to 286. In the sweep, 54 of the 360 starts had such a hold.
- **Should "no grouping clears it" say when more staff would clear nearly all of it?** Exercise 1 with one controller says "Worst ALL +21 at 06:50: no grouping clears it". With four, the advice cuts that 21 to 1, but nothing had suggested calling for them.
- **Should `u` shorten the holds that it's too late to release?** This is the open question in NOTES.md. In exercise 1 with one controller, after `r`, Enter and 20 minutes, `u` releases 10 flights, and leaves 6 held for 112 minutes. It says that 6 stay.
- **The later figure's blind spot is settled, but large.** In exercise 1 with one controller, `r` shows 486 to 237 in the hour, and 0 to 0 later. That controller's flight-minutes over ALL's capacity after the hour go from 23 to 157, so over half of the gain is only put off. In exercise 2, 207 of the 227 are. README.md warns of this. Should the preview too?

## 2027-01-08, at 6ac0698
One more bug, seen in the built program at 80 by 24. The code hasn't changed since the review above, so its two bugs still stand.

### What I tried
- Doing what the Advice line says by hand, with `g`. I also read that line in each minute of six hours, in exercises 1 to 50 with 2, 3, 4 and 6 staff, scheduling the advice each minute. This and the other sweeps used a caller that isn't committed.
- The second, place and manner of every entry and exit on about 15,800 filed or amended routes, against a separate model that flies them second by second. All agreed. A flight that's in three sectors in one minute fits its row.
- A whole day's feed in 100 exercises. No callsign was reused while in the air, and no route missed the airspace.
- `r` in each minute of six hours, in 15 exercises with 1, 2, 4 and 6 staff, with no panic. In 100 exercises, how the next hours really went with and without its holds.
- Ctrl-Z and `fg`, four signals, a terminal that closes, a paste, unused keys, NO_COLOR, and a minute at `--pace 1ms`, which stayed at 4 MB. None went wrong.

### Bugs
1. **The Advice line says to replace a change with one that can't replace it.**
   - Input: `tmp/main --exercise 2 --staff 2 --pace 1h`, and then `a`, Enter and `n` ten times. It says "Replace 06:23 with 06:34 WEST/EAST. Decide by 06:13."
   - Do that: `.` twice, → four times, `g` and `G` preview "WEST/EAST from 06:34". Enter then says "That changes nothing." The change at 06:23 stays, and so do the same advice and "285 scheduled, 270 advised". `x` cancels 06:49 instead, which makes it 304.
   - Right answer: doing what the line says removes the change that it names, or else the line says how to, as it does in "Press a and Enter to drop the change at…". NOTES.md says that an earlier change "goes by being replaced", and the same words do work when the two times are under ten minutes apart. `a` and Enter work in both cases.
   - It can remove a different change. In exercise 48 with two staff, after `a`, Enter and `n` eight times, it says "Replace 06:35 with 06:51 WEST/EAST". Scheduling that says "Scheduled.", but drops 06:49, keeps 06:35, adds nothing at 06:51, and gives the same advice again.
   - With the default exercise and staff, `g` three times and Enter at 06:00 give "Replace 06:10 with 06:23 WEST/NORTH/SOUTH. Decide NOW." Doing so changes nothing, and a minute later the unwanted handover has begun.
   - In the sweep, 143 of the 2,017 "Replace" lines named times that were ten or more minutes apart.

### For the owner to decide
Each starts at 06:00, with four staff.
- **Should the preview say that the later traffic is only partly filed?** Flights file 70 minutes ahead, so a hold can move one into a rush that isn't known yet. In exercise 80, `r` shows 0 to 0 later, but at 07:00 the single sectors have 12 flight-minutes over capacity with its holds, and 0 without. In exercise 39 it shows 5 to 2, and they have 43 with the holds, and 19 without. To see those, press `+` twice, `G`, Enter and `n` 60 times. The holds made the later overload worse in 15 of the 75 exercises where `r` found any, and in 3 that outweighed what the single sectors gained in the hour. The ticket asks only for the known flights, but the help says "never adds to a single sector's after the hour".
- **Should "too soon for a handover" give way to "no grouping clears it" when both are true?** In that run of exercise 39, all six sectors have been split since 06:10, and at 07:00 it says "Worst WL +6 at 07:08: too soon for a handover". That tells the trainee that they were late, when no handover could have helped.
- **Should a late filing come first among a minute's updates?** Only two are shown, so 1,082 of 4,991 late filings were never announced. In exercise 41 at 06:17, WRN6533 files for 06:21 and adds to an overload, while the line has a delay and a routine filing for 07:27.
- **Should the list keep its flight selected when the cursor moves?** It keeps the row. In exercise 1, `p`, `f` and ↓ eight times select HRN2055. After →, that's still listed, but HRN3990 is selected, and `h` previews a hold for it.
- **Should `r`'s refusal say that it's about the holds that are set?** In exercise 1, `r`, Enter, `u` and `r` say "the advice leaves no overload", below "with the advice: 0 to 8, WORSE" and six unavoidable minutes.
