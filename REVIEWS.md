# Reviews

## 2027-01-08, at 06af22d
Two bugs, both seen in the built program at 80 by 24. I found no wrong count, no breach of the rules on staff or notice, no hidden overload in the hour, and no panic.

### What I tried
- About 27,000 random keys and short sequences, typed in bursts on a real terminal, in six exercises that ran for five to eight hours of their own time. Every flight list that I captured had its block's count.
- Each kind of preview, with the lists and help opened over one. Five scheduled changes, replaced and then canceled past the last. `u` when some holds are too late to release.
- Resizing from 1 by 1 to 200 by 50, each option at or past its limits, and no terminal.
- Pausing and opening lists while the clock runs, against a run that was left alone.
- `r` at 06:00 in exercises 1 to 60, with 1 to 6 staff, through a caller that isn't committed. Where it found nothing, I tried every allowed hold. Where it found some, I took each away in turn.

### Bugs
1. **`r` says that no hold cuts the overload, when one clears it.**
   - Input: `tmp/main --exercise 48 --staff 2 --pace 1h`, and then `r`, Enter and `r`.
   - It says "No holds to suggest: none cuts the overload without adding to a later one." The Unavoidable line says "1 min. Worst EAST +1 at 06:38: needs 3 controllers".
   - Now press `d`, ↓ 12 times, `h`, and `]` four times, which lengthens HRN3084's hold from 11 minutes to 15. The program's own preview gives 1 to 0 in the hour, 0 to 0 later, and "Unavoidable None this hour".
   - Right answer: it mustn't tell the trainee that no such hold exists. NOTES.md lets `r` pass over this one, since the advice has to regroup to gain from it, but the message gives no hint of that limit.
   - With the default staff, exercise 30 says the same after the same three keys, and holding PFN7131 for 19 minutes gives 3 to 2, and 0 to 0 later. The message was false in 21 of the 236 states where the sweep met it, all of them after `r` and Enter.
2. **Each pause, or look at a list, throws away the part of the minute that had run.**
   - Input: `tmp/main --pace 60s`. Every 50 seconds, press `f` twice, to open the list and close it.
   - After 200 seconds, with the list open for about one of them, the header still says "06:00 running". A run that was left alone said 06:03.
   - Right answer: 06:03. README.md says that `--pace` is how long a minute lasts, and NOTES.md that the clock only waits while the list is open. A trainee who looks at something once a minute never sees the exercise move.
   - At the default pace, `f` twice or Space twice, every 4 seconds, left it at 06:00 after 23 seconds. Moving the cursor as often gave 06:04.

### For the owner to decide
Each of these follows a ticket or NOTES.md, but could hurt a trainee. All start at 06:00.
- **Should `r` drop a hold that its later picks make needless?** In exercise 1, releasing GUL1501 after `r` and Enter gives 0 to 0. In exercise 28 with two staff, HRN4767 is held for 20 minutes for nothing. In exercise 34 with two, releasing GUL2255's 17 minutes improves the hour, from 290 to 286. In the sweep, 54 of the 360 starts had such a hold.
- **Should "no grouping clears it" say when more staff would clear nearly all of it?** Exercise 1 with one controller says "Worst ALL +21 at 06:50: no grouping clears it". With four, the advice cuts that 21 to 1, but nothing had suggested calling for them.
- **Should `u` shorten the holds that it's too late to release?** This is the open question in NOTES.md. In exercise 1 with one controller, after `r`, Enter and 20 minutes, `u` releases 10 flights, and leaves 6 held for 112 minutes. It says that 6 stay.
- **The later figure's blind spot is settled, but large.** In exercise 1 with one controller, `r` shows 486 to 237 in the hour, and 0 to 0 later. That controller's flight-minutes over ALL's capacity after the hour go from 23 to 157, so over half of the gain is only put off. In exercise 2, 207 of the 227 are. README.md warns of this. Should the preview too?
