# Notes

## Open questions
- The spec gives no airspace, capacities or handover time. They are made up: six sectors, thirteen permitted groupings, and ten minutes for a handover. Should a trainer be able to load their own?
- "The staff available" is read as one number, which holds for the whole hour until the manager changes it. Is a roster with breaks wanted?
- "Occupancy" is read as the flights that are in a block at any time during a minute, and it's the only measure of workload.

## Rules that must always hold
1. A flight counts in a sector just when its route is inside it, whether it came in from the side, by climbing or by descending.
2. A flight counts once in a combined sector, even while crossing an internal border.
3. Every sector is worked by exactly one controller.
4. Nothing that is recommended or scheduled needs more controllers than are available.
5. Nothing is recommended or scheduled with less notice than a handover takes.
6. Unavoidable overloads stay visible.
7. The flights listed behind a peak are the ones that were counted in it.
