# Notes

## Open questions
None.

## Rules that must always hold
1. I'm only ever recommended an action that I listed as allowed, and I always get one if I listed any.
2. A true ending has no future value. An episode that was only cut short keeps the value of the state where it stopped, even if I then list nothing.
3. The counts are exactly what I reported. Replaying never changes them.
4. Planning never makes more updates than its budget.
5. The budget goes first where it changes an estimate most, and work that doesn't fit is kept for later.
6. An action's bonus grows while I don't try it, and never leaks into the estimates.
7. A report that's refused changes nothing.
8. No valid call panics or hangs.
9. If I stop reporting and keep planning, the backlog empties, whatever lists I gave.
10. Once a state has a list, only the actions in its remembered lists count toward what it's worth.

## Other rules
- In `recommend`, a tie goes to the action that has waited longest, and untried actions go in the order listed. In `best_known`, a tie goes to the first one listed.
- A recommendation isn't a try. Only `observe` resets a bonus or makes the others grow.
- The order of a list doesn't matter to what its state is worth, so reordering one doesn't count as varying it.
