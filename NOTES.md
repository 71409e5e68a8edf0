# Notes

## Open questions
None.

## Rules that must always hold
1. I'm only ever recommended an action that I listed as allowed, and I always get one if I listed any.
2. A true ending has no future value. An episode that was only cut short keeps the value of the state where it stopped, even if I then list nothing.
3. The counts are exactly what I reported. Replaying never changes them.
4. Planning never makes more updates than its budget.
5. The budget goes first where it changes an estimate most, and work that doesn't fit is kept for later.
6. An action's bonus grows while I don't try it, and never leaks into the estimates.
7. A report that's refused changes nothing.
8. No valid call panics or hangs.
9. If I stop reporting and keep planning, the backlog empties, whatever lists I gave.
10. Once a state has a list, only the actions in its remembered lists count toward what it's worth.
11. Saving and restoring, at any point, never changes a later answer.
12. No bytes make restoring, or any later call, panic or hang.
13. After I change the options and plan until the backlog is empty, the estimates are as near to the right ones as if the learner had had those options from the start.

## Other rules
- In `recommend`, a tie goes to the action that has waited longest, and untried actions go in the order listed. In `best_known`, a tie goes to the first one listed.
- A recommendation isn't a try. Only `observe` resets a bonus or makes the others grow.
- The order of a list doesn't matter to what its state is worth, so reordering one doesn't count as varying it.
- Saving, restoring, listing and changing the options make no update. The same calls give the same bytes, whether or not the learner was restored along the way.
- Restoring refuses bytes that are empty, cut off, added to, damaged, not a save or of an unknown version. It also refuses states or actions that can't be read as my types, or two that now read as one, even if they're actions of different states.
- New options change no count, list, wait or tried action's estimate, and drop no waiting work. A new discount, tolerance or initial value queues each estimate that's now off by more than the tolerance.
- States and actions are listed in the order that the learner first met them. An action is met separately in each state.
