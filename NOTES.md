# Notes

## Open questions
- Should `restore` limit the options? A forged save can have a huge budget, a discount of almost 1 and a loop, and then `observe` takes as good as forever. A real learner can have those too, and has to restore exactly, so they're accepted. README.md says to give an untrusted save your own options.

## Rules that must always hold
1. I'm only ever recommended an action that I listed as allowed, and I always get one if I listed any.
2. A true ending has no future value. An episode that was only cut short keeps the value of the state where it stopped, even if I then list nothing.
3. The counts are exactly what I reported. Replaying never changes them.
4. Planning never makes more updates than its budget.
5. The budget goes first where it changes an estimate most, and work that doesn't fit is kept for later.
6. An action's bonus grows while I don't try it, and never leaks into the estimates.
7. A report that's refused changes nothing.
8. No valid call panics or hangs.
9. If I stop reporting and keep planning, the backlog empties, whatever lists I gave.
10. Once a state has a list, only the actions in its remembered lists count toward what it's worth.
11. Saving and restoring, at any point, never changes a later answer.
12. No bytes make restoring, or any later call, panic or hang.
13. After I change the options and plan until the backlog is empty, the estimates are as near to the right ones as if the learner had had those options from the start.

## Other rules
- In `recommend`, a tie goes to the action that has waited longest, and untried actions go in the order listed. In `best_known`, a tie goes to the first one listed.
- A recommendation isn't a try. Only `observe` resets a bonus or makes the others grow.
- The order of a list doesn't matter to what its state is worth, so reordering one doesn't count as varying it.
- In `reported`, an action is met separately in each state, so two states can list the same actions in different orders.
- Two actions that now read as one are refused even if no state has both.
- A save is refused as damaged if it has numbers that no real learner reaches: more than 2^62 steps, an estimate beyond ±1e270, or a mean reward beyond ±2e250.
- A restored learner gives the same bytes as the original would have.
- Changing the initial value from 0 to -0 counts as a new one, since an estimate shows its sign.
