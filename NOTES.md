# Notes

## Open questions
- Should a save survive if I just rename a case's named field? It can't be told from removing one field and adding another, so it's refused, as it is in a record.
- Is a `written_as` code a way of declaring that a case keeps a name? It's taken to be, so a new case with a removed one's code restores in its place.

## Rules that must always hold
1. I'm only ever recommended an action that I listed as allowed, and I always get one if I listed any.
2. A true ending has no future value. An episode that was only cut short keeps the value of the state where it stopped, even if I then list nothing.
3. The counts are exactly what I reported. Replaying never changes them.
4. Planning never makes more updates than its budget.
5. The budget goes first where it changes an estimate most, and work that doesn't fit is kept for later.
6. An action's bonus grows while I don't try it, and never leaks into the estimates.
7. A report that's refused changes nothing.
8. No valid call panics or hangs. A call that stays within its budget isn't a hang, however large that budget is.
9. If I stop reporting and keep planning, the backlog empties, whatever lists I gave.
10. Once a state has a list, only the actions in its remembered lists count toward what it's worth.
11. With my types unchanged, saving and restoring, at any point, never changes a later answer, even if the save is in version 1 of the format.
12. No bytes make restoring, or any later call, panic or hang.
13. After I change the options and plan until the backlog is empty, the estimates are as near to the right ones as if the learner had had those options from the start.
14. With a margin of 0, I get exactly the ordinary recommendation.
15. Asking with a margin leaves the learner exactly as an ordinary request would.
16. After any change of type that README.md lists, a save in version 2 of the format restores each state and action as the one that I meant, or is refused, whichever README.md says.

## Other rules
- In `recommend`, a tie goes to the action that has waited longest, and untried actions go in the order listed. In `best_known`, a tie goes to the first one listed.
- If I don't list the current action, no earlier action stands in for it.
- A recommendation isn't a try. Only `observe` resets a bonus or makes the others grow.
- The order of a list doesn't matter to what its state is worth, so reordering one doesn't count as varying it.
- In `reported`, an action is met separately in each state, so two states can list the same actions in different orders.
- Two actions that now read as one are refused even if no state has both.
- A case's unnamed values keep their order if its named fields move around them. A new unnamed value gets the save refused, even if it's optional.
- A save is refused as damaged if it has numbers that no real learner reaches: more than 2^62 steps, an estimate beyond ±1e270, or a mean reward beyond ±2e250.
- Restoring accepts any options that a new learner could have.
- A restored learner gives the same bytes as the original would have.
- Changing the initial value from 0 to -0 counts as a new one, since an estimate shows its sign.
