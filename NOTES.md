# Notes

## Rules that must always hold
1. I'm only ever recommended an action that I listed as allowed, and I always get one if I listed any.
2. A true ending has no future value. An episode that was only cut short keeps the value of the state where it stopped, even if I list nothing there before another report continues to it.
3. The counts are exactly what I reported. Replaying never changes them, and a report that's refused changes nothing at all.
4. Planning never makes more updates than its budget. The budget goes first where it changes an estimate most, and work that doesn't fit is kept for later.
5. An action's bonus grows while I don't try it, and never leaks into the estimates.
6. No valid call panics or hangs, whatever bytes I give `restore` or a learner was restored from. A call that stays within its budget isn't a hang, however large that budget is.
7. If I stop reporting and keep planning, the backlog empties, whatever lists I gave.
8. Once a state has a list, only the actions in its remembered lists count toward what it's worth.
9. After I change the options and plan until the backlog is empty, the estimates are as near to the right ones as if the learner had had those options from the start.
10. Asking with a margin leaves the learner exactly as an ordinary request would, and a margin of 0 gives exactly the ordinary recommendation too.
11. With my types unchanged, saving and restoring, at any point, never changes a later answer or a later save's bytes, even if the save is in version 1 of the format.
12. After any change of type that README.md lists, a save in version 2 of the format restores each state and action as the one that I meant, or is refused, whichever README.md says.

## Other rules
- In `reported`, an action is met separately in each state, so two states can list the same actions in different orders.
- Changing the initial value from 0 to -0 counts as a new one, since an estimate shows its sign.
- Two actions that now read as one are refused even if no state has both.
- If a save doesn't suit my types in several ways, the error is the first that applies of `:unreadable_states`, `:unreadable_actions`, `:merged_actions` and `:merged_states`.
- A case's unnamed values keep their order if its named fields move around them. A new unnamed value gets the save refused, even if it's optional.
- A save is refused as damaged if it has numbers that no real learner reaches: more than 2^62 steps, an estimate beyond ±1e270, or a mean reward beyond ±2e250.
