# Notes

## Open questions
- **Should the bonus also count in planning, as in Dyna-Q+?** Here it only ranks the actions of the state that was asked about. That keeps the estimates true to the rewards and lets planning come to rest, but the learner doesn't plan a trip to a distant action just because it's stale. With the default options, and a reward of 1 for stopping at any stage, it takes 40,000 steps to get through 10 stages, and doesn't get through 20 in 5 million.
- **What is one unit of the budget?** One update, which works out one action's estimate in one state afresh. It's a count of updates and not of time. One update, or one `recommend` with a changed list, can visit every action that has led to its state, which takes milliseconds for 100,000 of them. The alternative is to count those visits, and spread a pass over several steps.
- **Should a state that can never be acted in keep the initial value?** It does, whether a time limit always stops the episode there or its list is empty, since neither is a true ending. If the initial value is high, the learner then heads there forever: in one such world it earned 3 in 100,000 episodes, where it could have earned 1 in each. The alternatives are to take an empty list as an ending, and to let the initial value fade with each arrival.
- **Should a report update its own estimate at once, outside the budget?** Here it waits its turn like any other change. So even an action that truly ended reads as the initial value for a while, and noisy rewards elsewhere can keep `best_known` wrong about it for thousands of steps.

## Rules that must always hold
1. I'm only ever recommended an action that I listed as allowed, and I always get one if I listed any.
2. A true ending has no future value. An episode that was only cut short keeps the value of the state where it stopped, even if I then list nothing.
3. The counts are exactly what I reported. Replaying never changes them.
4. Planning never makes more updates than its budget.
5. The budget goes first where it changes an estimate most, and work that doesn't fit is kept for later.
6. An action's bonus grows while I don't try it, and never leaks into the estimates.
7. A report that's refused changes nothing.
8. No valid call panics or hangs.
9. If I stop reporting and keep planning, the backlog empties, whatever lists I gave.
10. Once a state has a list, only the actions in its remembered lists count toward what it's worth.

## Other rules
- In `recommend`, a tie goes to the action that has waited longest, and untried actions go in the order listed. In `best_known`, a tie goes to the first one listed.
- A recommendation isn't a try. Only `observe` resets a bonus or makes the others grow.
- The order of a list doesn't matter to what its state is worth, so reordering one doesn't count as varying it.
