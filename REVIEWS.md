# Reviews

## 2027-01-08, at 0a336f2
I found three bugs, all in the changes of type that README.md says a save survives. I found none in learning, planning or margins.

### What I tried
- 300 random runs of 600 calls, against a separate model of the rules. They had many ties, empty lists, repeated actions, refused reports, all three outcomes, new options, and margins from 0 to 1e250. All 89,991 recommendations and the settled estimates agreed, and so did a twin that was restored after every call.
- About 30 kinds of saved state and changes to them, and the three below in a program that adds the package.
- Chains of up to 100,000 states against their known values, and the times for large grids, hubs and lists of actions.
- The gaps that README.md and NOTES.md name, which are under "For the owner".

### Bugs
In 1 and 2, a program that ran `stet accept` on its old types is stopped by the compiler, with `old-bytes`. One that has only been built, as the demo is, gets the wrong data without warning.

**1. A record's `upgrade` is skipped if the record is inside the state's type.**
- **Input:** the states are `type Place is Bytes = home | at(Shelf)`, where `Shelf { stock }` counts dozens, and its line says `is_saved = true`. Report in `at(Shelf { stock: 1 })` and `at(Shelf { stock: 12 })`, and save. Give Shelf's line `version = 2` and an `upgrade` that multiplies the stock by 12, and restore.
- **Right answer:** the stocks are 12 and 144. README.md says that a save survives a change to a record "if its line has a new `version`, an `upgrade` and `is_saved = true`".
- **What it did:** it restored, with stocks of 1 and 12. So what was learned for 144 items now answers for 12. The upgrade is also skipped if Shelf is a field of another record. It runs if Shelf is the state, is in a tuple or a list, or is in a type that says `is_saved` too.

**2. Reordering a case's named fields swaps their values.**
- **Input:** the actions are `type Move is Bytes = wait | ship(source: Int, target: Int)`. Report that `ship(source: 1, target: 2)` paid 9, and save. Change the case to `ship(target: Int, source: Int)`, and restore.
- **Right answer:** the action still ships from 1 to 2. README.md says that a save survives "reordering cases or fields", and doesn't limit that to a record's.
- **What it did:** it restored, and the action ships from 2 to 1. Likewise, a save should survive "adding a field that's optional", but adding `note: Int?` to the case gets it refused.

**3. Widening an integer to i128 can get a save refused.**
- **Input:** a `Learner<u64, Int>` reports once in state 7, and saves. Restore that as a `Learner<i128, Int>`, as when a board outgrows 64 bits.
- **Right answer:** it restores, with state 7. README.md says that a save survives "widening an integer".
- **What it did:** `stet accept` and `stet release` passed both times, and then `restore` failed with `:unreadable_states`. It's the same from Int states, and from a record's u64 field that holds its largest value. The widenings within 64 bits that I tried all worked.

### For the owner
These follow the rules as they're written, but could hurt a user. The first four are new.

| Case | What happened |
|-|-|
| Planning until the backlog is 0, as README.md advises, on a large world. I reported each of four moves once in a 500 by 500 grid, paying -1 a step, with an ending in the last corner and the default options. | It took 169 million updates and 127 s. README.md's costs don't mention this. |
| Learning from a log in which one state has very many actions, each reported once. | The time is quadratic: 6 s for 50,000 actions, 23 s for 100,000 and 87 s for 200,000. |
| A state has a `skip` field that isn't at its default. | README.md warns that two states that differ only there get the save refused, and they do. With just one, the save restores, and that state has 0 tries. |
| The current action isn't in the list, which is the open question in NOTES.md. | Even a margin of 100 gives the ordinary recommendation, and not the supplier that was used before. |
| The shop pays 10, but buying is missing on the first visit. Staying home pays 1. | 10,000 episodes earned 9,999, where they could earn nearly 100,000. |
| A prize of 1,000 is 20 steps away, and stopping anywhere pays 1. | It wasn't found in 2 million steps. |
| The initial value is 10, and a walk that pays 0 is always cut short. Staying pays 1. | It walked in 9,999 of 10,000 episodes. |
| One action paid -0.1 and then another paid -0.5, while rewards elsewhere were noisy. | `best_known` gave the worse one for 2,717 steps. |

Earlier tickets accepted the last four.
