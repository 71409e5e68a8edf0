# Reviews

## 2027-01-08, at 0a336f2
I found three bugs, all in the changes of type that README.md says a save survives. I found none in learning, planning or margins.

### What I tried
- 300 random runs of 600 calls, against a separate model of the rules. They had many ties, empty lists, repeated actions, refused reports, all three outcomes, new options, and margins from 0 to 1e250. All 89,991 recommendations and the settled estimates agreed, and so did a twin that was restored after every call.
- About 30 kinds of saved state and changes to them, and the three below in a program that adds the package.
- Chains of up to 100,000 states against their known values, and the times for large grids, hubs and lists of actions.
- The gaps that README.md and NOTES.md name, which are under "For the owner".

### Bugs
In 1 and 2, a program that ran `stet accept` on its old types is stopped by the compiler, with `old-bytes`. One that has only been built, as the demo is, gets the wrong data without warning.

**1. A record's `upgrade` is skipped if the record is inside the state's type.**
- **Input:** the states are `type Place is Bytes = home | at(Shelf)`, where `Shelf { stock }` counts dozens, and its line says `is_saved = true`. Report in `at(Shelf { stock: 1 })` and `at(Shelf { stock: 12 })`, and save. Give Shelf's line `version = 2` and an `upgrade` that multiplies the stock by 12, and restore.
- **Right answer:** the stocks are 12 and 144. README.md says that a save survives a change to a record "if its line has a new `version`, an `upgrade` and `is_saved = true`".
- **What it did:** it restored, with stocks of 1 and 12. So what was learned for 144 items now answers for 12. The upgrade is also skipped if Shelf is a field of another record. It runs if Shelf is the state, is in a tuple or a list, or is in a type that says `is_saved` too.

**2. Reordering a case's named fields swaps their values.**
- **Input:** the actions are `type Move is Bytes = wait | ship(source: Int, target: Int)`. Report that `ship(source: 1, target: 2)` paid 9, and save. Change the case to `ship(target: Int, source: Int)`, and restore.
- **Right answer:** the action still ships from 1 to 2. README.md says that a save survives "reordering cases or fields", and doesn't limit that to a record's.
- **What it did:** it restored, and the action ships from 2 to 1. Likewise, a save should survive "adding a field that's optional", but adding `note: Int?` to the case gets it refused.

**3. Widening an integer to i128 can get a save refused.**
- **Input:** a `Learner<u64, Int>` reports once in state 7, and saves. Restore that as a `Learner<i128, Int>`, as when a board outgrows 64 bits.
- **Right answer:** it restores, with state 7. README.md says that a save survives "widening an integer".
- **What it did:** `stet accept` and `stet release` passed both times, and then `restore` failed with `:unreadable_states`. It's the same from Int states, and from a record's u64 field that holds its largest value. The widenings within 64 bits that I tried all worked.

### For the owner
These follow the rules as they're written, but could hurt a user. The first four are new.

| Case | What happened |
|-|-|
| Planning until the backlog is 0, as README.md advises, on a large world. I reported each of four moves once in a 500 by 500 grid, paying -1 a step, with an ending in the last corner and the default options. | It took 169 million updates and 127 s. README.md's costs don't mention this. |
| Learning from a log in which one state has very many actions, each reported once. | The time is quadratic: 6 s for 50,000 actions, 23 s for 100,000 and 87 s for 200,000. |
| A state has a `skip` field that isn't at its default. | README.md warns that two states that differ only there get the save refused, and they do. With just one, the save restores, and that state has 0 tries. |
| The current action isn't in the list, which is the open question in NOTES.md. | Even a margin of 100 gives the ordinary recommendation, and not the supplier that was used before. |
| The shop pays 10, but buying is missing on the first visit. Staying home pays 1. | 10,000 episodes earned 9,999, where they could earn nearly 100,000. |
| A prize of 1,000 is 20 steps away, and stopping anywhere pays 1. | It wasn't found in 2 million steps. |
| The initial value is 10, and a walk that pays 0 is always cut short. Staying pays 1. | It walked in 9,999 of 10,000 episodes. |
| One action paid -0.1 and then another paid -0.5, while rewards elsewhere were noisy. | `best_known` gave the worse one for 2,717 steps. |

Earlier tickets accepted the last four.

## 2027-01-08, at 5ab6c64
This second review looked where the first didn't. I found two more bugs, both in restoring a save after its types have changed, and none in learning, planning or margins. The code hasn't changed, so the three above are still open.

### What I tried
- 27 kinds of state and action, such as `()`, optionals, empty records, odd text and Decimals. Each got 1,500 random calls, was restored after every one, and agreed with a twin that used Ints.
- 30 changes of type, including two upgrades in a row, rollbacks, and renames inside another type.
- Ten types that contain themselves, at each depth under 300. Every save that was made restored.
- Saves handed back and forth between JavaScript and Wasm builds, with learning in between. All 20 runs ended with a native build's size and checksum.
- 232,190 forgeries with a run of bytes cut out or replaced, as by a huge table or deep nesting. None panicked or hung.
- A save of 2.3 GB, and a million states in a hub or with keys that might hash alike. For those million, saving, restoring, new options and listing each took about 2 s at most.
- 36 branching worlds of up to 10,000 states, against their known values. Every estimate was within README.md's bound.
- Releasing a program that adds the package, says `must only panic explicitly`, and uses margins, saves and new options.

### Bugs
In both, a program that ran `stet accept` on its old types is stopped by the compiler, with `old-bytes`. One that has only been built gets the wrong data without warning.

**1. An `upgrade` is run on values that are already up to date.** This is the reverse of bug 1 above.
- **Input:** the states are `data Store is Bytes { shelf: Shelf, floor: u8 }`. Shelf's line already has `version = 2`, `is_saved = true` and an `upgrade` from dozens, which multiplies the stock by 12. In a new learner, report that a stock of 1 paid -5 and a stock of 12 paid 9, and save. Then number the floors from 1, by giving Store's line `version = 2`, `is_saved = true` and an `upgrade` that adds 1 to the floor and keeps the shelf. Leave Shelf as it is, and restore.
- **Right answer:** the stocks are still 1 and 12. That's just how README.md says to change a record.
- **What it did:** it restored, with stocks of 12 and 144. So the estimate for a stock of 12 is -5, where it was 9. Adding only `is_saved = true` to Store does the same, and a user might do that to avoid bug 1 above. The stocks are right if Store said `is_saved` before the save was made.

**2. A removed case can restore as an unrelated new one.** This is rare.
- **Input:** the actions are `type Move is Bytes = wait | sell_shop`. Report that waiting paid 1 and `sell_shop` paid 9, and save. Change the type to `wait | drop_corn`, and restore.
- **Right answer:** it fails with `:unreadable_actions`, as it does for `wait | drop_rice`. README.md says that a save is refused "when you remove or just rename its case".
- **What it did:** it restored, and `best_known` gave `drop_corn`, which was never tried, with an estimate of 9. Going by `stet doc BYTES`, about one pair of names in 65,536 will do this.

### For the owner
These follow the rules as they're written, or fall in a gap that README.md names, but could hurt a user. Options that I don't give are the defaults.

| Case | What happened |
|-|-|
| Each episode starts in one state, whose action deals a hand that's never been seen. Playing the hand pays 0 or 1, and ends. | The time is quadratic, at one update a report: 9 s for 50,000 episodes, 36 s for 100,000 and 143 s for 200,000. README.md has no figure for an action that leads to very many states. |
| The ticket's two suppliers that both pay 1, with its margin of 0.105, but in many states that are visited in turn. | Reports from other states grow the bonus, and use up the margin. In 1,000 visits, a state switched 9 times by itself, 250 times as one of 100, and 999 times as one of 1,000. |
| The exploration is 0 and the margin is 1. The first supplier pays 1, and the second pays 0.5. | Trying the second made it the current action, and it was kept for 99,999 of 100,000 steps. The margin is weighed against one step's loss, so a user who sets it to the cost of one switch can lose far more. |
| Staying home pays 2, and walking to a shop pays 0. The shop gets 20 lists of one action that pays 1. Then a log has 10,000 reports of another that pays 10 there. | Reports only join the latest list, so the walk is worth 1.38 and not 9.5. `best_known` says to stay home. |
| Two episodes share a learner. One is cut short in the hall, the other continues to the hall, and then the first lists nothing there. | The empty list counts. After 100 rounds at a discount of 0.5, entering a hall that pays 9 was worth 2.25 and not 4.5. |
| One action pays -9e-7 and another pays 9e-7, 1,000 times each. | Both are under the tolerance, so both estimates stay 0 with no backlog, and `best_known` gives the losing one, which was listed first. |
| At a discount of 0.5, an action has led to 65,536 states that are each worth 1e9. Then it pays 400 once. | The update takes that for a rounding error. With no backlog, the estimate is off by 0.006, where `tolerance / (1 - discount)` is 0.000002. |
| The states change from `Int` to `Int?`, or from a record to an optional one. | The save is refused, though every value still fits. From `Text` to `Text?` works. README.md promises none of them. |
