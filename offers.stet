// The lists of allowed actions that one state remembers, which decide what planning takes the state
// to be worth.
//
// Only what's saved calls them offers. Users' programs record this file's name and its type's, so a
// new name for either would stop their releases until they ran `stet accept`.

import bytes { Bytes }
import ./model { PairId }

// How many of its latest lists a state remembers.
const max_lists = 20

pub type Repeats = Int where 0 <= it <= max_lists

// The lists, oldest first, are the earlier ones and then the repeats of the latest. So a state
// whose lists never vary stores just one, and planning only looks at that.
pub type Offers {
  pub readonly earlier: List<List<PairId>> = [],
  // Until there's a list, this holds the pairs that have been reported, and `repeats` is 0.
  pub readonly latest: List<PairId> = [],
  pub readonly repeats: Repeats = 0,
}
  claim @earlier.size + @repeats <= max_lists
  claim @repeats > 0 or @earlier.is_empty()

pub Offers is Bytes

internal fn Offers.new() -> Offers { Offers {} }

internal fn Offers.list_count(self) -> Int { @earlier.size + @repeats }

// Returns whether the state has had a report or a list, even an empty one.
internal fn Offers.is_explored(self) -> Bool { @list_count() > 0 or not @latest.is_empty() }

// Returns whether every pair in every list passes a test.
internal fn Offers.all(self, passes: pure fn(PairId) -> Bool) -> Bool {
  @latest.all(passes) and @earlier.all(list => list.all(passes))
}

// Adds a list, and forgets the oldest if there's no room for it.
internal fn Offers.remember(edit self, take list: List<PairId>) {
  claim @has_remembered(old self, list)
  claim every pair: PairId {
    if @has(pair) { list.has(pair) or (old self).has(pair) }
  }

  // While the lists don't vary, just one is stored.
  claim if old @earlier.is_empty() and (old @repeats == 0 or list == old @latest) {
    @earlier.is_empty()
  }

  if @list_count() == max_lists {
    if @earlier.is_empty() { @repeats -= 1 } else { _ = @earlier.remove(0) }
  }

  if list != @latest {
    @earlier.grow_by(@repeats, @latest)
    @latest = list
    @repeats = 0
  }

  @repeats += 1
}

// Adds a reported pair to the latest list, and to no earlier one, unless it's there already.
internal fn Offers.join(edit self, pair: PairId) {
  claim @has_joined(old self, pair)
  claim every other: PairId { @has(other) == (other == pair or (old self).has(other)) }
  claim if (old @latest).has(pair) { identical(self, old self) }

  if @latest.has(pair) { return }
  if @repeats > 1 {
    @earlier.grow_by(@repeats - 1, @latest)
    @repeats = 1
  }

  @latest.push(pair)
}

// The claims are written in terms of these definitions.

// One of the remembered lists, counting from the oldest.
internal spec fn Offers.list_at(self, at: Int) -> [PairId] {
  if 0 <= at < @earlier.size { @earlier[at] } else { @latest }
}

internal spec fn Offers.has(self, pair: PairId) -> Bool {
  @latest.has(pair) or any list in @earlier { list.has(pair) }
}

// The state has had neither a list nor a report.
internal spec fn Offers.is_unexplored(self) -> Bool { @repeats == 0 and @latest.is_empty() }

// It has this list, and before that the latest 19 that it had.
internal spec fn Offers.has_remembered(self, before: Offers, list: [PairId]) -> Bool {
  kept = min(before.list_count(), 19)
  @list_count() == kept + 1 and @latest == list and every at in 0..kept {
    @list_at(at) == before.list_at(before.list_count() - kept + at)
  }
}

internal spec fn Offers.has_joined(self, before: Offers, pair: PairId) -> Bool {
  @list_count() == before.list_count()
    and @latest == (if before.latest.has(pair) { before.latest } else { before.latest + [pair] })
    and every at in 0..@list_count() - 1 { @list_at(at) == before.list_at(at) }
}
