// What has been on offer in one state, which decides what planning takes the state to be worth.

import ./model { PairId }

pub type Offers {
  // The latest list, with any pair that's been reported since. Until there's a list, it's just the
  // pairs that have been reported.
  pub readonly latest: List<PairId> = [],
  pub readonly has_list: Bool = false,
}

internal fn Offers.new() -> Offers { Offers {} }

// Returns whether the state has had neither a list nor a report.
internal fn Offers.is_unexplored(self) -> Bool { not @has_list and @latest.is_empty() }

internal fn Offers.remember(edit self, take list: List<PairId>) {
  @latest = list
  @has_list = true
}

// Adds a reported pair to the latest list, unless it's there already.
internal fn Offers.join(edit self, pair: PairId) { @latest.push_unique(pair) }

// The planner's claims are written in terms of these definitions.

internal spec fn Offers.has_remembered(self, list: [PairId]) -> Bool {
  @has_list and @latest == list
}

internal spec fn Offers.has_joined(self, before: Offers, pair: PairId) -> Bool {
  @has_list == before.has_list
    and @latest == if before.latest.has(pair) { before.latest } else { before.latest + [pair] }
}
