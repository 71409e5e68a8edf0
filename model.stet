// The learned model: counts of what really happened. It holds no estimates, and planning only ever
// reads it.

// A state's position in Model.states. Nothing is ever removed, so positions don't change. A Map has
// fewer than 2^32 entries.
pub type StateId = distinct Int where 0 <= it < 1 << 32

// A pair is one action in one state. This is its position in Model.pairs.
pub type PairId = distinct Int where 0 <= it < 1 << 32

pub type Count = Int where it >= 0

// What has come of one pair.
pub type Tally {
  pub readonly tries: Count = 0,
  // How many tries truly ended the episode.
  pub readonly endings: Count = 0,
  // How many tries led to each next state.
  pub readonly arrivals: Map<StateId, Count> = Map(),
  pub readonly total_reward: F64 = 0.0,
  // The number of the step that was the latest try. The first step is 1.
  last_step: Count = 0,
}
  // Each try has exactly one outcome.
  claim @tries == @endings + @arrivals.values().sum()
  claim every _, count in @arrivals { count > 0 }

pub type Model<State: Key + Copy + Owned, Action: Key + Copy + Owned> {
  // Each state, with the pairs that have led to it.
  states: Map<State, List<PairId>>,
  pairs: Map<(StateId, Action), Tally>,
  // How many transitions have been recorded.
  pub readonly steps: Count,
}
  // No count names a state that hasn't been added, so a new state starts with none.
  claim every key, tally in @pairs {
    Int(key.0) < @states.size and every next, _ in tally.arrivals { Int(next) < @states.size }
  }
  // A state's predecessors are just the pairs that have led to it, each once.
  claim every state: StateId, pair: PairId {
    if Int(state) < @states.size {
      @states.value_at(Int(state)).count_of(pair)
        == Int(Int(pair) < @pairs.size and @pairs.value_at(Int(pair)).arrivals.has(state))
    }
  }

pub fn Model.new() -> Model<State, Action> { Model { states: Map(), pairs: Map(), steps: 0 } }

pub fn Model.state_count(self) -> Size { @states.size }

pub fn Model.pair_count(self) -> Size { @pairs.size }

pub fn Model.find_state(self, state: State) -> StateId? { StateId(try @states.position(state)) }

pub fn Model.find_pair(self, state: State, action: Action) -> PairId? {
  PairId(try @pairs.position((try @find_state(state), action)))
}

pub fn Model.tries(self, state: State, action: Action) -> Int {
  pair = @find_pair(state, action) else return 0
  @tally(pair).tries
}

pub fn Model.endings(self, state: State, action: Action) -> Int {
  pair = @find_pair(state, action) else return 0
  @tally(pair).endings
}

pub fn Model.arrivals(self, state: State, action: Action, next: State) -> Int {
  pair = @find_pair(state, action) else return 0
  reached = @find_state(next) else return 0
  @tally(pair).arrivals.get(reached) else 0
}

pub spec fn Model.has_counts_of(self, other: Model<State, Action>) -> Bool {
  @steps == other.steps
    and (every state: State, action: Action { @tries(state, action) == other.tries(state, action) })
    and (every state: State, action: Action {
      @endings(state, action) == other.endings(state, action)
    })
    and every state: State, action: Action, next: State {
      @arrivals(state, action, next) == other.arrivals(state, action, next)
    }
}

pub fn Model.find_or_add_state(edit self, state: State) -> StateId {
  claim @find_state(state) == result
  claim @has_counts_of(old self)

  StateId(@states.position_or_insert(state, []))
}

pub fn Model.find_or_add_pair(edit self, state: StateId, action: Action) -> PairId {
  require Int(state) < @state_count()

  claim @pairs.position((state, action)) == Int(result)
  claim @has_counts_of(old self)

  PairId(@pairs.position_or_insert((state, action), Tally {}))
}

pub fn Model.state_of(self, pair: PairId) -> StateId { @pairs.key_at(Int(pair)).0 }

pub fn Model.tally(self, pair: PairId) -> read Tally { @pairs.value_at(Int(pair)) }

// Returns how many transitions, in any state, have been recorded since this pair's latest try.
pub fn Model.steps_since_try(self, pair: PairId) -> Int { @steps - @tally(pair).last_step }

// Returns each pair that has led to this state, once.
pub fn Model.predecessors(self, state: StateId) -> [PairId] {
  claim every pair: PairId { result.count_of(pair) == Int(@has_led_to(pair, state)) }
  claim every pair: PairId { result.has(pair) == @has_led_to(pair, state) }

  @states.value_at(Int(state))
}

pub spec fn Model.has_led_to(self, pair: PairId, state: StateId) -> Bool {
  Int(pair) < @pair_count() and @tally(pair).arrivals.has(state)
}

// Counts one real transition. A true ending has no next state.
pub fn Model.record(edit self, pair: PairId, reward: F64, next: StateId?) {
  require if next is some(state) { Int(state) < @state_count() }

  claim @steps == old @steps + 1
  claim every s: State, a: Action {
    @tries(s, a) == (old self).tries(s, a) + Int((old self).find_pair(s, a) == pair)
  }

  claim every s: State, a: Action {
    @endings(s, a)
      == (old self).endings(s, a) + Int((old self).find_pair(s, a) == pair and next is none)
  }

  claim every s: State, a: Action, n: State {
    @arrivals(s, a, n)
      == (old self).arrivals(s, a, n) + Int(
        (old self).find_pair(s, a) == pair and next is not none and (old self).find_state(n) == next
      )
  }

  @steps += 1
  edit tally = @pairs.value_at(Int(pair))
  if next is some(state) and not tally.arrivals.has(state) {
    @states.value_at(Int(state)).push(pair)
  }

  tally.add(@steps, reward, next)
}

fn Tally.add(edit self, step: Count, reward: F64, next: StateId?) {
  @tries += 1
  @last_step = step
  @total_reward += reward
  if next is some(state) { @arrivals.get_or_insert(state, 0) += 1 } else { @endings += 1 }
}

// Returns the share of the tries that led to a state, which has to be one of the arrivals.
pub fn Tally.chance_of(self, next: StateId) -> F64 { F64(@arrivals[next]) / F64(@tries) }
