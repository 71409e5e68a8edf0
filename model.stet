// The learned model: counts of what really happened. It holds no estimates, and planning only ever
// reads it.

part model_saving

import bytes { Bytes }
import ./envelope { RestoreError }
import ./options { max_reward }

// No Map's size is more than this.
const max_ids = 1 << 56

// A state's position in Model.states. Nothing is ever removed, so positions don't change.
pub type StateId = distinct Int where 0 <= it < max_ids

// A pair is one action in one state. This is its position in Model.pairs.
pub type PairId = distinct Int where 0 <= it < max_ids

// Generic code indexes through these two, so that it has no guards of its own (see sweeping.stet).
internal fn StateId.position(self, state_count: Size) -> Int {
  proved require Int(self) < state_count

  if Int(self) < state_count { Int(self) } else { never }
}

internal fn PairId.position(self, pair_count: Size) -> Int {
  proved require Int(self) < pair_count

  if Int(self) < pair_count { Int(self) } else { never }
}

pub type Count = Int where it >= 0

// What has come of one pair.
pub type Tally {
  pub readonly tries: Count = 0,
  // How many tries truly ended the episode.
  pub readonly endings: Count = 0,
  // How many tries led to each next state.
  pub readonly arrivals: Map<StateId, Count> = Map(),
  pub readonly total_reward: F64 = 0.0,
  // The number of the step that was the latest try. The first step is 1.
  last_step: Count = 0,
}
  // Each try has exactly one outcome.
  claim @tries == @endings + @arrivals.values().sum()
  claim every _, count in @arrivals { count > 0 }
  claim (@last_step == 0) == (@tries == 0)

pub type Model<State: Key + Copy + Owned, Action: Key + Copy + Owned> {
  // Each state, with the pairs that have led to it.
  states: Map<State, List<PairId>>,
  pairs: Map<(StateId, Action), Tally>,
  // The pair that was tried last in each state, by the state's id. The tallies imply this, but only
  // a search of every state's pairs would find it there.
  current_pairs: List<PairId?>,
  // How many transitions have been recorded.
  pub readonly steps: Count,
}
  // No count names a state that hasn't been added, so a new state starts with none.
  claim every key, tally in @pairs {
    Int(key.0) < @states.size and every next, _ in tally.arrivals { Int(next) < @states.size }
  }
  claim every _, tally in @pairs { tally.tries <= tally.last_step <= @steps }
  // A state's predecessors are just the pairs that have led to it, each once.
  claim every state: StateId, pair: PairId {
    if Int(state) < @states.size {
      @states.value_at(Int(state)).count_of(pair)
        == Int(Int(pair) < @pairs.size and @pairs.value_at(Int(pair)).arrivals.has(state))
    }
  }
  // A state's current pair is one that was tried there, and no other was tried later.
  claim @current_pairs.size == @states.size
  claim every state, current in @current_pairs {
    if current is some(pair) {
      Int(pair) < @pairs.size
        and Int(@pairs.key_at(Int(pair)).0) == state
        and @pairs.value_at(Int(pair)).tries > 0
    }
  }
  claim every at in 0..@pairs.size {
    if @pairs.value_at(at).tries > 0 {
      @current_pairs.get(Int(@pairs.key_at(at).0)) is some(some(current))
        and Int(current) < @pairs.size
        and gives_way(at, @pairs.value_at(at), Int(current), @pairs.value_at(Int(current)))
    }
  }

// The first pair was tried before the second. If they tie, as in a forged save, its id is no lower.
spec fn gives_way(id: Int, tally: Tally, other_id: Int, other: Tally) -> Bool {
  tally.last_step < other.last_step or (tally.last_step == other.last_step and id >= other_id)
}

internal fn Model.new() -> Model<State, Action> {
  Model { states: Map(), pairs: Map(), current_pairs: [], steps: 0 }
}

internal fn Model.state_count(self) -> Size { @states.size }

internal fn Model.pair_count(self) -> Size { @pairs.size }

internal fn Model.find_state(self, state: State) -> StateId? {
  StateId(try @states.position(state))
}

internal fn Model.find_pair(self, state: State, action: Action) -> PairId? {
  PairId(try @pairs.position((try @find_state(state), action)))
}

internal fn Model.tries(self, state: State, action: Action) -> Int {
  pair = @find_pair(state, action) else return 0
  @tally(pair).tries
}

internal fn Model.endings(self, state: State, action: Action) -> Int {
  pair = @find_pair(state, action) else return 0
  @tally(pair).endings
}

internal fn Model.arrivals(self, state: State, action: Action, next: State) -> Int {
  pair = @find_pair(state, action) else return 0
  reached = @find_state(next) else return 0
  @tally(pair).arrivals.get(reached) else 0
}

// Returns the action in the latest transition from this state, or none if there hasn't been one.
internal fn Model.current_action(self, state: State) -> Action? {
  origin = try @find_state(state)
  pair = try @current_pairs[origin.position(@current_pairs.size)]
  @pairs.key_at(pair.position(@pairs.size)).1
}

// Returns each state that has a tried pair, with those pairs' actions, all in order of their ids.
internal fn Model.reported(self) -> List<(State, List<Action>)> {
  claim @is_reported_in(result)

  actions = @tried_actions()
  var found = List<(State, List<Action>)>()
  for at in 0..@states.size {
    invariant every entry in found {
      @states.position(entry.0) is some(id)
        and id < at
        and entry.1 == actions[id]
        and not entry.1.is_empty()
    }

    invariant every done in 0..at {
      actions[done].is_empty() or any entry in found { entry.0 == @states.key_at(done) }
    }

    if not actions[at].is_empty() { found.push((@states.key_at(at), actions[at])) }
  }

  found
}

// Returns the actions that have been tried in each state, by its id.
fn Model.tried_actions(self) -> List<List<Action>> {
  claim result.size == @states.size
  claim @lists_tried(result, @pairs.size)

  var actions = List.filled(@states.size, List<Action>())
  for at in 0..@pairs.size {
    invariant actions.size == @states.size and @lists_tried(actions, at)

    (state, action) = @pairs.key_at(at)
    if @pairs.value_at(at).tries > 0 { actions[state.position(actions.size)].push(action) }
  }

  actions
}

// Each state's list has the actions of those of the first few pairs that have been tried there.
spec fn Model.lists_tried(self, lists: [List<Action>], count: Int) -> Bool {
  every state: StateId, action: Action {
    if Int(state) < lists.size {
      lists[Int(state)].has(action)
        == (@pairs.position((state, action)) is some(at)
          and at < count
          and @pairs.value_at(at).tries > 0)
    }
  }
}

// The listing has each action that's been tried, under its state, and nothing else.
internal spec fn Model.is_reported_in(self, listing: [(State, List<Action>)]) -> Bool {
  (every entry in listing {
    not entry.1.is_empty()
      and every action: Action { entry.1.has(action) == (@tries(entry.0, action) > 0) }
  })
    and every state: State, action: Action {
      if @tries(state, action) > 0 {
        any entry in listing { entry.0 == state }
      }
    }
}

internal spec fn Model.total_reward(self, state: State, action: Action) -> F64 {
  pair = @find_pair(state, action) else return 0.0
  @tally(pair).total_reward
}

internal spec fn Model.last_step(self, state: State, action: Action) -> Int {
  pair = @find_pair(state, action) else return 0
  @tally(pair).last_step
}

internal spec fn Model.has_counts_of(self, other: Model<State, Action>) -> Bool {
  @steps == other.steps
    and (every state: State, action: Action {
      @last_step(state, action) == other.last_step(state, action)
    })
    and (every state: State, action: Action {
      identical(@total_reward(state, action), other.total_reward(state, action))
    })
    and (every state: State, action: Action { @tries(state, action) == other.tries(state, action) })
    and (every state: State, action: Action {
      @endings(state, action) == other.endings(state, action)
    })
    and every state: State, action: Action, next: State {
      @arrivals(state, action, next) == other.arrivals(state, action, next)
    }
}

internal spec fn Model.has_current_actions_of(self, other: Model<State, Action>) -> Bool {
  every state: State { @current_action(state) == other.current_action(state) }
}

// It has the earlier model's ids and tallies, and any pair that it has gained is untried.
internal spec fn Model.extends(self, earlier: Model<State, Action>) -> Bool {
  @states.size >= earlier.states.size
    and @pairs.size >= earlier.pairs.size
    and (every state: State, action: Action {
      found = @find_pair(state, action)
      earlier.find_pair(state, action)
        == if found is some(pair) and Int(pair) < earlier.pairs.size { found } else { none }
    })
    and (every state: State {
      found = @find_state(state)
      earlier.find_state(state)
        == if found is some(id) and Int(id) < earlier.states.size { found } else { none }
    })
    and (every at in 0..earlier.states.size { @states.key_at(at) == earlier.states.key_at(at) })
    and every at in 0..@pairs.size {
      if at < earlier.pairs.size {
        @pairs.key_at(at) == earlier.pairs.key_at(at)
          and identical(@pairs.value_at(at), earlier.pairs.value_at(at))
      } else {
        identical(@pairs.value_at(at), Tally {})
      }
    }
}

internal fn Model.find_or_add_state(edit self, state: State) -> StateId {
  claim @find_state(state) == result
  claim @has_counts_of(old self) and @has_current_actions_of(old self) and @extends(old self)

  id = StateId(@states.position_or_insert(state, []))
  @current_pairs.grow_to(@states.size, none)
  id
}

internal fn Model.find_or_add_pair(edit self, state: StateId, action: Action) -> PairId {
  proved require Int(state) < @state_count()

  claim @pairs.position((state, action)) == Int(result)
  claim @has_counts_of(old self) and @has_current_actions_of(old self) and @extends(old self)

  PairId(@pairs.position_or_insert((state, action), Tally {}))
}

internal fn Model.find_or_add_pairs(edit self, state: StateId, actions: [Action]) -> List<PairId> {
  proved require Int(state) < @state_count()
  claim result.size == actions.size
  claim every at, pair in result {
    @is_in(pair, state) and @pairs.key_at(Int(pair)).1 == actions[at]
  }

  claim @has_counts_of(old self) and @has_current_actions_of(old self) and @extends(old self)

  var found = List<PairId>()
  found.reserve(actions.size)
  for done, action in actions {
    invariant found.size == done
    invariant every at, pair in found {
      @is_in(pair, state) and @pairs.key_at(Int(pair)).1 == actions[at]
    }

    invariant @has_counts_of(old self) and @has_current_actions_of(old self) and @extends(old self)

    found.push(@find_or_add_pair(state, action))
  }

  found
}

internal fn Model.state_of(self, pair: PairId) -> StateId {
  proved require Int(pair) < @pair_count()

  @pairs.key_at(pair.position(@pairs.size)).0
}

internal fn Model.tally(self, pair: PairId) -> read Tally {
  proved require Int(pair) < @pair_count()

  @pairs.value_at(pair.position(@pairs.size))
}

// Returns how many transitions, in any state, have been recorded since this pair's latest try.
internal fn Model.steps_since_try(self, pair: PairId) -> Int {
  proved require Int(pair) < @pair_count()

  @steps - @tally(pair).last_step
}

// Returns each pair that has led to this state, once.
internal fn Model.predecessors(self, state: StateId) -> [PairId] {
  proved require Int(state) < @state_count()
  claim every pair: PairId { result.count_of(pair) == Int(@has_led_to(pair, state)) }
  claim every pair: PairId { result.has(pair) == @has_led_to(pair, state) }

  @states.value_at(state.position(@states.size))
}

internal spec fn Model.is_in(self, pair: PairId, state: StateId) -> Bool {
  Int(pair) < @pairs.size and @pairs.key_at(Int(pair)).0 == state
}

internal spec fn Model.is_tried(self, pair: PairId) -> Bool {
  Int(pair) < @pairs.size and @pairs.value_at(Int(pair)).tries > 0
}

internal spec fn Model.has_led_to(self, pair: PairId, state: StateId) -> Bool {
  Int(pair) < @pairs.size and @pairs.value_at(Int(pair)).arrivals.has(state)
}

// Counts one real transition. A true ending has no next state.
internal fn Model.record(edit self, pair: PairId, reward: F64, next: StateId?) {
  proved require if next is some(state) { Int(state) < @state_count() }
  proved require Int(pair) < @pair_count()

  // No id changes, and nor does any other tally.
  claim @state_count() == (old self).state_count() and @pair_count() == (old self).pair_count()
  claim every s: State, a: Action { @find_pair(s, a) == (old self).find_pair(s, a) }
  claim every s: State { @find_state(s) == (old self).find_state(s) }
  claim @is_tried(pair)
  claim every other: PairId {
    if Int(other) < @pair_count() {
      @state_of(other) == (old self).state_of(other)
        and (other == pair or identical(@tally(other), (old self).tally(other)))
    }
  }

  // The pair becomes its state's current one.
  claim every state, current in @current_pairs {
    current == if state == Int(@state_of(pair)) { some(pair) } else { (old @current_pairs)[state] }
  }

  claim @steps == old @steps + 1
  claim every s: State, a: Action {
    @tries(s, a) == (old self).tries(s, a) + Int((old self).find_pair(s, a) == pair)
  }

  claim every s: State, a: Action {
    @endings(s, a)
      == (old self).endings(s, a) + Int((old self).find_pair(s, a) == pair and next is none)
  }

  claim every s: State, a: Action, n: State {
    @arrivals(s, a, n)
      == (old self).arrivals(s, a, n) + Int(
        (old self).find_pair(s, a) == pair and next is not none and (old self).find_state(n) == next
      )
  }

  claim every s: State, a: Action {
    before = (old self).total_reward(s, a)
    identical(
      @total_reward(s, a),
      if (old self).find_pair(s, a) == pair { before + reward } else { before },
    )
  }

  claim every s: State, a: Action {
    @last_step(s, a)
      == if (old self).find_pair(s, a) == pair { @steps } else { (old self).last_step(s, a) }
  }

  origin = @state_of(pair)
  @steps = next_step(@steps)
  @current_pairs[origin.position(@current_pairs.size)] = pair
  edit tally = @pairs.value_at(pair.position(@pairs.size))
  if next is some(state) and not tally.arrivals.has(state) {
    @states.value_at(state.position(@states.size)).push(pair)
  }

  tally.add(@steps, reward, next)
}

// This is the one place that can panic, on report number 2^63. No other count is larger.
fn next_step(steps: Count) -> Count { steps.checked_add(1) else panic("too many reports to count") }

fn Tally.add(edit self, step: Count, reward: F64, next: StateId?) {
  proved require @tries < step

  @tries += 1
  @last_step = step
  @total_reward += reward
  if next is some(state) { @arrivals.get_or_insert(state, 0) += 1 } else { @endings += 1 }
}

// Returns the share of the tries that led to a state, which has to be one of the arrivals.
internal fn Tally.chance_of(self, next: StateId) -> F64 {
  proved require @arrivals.has(next)

  F64(@arrivals[next]) / F64(@tries)
}
