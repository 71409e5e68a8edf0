// How a Model is saved and restored.

part of model

// Report number 2^63 panics, so a forged count mustn't be within reach of it. At a billion reports
// a second, it takes 146 years to get to this, and as long again to get from here to there.
const max_saved_steps = 1 << 62

pub Tally is Bytes

// The user's own values, which a SavedModel refers to by position.
pub data Keys<State: Owned, Action: Owned> {
  states: List<State>,
  // This has each action just once, so two that come to read alike are noticed even if no state has
  // both.
  actions: List<Action>,
}

// The states' current pairs are left out, since they follow from the tallies.
pub type SavedModel {
  pairs: List<SavedPair>,
  // The tallies don't give these lists' order, which decides how ties are queued.
  predecessors: List<List<PairId>>,
  steps: Count,
}

pub SavedModel is Bytes

data SavedPair { state: StateId, action: Size, tally: Tally }

internal fn Model.save(self) -> (Keys<State, Action>, SavedModel) {
  claim @is_saved_as(result.0, result.1)

  var actions = Map<Action, Size>(), pairs = List<SavedPair>()
  pairs.reserve(@pairs.size)
  for (state, action), tally in @pairs {
    invariant every at in 0..actions.size { actions.value_at(at) == at }
    invariant pairs.size == @pairs.size - _rest.size()
    invariant every at, pair in pairs {
      pair.stands_for(@pairs.key_at(at), @pairs.value_at(at), actions.keys())
    }

    pairs.push(SavedPair { state, action: actions.get_or_insert(action, actions.size), tally })
  }

  keys = Keys { states: @states.keys(), actions: actions.keys() }
  (keys, SavedModel { pairs, predecessors: @states.values(), steps: @steps })
}

internal fn Model.restore(keys: Keys<State, Action>, take saved: SavedModel) -> Model<State, Action>
    fails RestoreError {
  claim if succeeds { result.is_saved_as(keys, old saved) }

  if Set.of(keys.actions).size != keys.actions.size { fail :merged_actions }
  if not saved.is_consistent() { fail :damaged }
  current_pairs = find_current_pairs(saved.pairs, saved.predecessors.size)
  states = restore_states(keys.states, saved.predecessors)
  pairs = restore_pairs(saved.pairs, keys.actions)
  Model { states, pairs, current_pairs, steps: saved.steps }
}

fn restore_states<State: Key + Copy + Owned>(
  keys: [State],
  take predecessors: List<List<PairId>>,
) -> Map<State, List<PairId>> fails RestoreError {
  claim if succeeds {
    result.keys() == keys and result.values() == old predecessors
  }

  if keys.size != predecessors.size { fail :damaged }
  var states = Map<State, List<PairId>>()
  states.reserve(keys.size)
  for at, listed in take predecessors {
    invariant states.keys() == keys[..at] and states.values() == (old predecessors)[..at]

    if states.put(keys[at], listed) is not none { fail :merged_states }
  }

  states
}

fn restore_pairs<Action: Key + Copy + Owned>(
  take saved: List<SavedPair>,
  actions: [Action],
) -> Map<(StateId, Action), Tally> fails RestoreError {
  claim if succeeds { are_saved_as(result, old saved, actions) }

  var pairs = Map<(StateId, Action), Tally>()
  pairs.reserve(saved.size)
  for at, pair in take saved {
    invariant are_saved_as(pairs, (old saved)[..at], actions)

    action = actions.get(pair.action) else fail :damaged
    if pairs.put((pair.state, action), pair.tally) is not none { fail :damaged }
  }

  pairs
}

// Returns whether it keeps the rules that a Model does, which a forged save may not.
fn SavedModel.is_consistent(self) -> Bool {
  claim if result {
    every pair in @pairs { pair.is_within(@predecessors.size, @steps) }
  }

  claim if result { are_predecessors(@predecessors, @pairs, @pairs.size) }

  if @steps > max_saved_steps { return false }
  state_count = @predecessors.size
  if not @pairs.all(pair => pair.is_within(state_count, @steps)) { return false }
  found = find_predecessors(@pairs, state_count)
  for at, listed in @predecessors {
    if listed.sorted_by(pair => Int(pair)) != found[at] { return false }
  }

  true
}

// Rounding adds no more to a total than the rewards themselves do, so that at most doubles it.
fn SavedPair.is_within(self, state_count: Size, steps: Count) -> Bool {
  Int(@state) < state_count
    and @tally.arrivals.all((next, _) => Int(next) < state_count)
    and @tally.tries <= @tally.last_step <= steps
    and @tally.total_reward.abs() <= 2.0 * max_reward * F64(@tally.tries)
}

// Returns the pairs that have led to each state, in order of their ids.
fn find_predecessors(pairs: [SavedPair], state_count: Size) -> List<List<PairId>> {
  proved require every pair in pairs {
    every next, _ in pair.tally.arrivals { Int(next) < state_count }
  }

  claim result.size == state_count
  claim are_predecessors(result, pairs, pairs.size)

  var found = List.filled(state_count, List<PairId>())
  for at, pair in pairs {
    invariant found.size == state_count and are_predecessors(found, pairs, at)

    for next, _ in pair.tally.arrivals {
      invariant found.size == state_count
      invariant every state: StateId, other: PairId {
        if Int(state) < found.size {
          found[Int(state)].count_of(other) == Int(
            (Int(other) < at or (Int(other) == at and not _rest.has(state)))
              and pairs[Int(other)].tally.arrivals.has(state)
          )
        }
      }

      found[Int(next)].push(PairId(at))
    }
  }

  found
}

// Returns the pair that was tried last in each state. Only a forged save can have a tie, and that
// goes to the first.
fn find_current_pairs(pairs: [SavedPair], state_count: Size) -> List<PairId?> {
  proved require every pair in pairs { Int(pair.state) < state_count }
  claim result.size == state_count and are_current(result, pairs, pairs.size)

  var found: List<PairId?> = List.filled(state_count, none)
  var last_steps = List.filled(state_count, 0)
  for at, pair in pairs {
    // What's found is right for the pairs so far, and `last_steps` says when each was tried.
    invariant are_current(found, pairs, at)
    invariant every id, current in found {
      last_steps[id] == if current is some(latest) { pairs[Int(latest)].tally.last_step } else { 0 }
    }

    state = Int(pair.state)
    if pair.tally.last_step > last_steps[state] {
      found[state] = PairId(at)
      last_steps[state] = pair.tally.last_step
    }
  }

  found
}

// Each state has the one of the first few pairs that was tried there last, if any was.
spec fn are_current(found: [PairId?], pairs: [SavedPair], count: Int) -> Bool {
  (every state, current in found {
    if current is some(pair) {
      Int(pair) < min(count, pairs.size)
        and Int(pairs[Int(pair)].state) == state
        and pairs[Int(pair)].tally.tries > 0
    }
  })
    and every at in 0..min(count, pairs.size) {
      if pairs[at].tally.tries > 0 {
        found.get(Int(pairs[at].state)) is some(some(current))
          and Int(current) < pairs.size
          and gives_way(at, pairs[at].tally, Int(current), pairs[Int(current)].tally)
      }
    }
}

// Each state's list has just those of the first few pairs that have led to it, each once.
spec fn are_predecessors(lists: [List<PairId>], pairs: [SavedPair], count: Int) -> Bool {
  every state: StateId, pair: PairId {
    if Int(state) < lists.size {
      lists[Int(state)].count_of(pair)
        == Int(Int(pair) < min(count, pairs.size) and pairs[Int(pair)].tally.arrivals.has(state))
    }
  }
}

// They have the same ids, tallies and predecessors, and could only differ in their hash tables.
internal spec fn Model.has_entries_of(self, other: Model<State, Action>) -> Bool {
  @steps == other.steps
    and @states.keys() == other.states.keys()
    and @states.values() == other.states.values()
    and @pairs.size == other.pairs.size
    and every at in 0..@pairs.size {
      @pairs.key_at(at) == other.pairs.key_at(at)
        and @pairs.value_at(at).has_entries_of(other.pairs.value_at(at))
    }
}

// The tallies decide the current actions, so a save loses nothing by leaving those out.
internal proof fn Model.entries_decide_current_actions(self, other: Model<State, Action>) {
  claim if @has_entries_of(other) { @has_current_actions_of(other) }
}

spec fn Tally.has_entries_of(self, other: Tally) -> Bool {
  (@tries, @endings, @last_step) == (other.tries, other.endings, other.last_step)
    and identical(@total_reward, other.total_reward)
    and @arrivals.entry_list() == other.arrivals.entry_list()
}

internal spec fn Model.is_saved_as(self, keys: Keys<State, Action>, saved: SavedModel) -> Bool {
  @steps == saved.steps
    and @states.keys() == keys.states
    and @states.values() == saved.predecessors
    and are_saved_as(@pairs, saved.pairs, keys.actions)
}

spec fn are_saved_as<Action: Key + Copy + Owned>(
  pairs: Map<(StateId, Action), Tally>,
  saved: [SavedPair],
  actions: [Action],
) -> Bool {
  pairs.size == saved.size and every at, pair in saved {
    pair.stands_for(pairs.key_at(at), pairs.value_at(at), actions)
  }
}

spec fn SavedPair.stands_for<Action: Key + Copy + Owned>(
  self,
  key: (StateId, Action),
  tally: Tally,
  actions: [Action],
) -> Bool {
  @state == key.0
    and @action < actions.size
    and actions[@action] == key.1
    and @tally.has_entries_of(tally)
}
