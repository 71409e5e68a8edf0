// Learns which action to take in each of your states from the rewards that you report, by
// prioritized sweeping.
//
// A learner's calls are all here, apart from `save` and `restore`, which are in
// sweeping_saving.stet.

pub module

part sweeping_choosing, sweeping_rules, sweeping_saving

// An importer's release checks generic code against this line without the help of claims. So a
// guard that needs a claim goes in a function that isn't generic. slow/importer.sh checks that.
must only panic explicitly

import bytes { Anywhere, Bytes }
import ./envelope
import ./model { Keys, Model, PairId, SavedModel, StateId }
import ./offers { Offers }
import ./options as settings { max_reward }
import ./planner { Planner, SavedPlanner, is_same }
import ./user_values

pub type Options = settings.Options

// The ranges of the options and of a margin, for checking numbers that come from outside.
pub type Discount = settings.Discount
pub type Margin = settings.Margin
pub type Reward = settings.Reward

// What came after an action.
pub type Outcome<State> =
  // The episode goes on from this state.
  | continued(State)
  // The episode was stopped in this state, as by a time limit, and could have gone on. The state's
  // future value still counts, even if you then list no actions there.
  | cut_short(State)
  // The episode truly ended, so nothing comes after the reward.
  | ended

// A reward was NaN, or further from zero than 1e250.
pub data InvalidReward { reward: F64 }

InvalidReward is Shown {
  fn text(self) -> Text {
    "the reward {@reward} isn't between {-max_reward} and {max_reward}"
  }
}

// Why some bytes couldn't be restored.
pub type RestoreError = envelope.RestoreError

// State and Action are your own types. Each can be anything that can be a Map's key.
pub type Learner<State: Key + Copy + Owned, Action: Key + Copy + Owned> {
  model: Model<State, Action>,
  planner: Planner,
  // The states where the latest report that led there was cut short.
  cut_short: Set<StateId>,
}
  claim @planner.fits(@model)
  claim every id: StateId {
    if @cut_short.has(id) { Int(id) < @model.state_count() }
  }
  claim every pub method except [set_options] { @planner.is_from_updates(old @planner) }
  claim every pub method except [set_options] { identical(@planner.options, old @planner.options) }

pub fn Learner.new(options: Options = Options {}) -> Learner<State, Action> {
  claim identical(result.planner.options, options)

  // It has seen nothing, and has no work waiting.
  claim result.steps() == 0 and result.backlog() == 0
  claim every s: State, a: Action {
    result.tries(s, a) == 0 and result.endings(s, a) == 0 and result.estimate(s, a) is none
  }

  claim every s: State, a: Action, n: State { result.arrivals(s, a, n) == 0 }
  claim every s: State { result.model.current_action(s) is none }

  Learner { model: Model.new(), planner: Planner.new(options), cut_short: Set() }
}

// Returns the allowed action to take next while learning, or none if the list is empty. An action
// that was never tried in this state comes first, and otherwise the highest estimate plus bonus.
//
// This makes no updates. Planning takes the state to be worth the mean of its latest 20 lists. An
// empty list is worth 0, but is ignored if the latest report that led here was cut short.
pub fn Learner.recommend(edit self, state: State, allowed: [Action]) -> Action? {
  claim (result is none) == allowed.is_empty()
  claim if result is some(action) { allowed.has(action) }
  claim Planner.update never called
  claim @model.has_counts_of(old @model) and identical(@cut_short, old @cut_short)
  claim @model.has_current_actions_of(old @model)

  // The first untried action goes first. None scores higher, or ties and has waited longer.
  claim if allowed.first_where(action => (old self).tries(state, action) == 0) is some(untried) {
    result == untried
  }

  claim if result is some(action) {
    every other in allowed { not (old self).outranks(state, other, action) }
  }

  // The bonus never leaks into an estimate.
  claim every s: State, a: Action { identical(@estimate(s, a), (old self).estimate(s, a)) }

  // No other state's lists change.
  claim @planner.keeps_lists(old @planner, except: @model.find_state(state))

  // The state remembers this list, unless it may only mean that time ran out.
  claim if allowed.is_empty() and (old self).was_cut_short_in(state) {
    identical(self, old self)
  } else {
    @has_remembered(old self, state, allowed)
  }

  if allowed.is_empty() and @was_cut_short_in(state) { return none }
  (origin, list) = @find_or_add_ids(state, allowed)
  if list.is_empty() {
    @planner.remember(@model, origin, list)
    return none
  }

  chosen = @find_highest_ranked(list)
  prove every at, pair in list {
    identical(@pair_score(pair), (old self).score(state, allowed[at]))
      and @model.steps_since_try(pair) == (old self).waited(state, allowed[at])
  }

  prove every other in allowed { not (old self).outranks(state, other, allowed[chosen]) }
  prove every at, pair in list {
    @model.is_tried(pair) == ((old self).tries(state, allowed[at]) > 0)
  }

  // The same actions in another order are the same list.
  @planner.remember(@model, origin, list.sorted_by(pair => Int(pair)))
  allowed[chosen]
}

// Like `recommend`, but returns the state's current action if that's allowed, and the ordinary
// recommendation's estimate plus bonus leads it by less than the margin. The current action is the
// one in your latest accepted report from this state. An untried action still comes first.
pub fn Learner.recommend_with_margin(
  edit self,
  state: State,
  allowed: [Action],
  margin: Margin,
) -> Action? {
  claim (result is none) == allowed.is_empty()
  claim if result is some(action) { allowed.has(action) }
  claim Planner.update never called

  // Staying never gives up as much as the margin.
  claim if result is some(action) {
    any best in allowed {
      (every other in allowed { not (old self).outranks(state, other, best) })
        and (action == best
          or (old self).score(state, best) - (old self).score(state, action) < margin)
    }
  }

  // The first untried action goes first, whatever the margin.
  claim if allowed.first_where(action => (old self).tries(state, action) == 0) is some(untried) {
    result == untried
  }

  ordinary = try @recommend(state, allowed)
  prove every action: Action {
    identical(@score(state, action), (old self).score(state, action))
  }

  prove every other in allowed { not (old self).outranks(state, other, ordinary) }
  chosen = @apply_margin(state, allowed, margin, ordinary)
  prove allowed.has(ordinary)
  prove chosen == ordinary
    or (old self).score(state, ordinary) - (old self).score(state, chosen) < margin
  chosen
}

// Returns whether the latest report that led to this state was cut short.
fn Learner.was_cut_short_in(self, state: State) -> Bool {
  @model.find_state(state) is some(id) and @cut_short.has(id)
}

// Gives ids to a state and its allowed actions, which changes nothing that a caller can read.
// Returns the state's id, and the list as pairs.
fn Learner.find_or_add_ids(edit self, state: State, allowed: [Action]) -> (StateId, List<PairId>) {
  claim result.1.size == allowed.size
  claim @model.find_state(state) == result.0
  claim every at, pair in result.1 {
    @model.is_in(pair, result.0) and @model.find_pair(state, allowed[at]) == pair
  }

  claim @model.has_counts_of(old @model) and @planner.is_from_updates(old @planner)
  claim @model.has_current_actions_of(old @model)
  claim @planner.keeps_lists(old @planner, except: none)
  claim identical(@planner.lists(result.0), (old self).lists(state))
  claim every s: State, a: Action { identical(@estimate(s, a), (old self).estimate(s, a)) }

  origin = @model.find_or_add_state(state)
  list = @model.find_or_add_pairs(origin, allowed)
  @planner.grow_to_fit(@model, proof_only(old @model))
  (origin, list)
}

// Returns the allowed action that has the highest estimate, with no bonus, for when you want to use
// what's been learned and not explore. Returns none if none of them was ever tried in this state.
pub fn Learner.best_known(self, state: State, allowed: [Action]) -> Action? {
  claim (result is none) == allowed.all(action => @tries(state, action) == 0)
  claim if result is some(action) { allowed.has(action) and @tries(state, action) > 0 }
  claim if result is some(action) and @estimate(state, action) is some(best) {
    every other in allowed {
      if @estimate(state, other) is some(value) { not (value > best) }
    }
  }

  tried = allowed.filter_map(action => some((action, try @estimate(state, action))))
  (try tried.max_by(((_, estimate)) => estimate)).0
}

// Counts one real transition, and then plans within the options' budget. Returns how many updates
// that took.
pub fn Learner.observe(
  edit self,
  state: State,
  action: Action,
  reward: F64,
  outcome: Outcome<State>,
) -> ignorable Int fails InvalidReward {
  claim succeeds == (-1e250 <= reward <= 1e250)
  claim if fails { identical(self, old self) }
  claim Planner.update.calls.size <= old @planner.options.budget
  claim if succeeds { result == Planner.update.calls.size }
  claim if succeeds { result == @planner.options.budget or @backlog() == 0 }

  // The report is counted once, and no other count changes.
  claim if succeeds { @steps() == (old self).steps() + 1 }
  claim if succeeds {
    every s: State, a: Action {
      @tries(s, a) == (old self).tries(s, a) + Int(s == state and a == action)
    }
  }

  claim if succeeds {
    every s: State, a: Action {
      @endings(s, a)
        == (old self).endings(s, a) + Int(s == state and a == action and outcome is :ended)
    }
  }

  claim if succeeds {
    every s: State, a: Action, n: State {
      @arrivals(s, a, n)
        == (old self).arrivals(s, a, n) + Int(
          s == state and a == action and (outcome == :continued(n) or outcome == :cut_short(n))
        )
    }
  }

  claim if succeeds {
    every s: State, a: Action {
      before = (old @model).total_reward(s, a)
      identical(
        @model.total_reward(s, a),
        if s == state and a == action { before + reward } else { before },
      )
    }
  }

  // The action joins its state's latest list, and no other state's lists change.
  claim @planner.keeps_lists(old @planner, except: @model.find_state(state))
  claim if succeeds {
    @model.find_pair(state, action) is some(pair)
      and @lists(state).has_joined((old self).lists(state), pair)
  }

  // The state that it led to notes whether it was cut short, and no other does.
  claim if succeeds {
    every s: State {
      @was_cut_short_in(s)
        == (outcome == :cut_short(s)
          or (outcome != :continued(s) and (old self).was_cut_short_in(s)))
    }
  }

  // The action is now its state's current one, and no other state's changes.
  claim if succeeds {
    every s: State {
      @model.current_action(s)
        == if s == state { some(action) } else { (old @model).current_action(s) }
    }
  }

  // This action's bonus starts again, and every other has waited one step longer.
  claim if succeeds {
    every s: State, a: Action {
      @waited(s, a) == if s == state and a == action { 0 } else { (old self).waited(s, a) + 1 }
    }
  }

  // Whatever the budget, an action that has always ended gains no future value.
  claim every s: State, a: Action { @has_no_future_if_ended(old self, s, a) }

  if Reward.of(reward) is none { fail InvalidReward { reward } }
  origin = @model.find_or_add_state(state)
  pair = @model.find_or_add_pair(origin, action)
  next = match outcome {
    :continued(reached) | :cut_short(reached) => some(@model.find_or_add_state(reached))
    :ended => none
  }

  // Each id stands for just what was reported.
  prove every s: State, a: Action {
    (@model.find_pair(s, a) == pair) == (s == state and a == action)
  }

  prove every n: State {
    (next is not none and @model.find_state(n) == next)
      == (outcome == :continued(n) or outcome == :cut_short(n))
  }

  @planner.grow_to_fit(@model, proof_only(old @model))

  // The new ids haven't changed what any state remembers.
  prove every s: State { @was_cut_short_in(s) == (old self).was_cut_short_in(s) }
  prove identical(@planner.lists(origin), (old self).lists(state))

  // No estimate has changed so far, and an untried action has the initial value.
  prove every s: State, a: Action {
    if @model.find_pair(s, a) is some(found) {
      identical(
        @planner.estimate(found),
        (old self).estimate(s, a) else @planner.options.initial_value,
      )
    }
  }

  @model.record(pair, reward, next)
  @planner.notice(@model, pair, reward, next)
  if next is some(reached) {
    if outcome is :cut_short(_) { @cut_short.add(reached) } else { @cut_short.swap_remove(reached) }
  }

  @plan(@planner.options.budget)
}

// Makes at most this many more updates, as when you have time to spare, and returns how many it
// made. Each replays what's remembered of the one action whose estimate it would change most.
pub fn Learner.plan(edit self, budget: Size) -> ignorable Int {
  claim result == Planner.update.calls.size and result <= budget
  claim result == budget or @backlog() == 0
  claim identical(@model, old @model) and identical(@cut_short, old @cut_short)
  claim @planner.keeps_lists(old @planner, except: none)

  // One update takes an estimate to its target, in which an ending has no future value.
  claim if result <= 1 {
    every s: State, a: Action {
      identical(@estimate(s, a), (old self).estimate(s, a)) or @has_updated(old self, s, a)
    }
  }

  // Whatever the budget, an action that has always ended gains no future value.
  claim every s: State, a: Action { @has_no_future_if_ended(old self, s, a) }

  @planner.sweep(@model, budget)
}

// Returns how many estimates are waiting for an update. Updating one may queue others.
pub fn Learner.backlog(self) -> Int { @planner.backlog() }

// Returns the discounted sum of rewards that's expected from this action and the best ones after
// it, or none if you've never reported it in this state.
pub fn Learner.estimate(self, state: State, action: Action) -> F64? {
  @estimate_if_tried(try @model.find_pair(state, action))
}

fn Learner.estimate_if_tried(self, pair: PairId) -> F64? {
  proved require Int(pair) < @model.pair_count()

  if @model.tally(pair).tries > 0 { @planner.estimate(pair) } else { none }
}

// Returns how many transitions you've reported.
pub fn Learner.steps(self) -> Int { @model.steps }

// Returns how often you've reported this action in this state.
pub fn Learner.tries(self, state: State, action: Action) -> Int { @model.tries(state, action) }

// Returns how many of those tries truly ended the episode.
pub fn Learner.endings(self, state: State, action: Action) -> Int { @model.endings(state, action) }

// Returns how many of those tries led to next, whether the episode went on or was cut short there.
pub fn Learner.arrivals(self, state: State, action: Action, next: State) -> Int {
  @model.arrivals(state, action, next)
}

// Returns each state in which you've reported an action, with the actions that you've reported
// there. Both are in the order that they first came up, in `recommend` or an accepted report.
pub fn Learner.reported(self) -> List<(State, List<Action>)> {
  claim @model.is_reported_in(result)

  @model.reported()
}

pub fn Learner.options(self) -> Options { @planner.options }

// Replaces the options, and keeps all that's been learned. This makes no updates. After a new
// discount, tolerance or initial value, the estimates that are now off wait in the backlog.
pub fn Learner.set_options(edit self, options: Options) {
  claim identical(@options(), options)
  claim Planner.update never called

  // Nothing that it has learned changes, and no waiting work is dropped.
  claim identical(@model, old @model) and identical(@cut_short, old @cut_short)
  claim every s: State, a: Action { identical(@estimate(s, a), (old self).estimate(s, a)) }
  claim @planner.keeps_lists(old @planner, except: none)
    and @planner.keeps_waiting_work(old @planner)

  // A new budget or exploration changes nothing else.
  spec before = (old self).options()
  claim if options.discount == before.discount
      and options.tolerance == before.tolerance
      and identical(options.initial_value, before.initial_value) {
    @planner.differs_only_in_options(old @planner)
  } else {
    @planner.has_fresh_changes(@model, @model.pair_count())
  }

  @planner.set_options(@model, options)
}
