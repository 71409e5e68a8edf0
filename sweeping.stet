// Learns which action to take in each of your states from the rewards that you report, by
// prioritized sweeping.

pub module

// An importer's release checks generic code against this line without the help of claims. So a
// guard that needs a claim goes in a function that isn't generic. slow/importer.sh checks that.
must only panic explicitly

import bytes { Anywhere, Bytes }
import ./envelope
import ./model { Keys, Model, PairId, SavedModel, StateId }
import ./offers { Offers }
import ./options as settings { max_reward }
import ./planner { Planner, SavedPlanner, is_same }
import ./user_values

pub type Options = settings.Options

// The ranges of the options and of a margin, for checking numbers that come from outside.
pub type Discount = settings.Discount
pub type Margin = settings.Margin
pub type Reward = settings.Reward

// What came after an action.
pub type Outcome<State> =
  // The episode goes on from this state.
  | continued(State)
  // The episode was stopped in this state, as by a time limit, and could have gone on. The state's
  // future value still counts, even if you then list no actions there.
  | cut_short(State)
  // The episode truly ended, so nothing comes after the reward.
  | ended

// A reward was NaN, or further from zero than 1e250.
pub data InvalidReward { reward: F64 }

InvalidReward is Shown {
  fn text(self) -> Text {
    "the reward {@reward} isn't between {-max_reward} and {max_reward}"
  }
}

// Why some bytes couldn't be restored.
pub type RestoreError = envelope.RestoreError

// State and Action are your own types. Each can be anything that can be a Map's key.
pub type Learner<State: Key + Copy + Owned, Action: Key + Copy + Owned> {
  model: Model<State, Action>,
  planner: Planner,
  // The states where the latest report that led there was cut short.
  cut_short: Set<StateId>,
}
  claim @planner.fits(@model)
  claim every id: StateId {
    if @cut_short.has(id) { Int(id) < @model.state_count() }
  }
  claim every pub method except [set_options] { @planner.is_from_updates(old @planner) }
  claim every pub method except [set_options] { identical(@planner.options, old @planner.options) }

pub fn Learner.new(options: Options = Options {}) -> Learner<State, Action> {
  claim identical(result.planner.options, options)

  // It has seen nothing, and has no work waiting.
  claim result.steps() == 0 and result.backlog() == 0
  claim every s: State, a: Action {
    result.tries(s, a) == 0 and result.endings(s, a) == 0 and result.estimate(s, a) is none
  }

  claim every s: State, a: Action, n: State { result.arrivals(s, a, n) == 0 }
  claim every s: State { result.model.current_action(s) is none }

  Learner { model: Model.new(), planner: Planner.new(options), cut_short: Set() }
}

// Returns the allowed action to take next while learning, or none if the list is empty. An action
// that was never tried in this state comes first, and otherwise the highest estimate plus bonus.
//
// This makes no updates. Planning takes the state to be worth the mean of its latest 20 lists. An
// empty list is worth 0, but is ignored if the latest report that led here was cut short.
pub fn Learner.recommend(edit self, state: State, allowed: [Action]) -> Action? {
  claim (result is none) == allowed.is_empty()
  claim if result is some(action) { allowed.has(action) }
  claim Planner.update never called
  claim @model.has_counts_of(old @model) and identical(@cut_short, old @cut_short)
  claim @model.has_current_actions_of(old @model)

  // The first untried action goes first. None scores higher, or ties and has waited longer.
  claim if allowed.first_where(action => (old self).tries(state, action) == 0) is some(untried) {
    result == untried
  }

  claim if result is some(action) {
    every other in allowed { not (old self).outranks(state, other, action) }
  }

  // The bonus never leaks into an estimate.
  claim every s: State, a: Action { identical(@estimate(s, a), (old self).estimate(s, a)) }

  // No other state's lists change.
  claim @planner.keeps_offers(old @planner, except: @model.find_state(state))

  // The state remembers this list, unless it may only mean that time ran out.
  claim if allowed.is_empty() and (old self).was_cut_short_in(state) {
    identical(self, old self)
  } else {
    @has_remembered(old self, state, allowed)
  }

  if allowed.is_empty() and @was_cut_short_in(state) { return none }
  (origin, choices) = @find_or_add_choices(state, allowed)
  if choices.is_empty() {
    @planner.remember(@model, origin, choices)
    return none
  }

  chosen = @find_highest_ranked(choices)
  prove every at, pair in choices {
    identical(@rank(pair).0, (old self).score(state, allowed[at]))
      and @rank(pair).1 == (old self).waited(state, allowed[at])
  }

  prove every other in allowed { not (old self).outranks(state, other, allowed[chosen]) }
  prove every at, pair in choices {
    @model.is_tried(pair) == ((old self).tries(state, allowed[at]) > 0)
  }

  // The same actions in another order are the same list.
  @planner.remember(@model, origin, choices.sorted_by(pair => Int(pair)))
  allowed[chosen]
}

// Like `recommend`, but returns the state's current action if that's allowed, and the ordinary
// recommendation's estimate plus bonus leads it by less than the margin. The current action is the
// one in your latest accepted report from this state. An untried action still comes first.
pub fn Learner.recommend_with_margin(
  edit self,
  state: State,
  allowed: [Action],
  margin: Margin,
) -> Action? {
  claim (result is none) == allowed.is_empty()
  claim if result is some(action) { allowed.has(action) }
  claim Planner.update never called

  // Staying never gives up as much as the margin.
  claim if result is some(action) {
    any best in allowed {
      (every other in allowed { not (old self).outranks(state, other, best) })
        and (action == best
          or (old self).score(state, best) - (old self).score(state, action) < margin)
    }
  }

  // The first untried action goes first, whatever the margin.
  claim if allowed.first_where(action => (old self).tries(state, action) == 0) is some(untried) {
    result == untried
  }

  ordinary = try @recommend(state, allowed)
  prove every action: Action {
    identical(@score(state, action), (old self).score(state, action))
  }

  prove every other in allowed { not (old self).outranks(state, other, ordinary) }
  chosen = @apply_margin(state, allowed, margin, ordinary)
  prove allowed.has(ordinary)
  prove chosen == ordinary
    or (old self).score(state, ordinary) - (old self).score(state, chosen) < margin
  chosen
}

// Chooses between the ordinary recommendation and the state's current action.
fn Learner.apply_margin(
  self,
  state: State,
  allowed: [Action],
  margin: Margin,
  ordinary: Action,
) -> Action {
  claim result == ordinary
    or (allowed.has(result)
      and @tries(state, ordinary) > 0
      and @score(state, ordinary) - @score(state, result) < margin)

  current = @model.current_action(state) else return ordinary
  at = allowed.find(current) else return ordinary
  proof infinity_beats_any_margin(@score(state, ordinary), @score(state, current), margin)
  is_close = @lead(state, ordinary, current) is some(lead) and lead < margin
  if is_close { allowed[at] } else { ordinary }
}

// Returns how far one action's estimate plus bonus is above another's, or none if the state hasn't
// met both. An untried action's lead over a tried one is infinite.
fn Learner.lead(self, state: State, action: Action, other: Action) -> F64? {
  claim (result is none)
    == (@model.find_pair(state, action) is none or @model.find_pair(state, other) is none)
  claim if result is some(lead) {
    identical(lead, @score(state, action) - @score(state, other))
  }

  @rank(try @model.find_pair(state, action)).0 - @rank(try @model.find_pair(state, other)).0
}

// Returns whether the latest report that led to this state was cut short.
fn Learner.was_cut_short_in(self, state: State) -> Bool {
  @model.find_state(state) is some(id) and @cut_short.has(id)
}

// Gives ids to a state and its allowed actions, which changes nothing that a caller can read.
fn Learner.find_or_add_choices(
  edit self,
  state: State,
  allowed: [Action],
) -> (StateId, List<PairId>) {
  claim result.1.size == allowed.size
  claim @model.find_state(state) == result.0
  claim every at, pair in result.1 {
    @model.is_in(pair, result.0) and @model.find_pair(state, allowed[at]) == pair
  }

  claim @model.has_counts_of(old @model) and @planner.is_from_updates(old @planner)
  claim @model.has_current_actions_of(old @model)
  claim @planner.keeps_offers(old @planner, except: none)
  claim identical(@planner.offers(result.0), (old self).offers(state))
  claim every s: State, a: Action { identical(@estimate(s, a), (old self).estimate(s, a)) }

  origin = @model.find_or_add_state(state)
  choices = @model.find_or_add_pairs(origin, allowed)
  @planner.grow_to_fit(@model, proof_only(old @model))
  (origin, choices)
}

fn Learner.find_highest_ranked(self, choices: [PairId]) -> Int {
  require not choices.is_empty()
  proved require every pair in choices { Int(pair) < @model.pair_count() }
  claim 0 <= result < choices.size
  claim if choices.find_where(pair => not @model.is_tried(pair)) is some(untried) {
    result == untried
  }

  claim every pair in choices {
    (other, best) = (@rank(pair), @rank(choices[result]))
    not (other.0 > best.0 or (other.0 == best.0 and other.1 > best.1))
  }

  choices.find_max_by(pair => @rank(pair)) else never
}

// Returns a pair's estimate plus its bonus, and then how long it has waited, which breaks ties.
fn Learner.rank(self, pair: PairId) -> (F64, Int) {
  proved require Int(pair) < @model.pair_count()
  claim if @model.is_tried(pair) {
    result.1 < @model.steps
  } else {
    result == (F64.infinity(), @model.steps)
  }

  waited = @model.steps_since_try(pair)
  estimate = @estimate_if_tried(pair) else return (F64.infinity(), waited)
  (estimate + @planner.options.exploration * F64(waited).sqrt(), waited)
}

// Returns the allowed action that has the highest estimate, with no bonus, for when you want to use
// what's been learned and not explore. Returns none if none of them was ever tried in this state.
pub fn Learner.best_known(self, state: State, allowed: [Action]) -> Action? {
  claim (result is none) == allowed.all(action => @tries(state, action) == 0)
  claim if result is some(action) { allowed.has(action) and @tries(state, action) > 0 }
  claim if result is some(action) and @estimate(state, action) is some(best) {
    every other in allowed {
      if @estimate(state, other) is some(value) { not (value > best) }
    }
  }

  tried = allowed.filter_map(action => some((action, try @estimate(state, action))))
  (try tried.max_by(((_, estimate)) => estimate)).0
}

// Counts one real transition, and then plans within the options' budget. Returns how many updates
// that took.
pub fn Learner.observe(
  edit self,
  state: State,
  action: Action,
  reward: F64,
  outcome: Outcome<State>,
) -> ignorable Int fails InvalidReward {
  claim succeeds == (-1e250 <= reward <= 1e250)
  claim if fails { identical(self, old self) }
  claim Planner.update.calls.size <= old @planner.options.budget
  claim if succeeds { result == Planner.update.calls.size }
  claim if succeeds { result == @planner.options.budget or @backlog() == 0 }

  // The report is counted once, and no other count changes.
  claim if succeeds { @steps() == (old self).steps() + 1 }
  claim if succeeds {
    every s: State, a: Action {
      @tries(s, a) == (old self).tries(s, a) + Int(s == state and a == action)
    }
  }

  claim if succeeds {
    every s: State, a: Action {
      @endings(s, a)
        == (old self).endings(s, a) + Int(s == state and a == action and outcome is :ended)
    }
  }

  claim if succeeds {
    every s: State, a: Action, n: State {
      @arrivals(s, a, n)
        == (old self).arrivals(s, a, n) + Int(
          s == state and a == action and (outcome == :continued(n) or outcome == :cut_short(n))
        )
    }
  }

  claim if succeeds {
    every s: State, a: Action {
      before = (old @model).total_reward(s, a)
      identical(
        @model.total_reward(s, a),
        if s == state and a == action { before + reward } else { before },
      )
    }
  }

  // The action joins its state's latest list, and no other state's lists change.
  claim @planner.keeps_offers(old @planner, except: @model.find_state(state))
  claim if succeeds {
    @model.find_pair(state, action) is some(pair)
      and @offers(state).has_joined((old self).offers(state), pair)
  }

  // The state that it led to notes whether it was cut short, and no other does.
  claim if succeeds {
    every s: State {
      @was_cut_short_in(s)
        == (outcome == :cut_short(s)
          or (outcome != :continued(s) and (old self).was_cut_short_in(s)))
    }
  }

  // The action is now its state's current one, and no other state's changes.
  claim if succeeds {
    every s: State {
      @model.current_action(s)
        == if s == state { some(action) } else { (old @model).current_action(s) }
    }
  }

  // This action's bonus starts again, and every other has waited one step longer.
  claim if succeeds {
    every s: State, a: Action {
      @waited(s, a) == if s == state and a == action { 0 } else { (old self).waited(s, a) + 1 }
    }
  }

  // Whatever the budget, an action that has always ended gains no future value.
  claim every s: State, a: Action { @has_no_future_if_ended(old self, s, a) }

  if Reward.of(reward) is none { fail InvalidReward { reward } }
  origin = @model.find_or_add_state(state)
  pair = @model.find_or_add_pair(origin, action)
  next = match outcome {
    :continued(reached) | :cut_short(reached) => some(@model.find_or_add_state(reached))
    :ended => none
  }

  // Each id stands for just what was reported.
  prove every s: State, a: Action {
    (@model.find_pair(s, a) == pair) == (s == state and a == action)
  }

  prove every n: State {
    (next is not none and @model.find_state(n) == next)
      == (outcome == :continued(n) or outcome == :cut_short(n))
  }

  @planner.grow_to_fit(@model, proof_only(old @model))

  // The new ids haven't changed what any state remembers.
  prove every s: State { @was_cut_short_in(s) == (old self).was_cut_short_in(s) }
  prove identical(@planner.offers(origin), (old self).offers(state))

  // No estimate has changed so far, and an untried action has the initial value.
  prove every s: State, a: Action {
    if @model.find_pair(s, a) is some(found) {
      identical(
        @planner.estimate(found),
        (old self).estimate(s, a) else @planner.options.initial_value,
      )
    }
  }

  @model.record(pair, reward, next)
  @planner.notice(@model, pair, reward, next)
  if next is some(reached) {
    if outcome is :cut_short(_) { @cut_short.add(reached) } else { @cut_short.swap_remove(reached) }
  }

  @plan(@planner.options.budget)
}

// Makes at most this many more updates, as when you have time to spare, and returns how many it
// made. Each replays what's remembered of the one action whose estimate it would change most.
pub fn Learner.plan(edit self, budget: Size) -> ignorable Int {
  claim result == Planner.update.calls.size and result <= budget
  claim result == budget or @backlog() == 0
  claim identical(@model, old @model) and identical(@cut_short, old @cut_short)
  claim @planner.keeps_offers(old @planner, except: none)

  // One update takes an estimate to its target, in which an ending has no future value.
  claim if result <= 1 {
    every s: State, a: Action {
      identical(@estimate(s, a), (old self).estimate(s, a)) or @has_updated(old self, s, a)
    }
  }

  // Whatever the budget, an action that has always ended gains no future value.
  claim every s: State, a: Action { @has_no_future_if_ended(old self, s, a) }

  @planner.sweep(@model, budget)
}

// Returns how many estimates are waiting for an update. Updating one may queue others.
pub fn Learner.backlog(self) -> Int { @planner.backlog() }

// Returns the discounted sum of rewards that's expected from this action and the best ones after
// it, or none if you've never reported it in this state.
pub fn Learner.estimate(self, state: State, action: Action) -> F64? {
  @estimate_if_tried(try @model.find_pair(state, action))
}

fn Learner.estimate_if_tried(self, pair: PairId) -> F64? {
  proved require Int(pair) < @model.pair_count()

  if @model.tally(pair).tries > 0 { @planner.estimate(pair) } else { none }
}

// Returns how many transitions you've reported.
pub fn Learner.steps(self) -> Int { @model.steps }

// Returns how often you've reported this action in this state.
pub fn Learner.tries(self, state: State, action: Action) -> Int { @model.tries(state, action) }

// Returns how many of those tries truly ended the episode.
pub fn Learner.endings(self, state: State, action: Action) -> Int { @model.endings(state, action) }

// Returns how many of those tries led to next, whether the episode went on or was cut short there.
pub fn Learner.arrivals(self, state: State, action: Action, next: State) -> Int {
  @model.arrivals(state, action, next)
}

// Returns each state in which you've reported an action, with the actions that you've reported
// there. Both are in the order that they first came up, in `recommend` or an accepted report.
pub fn Learner.reported(self) -> List<(State, List<Action>)> {
  claim @model.is_reported_in(result)

  @model.reported()
}

pub fn Learner.options(self) -> Options { @planner.options }

// Replaces the options, and keeps all that's been learned. This makes no updates. After a new
// discount, tolerance or initial value, the estimates that are now off wait in the backlog.
pub fn Learner.set_options(edit self, options: Options) {
  claim identical(@options(), options)
  claim Planner.update never called

  // Nothing that it has learned changes, and no waiting work is dropped.
  claim identical(@model, old @model) and identical(@cut_short, old @cut_short)
  claim every s: State, a: Action { identical(@estimate(s, a), (old self).estimate(s, a)) }
  claim @planner.keeps_offers(old @planner, except: none)
    and @planner.keeps_waiting_work(old @planner)

  // A new budget or exploration changes nothing else.
  spec before = (old self).options()
  claim if options.discount == before.discount
      and options.tolerance == before.tolerance
      and identical(options.initial_value, before.initial_value) {
    @planner.differs_only_in_options(old @planner)
  } else {
    @planner.has_fresh_changes(@model, @model.pair_count())
  }

  @planner.set_options(@model, options)
}

// A save's contents. A change to this, or to a type in it, needs a new version in envelope.stet.
data SavedLearner is Bytes {
  // The user's own values are encoded apart from the rest, so that a save that doesn't suit their
  // types can be told from a damaged one.
  states: List<u8>,
  actions: List<u8>,
  // Version 1 has no outlines.
  state_outline: List<u8> = [],
  action_outline: List<u8> = [],
  model: SavedModel,
  planner: SavedPlanner,
  cut_short: List<StateId>,
}

// Returns bytes from which `restore` can make this learner again. Your types each need a line such
// as `Place is Bytes`. It only fails if one contains itself, and a value nests too deeply to be
// read back.
pub fn Learner.save<State: Bytes<Anywhere>, Action: Bytes<Anywhere>>(self) -> List<u8>
    fails TooDeep {
  claim if succeeds { envelope.has_checksum(result) }
  claim if succeeds {
    any contents: SavedLearner, keys: Keys<State, Action> {
      contents.is_written_as(result, envelope.latest_version)
        and @is_saved_as(keys, contents)
        and user_values.encode(keys.states) returns states
        and states == contents.states
        and user_values.encode(keys.actions) returns actions
        and actions == contents.actions
        and contents.state_outline == user_values.encoded_outline<State>
        and contents.action_outline == user_values.encoded_outline<Action>
    }
  }

  (keys, model) = @model.save()
  contents = SavedLearner {
    states: user_values.encode(keys.states),
    actions: user_values.encode(keys.actions),
    state_outline: user_values.encoded_outline<State>,
    action_outline: user_values.encoded_outline<Action>,
    model,
    planner: @planner.save(),
    cut_short: @cut_short.keys(),
  }

  envelope.wrap(bytes.encode(contents))
}

// Returns a learner that answers every call exactly as the saved one would have.
pub fn Learner.restore<State: Bytes<Anywhere>, Action: Bytes<Anywhere>>(
  saved: [u8],
) -> Learner<State, Action> fails RestoreError {
  claim if succeeds { envelope.has_checksum(saved) }
  claim every written: SavedLearner, format: u8, keys: Keys<State, Action> {
    if succeeds
        and written.is_written_as(saved, format)
        and user_values.decode<State>(written.states, written.state_outline, format) == keys.states
        and user_values.decode<Action>(written.actions, written.action_outline, format)
          == keys.actions {
      result.is_saved_as(keys, written)
    }
  }

  (version, encoded) = envelope.unwrap(saved)
  contents = bytes.try_decode<SavedLearner>(encoded) else fail :damaged
  states = user_values.decode<State>(contents.states, contents.state_outline, version)
    else fail :unreadable_states
  actions = user_values.decode<Action>(contents.actions, contents.action_outline, version)
    else fail :unreadable_actions
  model = Model.restore(Keys { states, actions }, contents.model)
  planner = Planner.restore(contents.planner, model) else fail :damaged
  if contents.cut_short.any(state => Int(state) >= model.state_count()) { fail :damaged }
  Learner { model, planner, cut_short: Set.of(contents.cut_short) }
}

// The claims above are written in terms of these definitions.

spec fn Learner.has_updated(
  self,
  before: Learner<State, Action>,
  state: State,
  action: Action,
) -> Bool {
  pair = before.model.find_pair(state, action) else return false
  before.estimate(state, action) is some(was)
    and @estimate(state, action) is some(now)
    and before.planner.may_update_to(before.model.tally(pair), was, now)
}

// If an action has always ended, its estimate is just its mean reward, or else hasn't been updated.
spec fn Learner.has_no_future_if_ended(
  self,
  before: Learner<State, Action>,
  state: State,
  action: Action,
) -> Bool {
  tries = @tries(state, action)
  if @estimate(state, action) is some(value) and @endings(state, action) == tries {
    is_same(value, @model.total_reward(state, action) / F64(tries))
      or identical(value, before.estimate(state, action) else @planner.options.initial_value)
  }
}

// How many reports there have been since the action's latest try, or in all if it's untried.
spec fn Learner.waited(self, state: State, action: Action) -> Int {
  @model.steps - @model.last_step(state, action)
}

internal spec fn Learner.score(self, state: State, action: Action) -> F64 {
  estimate = @estimate(state, action) else return F64.infinity()
  estimate + @planner.options.exploration * F64(@waited(state, action)).sqrt()
}

proof fn infinity_beats_any_margin(score: F64, other: F64, margin: F64) {
  claim if score == F64.infinity() { not (score - other < margin) }
}

spec fn Learner.outranks(self, state: State, a: Action, b: Action) -> Bool {
  @score(state, a) > @score(state, b)
    or (@score(state, a) == @score(state, b) and @waited(state, a) > @waited(state, b))
}

// What a margin should make of the ordinary recommendation.
internal spec fn Learner.answer_with_margin(
  self,
  state: State,
  allowed: [Action],
  margin: F64,
  ordinary: Action?,
) -> Action? {
  if ordinary is some(best)
      and @model.current_action(state) is some(current)
      and allowed.has(current)
      and @score(state, best) - @score(state, current) < margin {
    current
  } else {
    ordinary
  }
}

spec fn Learner.offers(self, state: State) -> Offers {
  origin = @model.find_state(state) else return Offers.new()
  @planner.offers(origin)
}

// The state has one more list, which has just these actions.
spec fn Learner.has_remembered(
  self,
  before: Learner<State, Action>,
  state: State,
  allowed: [Action],
) -> Bool {
  list = @offers(state).latest
  @offers(state).has_remembered(before.offers(state), list)
    and (every action in allowed {
      @model.find_pair(state, action) is some(pair) and list.has(pair)
    })
    and every pair in list {
      any action in allowed { @model.find_pair(state, action) == pair }
    }
}

// They can only differ in where an empty list would be ignored.
internal spec fn Learner.has_learned_the_same(self, other: Learner<State, Action>) -> Bool {
  identical(@model, other.model) and identical(@planner, other.planner)
}

// They have the same options, counts, waits, estimates, lists, time limits and waiting work.
internal spec fn Learner.remembers_the_same(self, other: Learner<State, Action>) -> Bool {
  claim if result { @model.has_current_actions_of(other.model) }

  proof @model.entries_decide_current_actions(other.model)

  @model.has_entries_of(other.model)
    and @planner.remembers_the_same(other.planner)
    and @cut_short == other.cut_short
}

spec fn SavedLearner.is_written_as(self, saved: [u8], version: u8) -> Bool {
  any encoded: List<u8> {
    bytes.spells(encoded, self) and envelope.wraps(saved, version, encoded)
  }
}

spec fn Learner.is_saved_as(self, keys: Keys<State, Action>, saved: SavedLearner) -> Bool {
  @model.is_saved_as(keys, saved.model)
    and saved.planner.holds(@planner)
    and every state: StateId { saved.cut_short.has(state) == @cut_short.has(state) }
}
