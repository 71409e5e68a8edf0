// Prioritized sweeping: keeps an estimate for each pair of a Model, and brings them into line with
// it one at a time, starting with the one that's furthest off.

part planner_rules, planner_saving

import bytes { Bytes }
import ./model { Model, PairId, StateId, Tally }
import ./offers { Offers }
import ./options { Options }
import ./pair_queue { PairQueue }

type PairEstimate {
  // The discounted sum of rewards that's expected from this action, and the best ones after it.
  value: F64,
  // How much an update would change the value. Changes that are too small to queue add up here.
  pending_change: F64 = 0.0,
}

type StateEstimate {
  // The mean of what the remembered lists are worth.
  value: F64,
  // At least twice the most that rounding can have moved that mean. It's 0 if the lists don't vary.
  rounding: F64 = 0.0,
  lists: Offers = Offers.new(),
  // What each list is worth, from the oldest.
  worths: ProofOnly<List<F64>> = proof_only([]),
}

// Sums, over a pair's tries, of the value of the state that came next.
data Future {
  total: F64,
  // The same without the values' signs.
  size: F64,
  // The sum of the bounds on those values' rounding.
  rounding: F64,
}

// What a state's lists come to. The fields mean what they do in a StateEstimate.
data Mean { value: F64, rounding: F64, worths: ProofOnly<List<F64>> }

pub type Planner {
  pub readonly options: Options,
  // These two are indexed by the model's ids.
  pairs: List<PairEstimate>,
  states: List<StateEstimate>,
  // The pairs that are due for an update, by the size of their pending change.
  queue: PairQueue,
}
  claim @queue.is_valid()
  // Estimates only change in the updates that the budget counts, or with the initial value if
  // they're untried.
  claim every method except [sweep, update, set_options, reset_untried] {
    @keeps_estimates(old self, except: none)
  }
  claim every method except [notice, remember] { @keeps_lists(old self, except: none) }
  // Work only leaves the queue in a sweep.
  claim every method except [sweep] { @queue.has_all_of(old @queue) }

internal fn Planner.new(options: Options) -> Planner {
  Planner { options, pairs: [], states: [], queue: PairQueue.new() }
}

internal fn Planner.estimate(self, pair: PairId) -> F64 {
  proved require Int(pair) < @pairs.size

  @pairs[Int(pair)].value
}

fn Planner.pending_change(self, pair: PairId) -> F64 {
  proved require Int(pair) < @pairs.size

  @pairs[Int(pair)].pending_change
}

fn Planner.value(self, state: StateId) -> F64 {
  proved require Int(state) < @states.size

  @states[Int(state)].value
}

internal fn Planner.backlog(self) -> Int {
  proved require @has_queued_work(except: none)
  claim if result == 0 {
    every pair in @pairs { not (pair.pending_change.abs() > @options.tolerance) }
  }

  @queue.size()
}

// Takes note of a transition that the model has just recorded, and queues its pair if it was a
// surprise. This doesn't replay the pair's other outcomes, since that's work for the budget.
internal fn Planner.notice<State: Key + Copy + Owned, Action: Key + Copy + Owned>(
  edit self,
  model: Model<State, Action>,
  pair: PairId,
  reward: F64,
  next: StateId?,
) {
  proved require @has_ids_of(model) and @has_explored_where_tried(model, except: pair)
  proved require @has_queued_work(except: none) and @has_state_values(except: none)
  proved require model.is_tried(pair)
  proved require if next is some(reached) { Int(reached) < model.state_count() }
  claim @fits(model)

  // The pair joins its state's latest list.
  spec origin = model.state_of(pair)
  claim @lists(origin).has_joined((old self).lists(origin), pair)
  claim @keeps_lists(old self, except: origin)
  claim @passes_back(old self, model, origin, except: pair)

  // The pending change is the mean surprise of all the pair's tries, so this is a running mean.
  future = if next is some(reached) { @value(reached) } else { 0.0 }
  surprise = reward + @options.discount * future - @estimate(pair)
  pending = @pending_change(pair)
  @set_pending_change(pair, pending + (surprise - pending) / F64(model.tally(pair).tries))

  state = model.state_of(pair)
  @states[state.position(@states.size)].lists.join(pair)
  @revalue(model, state)
}

// Takes note of a list of the pairs that are allowed in a state, which may be empty.
internal fn Planner.remember<State: Key + Copy + Owned, Action: Key + Copy + Owned>(
  edit self,
  model: Model<State, Action>,
  state: StateId,
  take list: List<PairId>,
) {
  proved require @fits(model) and Int(state) < model.state_count()
  proved require every pair in list { model.is_in(pair, state) }
  claim @fits(model)
  claim @lists(state).has_remembered((old self).lists(state), list)
  claim @keeps_lists(old self, except: state)
  claim @passes_back(old self, model, state, except: none)

  @states[state.position(@states.size)].lists.remember(list)
  @revalue(model, state)
}

// Replaces the options. If that moves any target or the tolerance, it works out every pending
// change afresh.
internal fn Planner.set_options<State: Key + Copy + Owned, Action: Key + Copy + Owned>(
  edit self,
  model: Model<State, Action>,
  options: Options,
) {
  proved require @fits(model)
  claim @fits(model) and identical(@options, options)
  claim @keeps_tried_estimates(old self, model)
  claim if options.calls_for_same_work(old @options) {
    @differs_only_in_options(old self)
  } else {
    @has_fresh_changes(model, @pairs.size)
  }

  before = replace(edit @options, options)
  if options.calls_for_same_work(before) { return }
  @reset_untried(model)
  @value_every_state()
  @refresh_changes(model)
}

// Gives each untried pair the initial value.
fn Planner.reset_untried<State: Key + Copy + Owned, Action: Key + Copy + Owned>(
  edit self,
  model: Model<State, Action>,
) {
  proved require @pairs.size == model.pair_count()
  claim @pairs.size == old @pairs.size and @has_reset_untried(old self, model, @pairs.size)

  for at in 0..@pairs.size {
    invariant @pairs.size == old @pairs.size and @has_reset_untried(old self, model, at)

    pair = PairId(at)
    if model.tally(pair).tries == 0 {
      @pairs[pair.position(@pairs.size)] = PairEstimate { value: @options.initial_value }
    }
  }
}

// Works out how far an update would move each estimate. Adding a share of each state's change, as
// `revalue` does, would miss a new discount, and keep the rounding errors of a huge initial value.
fn Planner.refresh_changes<State: Key + Copy + Owned, Action: Key + Copy + Owned>(
  edit self,
  model: Model<State, Action>,
) {
  proved require @has_ids_of(model)
  claim @has_ids_of(model) and @has_queued_work(except: none)
  claim @has_fresh_changes(model, @pairs.size)

  for at in 0..@pairs.size {
    invariant @has_ids_of(model) and @has_fresh_changes(model, at)
    invariant @keeps_estimates(old self, except: none) and @queue.has_all_of(old @queue)
    invariant every done: PairId {
      if Int(done) < at { @is_queued_if_due(done) }
    }

    pair = PairId(at)
    tally = model.tally(pair)
    if tally.tries > 0 {
      @set_pending_change(pair, @replay(tally, @estimate(pair)) - @estimate(pair))
    }
  }
}

// Updates estimates until the budget or the queue runs out, and returns how many it updated.
internal fn Planner.sweep<State: Key + Copy + Owned, Action: Key + Copy + Owned>(
  edit self,
  model: Model<State, Action>,
  budget: Size,
) -> Int {
  proved require @fits(model)
  claim @fits(model)
  claim result == Planner.update.calls.size and result <= budget
  claim result == budget or @backlog() == 0

  // Work that doesn't fit is kept for later.
  claim every pair: PairId {
    if (old @queue).has(pair) { @queue.has(pair) or Planner.update(pair: pair) called }
  }

  claim if result <= 1 {
    every pair: PairId {
      if model.is_tried(pair) {
        identical(@estimate(pair), (old self).estimate(pair))
          or (old self).may_update_to(model.tally(pair), (old self).estimate(pair), @estimate(pair))
      }
    }
  }

  claim @is_from_updates(old self) and @gives_endings_no_future(old self, model)

  for updates in 0..budget {
    invariant @fits(model)
    invariant if updates == 0 { identical(self, old self) }
    invariant if updates == 1 {
      every pair: PairId {
        if model.is_tried(pair) {
          identical(@estimate(pair), (old self).estimate(pair))
            or (old self).may_update_to(
              model.tally(pair),
              (old self).estimate(pair),
              @estimate(pair),
            )
        }
      }
    }

    pair = @queue.pop() else return updates
    @update(model, pair)
  }

  budget
}

// One unit of the budget. Nothing else changes a tried pair's estimate, though `reset_untried`
// changes the others'.
fn Planner.update<State: Key + Copy + Owned, Action: Key + Copy + Owned>(
  edit self,
  model: Model<State, Action>,
  pair: PairId,
) {
  proved require @has_ids_of(model) and @has_explored_where_tried(model, except: none)
  proved require @has_queued_work(except: pair) and @has_state_values(except: none)
  proved require model.is_tried(pair) and not @queue.has(pair)

  // The budget goes first where the pending change is largest.
  proved require every other in @pairs {
    if other.pending_change.abs() > @options.tolerance {
      not (other.pending_change.abs() > @pairs[Int(pair)].pending_change.abs())
    }
  }

  claim @fits(model)
  claim (old self).may_update_to(model.tally(pair), (old self).estimate(pair), @estimate(pair))
  claim is_mean_if_ended(@estimate(pair), model.tally(pair))
  claim @keeps_estimates(old self, except: pair)

  // The change spreads back, and the pair's own pending change starts again from nothing.
  spec origin = model.state_of(pair)
  claim @passes_back(old self, model, origin, except: pair)
  claim @adds_share(old self, model, origin, pair, pending: 0.0)

  // Adding the pending change would be quicker than a replay, but would pile up rounding errors.
  value = @replay(model.tally(pair), @estimate(pair))
  @pairs[pair.position(@pairs.size)] = PairEstimate { value }
  @revalue(model, model.state_of(pair))
}

// Returns a pair's next estimate. Its target is the mean, over its tries, of the reward plus the
// discounted value of what came next.
fn Planner.replay(self, tally: Tally, estimate: F64) -> F64 {
  proved require tally.tries > 0
  proved require every next, _ in tally.arrivals { Int(next) < @states.size }
  claim @may_update_to(tally, estimate, result) and is_mean_if_ended(result, tally)

  future = @total_future(tally)
  target = (tally.total_reward + @options.discount * future.total) / F64(tally.tries)
  if tally.endings == tally.tries { return target }

  // This is more than twice the most that rounding can have moved the target, whether here or in
  // the values of the next states.
  size = (tally.total_reward.abs() + @options.discount * future.size) / F64(tally.tries)
  slack = (F64(tally.arrivals.size) + 4.0) * F64.epsilon() * (size + F64.smallest_normal())
    + @options.discount * future.rounding / F64(tally.tries)

  // A change dies out because the discount takes a little off it at each update. If rounding could
  // put that back, the change might go round a loop forever, so it stops just short of the target.
  if (target - estimate).abs() * (1.0 - @options.discount) <= slack {
    estimate.clamp(target - slack, target + slack)
  } else {
    target
  }
}

fn Planner.total_future(self, tally: Tally) -> Future {
  proved require every next, _ in tally.arrivals { Int(next) < @states.size }

  // True endings have no future value, whatever the states are worth.
  claim if tally.endings == tally.tries { result.total == 0.0 }
  claim identical(result, @future_of(tally, tally.arrivals.size))

  var total = 0.0, size = 0.0, rounding = 0.0
  for next, count in tally.arrivals {
    term = F64(count) * @value(next)
    total += term
    size += term.abs()
    rounding += F64(count) * @states[Int(next)].rounding
  }

  Future { total, size, rounding }
}

// Sets a state's value from its lists, and passes any change back to the pairs that lead to it.
fn Planner.revalue<State: Key + Copy + Owned, Action: Key + Copy + Owned>(
  edit self,
  model: Model<State, Action>,
  state: StateId,
) {
  proved require @has_ids_of(model) and @has_explored_where_tried(model, except: none)
  proved require @has_queued_work(except: none) and @has_state_values(except: state)
  proved require Int(state) < @states.size and not @lists(state).is_unexplored()
  claim @fits(model)
  claim @passes_back(old self, model, state, except: none)

  before = @value(state)
  @set_value(state)
  change = @value(state) - before
  if change == 0.0 { return }

  predecessors = model.predecessors(state)
  for done, pair in predecessors {
    invariant every other: PairId {
      if Int(other) < @pairs.size {
        identical(
          @pending_change(other),
          if predecessors[..done].has(other) {
            (old self).pending_after(model, other, (old self).pending_change(other), state, change)
          } else {
            (old self).pending_change(other)
          },
        )
      }
    }

    prove not predecessors[..done].has(pair)

    effect = @options.discount * model.tally(pair).chance_of(state) * change
    @set_pending_change(pair, @pending_change(pair) + effect)
  }
}

// Sets each state's value from its lists, and passes nothing back.
fn Planner.value_every_state(edit self) {
  proved require @has_listed_pairs()
  claim @states.size == old @states.size and @has_state_values(except: none)

  for at in 0..@states.size {
    invariant every done in 0..at { @has_value(@states[done]) }

    if @states[at].lists.is_explored() {
      @set_value(StateId(at))
    } else {
      @states[at].value = @options.initial_value
      @states[at].rounding = 0.0
    }
  }
}

fn Planner.set_value(edit self, state: StateId) {
  proved require Int(state) < @states.size and @has_listed_pairs()

  Mean { value, rounding, worths } = @mean_of(@states[Int(state)].lists)
  edit estimate = @states[Int(state)]
  estimate.value = value
  estimate.rounding = rounding
  estimate.worths = worths
}

// Returns the mean of what a state's lists are worth.
fn Planner.mean_of(self, lists: Offers) -> Mean {
  proved require every pair: PairId {
    if lists.has(pair) { Int(pair) < @pairs.size }
  }

  claim @are_worth(lists, result.worths)
    and is_mean(lists, result.worths, result.value, result.rounding)

  latest = @best_of(lists.latest)
  if lists.earlier.is_empty() {
    return Mean { value: latest, rounding: 0.0, worths: proof_only([latest]) }
  }

  var total = 0.0, size = 0.0
  spec var worths = List<F64>()
  for at in 0..lists.list_count() {
    invariant identical(total, worths.sum()) and identical(size, worths.sum(worth => worth.abs()))

    worth = if at < lists.earlier.size { @best_of(lists.earlier[at]) } else { latest }
    spec worths = worths + [worth]
    total += worth
    size += worth.abs()
  }

  Mean {
    value: total / F64(lists.list_count()),
    rounding: F64.epsilon() * size,
    worths: proof_only(worths),
  }
}

// Returns what a list is worth, which is the highest estimate in it, or 0 if it's empty.
fn Planner.best_of(self, list: [PairId]) -> F64 {
  proved require every pair in list { Int(pair) < @pairs.size }
  claim @is_worth(list, result)

  best = list.max_by(pair => @estimate(pair)) else return 0.0
  @estimate(best)
}

fn Planner.set_pending_change(edit self, pair: PairId, change: F64) {
  proved require Int(pair) < @pairs.size
  claim if (old self).has_queued_work(except: none) { @has_queued_work(except: none) }
  claim @is_queued_if_due(pair) and @queue.keeps_others(old @queue, pair)

  @pairs[Int(pair)].pending_change = change

  // A queued pair stays queued even if its changes cancel out, since two large ones may have
  // rounded away a small one that matters.
  if change.abs() > @options.tolerance or @queue.has(pair) { @queue.set(pair, change.abs()) }
}

// Gives a first estimate to the states and pairs that the model has gained.
internal fn Planner.grow_to_fit<State: Key + Copy + Owned, Action: Key + Copy + Owned>(
  edit self,
  model: Model<State, Action>,
  earlier: ProofOnly<Model<State, Action>>,
) {
  proved require @fits(earlier) and model.extends(earlier)
  claim @fits(model)
  claim every state: StateId { identical(@lists(state), (old self).lists(state)) }
  claim every at in old @pairs.size..@pairs.size {
    identical(@pairs[at], PairEstimate { value: @options.initial_value })
  }

  @states.grow_to(model.state_count(), StateEstimate { value: @options.initial_value })
  @pairs.grow_to(model.pair_count(), PairEstimate { value: @options.initial_value })
}
