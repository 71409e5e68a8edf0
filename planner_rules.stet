// The definitions that the planner's claims are written in. None of them is ever compiled.

part of planner

// What always holds between a learner's planner and its model.
internal spec fn Planner.fits<State: Key + Copy + Owned, Action: Key + Copy + Owned>(
  self,
  model: Model<State, Action>,
) -> Bool {
  @has_ids_of(model)
    and @has_explored_where_tried(model, except: none)
    and @has_queued_work(except: none)
    and @has_state_values(except: none)
}

// It has an estimate for each id. Each listed pair belongs to its state, and only tried pairs are
// queued or have been changed.
internal spec fn Planner.has_ids_of<State: Key + Copy + Owned, Action: Key + Copy + Owned>(
  self,
  model: Model<State, Action>,
) -> Bool {
  @pairs.size == model.pair_count()
    and @states.size == model.state_count()
    and (every state: StateId {
      if Int(state) < @states.size {
        every pair: PairId {
          if @states[Int(state)].lists.has(pair) { model.is_in(pair, state) }
        }
      }
    })
    and (every pair: PairId {
      if @queue.rank_of(pair) is not none { model.is_tried(pair) }
    })
    and every pair: PairId {
      if Int(pair) < @pairs.size and not model.is_tried(pair) {
        identical(@pairs[Int(pair)], PairEstimate { value: @options.initial_value })
      }
    }
}

// No state where an action was tried is unexplored.
internal spec fn Planner.has_explored_where_tried<State: Key + Copy + Owned, Action: Key + Copy + Owned>(
  self,
  model: Model<State, Action>,
  except: PairId?,
) -> Bool {
  every pair: PairId {
    if pair != except and model.is_tried(pair) {
      @states.get(Int(model.state_of(pair))) is some(state) and not state.lists.is_unexplored()
    }
  }
}

// Each pair whose pending change is past the tolerance is queued, and no priority is out of date.
internal spec fn Planner.has_queued_work(self, except: PairId?) -> Bool {
  every pair: PairId {
    if pair != except { @is_queued_if_due(pair) }
  }
}

spec fn Planner.is_queued_if_due(self, pair: PairId) -> Bool {
  if Int(pair) < @pairs.size {
    size = @pairs[Int(pair)].pending_change.abs()
    if @queue.rank_of(pair) is some(rank) {
      rank == size.ordered_bits()
    } else {
      not (size > @options.tolerance)
    }
  }
}

// Each state is worth the mean of its lists, or the initial value if it's unexplored.
internal spec fn Planner.has_state_values(self, except: StateId?) -> Bool {
  every id: StateId {
    if id != except and Int(id) < @states.size { @has_value(@states[Int(id)]) }
  }
}

spec fn Planner.has_value(self, state: StateEstimate) -> Bool {
  if state.lists.is_unexplored() {
    identical(state.value, @options.initial_value) and state.rounding == 0.0
  } else {
    @are_worth(state.lists, state.worths)
      and is_mean(state.lists, state.worths, state.value, state.rounding)
  }
}

// Each listed pair has an estimate.
spec fn Planner.has_listed_pairs(self) -> Bool {
  every state: StateId, pair: PairId {
    if Int(state) < @states.size and @states[Int(state)].lists.has(pair) { Int(pair) < @pairs.size }
  }
}

// There's a worth for each list, or just one if none is stored but the latest.
spec fn Planner.are_worth(self, lists: Offers, worths: [F64]) -> Bool {
  worths.size == (if lists.earlier.is_empty() { 1 } else { lists.list_count() })
    and every at, worth in worths { @is_worth(lists.list_at(at), worth) }
}

// The mean of lists that don't vary is exactly what each is worth.
spec fn is_mean(lists: Offers, worths: [F64], mean: F64, rounding: F64) -> Bool {
  if lists.earlier.is_empty() {
    worths.size == 1 and identical(mean, worths[0]) and rounding == 0.0
  } else {
    identical(mean, worths.sum() / F64(lists.list_count()))
      and identical(rounding, F64.epsilon() * worths.sum(worth => worth.abs()))
  }
}

// A list is worth the highest estimate in it, or 0 if it's empty.
spec fn Planner.is_worth(self, list: [PairId], worth: F64) -> Bool {
  if list.is_empty() { return worth == 0.0 }
  (any pair in list {
    Int(pair) < @pairs.size and is_same(@pairs[Int(pair)].value, worth)
  })
    and every pair in list {
      Int(pair) < @pairs.size and not (@pairs[Int(pair)].value > worth)
    }
}

// This is ==, except that it's also true of two NaNs.
internal spec fn is_same(a: F64, b: F64) -> Bool { a == b or identical(a, b) }

internal spec fn Planner.keeps_estimates(self, before: Planner, except: PairId?) -> Bool {
  @pairs.size >= before.pairs.size and every pair: PairId {
    if pair != except and Int(pair) < before.pairs.size {
      identical(@pairs[Int(pair)].value, before.pairs[Int(pair)].value)
    }
  }
}

internal spec fn Planner.lists(self, state: StateId) -> Offers {
  if Int(state) < @states.size { @states[Int(state)].lists } else { Offers.new() }
}

internal spec fn Planner.keeps_lists(self, before: Planner, except: StateId?) -> Bool {
  @states.size >= before.states.size and every state: StateId {
    if state != except and Int(state) < before.states.size {
      identical(@states[Int(state)].lists, before.states[Int(state)].lists)
    }
  }
}

// No other state's value has changed. Each pair that has led to this one gets its share of the
// change, once, and no other gets any.
spec fn Planner.passes_back<State: Key + Copy + Owned, Action: Key + Copy + Owned>(
  self,
  before: Planner,
  model: Model<State, Action>,
  state: StateId,
  except: PairId?,
) -> Bool {
  (every at, was in before.states {
    at == Int(state) or (at < @states.size and identical(@states[at].value, was.value))
  })
    and every pair: PairId {
      if pair != except and Int(pair) < before.pairs.size {
        @adds_share(before, model, state, pair, before.pairs[Int(pair)].pending_change)
      }
    }
}

// The pair's pending change is the one that's given, plus its share of the state's change.
spec fn Planner.adds_share<State: Key + Copy + Owned, Action: Key + Copy + Owned>(
  self,
  before: Planner,
  model: Model<State, Action>,
  state: StateId,
  pair: PairId,
  pending: F64,
) -> Bool {
  if Int(pair) >= @pairs.size or Int(state) >= min(@states.size, before.states.size) {
    return false
  }

  change = @states[Int(state)].value - before.states[Int(state)].value
  identical(
    @pairs[Int(pair)].pending_change,
    before.pending_after(model, pair, pending, state, change),
  )
}

// What a pair's pending change should be once a state's value has changed by this much.
spec fn Planner.pending_after<State: Key + Copy + Owned, Action: Key + Copy + Owned>(
  self,
  model: Model<State, Action>,
  pair: PairId,
  pending: F64,
  state: StateId,
  change: F64,
) -> F64 {
  if change == 0.0 or not model.has_led_to(pair, state) { return pending }
  tally = model.tally(pair)
  pending + @options.discount * (F64(tally.arrivals[state]) / F64(tally.tries)) * change
}

// An update takes an estimate to its target, or to within a rounding error of it.
internal spec fn Planner.may_update_to(self, tally: Tally, before: F64, after: F64) -> Bool {
  (target, rounding) = @target_of(tally)
  identical(after, target) or identical(after, before.clamp(target - rounding, target + rounding))
}

// A pair's target, and a bound on its rounding. Every try counts toward the mean, but only those
// that arrived somewhere have a future.
spec fn Planner.target_of(self, tally: Tally) -> (F64, F64) {
  future = @future_of(tally, tally.arrivals.size)
  target = (tally.total_reward + @options.discount * future.total) / F64(tally.tries)
  size = (tally.total_reward.abs() + @options.discount * future.size) / F64(tally.tries)
  rounding = (F64(tally.arrivals.size) + 4.0) * F64.epsilon() * (size + F64.smallest_normal())
    + @options.discount * future.rounding / F64(tally.tries)
  (target, rounding)
}

// The sums for the arrivals at the first few of the states that a pair has led to.
spec fn Planner.future_of(self, tally: Tally, count: Int) -> Future {
  if not 0 < count <= tally.arrivals.size { return Future { total: 0.0, size: 0.0, rounding: 0.0 } }
  next = Int(tally.arrivals.key_at(count - 1))
  arrivals = F64(tally.arrivals.value_at(count - 1))
  term = arrivals * (@states.get(next)?.value else @options.initial_value)
  before = @future_of(tally, count - 1)
  Future {
    total: before.total + term,
    size: before.size + term.abs(),
    rounding: before.rounding + arrivals * (@states.get(next)?.rounding else 0.0),
  }
}

// Each estimate is what it was, or the initial value if it's new, or just what an update made it.
internal spec fn Planner.is_from_updates(self, before: Planner) -> Bool {
  every at, now in @pairs {
    identical(now.value, before.pairs.get(at)?.value else @options.initial_value)
      or any Planner.update(updated, _, pair) returned _ {
        Int(pair) == at and updated.pairs.get(at) is some(made) and identical(now.value, made.value)
      }
  }
}

// Whatever the states are worth, a pair that has always ended is worth just its mean reward.
spec fn is_mean_if_ended(value: F64, tally: Tally) -> Bool {
  if tally.endings == tally.tries { is_same(value, tally.total_reward / F64(tally.tries)) }
}

// A pair that has always ended is now worth just its mean reward, or else it's as it was.
spec fn Planner.gives_endings_no_future<State: Key + Copy + Owned, Action: Key + Copy + Owned>(
  self,
  before: Planner,
  model: Model<State, Action>,
) -> Bool {
  every pair: PairId {
    if model.is_tried(pair) and model.tally(pair).endings == model.tally(pair).tries {
      tally = model.tally(pair)
      @pairs.get(Int(pair)) is some(now)
        and before.pairs.get(Int(pair)) is some(was)
        and (is_same(now.value, tally.total_reward / F64(tally.tries))
          or identical(now.value, was.value))
    }
  }
}

internal spec fn Planner.differs_only_in_options(self, other: Planner) -> Bool {
  identical(@pairs, other.pairs)
    and identical(@states, other.states)
    and identical(@queue, other.queue)
}

internal spec fn Planner.keeps_waiting_work(self, before: Planner) -> Bool {
  @queue.has_all_of(before.queue)
}

spec fn Planner.keeps_tried_estimates<State: Key + Copy + Owned, Action: Key + Copy + Owned>(
  self,
  before: Planner,
  model: Model<State, Action>,
) -> Bool {
  @pairs.size == before.pairs.size and every pair: PairId {
    if Int(pair) < @pairs.size and model.is_tried(pair) {
      identical(@pairs[Int(pair)].value, before.pairs[Int(pair)].value)
    }
  }
}

// Those of the first few pairs that are untried have the initial value, and no other has changed.
spec fn Planner.has_reset_untried<State: Key + Copy + Owned, Action: Key + Copy + Owned>(
  self,
  before: Planner,
  model: Model<State, Action>,
  count: Int,
) -> Bool {
  every pair: PairId {
    if Int(pair) < min(@pairs.size, before.pairs.size) {
      if Int(pair) < count and not model.is_tried(pair) {
        identical(@pairs[Int(pair)], PairEstimate { value: @options.initial_value })
      } else {
        identical(@pairs[Int(pair)], before.pairs[Int(pair)])
      }
    }
  }
}

// For those of the first few pairs that are tried, the pending change is how far an update would
// move the estimate.
internal spec fn Planner.has_fresh_changes<State: Key + Copy + Owned, Action: Key + Copy + Owned>(
  self,
  model: Model<State, Action>,
  count: Int,
) -> Bool {
  every pair: PairId {
    if Int(pair) < min(count, @pairs.size) and model.is_tried(pair) {
      @is_fresh(model.tally(pair), @pairs[Int(pair)])
    }
  }
}

spec fn Planner.is_fresh(self, tally: Tally, pair: PairEstimate) -> Bool {
  (target, rounding) = @target_of(tally)
  identical(pair.pending_change, target - pair.value)
    or identical(
      pair.pending_change,
      pair.value.clamp(target - rounding, target + rounding) - pair.value,
    )
}
