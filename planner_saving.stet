// How a Planner is saved and restored.

part of planner

// No real estimate comes near this, since the largest reward at the largest discount adds up to
// 1e266. A forged one that's no larger can't make a replay overflow.
const max_saved_estimate = 1e270

// The states' values and the queue's priorities are left out, since they follow from the rest.
pub type SavedPlanner {
  options: Options,
  pairs: List<PairEstimate>,
  // Each state's lists. This field's name is part of a save's bytes.
  offers: List<Offers>,
  queued: List<PairId>,
}

pub SavedPlanner is Bytes

pub PairEstimate is Bytes

internal fn Planner.save(self) -> SavedPlanner {
  claim result.holds(self)

  SavedPlanner {
    options: @options,
    pairs: @pairs,
    offers: @states.map(state => state.lists),
    queued: @queue.pairs(),
  }
}

// Returns none if what's saved doesn't fit the model, as a forged save may not.
internal fn Planner.restore<State: Key + Copy + Owned, Action: Key + Copy + Owned>(
  take saved: SavedPlanner,
  model: Model<State, Action>,
) -> Planner? {
  claim if result is some(restored) { restored.fits(model) and (old saved).holds(restored) }

  if not saved.fits(model) { return none }
  queue = try restore_queue(saved.queued, saved.pairs, saved.options.tolerance)

  var states = List<StateEstimate>()
  states.reserve(saved.offers.size)
  for at, lists in take saved.offers {
    invariant states.size == at
    invariant every done, state in states { identical(state.lists, (old saved).offers[done]) }

    states.push(StateEstimate { value: saved.options.initial_value, lists })
  }

  var planner = Planner { options: saved.options, pairs: saved.pairs, states, queue }
  planner.value_every_state()
  planner
}

fn SavedPlanner.fits<State: Key + Copy + Owned, Action: Key + Copy + Owned>(
  self,
  model: Model<State, Action>,
) -> Bool {
  claim if result {
    @pairs.size == model.pair_count()
      and @offers.size == model.state_count()
      and (every pair in @queued { model.is_tried(pair) })
      and (every pair: PairId {
        if Int(pair) < @pairs.size { @fits_pair(model, pair) }
      })
      and every state: StateId, pair: PairId {
        if Int(state) < @offers.size and @offers[Int(state)].has(pair) { model.is_in(pair, state) }
      }
  }

  if @pairs.size != model.pair_count() or @offers.size != model.state_count() { return false }
  for at, lists in @offers {
    if not lists.all(pair => Int(pair) < @pairs.size and model.state_of(pair) == StateId(at)) {
      return false
    }
  }

  for at in 0..@pairs.size {
    if not @fits_pair(model, PairId(at)) { return false }
  }

  @queued.all(pair => Int(pair) < @pairs.size and model.tally(pair).tries > 0)
}

fn SavedPlanner.fits_pair<State: Key + Copy + Owned, Action: Key + Copy + Owned>(
  self,
  model: Model<State, Action>,
  pair: PairId,
) -> Bool {
  proved require Int(pair) < @pairs.size
  proved require @pairs.size == model.pair_count() and @offers.size == model.state_count()

  estimate = @pairs[pair.position(@pairs.size)]
  if model.tally(pair).tries == 0 { return estimate.is_initial(@options) }
  lists = @offers[model.state_of(pair).position(@offers.size)]
  estimate.is_in_range() and lists.is_explored()
}

fn PairEstimate.is_in_range(self) -> Bool {
  @value.abs() <= max_saved_estimate and @pending_change.is_finite()
}

fn PairEstimate.is_initial(self, options: Options) -> Bool {
  @value.bits() == options.initial_value.bits() and @pending_change.bits() == 0
}

// Returns none if a pending change is past the tolerance, and isn't queued.
fn restore_queue(queued: [PairId], pairs: [PairEstimate], tolerance: F64) -> PairQueue? {
  proved require every pair in queued { Int(pair) < pairs.size }
  claim if result is some(restored) {
    restored.is_valid() and has_just(restored, queued, pairs) and every pair: PairId {
      if Int(pair) < pairs.size and pairs[Int(pair)].pending_change.abs() > tolerance {
        queued.has(pair)
      }
    }
  }

  var queue = PairQueue.new()
  for pair in queued { queue.set(pair, pairs[Int(pair)].pending_change.abs()) }

  for at, estimate in pairs {
    if estimate.pending_change.abs() > tolerance and not queue.has(PairId(at)) { return none }
  }

  queue
}

internal spec fn SavedPlanner.holds(self, planner: Planner) -> Bool {
  identical(@options, planner.options)
    and identical(@pairs, planner.pairs)
    and @offers.size == planner.states.size
    and (every at, lists in @offers { identical(lists, planner.states[at].lists) })
    and every pair: PairId {
      @queued.has(pair) == (planner.queue.rank_of(pair) is not none)
    }
}

// They have the same options, estimates, pending changes, lists and waiting work.
internal spec fn Planner.remembers_the_same(self, other: Planner) -> Bool {
  identical(@options, other.options)
    and identical(@pairs, other.pairs)
    and (every state: StateId { identical(@lists(state), other.lists(state)) })
    and @queue.has_all_of(other.queue)
    and other.queue.has_all_of(@queue)
}

// The queue has these pairs and no others, each by the size of its pending change.
spec fn has_just(queue: PairQueue, queued: [PairId], pairs: [PairEstimate]) -> Bool {
  every pair: PairId {
    if queued.has(pair) {
      Int(pair) < pairs.size
        and queue.rank_of(pair) == pairs[Int(pair)].pending_change.abs().ordered_bits()
    } else {
      queue.rank_of(pair) is none
    }
  }
}
