// How a Planner is saved and restored.

part of planner

// No real estimate comes near this, since the largest reward at the largest discount adds up to
// 1e266. A forged one that's no larger can't make a replay overflow.
const max_saved_estimate = 1e270

// The states' values and the queue's priorities are left out, since they follow from the rest.
pub type SavedPlanner {
  options: Options,
  pairs: List<PairEstimate>,
  offers: List<Offers>,
  queued: List<PairId>,
}

pub SavedPlanner is Bytes

pub PairEstimate is Bytes

internal fn Planner.save(self) -> SavedPlanner {
  SavedPlanner {
    options: @options,
    pairs: @pairs,
    offers: @states.map(state => state.offers),
    queued: @queue.pairs(),
  }
}

// Returns none if what's saved doesn't fit the model, as a forged save may not.
internal fn Planner.restore<State: Key + Copy + Owned, Action: Key + Copy + Owned>(
  take saved: SavedPlanner,
  model: Model<State, Action>,
) -> Planner? {
  if not saved.fits(model) { return none }
  queue = try restore_queue(saved.queued, saved.pairs, saved.options.tolerance)

  var states = List<StateEstimate>()
  states.reserve(saved.offers.size)
  for offers in take saved.offers {
    states.push(StateEstimate { value: saved.options.initial_value, offers })
  }

  var planner = Planner { options: saved.options, pairs: saved.pairs, states, queue }
  planner.value_every_state()
  planner
}

fn SavedPlanner.fits<State: Key + Copy + Owned, Action: Key + Copy + Owned>(
  self,
  model: Model<State, Action>,
) -> Bool {
  if @pairs.size != model.pair_count() or @offers.size != model.state_count() { return false }
  for at, offers in @offers {
    if not offers.all(pair => model.is_in(pair, StateId(at))) { return false }
  }

  for at, estimate in @pairs {
    if not estimate.is_in_range() { return false }
    pair = PairId(at)
    if model.is_tried(pair) {
      if @offers[model.state_of(pair).position(@offers.size)].is_unexplored() { return false }
    } else if not estimate.is_initial(@options) {
      return false
    }
  }

  @queued.all(pair => model.is_tried(pair))
}

fn PairEstimate.is_in_range(self) -> Bool {
  @value.abs() <= max_saved_estimate and @pending_change.is_finite()
}

fn PairEstimate.is_initial(self, options: Options) -> Bool {
  @value.bits() == options.initial_value.bits() and @pending_change.bits() == 0
}

// Returns none if a pending change is past the tolerance, and isn't queued.
fn restore_queue(queued: [PairId], pairs: [PairEstimate], tolerance: F64) -> PairQueue? {
  proved require every pair in queued { Int(pair) < pairs.size }

  var queue = PairQueue.new()
  for pair in queued { queue.set(pair, pairs[Int(pair)].pending_change.abs()) }
  for at, estimate in pairs {
    if estimate.pending_change.abs() > tolerance and not queue.has(PairId(at)) { return none }
  }

  queue
}
