// Learns which action to take in each of your states from the rewards that you report, by
// prioritized sweeping.

pub module

import ./model { Model }

// Sums of larger rewards could overflow an F64, and one infinity would spoil every estimate that
// leads to it. This leaves room for 2^63 reports at the largest discount.
pub const max_reward = 1e250

// What came after an action.
pub type Outcome<State> =
  // The episode goes on from this state.
  | continued(State)
  // The episode was stopped in this state, as by a time limit, and could have gone on. The state's
  // future value still counts.
  | cut_short(State)
  // The episode truly ended, so nothing comes after the reward.
  | ended

// A reward was NaN, or further from zero than max_reward.
pub data InvalidReward { reward: F64 }

InvalidReward is Shown {
  fn text(self) -> Text {
    "the reward {@reward} isn't between {-max_reward} and {max_reward}"
  }
}

// State and Action are your own types. Each can be anything that can be a Map's key.
pub type Learner<State: Key + Copy + Owned, Action: Key + Copy + Owned> {
  model: Model<State, Action>,
}

pub fn Learner.new() -> Learner<State, Action> { Learner { model: Model.new() } }

// Counts one real transition.
pub fn Learner.observe(
  edit self,
  state: State,
  action: Action,
  reward: F64,
  outcome: Outcome<State>,
) fails InvalidReward {
  claim succeeds == (-1e250 <= reward <= 1e250)
  claim if fails { identical(self, old self) }

  if not reward.abs() <= max_reward { fail InvalidReward { reward } }
  origin = @model.find_or_add_state(state)
  pair = @model.find_or_add_pair(origin, action)
  next = match outcome {
    :continued(reached) | :cut_short(reached) => some(@model.find_or_add_state(reached))
    :ended => none
  }

  @model.record(pair, reward, next)
}

// Returns how many transitions you've reported.
pub fn Learner.steps(self) -> Int { @model.steps }

// Returns how often you've reported this action in this state.
pub fn Learner.tries(self, state: State, action: Action) -> Int {
  pair = @model.find_pair(state, action) else return 0
  @model.tally(pair).tries
}

// Returns how many of those tries truly ended the episode.
pub fn Learner.endings(self, state: State, action: Action) -> Int {
  pair = @model.find_pair(state, action) else return 0
  @model.tally(pair).endings
}

// Returns how many of those tries led to next, whether the episode went on or was cut short there.
pub fn Learner.arrivals(self, state: State, action: Action, next: State) -> Int {
  pair = @model.find_pair(state, action) else return 0
  reached = @model.find_state(next) else return 0
  @model.tally(pair).arrivals.get(reached) else 0
}
