// A learner's settings, and the ranges of the numbers that it accepts.

// Sums of larger numbers could overflow an F64, and one infinity would spoil every estimate that
// leads to it. This leaves room for 2^63 reports at the largest discount.
pub const max_reward = 1e250

pub type Reward = F64 where -max_reward <= it <= max_reward

// An amount in the same units as the rewards, which can't be negative. It's named for the margin in
// `recommend_with_margin`. The exploration and the tolerance aren't margins, but have this type
// because they're such amounts too.
pub type Margin = F64 where 0.0 <= it <= max_reward

// At 1, a loop in the model could grow without end or hold on to a stale value forever.
pub type Discount = F64 where 0.0 <= it < 1.0

pub data Options {
  // How much a reward is worth for coming one step later.
  discount: Discount = 0.95,
  // The most updates that planning makes after each report.
  budget: Size = 20,
  // An action's bonus is this times the square root of the steps since it was last tried. It's in
  // the same units as the rewards.
  exploration: Margin = 0.01,
  // An estimate isn't queued for an update until it's off by more than this.
  tolerance: Margin = 1e-6,
  // What planning takes an unexplored state or action to be worth. A high value draws the learner
  // toward them from afar.
  initial_value: Reward = 0.0,
}

// Returns whether the two differ in nothing but their budgets and exploration. An estimate shows
// the sign of an initial value of 0, so that counts.
internal fn Options.calls_for_same_work(self, other: Options) -> Bool {
  @discount == other.discount
    and @tolerance == other.tolerance
    and @initial_value.bits() == other.initial_value.bits()
}
