// The definitions that the learner's claims are written in. None of them is ever compiled.

part of sweeping

spec fn Learner.has_updated(
  self,
  before: Learner<State, Action>,
  state: State,
  action: Action,
) -> Bool {
  pair = before.model.find_pair(state, action) else return false
  before.estimate(state, action) is some(was)
    and @estimate(state, action) is some(now)
    and before.planner.may_update_to(before.model.tally(pair), was, now)
}

// If an action has always ended, its estimate is just its mean reward, or else hasn't been updated.
spec fn Learner.has_no_future_if_ended(
  self,
  before: Learner<State, Action>,
  state: State,
  action: Action,
) -> Bool {
  tries = @tries(state, action)
  if @estimate(state, action) is some(value) and @endings(state, action) == tries {
    is_same(value, @model.total_reward(state, action) / F64(tries))
      or identical(value, before.estimate(state, action) else @planner.options.initial_value)
  }
}

// How many reports there have been since the action's latest try, or in all if it's untried.
spec fn Learner.waited(self, state: State, action: Action) -> Int {
  @model.steps - @model.last_step(state, action)
}

internal spec fn Learner.score(self, state: State, action: Action) -> F64 {
  estimate = @estimate(state, action) else return F64.infinity()
  estimate + @planner.options.exploration * F64(@waited(state, action)).sqrt()
}

spec fn Learner.outranks(self, state: State, a: Action, b: Action) -> Bool {
  @score(state, a) > @score(state, b)
    or (@score(state, a) == @score(state, b) and @waited(state, a) > @waited(state, b))
}

// What a margin should make of the ordinary recommendation.
internal spec fn Learner.answer_with_margin(
  self,
  state: State,
  allowed: [Action],
  margin: F64,
  ordinary: Action?,
) -> Action? {
  if ordinary is some(best)
      and @model.current_action(state) is some(current)
      and allowed.has(current)
      and @score(state, best) - @score(state, current) < margin {
    current
  } else {
    ordinary
  }
}

spec fn Learner.lists(self, state: State) -> Offers {
  origin = @model.find_state(state) else return Offers.new()
  @planner.lists(origin)
}

// The state has one more list, which has just these actions.
spec fn Learner.has_remembered(
  self,
  before: Learner<State, Action>,
  state: State,
  allowed: [Action],
) -> Bool {
  list = @lists(state).latest
  @lists(state).has_remembered(before.lists(state), list)
    and (every action in allowed {
      @model.find_pair(state, action) is some(pair) and list.has(pair)
    })
    and every pair in list {
      any action in allowed { @model.find_pair(state, action) == pair }
    }
}

// They can only differ in where an empty list would be ignored.
internal spec fn Learner.has_learned_the_same(self, other: Learner<State, Action>) -> Bool {
  identical(@model, other.model) and identical(@planner, other.planner)
}
