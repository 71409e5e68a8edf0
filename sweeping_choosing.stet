// How a Learner ranks the allowed actions, and weighs a switch against a margin.

part of sweeping

fn Learner.find_highest_ranked(self, choices: [PairId]) -> Int {
  require not choices.is_empty()
  proved require every pair in choices { Int(pair) < @model.pair_count() }
  claim 0 <= result < choices.size
  claim if choices.find_where(pair => not @model.is_tried(pair)) is some(untried) {
    result == untried
  }

  claim every pair in choices {
    (other, best) = (@rank(pair), @rank(choices[result]))
    not (other.0 > best.0 or (other.0 == best.0 and other.1 > best.1))
  }

  choices.find_max_by(pair => @rank(pair)) else never
}

// Returns a pair's estimate plus its bonus, and then how long it has waited, which breaks ties.
fn Learner.rank(self, pair: PairId) -> (F64, Int) {
  proved require Int(pair) < @model.pair_count()
  claim if @model.is_tried(pair) {
    result.1 < @model.steps
  } else {
    result == (F64.infinity(), @model.steps)
  }

  waited = @model.steps_since_try(pair)
  estimate = @estimate_if_tried(pair) else return (F64.infinity(), waited)
  (estimate + @planner.options.exploration * F64(waited).sqrt(), waited)
}

// Chooses between the ordinary recommendation and the state's current action.
fn Learner.apply_margin(
  self,
  state: State,
  allowed: [Action],
  margin: Margin,
  ordinary: Action,
) -> Action {
  claim result == ordinary
    or (allowed.has(result)
      and @tries(state, ordinary) > 0
      and @score(state, ordinary) - @score(state, result) < margin)

  current = @model.current_action(state) else return ordinary
  at = allowed.find(current) else return ordinary
  proof infinity_beats_any_margin(@score(state, ordinary), @score(state, current), margin)
  is_close = @lead(state, ordinary, current) is some(lead) and lead < margin
  if is_close { allowed[at] } else { ordinary }
}

// Returns how far one action's estimate plus bonus is above another's, or none if the state hasn't
// met both. An untried action's lead over a tried one is infinite.
fn Learner.lead(self, state: State, action: Action, other: Action) -> F64? {
  claim (result is none)
    == (@model.find_pair(state, action) is none or @model.find_pair(state, other) is none)
  claim if result is some(lead) {
    identical(lead, @score(state, action) - @score(state, other))
  }

  @rank(try @model.find_pair(state, action)).0 - @rank(try @model.find_pair(state, other)).0
}

proof fn infinity_beats_any_margin(score: F64, other: F64, margin: F64) {
  claim if score == F64.infinity() { not (score - other < margin) }
}
