// How a Learner ranks the allowed actions, and weighs a switch against a margin. Both go by an
// action's score, which is its estimate plus its bonus, or infinity if it's untried.

part of sweeping

// Returns the position of the pair with the highest score. A tie goes to the one that has waited
// longest, and then to the first.
fn Learner.find_highest_ranked(self, list: [PairId]) -> Int {
  require not list.is_empty()
  proved require every pair in list { Int(pair) < @model.pair_count() }
  claim 0 <= result < list.size
  claim if list.find_where(pair => not @model.is_tried(pair)) is some(untried) { result == untried }

  claim every pair in list {
    best = list[result]
    not (@pair_score(pair) > @pair_score(best)
      or (@pair_score(pair) == @pair_score(best)
        and @model.steps_since_try(pair) > @model.steps_since_try(best)))
  }

  list.find_max_by(pair => (@pair_score(pair), @model.steps_since_try(pair))) else never
}

fn Learner.pair_score(self, pair: PairId) -> F64 {
  proved require Int(pair) < @model.pair_count()

  // Even if a tried pair's score is infinite, an untried one has waited longer.
  claim if @model.is_tried(pair) {
    @model.steps_since_try(pair) < @model.steps
  } else {
    result == F64.infinity() and @model.steps_since_try(pair) == @model.steps
  }

  estimate = @estimate_if_tried(pair) else return F64.infinity()
  estimate + @planner.options.exploration * F64(@model.steps_since_try(pair)).sqrt()
}

fn Learner.action_score(self, state: State, action: Action) -> F64 {
  claim identical(result, @score(state, action))

  if @model.find_pair(state, action) is some(pair) { @pair_score(pair) } else { F64.infinity() }
}

// Chooses between the ordinary recommendation and the state's current action.
fn Learner.apply_margin(
  self,
  state: State,
  allowed: [Action],
  margin: Margin,
  ordinary: Action,
) -> Action {
  claim result == ordinary
    or (allowed.has(result)
      and @tries(state, ordinary) > 0
      and @score(state, ordinary) - @score(state, result) < margin)

  current = @model.current_action(state) else return ordinary
  at = allowed.find(current) else return ordinary
  proof infinity_beats_any_margin(@score(state, ordinary), @score(state, current), margin)
  lead = @action_score(state, ordinary) - @action_score(state, current)
  if lead < margin { allowed[at] } else { ordinary }
}

proof fn infinity_beats_any_margin(score: F64, other: F64, margin: F64) {
  claim if score == F64.infinity() { not (score - other < margin) }
}
