// Saves, restores, lists and changes the options of a learner with a million states, and asks in
// each with a margin. They all lead to one hub and back, so any work that's quadratic in a state's
// neighbors would take hours.

import sweeping { Learner, Options }

const state_count = 1_000_000
const hub = 0

fn main() {
  var learner = Learner<Int, Int>.new(Options { budget: 0 })
  for state in 1..state_count {
    learner.observe(hub, 0, 1.0, :cut_short(state))
    learner.observe(state, state, 1.0, :continued(hub))
  }

  start = Clock.monotonic()
  learner.set_options(Options { discount: 0.5, initial_value: 3.0 })
  saved = learner.save()
  var restored = Learner<Int, Int>.restore(saved)
  if restored.save() != saved { panic("the restored learner differs") }
  if restored.backlog() != state_count { panic("the waiting work differs") }
  if restored.reported().size != state_count { panic("the listing has the wrong size") }
  if Learner<i128, i128>.restore(saved).tries(7, 7) != 1 { panic("the widened learner differs") }

  // Each state's first action has waited long enough to lead, but by less than the margin.
  for state in 1..state_count {
    restored.observe(state, 0, 1.0, :ended)
    if restored.recommend_with_margin(state, [state, 0], 100.0) != 0 { panic("it switched") }
  }

  if Clock.monotonic() - start > 1m { panic("each of these should take seconds") }
}
