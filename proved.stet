// Laws about several calls. This file is only here for its proofs.

import ./envelope
import ./model
import ./sweeping { Learner, Margin, Options, Outcome, Reward }
import ./user_values

// No call panics or hangs, for any learner and any arguments, until the count of reports overflows.
// Unlike the `must` line in sweeping.stet, this rules out a written `panic`, and one inside std.
pub fn every_call_returns(
  edit learner: Learner<Int, Int>,
  options: Options,
  state: Int,
  allowed: [Int],
  margin: Margin,
  action: Int,
  reward: F64,
  outcome: Outcome<Int>,
  next: Int,
) {
  claim never panics except [model.next_step]
  claim terminates

  _ = Learner<Int, Int>.new(options)
  _ = (learner.best_known(state, allowed), learner.estimate(state, action), learner.backlog())
  _ = (learner.steps(), learner.tries(state, action))
  _ = (learner.endings(state, action), learner.arrivals(state, action, next))
  _ = (learner.options(), learner.reported())

  // Each call that edits starts from a copy, so that none can rely on the one before it.
  var asked = copy learner, told = copy learner, tuned = copy learner, held = copy learner
  tuned.set_options(options)
  _ = asked.recommend(state, allowed)
  _ = held.recommend_with_margin(state, allowed, margin)
  _ = told.observe(state, action, reward, outcome) catch _ { 0 }
  learner.plan(options.budget)
}

// No bytes make restoring panic or hang, and nor does saving. The law above then covers whatever
// learner was restored.
pub fn saving_and_restoring_return(learner: Learner<Int, Int>, any_bytes: [u8]) {
  claim never panics
  claim terminates

  _ = learner.save() catch _ { [] }
  _ = Learner<Int, Int>.restore(any_bytes) catch _ { return }
}

// A restored learner remembers all that the original did.
pub fn restoring_loses_nothing(learner: Learner<Int, Int>) -> Learner<Int, Int> {
  claim if succeeds { result.remembers_the_same(learner) }

  proof ints_read_back()
  Learner<Int, Int>.restore(learner.save())
}

// This can't be a claim in user_values.stet, which `stet add` would have to prove for any type.
proof fn ints_read_back() {
  claim every values: List<Int> {
    if user_values.encode(values) returns encoded {
      user_values.decode<Int>(encoded, user_values.encoded_outline<Int>, envelope.latest_version)
        == values
    }
  }
}

// A save with any one byte changed is refused.
pub fn a_changed_byte_is_refused(learner: Learner<Int, Int>, at: Size, byte: u8) -> Bool {
  claim result

  var saved = learner.save() catch _ { return true }
  if at >= saved.size or saved[at] == byte { return true }
  proof envelope.a_changed_byte_is_caught(saved, at, byte)
  saved[at] = byte
  _ = Learner<Int, Int>.restore(saved) catch _ { return true }
  false
}

// Being cut short teaches a learner exactly what going on would have, and an empty list after it
// takes nothing away.
pub fn cut_short_keeps_the_future(
  learner: Learner<Int, Int>,
  state: Int,
  action: Int,
  reward: Reward,
  next: Int,
) -> (Learner<Int, Int>, Learner<Int, Int>) {
  claim succeeds and result.0.has_learned_the_same(result.1)

  var stopped = learner, running = learner
  stopped.observe(state, action, reward, :cut_short(next))
  running.observe(state, action, reward, :continued(next))

  // Taking the report and the list in turn keeps the search short.
  prove stopped.has_learned_the_same(running)
  _ = stopped.recommend(next, [])
  (stopped, running)
}

// A margin gives the current action if that's allowed, and the ordinary recommendation leads it by
// less than the margin. Otherwise it gives the ordinary recommendation.
pub fn a_small_lead_is_no_reason_to_switch(
  learner: Learner<Int, Int>,
  state: Int,
  allowed: [Int],
  margin: Margin,
) -> (Int?, Int?) {
  claim result.0 == learner.answer_with_margin(state, allowed, margin, ordinary: result.1)
  claim if margin == 0.0 { result.0 == result.1 }

  var held = copy learner, usual = copy learner
  answer = held.recommend_with_margin(state, allowed, margin)
  ordinary = usual.recommend(state, allowed)
  prove identical(held, usual)
  prove answer == held.answer_with_margin(state, allowed, margin, ordinary)
  if answer is some(action) and ordinary is some(best) {
    proof only_a_lower_score_trails(
      learner.score(state, best),
      learner.score(state, action),
      margin,
    )
  }

  (answer, ordinary)
}

proof fn only_a_lower_score_trails(score: F64, other: F64, margin: F64) {
  claim if margin == 0.0 and score - other < margin { other > score }
}

// Asking with a margin leaves a learner exactly as an ordinary request would.
pub fn a_margin_leaves_no_trace(
  learner: Learner<Int, Int>,
  state: Int,
  allowed: [Int],
  margin: Margin,
) -> (Learner<Int, Int>, Learner<Int, Int>) {
  claim identical(result.0, result.1)

  var held = learner, usual = learner
  _ = held.recommend_with_margin(state, allowed, margin)
  _ = usual.recommend(state, allowed)
  (held, usual)
}
