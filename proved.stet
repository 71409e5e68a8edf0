// A law that compares two calls. This file is only here for its proof.

import ./sweeping { Learner, Reward }

// Being cut short teaches a learner exactly what going on would have.
pub fn cut_short_keeps_the_future(
  learner: Learner<Int, Int>,
  state: Int,
  action: Int,
  reward: Reward,
  next: Int,
) -> (Learner<Int, Int>, Learner<Int, Int>) {
  claim succeeds and identical(result.0, result.1)

  var stopped = learner, running = learner
  stopped.observe(state, action, reward, :cut_short(next))
  running.observe(state, action, reward, :continued(next))
  (stopped, running)
}
