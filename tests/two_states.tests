// Follows two states through a save, in which the one action paid -5 in the first and 9 in the
// second.

import bytes { Anywhere, Bytes }
import sweeping { Learner }

pub fn save_two_states<State: Key + Copy + Owned + Bytes<Anywhere>>(
  first: State,
  second: State,
) -> List<u8> {
  var learner = Learner<State, Int>.new()
  learner.observe(first, 0, -5.0, :ended)
  learner.observe(second, 0, 9.0, :ended)
  learner.save()
}

// The save has to restore with its states read as these. Returns the restored learner.
pub fn expect_two_states<State: Key + Copy + Owned + Bytes<Anywhere>>(
  saved: [u8],
  first: State,
  second: State,
) -> ignorable Learner<State, Int> {
  learner = Learner<State, Int>.restore(saved)
  expect learner.reported() == [(first, [0]), (second, [0])]
  expect learner.estimate(first, 0) == -5.0 and learner.estimate(second, 0) == 9.0
  learner
}
