// A small world that several files of tests start from.

import bytes { Bytes }
import sweeping { Learner, Options }

pub type Place = porch | hall | cellar | attic
pub Place is Bytes

pub type Move = red | green | blue | enter | dig
pub Move is Bytes

// In the hall, red has paid 1 and green 9. Entering from the porch has led there. With a budget
// of 0, nothing has been updated yet.
pub fn seen_the_hall(budget: Size = 0) -> Learner<Place, Move> {
  var learner = Learner<Place, Move>.new(Options { discount: 0.5, budget })
  learner.observe(:hall, :red, 1.0, :ended)
  learner.observe(:hall, :green, 9.0, :ended)
  learner.observe(:porch, :enter, 0.0, :continued(:hall))
  learner
}

pub fn settle(edit learner: Learner<Place, Move>) {
  learner.plan(1000)
  expect learner.backlog() == 0
}

pub fn expect_entering(learner: Learner<Place, Move>, expected: F64) {
  expect learner.estimate(:porch, :enter) is some(value) and value.is_near(expected, 1e-6)
}

pub fn expect_entering_once_settled(edit learner: Learner<Place, Move>, expected: F64) {
  settle(edit learner)
  expect_entering(learner, expected)
}
