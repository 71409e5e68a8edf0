// A case's named fields go by their names, and its unnamed values by position.

import bytes { Bytes }
import sweeping { Learner }

type Move is Bytes = wait | ship(source: Int, target: Int)
type Reordered is Bytes = wait | ship(target: Int, source: Int)
type Noted is Bytes = wait | ship(source: Int, target: Int, note: Text?)

fn shipped() -> List<u8> {
  var learner = Learner<Int, Move>.new()
  learner.observe(0, :wait, 1.0, :ended)
  learner.observe(0, :ship(source: 1, target: 2), 9.0, :ended)
  learner.save()
}

test "a case's fields can be reordered" {
  learner = Learner<Int, Reordered>.restore(shipped())
  expect learner.tries(0, :ship(target: 2, source: 1)) == 1
  expect learner.estimate(0, :ship(target: 2, source: 1)) == 9.0
  expect learner.tries(0, :ship(target: 1, source: 2)) == 0
}

test "a case can gain an optional field" {
  learner = Learner<Int, Noted>.restore(shipped())
  expect learner.tries(0, :ship(source: 1, target: 2, note: none)) == 1
  expect learner.estimate(0, :ship(source: 1, target: 2, note: none)) == 9.0
}
