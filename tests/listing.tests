import sweeping { InvalidReward, Learner }
import ./hall { seen_the_hall }

expect Learner<Int, Int>.new().reported().is_empty()

test "it holds only what was reported and accepted" {
  var learner = seen_the_hall()
  _ = learner.recommend(:hall, [:blue, :green, :red])
  _ = learner.recommend(:cellar, [:dig])
  expect learner.observe(:attic, :dig, F64.nan(), :ended) fails InvalidReward { .. }
  expect learner.reported() == [(:hall, [:red, :green]), (:porch, [:enter])]
}

test "a state or an action has its place from when it was first met, and not first reported" {
  var learner = Learner<Text, Int>.new()
  expect learner.observe("last", 1, F64.nan(), :ended) fails InvalidReward { .. }
  _ = learner.recommend("bare", [])
  _ = learner.recommend("asked", [3, 2, 1])
  learner.observe("origin", 1, 0.0, :cut_short("reached"))
  for state in ["last", "reached", "origin", "asked", "bare"] {
    for action in [1, 3, 1] { learner.observe(state, action, 0.0, :ended) }
  }

  expect learner.reported() == [
    ("bare", [1, 3]),
    ("asked", [3, 1]),
    ("origin", [1, 3]),
    ("reached", [1, 3]),
    ("last", [1, 3]),
  ]
}
