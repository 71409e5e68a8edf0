import sweeping { InvalidReward, Learner }

test "each outcome of an action is counted" {
  var learner = Learner<Text, Text>.new()
  learner.observe("hall", "north", 0.0, :continued("study"))
  learner.observe("hall", "north", 0.0, :cut_short("study"))
  learner.observe("hall", "north", 0.0, :continued("hall"))
  learner.observe("hall", "north", 1.0, :ended)
  learner.observe("study", "north", 1.0, :ended)

  expect learner.steps() == 5
  expect learner.tries("hall", "north") == 4
  expect learner.endings("hall", "north") == 1
  expect learner.arrivals("hall", "north", "study") == 2
  expect learner.arrivals("hall", "north", "hall") == 1
}

test "what was never reported has a count of zero" {
  var learner = Learner<Text, Text>.new()
  learner.observe("hall", "north", 0.0, :continued("study"))

  expect learner.tries("hall", "south") == 0 and learner.tries("attic", "north") == 0
  expect learner.endings("study", "north") == 0
  expect learner.arrivals("hall", "north", each("hall", "attic")) == 0
}

test "a reward that would spoil the estimates is refused, and isn't counted" {
  var learner = Learner<Int, Int>.new()
  reward = each(F64.nan(), F64.infinity(), -F64.infinity(), 1.1e250, -1.1e250)
  expect learner.observe(0, 0, reward, :continued(1)) fails InvalidReward { .. }
  expect learner.steps() == 0 and learner.tries(0, 0) == 0
}

expect "{InvalidReward { reward: F64.nan() }}" == "the reward NaN isn't between -1e+250 and 1e+250"
