import sweeping { Learner, Options }

type Move = forward | stay

// Returns a learner that has walked from state 0 to state `length`, with no reward so far.
fn walked(length: Int, options: Options) -> Learner<Int, Move> {
  var learner = Learner<Int, Move>.new(options)
  for state in 0..length { learner.observe(state, :forward, 0.0, :continued(state + 1)) }
  learner
}

test "a late reward spreads backward as far as the budget allows, and the rest waits" {
  var learner = walked(4, Options { discount: 0.5, budget: 3 })
  expect learner.observe(4, :forward, 16.0, :ended) == 3
  expect learner.estimate(2, :forward) == 4.0
  expect learner.estimate(1, :forward) == 0.0
  expect learner.backlog() == 1

  expect learner.plan(0) == 0
  expect learner.plan(100) == 2
  expect learner.estimate(0, :forward) == 1.0
  expect learner.backlog() == 0
  expect learner.steps() == 5 and learner.tries(each(0..5), :forward) == 1
}

test "a true ending has no future value, and being cut short keeps it" {
  var learner = Learner<Int, Move>.new(Options { discount: 0.5, initial_value: 100.0 })
  learner.observe(9, :forward, 8.0, :ended)
  learner.observe(0, :forward, 1.0, :ended)
  learner.observe(1, :forward, 1.0, :cut_short(9))

  expect learner.estimate(0, :forward) == 1.0
  expect learner.estimate(1, :forward) == 5.0
}

test "an episode that was cut short gains from what's learned later" {
  var learner = Learner<Int, Move>.new(Options { discount: 0.5 })
  learner.observe(0, :forward, 1.0, :cut_short(1))
  learner.observe(1, :forward, 8.0, :ended)
  expect learner.estimate(0, :forward) == 5.0
}

test "an action's outcomes are weighed by how often they happened" {
  var learner = Learner<Int, Move>.new(Options { discount: 0.5 })
  learner.observe(1, :forward, 8.0, :ended)
  for _ in 0..3 { learner.observe(0, :forward, 0.0, :continued(1)) }
  learner.observe(0, :forward, -2.0, :ended)
  expect learner.estimate(0, :forward) == 0.75 * 4.0 + 0.25 * -2.0
}

test "the biggest surprise goes first, whether it's good or bad" {
  var learner = Learner<Int, Move>.new(Options { budget: 0 })
  for state, reward in [2.0, -9.0, 5.0] { learner.observe(state, :forward, reward, :ended) }

  learner.plan(1)
  expect learner.estimate(1, :forward) == -9.0 and learner.estimate(2, :forward) == 0.0
  learner.plan(1)
  expect learner.estimate(2, :forward) == 5.0 and learner.estimate(0, :forward) == 0.0
}

test "changes that are each within the tolerance add up" {
  var learner = walked(1, Options { discount: 0.5, tolerance: 1.0 })
  learner.observe(1, :forward, 1.5, :ended)
  expect learner.estimate(0, :forward) == 0.0
  learner.observe(1, :forward, 4.5, :ended)
  expect learner.estimate(0, :forward) == 1.5
}

test "a small change isn't lost between two huge ones that cancel out" {
  var learner = walked(1, Options { discount: 0.5, budget: 0 })
  learner.observe(0, :forward, 2.0, :continued(1))
  for reward in [1e30, -1e30] {
    learner.observe(1, :forward, reward, :ended)
    learner.plan(1)
  }

  learner.plan(100)
  expect learner.estimate(0, :forward) == 1.0
}

test "a loop comes to rest at the sum of its discounted rewards" {
  var learner = Learner<Int, Move>.new(Options { discount: 0.9, tolerance: 0.0 })
  expect learner.observe(0, :stay, 1.0, :continued(0)) == 20
  learner.plan(1000)
  expect learner.backlog() == 0
  expect learner.estimate(0, :stay) is some(value) and value.is_near(10.0, 1e-12)
}

test "the largest numbers that are accepted give finite estimates" {
  sign = each(1.0, -1.0)
  options = Options { discount: F64(1.0).nextafter(0.0), initial_value: -sign * 1e250 }
  var learner = Learner<Int, Move>.new(options)
  for _ in 0..1000 { learner.observe(0, :stay, sign * 1e250, :continued(0)) }
  expect learner.estimate(0, :stay) is some(value) and value.is_finite()
}

expect walked(1, Options {}).estimate(0, :stay) is none
