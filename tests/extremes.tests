// The proofs don't rule out an overflow or a NaN, and the plain version only has small rewards.

import random
import sweeping { Learner, Options, Outcome }

const extremes: List<F64> = [1e250, -1e250, 1.0, 0.0, -0.0, 5e-324]

test "any mix of extreme numbers gives finite estimates" (seed: u32) {
  var rng = random.new(seed)
  var learner = Learner<Int, Bool>.new(Options {
    discount: [0.0, 0.5, F64(1.0).nextafter(0.0)][rng.below(3)],
    budget: rng.below(10),
    exploration: extreme(edit rng).abs(),
    tolerance: extreme(edit rng).abs(),
    initial_value: extreme(edit rng),
  })

  for _ in 0..200 {
    state = rng.below(4)
    action = learner.recommend(state, [false, true]) else panic("both actions are allowed")
    expect learner.recommend_with_margin(state, [false, true], 0.0) == action
    outcome: Outcome<Int> = if rng.chance(0.1) { :ended } else { :continued(rng.below(5)) }
    learner.observe(state, action, extreme(edit rng), outcome)
    expect learner.estimate(state, action) is some(value) and value.is_finite()

    // None of them is taken for a forgery.
    saved = learner.save()
    expect Learner<Int, Bool>.restore(saved).save() == saved
  }
}

fn extreme(edit rng: random.Rng) -> F64 { extremes[rng.below(extremes.size)] }

test "an ending is worth exactly its reward, however much the unexplored is worth" {
  var learner = Learner<Int, Int>.new(Options { tolerance: 0.0, initial_value: each(extremes) })
  reward = each(extremes)
  learner.observe(0, 0, reward, :ended)
  expect learner.estimate(0, 0) == reward
}

// The plain version's actions only get a few tries each.
test "an estimate keeps up with its reports, however many there have been" {
  tolerance = each(0.0, 1e-6, 0.01)
  var learner = Learner<Int, Int>.new(Options { discount: 0.5, tolerance })
  learner.observe(1, 0, 8.0, :ended)

  // The rewards drift upward, so the mean never settles.
  var rng = random.new(1), total = 0
  for tries in 1..=100_000 {
    (reward, ends) = (rng.between(-9, 9) + tries / 10_000, rng.chance(0.5))
    learner.observe(0, 0, F64(reward), if ends { :ended } else { :continued(1) })
    total += reward + if ends { 0 } else { 4 }
    mean = F64(total) / F64(tries)
    expect learner.estimate(0, 0) is some(value) and value.is_near(mean, tolerance + 1e-12)
  }
}

test "a huge budget stops when the work does, even after a long chain" {
  var learner = Learner<Int, Int>.new(Options { discount: 0.9999, budget: 1 << 56 })
  for state in 0..10_000 {
    expect learner.observe(state, 0, 0.0, :continued(state + 1)) == 0
  }

  expect learner.observe(10_000, 0, 1.0, :ended) == 10_001
  expect learner.estimate(0, 0) is some(value) and value.is_near(F64(0.9999).powi(10_000), 1e-9)
}
