import sweeping { Discount, Learner, Margin, Options, Reward }

test "the defaults are those that the README gives" {
  expect Options {} == Options {
    discount: 0.95,
    budget: 20,
    exploration: 0.01,
    tolerance: 1e-6,
    initial_value: 0.0,
  }
}

test "a learner that's given no options discounts by 0.95" {
  var learner = Learner<Int, Int>.new()
  learner.observe(1, 0, 1.0, :ended)
  learner.observe(0, 0, 0.0, :continued(1))
  expect learner.estimate(0, 0) == 0.95
}

test "an estimate is only updated once it's off by more than the tolerance" {
  var learner = Learner<Int, Int>.new()
  sign = each(1.0, -1.0)
  expect learner.observe(0, 0, sign * 1e-6, :ended) == 0
  expect learner.observe(1, 0, sign * F64(1e-6).nextafter(1.0), :ended) == 1
}

test "each range has its ends, and nothing past them" {
  too_large = F64(1e250).nextafter(F64.infinity())
  expect [0.0, F64(1.0).nextafter(0.0)].all(x => Discount.of(x) is not none)
  expect [-1e-300, 1.0, F64.nan()].all(x => Discount.of(x) is none)
  expect [0.0, 1e250].all(x => Margin.of(x) is not none)
  expect [-1e-300, too_large, F64.nan()].all(x => Margin.of(x) is none)
  expect [-1e250, 1e250].all(x => Reward.of(x) is not none)
  expect [-too_large, too_large, F64.nan()].all(x => Reward.of(x) is none)
}
