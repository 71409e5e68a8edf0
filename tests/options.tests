import sweeping { Discount, Learner, Margin, Options, Reward }
import ./hall { Move, Place, expect_entering, expect_entering_once_settled, seen_the_hall, settle }

test "the defaults are those that the README gives" {
  expect Options {} == Options {
    discount: 0.95,
    budget: 20,
    exploration: 0.01,
    tolerance: 1e-6,
    initial_value: 0.0,
  }
}

test "a learner that's given no options discounts by 0.95" {
  var learner = Learner<Int, Int>.new()
  learner.observe(1, 0, 1.0, :ended)
  learner.observe(0, 0, 0.0, :continued(1))
  expect learner.estimate(0, 0) == 0.95
}

test "an estimate is only updated once it's off by more than the tolerance" {
  var learner = Learner<Int, Int>.new()
  sign = each(1.0, -1.0)
  expect learner.observe(0, 0, sign * 1e-6, :ended) == 0
  expect learner.observe(1, 0, sign * F64(1e-6).nextafter(1.0), :ended) == 1
}

test "rewards that are under the tolerance never move an estimate" {
  var learner = Learner<Int, Text>.new()
  for _ in 0..1000 {
    learner.observe(0, "lose", -9e-7, :ended)
    learner.observe(0, "win", 9e-7, :ended)
  }

  expect learner.estimate(0, "lose") == 0.0 and learner.estimate(0, "win") == 0.0
  expect learner.backlog() == 0
  expect learner.best_known(0, ["lose", "win"]) == "lose"
  expect learner.best_known(0, ["win", "lose"]) == "win"
}

test "each range has its ends, and nothing past them" {
  too_large = F64(1e250).nextafter(F64.infinity())
  expect [0.0, F64(1.0).nextafter(0.0)].all(x => Discount.of(x) is not none)
  expect [-1e-300, 1.0, F64.nan()].all(x => Discount.of(x) is none)
  expect [0.0, 1e250].all(x => Margin.of(x) is not none)
  expect [-1e-300, too_large, F64.nan()].all(x => Margin.of(x) is none)
  expect [-1e250, 1e250].all(x => Reward.of(x) is not none)
  expect [-too_large, too_large, F64.nan()].all(x => Reward.of(x) is none)
}

test "a new discount or initial value queues what it affects, and makes no update" {
  var learner = seen_the_hall()
  settle(edit learner)
  learner.set_options(Options { ..learner.options(), discount: 0.9 })

  // A restored learner keeps that work, and takes more new options in the same way.
  if each(false, true) { learner = Learner<Place, Move>.restore(learner.save()) }
  expect_entering(learner, 4.5)
  expect learner.backlog() == 1
  expect_entering_once_settled(edit learner, 8.1)

  _ = learner.recommend(:hall, [:green, :blue])
  learner.set_options(Options { ..learner.options(), initial_value: 20.0 })
  expect_entering(learner, 8.1)
  expect learner.estimate(:hall, :blue) is none and learner.backlog() == 1
  expect_entering_once_settled(edit learner, 18.0)
  expect learner.estimate(:hall, :green) == 9.0 and learner.steps() == 3
}

test "work that was waiting stays under a higher tolerance" {
  var learner = seen_the_hall()
  learner.set_options(Options { ..learner.options(), tolerance: 100.0 })
  expect learner.backlog() == 2 and learner.plan(1) == 1
  expect learner.estimate(:hall, :green) == 9.0 and learner.estimate(:hall, :red) == 0.0
  expect learner.plan(9) == 1 and learner.estimate(:hall, :red) == 1.0
}

test "a new budget or exploration leaves the order of tied work alone" {
  var learner = Learner<Int, Int>.new(Options { budget: 0 })
  for state in reverse 0..30 { learner.observe(state * 7 % 30, 0, 1.0, :continued(state)) }
  var changed = copy learner
  changed.set_options(Options { budget: 3, exploration: 5.0 })
  for _ in 0..100 {
    expect changed.plan(1) == learner.plan(1)
    for state in 0..30 {
      expect changed.estimate(state, 0) == learner.estimate(state, 0)
    }
  }

  expect changed.observe(0, 0, 1.0, :ended) == 3
}

test "an initial value of -0 is a new one after 0" {
  var learner = Learner<Int, Int>.new(Options { budget: 0 })
  _ = learner.recommend(0, [0])
  learner.set_options(Options { ..learner.options(), initial_value: -0.0 })
  learner.observe(0, 0, 0.0, :ended)
  expect learner.estimate(0, 0)?.bits() == F64(-0.0).bits()
}

test "a huge initial value leaves no trace once it's withdrawn" {
  var learner =
    Learner<Int, Int>.new(Options { budget: each(0, 20), initial_value: each(1e250, -1e250) })
  learner.observe(0, 0, 1.0, :continued(1))
  learner.observe(1, 0, 0.5, :cut_short(2))
  _ = learner.recommend(1, [0, 1])
  learner.set_options(Options { discount: 0.5 })
  learner.plan(100)
  expect learner.backlog() == 0 and learner.estimate(0, 0) == 1.25
}
