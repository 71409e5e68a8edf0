import sweeping { Learner, Options }

type Door = red | green | blue

// Returns a learner that has been paid 1 for the red door and then 2 for the green, in the hall.
fn tried_two_doors(options: Options = Options {}) -> Learner<Text, Door> {
  var learner = Learner<Text, Door>.new(options)
  learner.observe("hall", :red, 1.0, :ended)
  learner.observe("hall", :green, 2.0, :ended)
  learner
}

test "the best action is only recommended when it's allowed" {
  var learner = tried_two_doors()
  expect learner.recommend("hall", [:red, :green]) == :green
  expect learner.recommend("hall", [:red, :red]) == :red
  expect learner.recommend("hall", []) is none
  expect learner.best_known("hall", [:red]) == :red
}

test "an untried action is recommended first, but is never the best known" {
  var learner = tried_two_doors(Options { initial_value: each(-50.0, 50.0) })
  expect learner.recommend("hall", Door.all) == :blue
  expect learner.recommend("attic", [:green, :red]) == :green

  expect learner.best_known("hall", Door.all) == :green
  expect learner.best_known("hall", [:blue]) is none
  expect learner.best_known(each("attic", "cellar"), Door.all) is none
  expect learner.tries("hall", :blue) == 0 and learner.estimate("hall", :blue) is none
}

test "a worse action gets another try once its bonus outweighs the gap" {
  var learner = tried_two_doors(Options { exploration: 0.3 })

  // The gap is 1, which is between 0.3 * sqrt(11) and 0.3 * sqrt(12).
  for _ in 1..=11 {
    expect learner.recommend("hall", [:red, :green]) == :green
    learner.observe("hall", :green, 2.0, :ended)
  }

  expect learner.recommend("hall", [:red, :green]) == :red
  expect learner.best_known("hall", [:red, :green]) == :green
  expect learner.estimate("hall", :red) == 1.0

  learner.observe("hall", :red, 1.0, :ended)
  expect learner.recommend("hall", [:red, :green]) == :green
}

test "with no bonus, equal actions take turns" {
  var learner = Learner<Text, Door>.new(Options { exploration: 0.0 })
  for turn in 0..9 {
    expect learner.recommend("hall", Door.all) == Door.all[turn % 3]
    learner.observe("hall", Door.all[turn % 3], 1.0, :ended)
  }

  expect learner.best_known("hall", [:blue, :red]) == :blue
}

test "a state is only worth what its allowed actions are" {
  var learner = tried_two_doors(Options { discount: 0.5 })
  learner.observe("porch", :red, 0.0, :continued("hall"))
  expect learner.estimate("porch", :red) == 1.0

  _ = learner.recommend("hall", [:red])
  learner.plan(10)
  expect learner.estimate("porch", :red) == 0.5

  _ = learner.recommend("hall", [:red, :green])
  learner.plan(10)
  expect learner.estimate("porch", :red) == 0.75
}

test "allowing nothing after a time limit doesn't make it an ending" {
  var learner = tried_two_doors(Options { discount: 0.5 })
  learner.observe("porch", :red, 0.0, :cut_short("hall"))
  expect learner.recommend("hall", []) is none
  learner.plan(10)
  expect learner.estimate("porch", :red) == 1.0
}
