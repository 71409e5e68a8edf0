// A margin keeps a state on its current action, unless a switch is worth that much.

import sweeping { Learner, Margin, Options }
import ./hall { Move, Place }

const doors: List<Move> = [:red, :green]

// In the hall, red has paid this much, and then green has paid 1.
fn after_red_then_green(red_reward: F64, options: Options) -> Learner<Place, Move> {
  var learner = Learner<Place, Move>.new(options)
  learner.observe(:hall, :red, red_reward, :ended)
  learner.observe(:hall, :green, 1.0, :ended)
  learner
}

fn red_leads_by_half() -> Learner<Place, Move> {
  after_red_then_green(1.5, Options { discount: 0.5, exploration: 0.0 })
}

test "it stays only if the lead is less than the margin, which applies to that call alone" {
  var learner = red_leads_by_half()
  expect learner.recommend_with_margin(:hall, doors, 0.75) == :green
  expect learner.recommend_with_margin(:hall, doors, 0.5) == :red
  expect learner.recommend_with_margin(:hall, doors, 0.25) == :red
  expect learner.recommend_with_margin(:hall, doors, 0.0) == :red
  expect learner.recommend_with_margin(:hall, doors, 0.75) == :green
  expect learner.recommend(:hall, doors) == :red and learner.best_known(:hall, doors) == :red
  expect learner.steps() == 2
}

test "an untried action goes first, whatever the margin" {
  var learner = red_leads_by_half()
  margin: Margin = each(100.0, 1e250)
  expect learner.recommend_with_margin(:hall, [:red, :green, :blue], margin) == :blue
  expect learner.recommend_with_margin(:cellar, [:dig, :enter], margin) == :dig
}

test "only an accepted report from a state changes its current action" {
  var learner = red_leads_by_half()
  learner.observe(:porch, :red, 0.0, :continued(:hall))
  expect learner.observe(:hall, :red, F64.nan(), :ended) fails sweeping.InvalidReward { .. }
  expect learner.recommend_with_margin(:hall, doors, 0.75) == :green
  learner.observe(:hall, :red, 1.5, :ended)
  expect learner.recommend_with_margin(:hall, doors, 0.75) == :red
}

test "the state remembers the list" {
  var learner = red_leads_by_half()
  learner.observe(:porch, :enter, 0.0, :continued(:hall))
  expect learner.estimate(:porch, :enter) == 0.75
  expect learner.recommend_with_margin(:hall, doors, 0.75) == :green
  expect learner.recommend_with_margin(:hall, [:green], 0.75) == :green
  expect learner.estimate(:porch, :enter) == 0.75 and learner.backlog() == 1
  learner.plan(10)
  expect learner.estimate(:porch, :enter) == 0.625 and learner.backlog() == 0
}

// The package wrote this before it had margins, so don't make it again.
const before_margins: [u8] = embed "before_margins.save"

test "a restored learner knows the current action, even from an older save" {
  saved = each(red_leads_by_half().save(), copy before_margins)
  var learner = Learner<Place, Move>.restore(saved)
  expect learner.recommend_with_margin(:hall, doors, 0.75) == :green
  expect learner.recommend_with_margin(:hall, doors, 0.5) == :red
}

test "a bonus can grow to be worth a switch" {
  var learner = after_red_then_green(1.0, Options { exploration: 1.0 })
  for _ in 0..3 {
    expect learner.recommend_with_margin(:hall, doors, 2.0) == :green
    learner.observe(:hall, :green, 1.0, :ended)
  }

  expect learner.recommend_with_margin(:hall, doors, 2.0) == :red
}

test "the current action's own bonus counts against the lead" {
  var learner = after_red_then_green(1.0, Options { exploration: 1.0 })
  for _ in 0..3 { learner.observe(:cellar, :dig, 0.0, :ended) }

  // The lead is sqrt(4) - sqrt(3).
  expect learner.recommend_with_margin(:hall, doors, 0.27) == :green
  expect learner.recommend_with_margin(:hall, doors, 0.26) == :red
}

test "a tie is a switch with a margin of 0, and with no other" {
  var learner = after_red_then_green(1.0, Options { exploration: 0.0 })
  expect learner.recommend_with_margin(:hall, [:green, :red], each(0.0, -0.0)) == :red
  expect learner.recommend_with_margin(:hall, [:green, :red], each(0.001, 5e-324)) == :green
}

test "two suppliers that pay the same are switched 9 times in 1,000 steps" {
  var learner = Learner<Int, Text>.new(), current = "north", switches = List<Int>()
  for step in 1..=1000 {
    supplier = learner.recommend_with_margin(0, ["north", "south"], 0.105)
      else panic("both suppliers are allowed")
    learner.observe(0, supplier, 1.0, :ended)
    if supplier != current { switches.push(step) }
    current = supplier
  }

  expect switches == [2, 113, 224, 335, 446, 557, 668, 779, 890]
}

test "with no exploration, a margin can keep a worse action for good" {
  var learner = Learner<Int, Text>.new(Options { exploration: 0.0 })
  suppliers: List<Text> = ["north", "south"]
  for _ in 0..1000 {
    supplier =
      learner.recommend_with_margin(0, suppliers, 1.0) else panic("both suppliers are allowed")
    learner.observe(0, supplier, if supplier == "north" { 1.0 } else { 0.5 }, :ended)
  }

  expect learner.tries(0, "north") == 1 and learner.tries(0, "south") == 999
  expect learner.best_known(0, suppliers) == "north"
}

test "a current action that isn't allowed is never recommended, and no earlier one stands in" {
  var learner = red_leads_by_half()
  learner.observe(:hall, :blue, 1.25, :ended)
  expect learner.recommend_with_margin(:hall, doors, 100.0) == :red
  expect learner.recommend_with_margin(:hall, [], 100.0) is none
}

test "an action is still current after it has faded from the state's lists" {
  var learner = red_leads_by_half()
  for _ in 0..25 {
    expect learner.recommend_with_margin(:hall, [:red], 0.75) == :red
  }

  if each(false, true) { learner = Learner<Place, Move>.restore(learner.save()) }
  expect learner.recommend_with_margin(:hall, doors, 0.75) == :green
}
