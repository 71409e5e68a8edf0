// Runs the whole loop of recommending and observing, in worlds whose best policy is known.

import random
import sweeping { Learner, Options }

type Choice = cash_in | press_on

// Cashing in pays 1 and ends the episode. Pressing on pays nothing until the last of the stages.
// Returns what the episode paid.
fn climb(edit learner: Learner<Int, Choice>, stages: Int, prize: F64) -> F64 {
  var stage = 1
  loop {
    if learner.recommend(stage, Choice.all) == :cash_in {
      learner.observe(stage, :cash_in, 1.0, :ended)
      return 1.0
    }

    if stage == stages {
      learner.observe(stage, :press_on, prize, :ended)
      return prize
    }

    learner.observe(stage, :press_on, 0.0, :continued(stage + 1))
    stage += 1
  }
}

test "a high initial value finds a distant prize past nearer rewards, one stage per episode" {
  var learner = Learner<Int, Choice>.new(Options { initial_value: 100.0 })
  for _ in 0..50 { expect climb(edit learner, 50, 100.0) == 1.0 }
  for _ in 0..50 { expect climb(edit learner, 50, 100.0) == 100.0 }
}

test "a prize that appears later is found with the bonus, and missed without it" {
  exploration = each(0.0, 0.2)
  var learner = Learner<Int, Choice>.new(Options { exploration, initial_value: 10.0 })
  for _ in 0..200 { _ = climb(edit learner, 3, 0.0) }
  expect learner.tries(3, :press_on) > 0 and learner.best_known(1, Choice.all) == :cash_in

  for _ in 0..200 { _ = climb(edit learner, 3, 10.0) }
  expect (learner.best_known(1, Choice.all) == :press_on) == (exploration > 0.0)
}

type Care = run | service

// A machine earns less as it wears, and each run wears it further half of the time. A service costs
// 4 and makes it new. Running always pays more today, and the world never ends.
test "the default options learn when to service a machine" {
  earnings = [5.0, 4.9, 0.5, 0.0]
  var learner = Learner<Int, Care>.new(), rng = random.new(each(0..20)), wear = 0
  for _ in 0..3000 {
    care = learner.recommend(wear, Care.all) else panic("both actions are allowed")
    (reward, next) = match care {
      :run => (earnings[wear], if rng.chance(0.5) { min(wear + 1, 3) } else { wear })
      :service => (-4.0, 0)
    }

    learner.observe(wear, care, reward, :continued(next))
    wear = next
  }

  expect learner.best_known(0, Care.all) == :run and learner.best_known(1, Care.all) == :run
  expect learner.best_known(2, Care.all) == :service
}

type Errand = walk | stay | buy | leave

// Staying home pays 1, and walking to the shop pays nothing. There, buying pays 10 and leaving pays
// nothing. Returns what the episode paid.
fn go_shopping(edit learner: Learner<Text, Errand>, on_offer: [Errand]) -> F64 {
  if learner.recommend("home", [:walk, :stay]) == :stay {
    learner.observe("home", :stay, 1.0, :ended)
    return 1.0
  }

  learner.observe("home", :walk, 0.0, :continued("shop"))
  errand = learner.recommend("shop", on_offer) else return 0.0
  reward = if errand is :buy { 10.0 } else { 0.0 }
  learner.observe("shop", errand, reward, :ended)
  reward
}

test "it goes back to staying home once the shop has sold out" {
  var learner = Learner<Text, Errand>.new(), earned = 0.0
  for _ in 0..100 { _ = go_shopping(edit learner, [:buy]) }
  for _ in 0..10_000 { earned += go_shopping(edit learner, []) }
  expect earned >= 9900.0
}

test "one poor visit doesn't put it off the shop" {
  var learner = Learner<Text, Errand>.new(), earned = 0.0
  for episode in 1..=10_000 {
    on_offer: List<Errand> = if episode % 10 == 0 { [:leave] } else { [:buy, :leave] }
    earned += go_shopping(edit learner, on_offer)
  }

  expect earned >= 89_000.0
}
