// Times a learner on large worlds of different shapes.

import random
import sweeping { Learner, Options }

// A million states, each with a few neighbors.
fn slippery_grid() -> Int {
  side = 1000
  moves = [(0, 1), (1, 0), (0, -1), (-1, 0)]
  var learner = Learner<(Int, Int), (Int, Int)>.new(), rng = random.new(1)
  for _ in 0..100_000 {
    var cell = (rng.below(side), rng.below(side))
    for _ in 0..50 {
      move = learner.recommend(cell, moves) else panic("every move is allowed")
      (right, down) = if rng.chance(0.2) { moves[rng.below(4)] } else { move }
      next = ((cell.0 + right).floor_mod(side), (cell.1 + down).floor_mod(side))
      learner.observe(cell, move, rng.normal(), :continued(next))
      cell = next
    }
  }

  learner.steps()
}

// One state that leads to 100,000 others, which all lead back to it.
fn hub() -> Int {
  var learner = Learner<Int, Bool>.new(), rng = random.new(1), state = 0
  for _ in 0..100_000 {
    action = learner.recommend(state, [false, true]) else panic("both actions are allowed")
    next = if state == 0 { rng.between(1, 100_000) } else { 0 }
    learner.observe(state, action, rng.normal(), :continued(next))
    state = next
  }

  learner.steps()
}

// A thousand states, any of which can lead to any other.
fn dense() -> Int {
  var learner = Learner<Int, Bool>.new(), rng = random.new(1), state = 0
  for _ in 0..200_000 {
    action = learner.recommend(state, [false, true]) else panic("both actions are allowed")
    next = rng.below(1000)
    learner.observe(state, action, rng.normal(), :continued(next))
    state = next
  }

  learner.steps()
}

// 30,000 states that all lead to one, whose best action is only sometimes allowed. Each change in
// its list reaches all of them, outside the budget.
fn funnel() -> Int {
  var learner = Learner<Int, Bool>.new(), rng = random.new(1)
  for state in 1..=30_000 {
    learner.observe(state, false, 0.0, :continued(0))
    allowed: List<Bool> = if rng.chance(0.5) { [false] } else { [false, true] }
    action = learner.recommend(0, allowed) else panic("some action is allowed")
    learner.observe(0, action, if action { 1.0 } else { 0.0 }, :ended)
  }

  learner.steps()
}

// A hundred states with 200 actions each, any of which is left out of a list by this chance.
fn wide(chance_missing: F64) -> Int {
  actions = List.filled_by(200, action => action)
  var learner = Learner<Int, Int>.new(), rng = random.new(1), state = 0
  for _ in 0..100_000 {
    allowed = actions.filter(_ => not rng.chance(chance_missing))
    action = learner.recommend(state, allowed) else panic("some action is allowed")
    next = (state + action) % 100
    learner.observe(state, action, rng.normal(), :continued(next))
    state = next
  }

  learner.steps()
}

fn print_time(name: Str, world: fn() -> Int fails sweeping.InvalidReward) {
  start = Clock.monotonic()
  steps = world()
  micros = F64((Clock.monotonic() - start).micros()) / F64(steps)
  Console.print("{name}: {steps.with_commas()} steps, at {micros.to_fixed(1)} microseconds each")
}

fn main() {
  print_time("grid", slippery_grid)
  print_time("dense", dense)
  print_time("hub", hub)
  print_time("funnel", funnel)
  print_time("wide", () => wide(0.0))
  print_time("wide, with lists that vary", () => wide(0.1))
}
