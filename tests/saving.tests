// A restored learner carries on as the original would have.

import bytes { Anywhere, Bytes }
import random
import sweeping { Learner, Options, Outcome }
import ./hall { Move, Place, expect_entering, expect_entering_once_settled, seen_the_hall }

fn reloaded<State: Key + Copy + Owned + Bytes<Anywhere>, Action: Key + Copy + Owned + Bytes<Anywhere>>(
  learner: Learner<State, Action>,
) -> Learner<State, Action> {
  Learner<State, Action>.restore(learner.save())
}

test "it keeps its options, its counts and its waiting work" {
  original = seen_the_hall()
  var learner = reloaded(original)
  expect learner.options() == Options { discount: 0.5, budget: 0 }
  expect learner.steps() == 3 and learner.backlog() == 2
  expect learner.estimate(:hall, :red) == 0.0 and learner.estimate(:hall, :green) == 0.0
  expect_entering(learner, 0.0)

  expect learner.plan(1) == 1 and learner.estimate(:hall, :green) == 9.0
  expect learner.plan(1) == 1 and learner.estimate(:hall, :red) == 0.0
  expect_entering(learner, 4.5)
  expect learner.plan(1) == 1 and learner.estimate(:hall, :red) == 1.0
  expect learner.backlog() == 0 and original.backlog() == 2
}

test "it keeps its lists, and where it was cut short" {
  var learner = seen_the_hall()
  for _ in 0..3 { _ = learner.recommend(:hall, [:red, :green]) }
  _ = learner.recommend(:hall, [:red])
  for (outcome, expected) in [(Outcome.cut_short(Place.hall), 3.5), (:continued(:hall), 2.8)] {
    learner.observe(:porch, :enter, 0.0, outcome)
    learner = reloaded(learner)
    _ = learner.recommend(:hall, [])
    expect_entering_once_settled(edit learner, expected)
  }
}

test "it lists the same states and actions" {
  var learner = seen_the_hall()
  _ = learner.recommend(:hall, [:blue, :green, :red])
  _ = learner.recommend(:cellar, [:dig])
  expect reloaded(learner).reported() == [(:hall, [:red, :green]), (:porch, [:enter])]
  expect reloaded(Learner<Int, Text>.new()).reported().is_empty()
}

test "it keeps each action's bonus" {
  var learner = Learner<Int, Text>.new(Options { exploration: 1.0 })
  learner.observe(0, "rest", 0.0, :ended)
  for _ in 0..6 { learner.observe(0, "work", 2.5, :ended) }
  learner = reloaded(learner)
  expect learner.recommend(0, ["rest", "work"]) == "work"
  learner.observe(0, "work", 2.5, :ended)
  expect learner.recommend(0, ["rest", "work"]) == "rest"

  learner.set_options(Options { exploration: 0.0 })
  expect learner.recommend(0, ["rest", "work"]) == "work" and learner.backlog() == 0
}

test "it keeps a change that's too small to queue" {
  var learner = Learner<Int, Int>.new(Options { tolerance: 1.0 })
  learner.observe(0, 0, 0.75, :ended)
  expect learner.estimate(0, 0) == 0.0 and learner.backlog() == 0
  saved = learner.save()

  learner = Learner<Int, Int>.restore(saved)
  expect learner.observe(0, 0, 1.75, :ended) == 1 and learner.estimate(0, 0) == 1.25

  learner = Learner<Int, Int>.restore(saved)
  learner.set_options(Options { tolerance: 0.5 })
  expect learner.estimate(0, 0) == 0.0 and learner.backlog() == 1
  expect learner.plan(9) == 1 and learner.estimate(0, 0) == 0.75
}

test "a save's size follows what's known, and not the number of reports" {
  var learner = Learner<Int, Int>.new(Options { budget: 0 })
  for step in 0..1_000_000 { learner.observe(0, 0, F64(step % 2), :ended) }
  expect learner.save().size < 1000
}

// Users have saves like these, so don't make them again if the format changes.
const version_1: [u8] = embed "version_1.save"
const version_2: [u8] = embed "version_2.save"
const version_2_jobs: [u8] = embed "version_2_jobs.save"

test "the same calls still give the second version's bytes, and each version's restore" {
  var learner = seen_the_hall()
  _ = learner.recommend(:hall, [:green, :blue])
  _ = learner.recommend(:hall, [:red])
  learner.observe(:porch, :enter, 0.0, :cut_short(:hall))
  learner.plan(1)
  expect learner.save() == version_2

  learner = Learner<Place, Move>.restore(each(version_1, version_2))
  expect learner.save() == version_2
  _ = learner.recommend(:hall, [])
  expect_entering_once_settled(edit learner, 2.5)
}

// Between them, these have every form that a save's outline can hold.
type Job is Bytes = rest | carry(crate: Crate, floor: u8?)
data Crate { weights: List<u64>, serial: i128, code: Code, label: Text }
type Code = low | high

Code is Bytes {
  fn written_as(self) -> Int { Int(self) }
}

test "a type is still described as the second version described it" {
  var learner = Learner<Job, Int>.new()
  crate = Crate { weights: [300], serial: 7, code: :high, label: "tea" }
  learner.observe(:carry(crate, 2), 0, 9.0, :ended)
  expect learner.save() == version_2_jobs
}

const action_count = 3

// Makes the same drawn call on both. Rewards are 0 or 1, so that ties are common.
fn call_both(
  edit rng: random.Rng,
  edit kept: Learner<Int, Int>,
  edit restored: Learner<Int, Int>,
  state_count: Int,
) {
  (state, next) = (rng.below(state_count), rng.below(state_count))
  match rng.below(10) {
    0 => expect kept.plan(2) == restored.plan(2)
    1..=4 => {
      allowed = List.filled_by(rng.below(4), _ => rng.below(action_count))
      expect kept.recommend(state, allowed) == restored.recommend(state, allowed)
      expect kept.best_known(state, allowed) == restored.best_known(state, allowed)

      // Asking copies keeps each list from always coming twice in a row.
      var asked = copy kept, also_asked = copy restored
      expect asked.recommend_with_margin(state, allowed, 0.75)
        == also_asked.recommend_with_margin(state, allowed, 0.75)
    }
    else => {
      outcomes: List<Outcome<Int>> = [:continued(next), :cut_short(next), :ended]
      (action, reward, outcome) =
        (rng.below(action_count), F64(rng.below(2)), outcomes[rng.below(3)])
      expect kept.observe(state, action, reward, outcome)
        == restored.observe(state, action, reward, outcome)
      expect kept.tries(state, action) == restored.tries(state, action)
      expect kept.endings(state, action) == restored.endings(state, action)
      expect kept.arrivals(state, action, next) == restored.arrivals(state, action, next)
    }
  }
}

fn expect_same_answers(kept: Learner<Int, Int>, restored: Learner<Int, Int>) {
  expect kept.backlog() == restored.backlog() and kept.steps() == restored.steps()
  expect kept.options() == restored.options() and kept.reported() == restored.reported()
  for (state, actions) in kept.reported() {
    for action in actions {
      expect kept.estimate(state, action)?.bits() == restored.estimate(state, action)?.bits()
    }
  }
}

test "reloading after every call changes no answer, and no later save" {
  var rng = random.new(each(0..2))
  state_count = each(4, 40)
  var kept = Learner<Int, Int>.new(Options { budget: 1 }), restored = reloaded(kept)
  for _ in 0..2000 {
    call_both(edit rng, edit kept, edit restored, state_count)
    restored = reloaded(restored)
    expect_same_answers(kept, restored)
  }

  expect kept.save() == restored.save()
}

test "reloading changes no answer as the options change" (seed: u32) {
  var rng = random.new(seed), kept = Learner<Int, Int>.new(), restored = reloaded(kept)
  state_count = rng.between(1, 12)
  for _ in 0..200 {
    if rng.chance(0.05) {
      options = Options {
        discount: [0.0, 0.5, F64(1.0).nextafter(0.0)][rng.below(3)],
        budget: rng.below(3),
        exploration: F64(rng.below(2)),
        tolerance: [0.0, 0.3, 1e250][rng.below(3)],
        initial_value: [0.0, -0.0, 1.0, -1e250][rng.below(4)],
      }

      kept.set_options(options)
      restored.set_options(options)
    } else {
      call_both(edit rng, edit kept, edit restored, state_count)
    }

    restored = reloaded(restored)
    expect_same_answers(kept, restored)
  }

  expect kept.save() == restored.save()
}
