// What a state is worth, as its lists of allowed actions come and go.

import sweeping { Learner, Options }
import ./hall { Move, Place, expect_entering_once_settled, seen_the_hall }

fn learned_the_hall() -> Learner<Place, Move> {
  var learner = seen_the_hall(budget: 20)
  expect_entering_once_settled(edit learner, 4.5)
  learner
}

fn list(edit learner: Learner<Place, Move>, allowed: [Move], times: Int = 1) {
  for _ in 0..times { _ = learner.recommend(:hall, allowed) }
}

test "a state is worth the mean of its lists, and only the latest is chosen from" {
  var learner = learned_the_hall()
  list(edit learner, [:red, :green], times: 3)
  expect learner.recommend(:hall, [:red]) == :red
  expect_entering_once_settled(edit learner, 3.5)
}

test "a withdrawn action takes 20 lists to fade" {
  var learner = learned_the_hall()
  list(edit learner, [:red, :green], times: 20)
  list(edit learner, [:red], times: 19)
  expect_entering_once_settled(edit learner, 0.7)
  list(edit learner, [:red])
  expect_entering_once_settled(edit learner, 0.5)
}

test "an empty list is worth 0, and changes no count" {
  var learner = learned_the_hall()
  list(edit learner, [:green])
  expect learner.recommend(:hall, []) is none
  expect_entering_once_settled(edit learner, 2.25)
  list(edit learner, [], times: 19)
  expect_entering_once_settled(edit learner, 0.0)
  expect learner.estimate(:hall, :green) == 9.0
  expect learner.steps() == 3 and learner.endings(:porch, :enter) == 0
}

test "an empty list is ignored after a time limit" {
  var learner = learned_the_hall()
  list(edit learner, [:green])
  learner.observe(:porch, :enter, 0.0, :cut_short(:hall))
  list(edit learner, [])
  expect_entering_once_settled(edit learner, 4.5)

  learner.observe(:porch, :enter, 0.0, :continued(:hall))
  list(edit learner, [])
  expect_entering_once_settled(edit learner, 2.25)
}

test "a reported action joins the latest list, and no earlier one" {
  var learner = learned_the_hall()
  list(edit learner, [:red], times: 2)
  expect_entering_once_settled(edit learner, 0.5)
  learner.observe(:hall, :green, 9.0, :ended)
  expect_entering_once_settled(edit learner, 2.5)
}

test "the first list replaces the initial value, which an untried action still counts as" {
  var learner = Learner<Place, Move>.new(Options { discount: 0.5, initial_value: 10.0 })
  learner.observe(:porch, :enter, 0.0, :continued(:cellar))
  expect_entering_once_settled(edit learner, 5.0)
  expect learner.recommend(:cellar, []) is none
  expect_entering_once_settled(edit learner, 0.0)
  expect learner.recommend(:cellar, [:dig]) == :dig
  expect_entering_once_settled(edit learner, 2.5)
}

test "empty lists are ignored until a report goes on to the state that one was cut short in" {
  var learner = learned_the_hall()
  learner.observe(:porch, :enter, 0.0, :cut_short(:hall))
  list(edit learner, [:green])
  learner.observe(:hall, :green, 9.0, :ended)
  learner.observe(:cellar, :dig, 0.0, :continued(:cellar))
  list(edit learner, [], times: 30)
  expect_entering_once_settled(edit learner, 4.5)

  learner.observe(:cellar, :enter, 0.0, :continued(:hall))
  list(edit learner, [], times: 30)
  expect_entering_once_settled(edit learner, 0.0)
}

test "an empty list counts in a state that no report has led to" {
  var learner = Learner<Place, Move>.new(Options { discount: 0.5, initial_value: 10.0 })
  list(edit learner, [])
  learner.observe(:porch, :enter, 0.0, :continued(:hall))
  expect_entering_once_settled(edit learner, 0.0)
}

test "a state whose lists never vary is worth exactly its best action, in any order" {
  var learner = Learner<Place, Move>.new(Options { discount: 0.5, tolerance: 0.0 })
  learner.observe(:hall, :green, 0.1, :ended)
  list(edit learner, [:red, :green], times: each(1..=25))
  list(edit learner, [:green, :red], times: each(0..=25))
  learner.observe(:porch, :enter, 0.0, :continued(:hall))
  expect learner.estimate(:porch, :enter) == 0.05
}

test "logged reports count for little once a state has many lists" {
  var learner = Learner<Text, Text>.new()
  learner.observe("home", "stay", 2.0, :ended)
  learner.observe("home", "walk", 0.0, :continued("shop"))
  for _ in 0..20 {
    _ = learner.recommend("shop", ["browse"])
    learner.observe("shop", "browse", 1.0, :ended)
  }

  for _ in 0..10_000 { learner.observe("shop", "buy", 10.0, :ended) }
  learner.plan(1000)
  expect learner.backlog() == 0
  expect learner.estimate("home", "walk") is some(value) and value.is_near(1.3775, 1e-6)
  expect learner.best_known("home", ["walk", "stay"]) == "stay"
}
