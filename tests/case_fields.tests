// A case's named fields go by their names, and its unnamed values by position.

import bytes { Bytes }
import sweeping { Learner }
import ./nests { Nest, expect_restored_inside }
import ./two_states { expect_two_states, save_two_states }

type Move is Bytes = wait | ship(source: Int, target: Int)
type Reordered is Bytes = wait | ship(target: Int, source: Int)
type Noted is Bytes = wait | ship(source: Int, target: Int, note: Text?)

fn shipped() -> List<u8> {
  var learner = Learner<Int, Move>.new()
  learner.observe(0, :wait, 1.0, :ended)
  learner.observe(0, :ship(source: 1, target: 2), 9.0, :ended)
  learner.save()
}

test "a case's fields can be reordered" {
  learner = Learner<Int, Reordered>.restore(shipped())
  expect learner.tries(0, :ship(target: 2, source: 1)) == 1
  expect learner.estimate(0, :ship(target: 2, source: 1)) == 9.0
  expect learner.tries(0, :ship(target: 1, source: 2)) == 0
}

test "a case can gain an optional field" {
  learner = Learner<Int, Noted>.restore(shipped())
  expect learner.tries(0, :ship(source: 1, target: 2, note: none)) == 1
  expect learner.estimate(0, :ship(source: 1, target: 2, note: none)) == 9.0
}

type UnnamedSource is Bytes = wait | ship(Int, target: Int)
type RenamedSource is Bytes = wait | ship(origin: Int, target: Int)

test "a case's field can only be renamed by way of a save in which it has no name" {
  saved = save_two_states<Move>(:ship(source: 1, target: 2), :ship(source: 2, target: 1))
  expect Learner<RenamedSource, Int>.restore(saved) fails :unreadable_states

  expect_two_states<RenamedSource>(
    Learner<UnnamedSource, Int>.restore(saved).save(),
    :ship(origin: 1, target: 2),
    :ship(origin: 2, target: 1),
  )
}

type Trip is Bytes = go(Int, source: Int, Int, target: Int, load: Move)
type Shuffled is Bytes = go(load: Reordered, target: Int, note: Int?, Int, Int, source: Int)
type AllNamed is Bytes = go(day: Int, source: Int, hour: Int, target: Int, load: Move, note: Int?)
type Unnamed is Bytes = go(Int, Int, Int, Int, Move)
type Sourceless = go(Int, note: Int?, Int, target: Int, load: Move)
Sourceless is Bytes { removed = ["source"] }

fn reordered(move: Move) -> Reordered {
  if move is :ship(source, target) { :ship(target: target, source: source) } else { :wait }
}

test "each of a case's values keeps its meaning, wherever the case is" (nest: Nest<Trip>) {
  expect_restored_inside(
    nest,
    (:go(day, source, hour, target, load)) => some(
      Shuffled.go(reordered(load), target, none, day, hour, source)
    ),
  )
  expect_restored_inside(
    nest,
    (:go(day, source, hour, target, load)) => some(
      AllNamed.go(day, source, hour, target, load, none)
    ),
  )
  expect_restored_inside(
    nest,
    (:go(day, source, hour, target, load)) => some(Unnamed.go(day, source, hour, target, load)),
  )
  expect_restored_inside(
    nest,
    (:go(day, _, hour, target, load)) => some(Sourceless.go(day, none, hour, target, load)),
  )
}

type Renamed is Bytes = go(Int, origin: Int, Int, target: Int, load: Move)
type Replaced is Bytes = go(Int, note: Int?, Int, target: Int, load: Move)
type Shorter is Bytes = go(Int, Int, target: Int, load: Move)
type Longer is Bytes = go(Int, source: Int, Int, target: Int, load: Move, weight: Int)
type FewerUnnamed is Bytes = go(Int, source: Int, target: Int, load: Move, note: Int?)

test "a case is refused if a value would be lost or made up, wherever it is" (nest: Nest<Trip>) {
  expect_restored_inside<Trip, Renamed>(nest, _ => none)
  expect_restored_inside<Trip, Replaced>(nest, _ => none)
  expect_restored_inside<Trip, Shorter>(nest, _ => none)
  expect_restored_inside<Trip, Longer>(nest, _ => none)
  expect_restored_inside<Trip, FewerUnnamed>(nest, _ => none)
}

data Order { move: Reordered }

Order is Bytes {
  version = 2
  fn upgrade(take old: Reordered) -> Order { Order { move: old } }
}

test "a case's fields go by their names in what an upgrade takes too" (nest: Nest<Move>) {
  expect_restored_inside(nest, move => some(Order { move: reordered(move) }))
}
