// Which changes to a program's types a save survives.

import bytes { Bytes }
import sweeping { Learner }
import time
import ./hall { Place, seen_the_hall }
import ./nests { expect_restored }

type MoreMoves is Bytes = knock | red | green | blue | enter | dig
type MorePlaces is Bytes = attic | shed(Int) | hall | porch
type FewerMoves is Bytes = enter | green | red
type RenamedPlace = porch | lobby
RenamedPlace is Bytes { lobby as "hall" }

test "cases can be added and reordered" {
  var learner = seen_the_hall()
  _ = learner.recommend(:hall, [:blue, :green, :red])
  expect Learner<MorePlaces, MoreMoves>.restore(learner.save()).reported()
    == [(:hall, [:red, :green]), (:porch, [:enter])]

  _ = learner.recommend(:cellar, [:dig])
  expect Learner<Place, MoreMoves>.restore(learner.save()).reported()
    == [(:hall, [:red, :green]), (:porch, [:enter])]
}

test "a case can only be removed if the learner never met it" {
  var learner = seen_the_hall()
  expect Learner<Place, FewerMoves>.restore(learner.save()).tries(:hall, :red) == 1
  _ = learner.recommend(:hall, [:blue])
  expect Learner<Place, FewerMoves>.restore(learner.save()) fails :unreadable_actions
}

test "a case can be renamed, if it's written under its old name" {
  expect Learner<RenamedPlace, MoreMoves>.restore(seen_the_hall().save()).tries(:lobby, :red) == 1
}

test "text can't be read as whole numbers" {
  var learner = Learner<Text, Text>.new()
  learner.observe(each("hall", "7", ""), "red", 1.0, :ended)
  expect Learner<Int, Text>.restore(learner.save()) fails :unreadable_states
  expect Learner<Text, Int>.restore(learner.save()) fails :unreadable_actions
}

data Shelf is Bytes { aisle: u8, stock: Int }
data WiderShelf is Bytes { stock: Int, aisle: Int, floor: Int = 1, label: Text? }
data NarrowerShelf is Bytes { aisle: u8, stock: u8 }
data PricedShelf is Bytes { aisle: u8, stock: Int, price: Int }
data Aisle { aisle: u8 }
Aisle is Bytes { removed = ["stock"] }

// Its stock is in items, where a Shelf's was in dozens.
data ItemShelf { aisle: u8, stock: i128 }

ItemShelf is Bytes {
  is_saved = true
  version = 2
  fn upgrade(take old: Shelf) -> ItemShelf {
    ItemShelf { aisle: old.aisle, stock: i128(old.stock) * 12 }
  }
}

const full = Shelf { aisle: 3, stock: 300 }
const bare = Shelf { aisle: 3, stock: 0 }

test "a record can be widened or upgraded, so long as each saved value can be read" {
  var learner = Learner<Shelf, Int>.new()
  learner.observe(full, 0, 1.0, :ended)
  saved = learner.save()
  expect Learner<WiderShelf, Int>.restore(saved).reported()
    == [(WiderShelf { stock: 300, aisle: 3, label: none }, [0])]
  expect Learner<Aisle, Int>.restore(saved).reported() == [(Aisle { aisle: 3 }, [0])]
  expect Learner<ItemShelf, Int>.restore(saved).reported()
    == [(ItemShelf { aisle: 3, stock: 3600 }, [0])]
  expect Learner<NarrowerShelf, Int>.restore(saved) fails :unreadable_states
  expect Learner<PricedShelf, Int>.restore(saved) fails :unreadable_states
}

test "two states that now read as one are refused, even if one was only reached" {
  var learner = Learner<Shelf, Int>.new()
  learner.observe(full, 0, 1.0, :continued(bare))
  expect Learner<Aisle, Int>.restore(learner.save()) fails :merged_states
}

test "two actions that now read as one are refused, even if no state has both" {
  var learner = Learner<Int, Shelf>.new()
  learner.observe(0, full, 1.0, :ended)
  learner.observe(each(0, 1), bare, 1.0, :ended)
  expect Learner<Int, Aisle>.restore(learner.save()) fails :merged_actions
}

test "if a save doesn't suit the types in two ways, it's always refused for the same one" {
  var words = Learner<Text, Text>.new()
  words.observe("hall", "red", 1.0, :ended)
  expect Learner<Int, Int>.restore(words.save()) fails :unreadable_states

  var shelves = Learner<Shelf, Shelf>.new()
  shelves.observe(full, full, 1.0, :ended)
  shelves.observe(bare, bare, 1.0, :ended)
  expect Learner<Aisle, Aisle>.restore(shelves.save()) fails :merged_actions
  expect Learner<Aisle, Int>.restore(shelves.save()) fails :unreadable_actions
}

data Seat { row: Int, is_booked: Bool = false }
Seat is Bytes { skip is_booked }

test "a skipped field restores as its default, even if it told two states apart" {
  (booked, unbooked) = (Seat { row: 3, is_booked: true }, Seat { row: 3 })
  var learner = Learner<Seat, Int>.new()
  learner.observe(booked, 0, 1.0, :ended)
  restored = Learner<Seat, Int>.restore(learner.save())
  expect restored.tries(booked, 0) == 0 and restored.tries(unbooked, 0) == 1

  learner.observe(unbooked, 0, 1.0, :ended)
  expect Learner<Seat, Int>.restore(learner.save()) fails :merged_states
}

type Route is Bytes = home | after(Route)
type NotedRoute is Bytes = after(NotedRoute, note: Text?) | home

test "a type can contain itself, and a save that couldn't be read back is never made" {
  var learner = Learner<Route, Int>.new(), route = Route.home
  depth = each(0, 255, 256, 1000)
  for _ in 0..depth { route = :after(route) }
  learner.observe(route, 0, 1.0, :ended)
  if depth <= 255 {
    expect Learner<Route, Int>.restore(learner.save()).tries(route, 0) == 1
    expect Learner<NotedRoute, Int>.restore(learner.save()).steps() == 1
  } else {
    expect learner.save() fails TooDeep {}
  }
}

type Maze is Bytes = exit | doors(List<List<List<(Int, List<List<Maze>>)>>>)
type LargerMaze is Bytes = exit | pit | doors(List<List<List<(Int, List<List<LargerMaze>>)>>>)

test "the deepest value survives a change, with six lists or tuples at each level" {
  var learner = Learner<Maze, Int>.new(), maze = Maze.exit
  for _ in 0..255 { maze = :doors([[[(0, [[maze]])]]]) }
  learner.observe(maze, 0, 1.0, :ended)
  expect Learner<LargerMaze, Int>.restore(learner.save()).steps() == 1
}

data Visit is Bytes { place: Place, day: time.Date, guests: u8, route: (Place, Place) }

data LooserVisit is Bytes {
  place: Box<MorePlaces>?,
  day: time.Date?,
  guests: Int?,
  route: List<MorePlaces>,
}

test "a value can become optional, or another type that's written alike" {
  expect_restored<Text, Text?>("hall", some(some("hall")))
  day = time.Date.read("2027-01-08") else panic("that's a date")
  expect_restored(Visit { place: :hall, day, guests: 2, route: (:porch, :hall) }, some(LooserVisit {
    place: Box.of(MorePlaces.hall),
    day,
    guests: 2,
    route: [:porch, :hall],
  }))
}
