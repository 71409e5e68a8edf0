// A record gets just the upgrades that came after it was saved.

import bytes { Anywhere, Bytes }
import ./nests { Marked, Nest, Record, expect_restored, expect_restored_inside }
import ./two_states { expect_two_states, save_two_states }

// A shelf's stock was first in dozens, then in items, and then included five on display.
data ShelfV1 { stock: u16 }
ShelfV1 is Bytes { is_saved = true }

data ShelfV2 { stock: u32 }

ShelfV2 is Bytes {
  is_saved = true
  version = 2
  fn upgrade(take old: ShelfV1) -> ShelfV2 { ShelfV2 { stock: u32(old.stock) * 12 } }
}

data ShelfV3 { stock: Int }

ShelfV3 is Bytes {
  is_saved = true
  version = 3
  fn upgrade(take old: ShelfV2) -> ShelfV3 { ShelfV3 { stock: Int(old.stock) + 5 } }
}

type Place<Shelf: Owned> = home | at(Shelf)
Place<Shelf: Bytes<For>> is Bytes

data Store<Shelf: Owned> { shelf: Shelf, floor: u8 = 0 }
Store<Shelf: Bytes<For>> is Bytes

data MarkedStore { shelf: ShelfV2, floor: u8 = 0 }
MarkedStore is Bytes { is_saved = true }

// Its floors are numbered from 1.
data StoreV2 { shelf: ShelfV2, floor: Int }

StoreV2 is Bytes {
  is_saved = true
  version = 2
  fn upgrade(take old: Store<ShelfV2>) -> StoreV2 {
    StoreV2 { shelf: old.shelf, floor: Int(old.floor) + 1 }
  }
}

fn save_stocks<State: Key + Copy + Owned + Bytes<Anywhere>>(state: fn(u16) -> State) -> List<u8> {
  save_two_states(state(1), state(12))
}

// Returns the restored learner's own save.
fn expect_stocks<State: Key + Copy + Owned + Bytes<Anywhere>>(
  saved: [u8],
  low: u16,
  high: u16,
  state: fn(u16) -> State,
) -> ignorable List<u8> {
  learner = expect_two_states(saved, state(low), state(high))
  expect learner.tries(state(1), 0) == Int(low == 1)
  learner.save()
}

fn at_first(stock: u16) -> Place<ShelfV1> { :at(ShelfV1 { stock }) }
fn at_second(stock: u16) -> Place<ShelfV2> { :at(ShelfV2 { stock }) }
fn at_third(stock: u16) -> Place<ShelfV3> { :at(ShelfV3 { stock }) }
fn store(stock: u16) -> Store<ShelfV2> { Store { shelf: ShelfV2 { stock } } }
fn marked_store(stock: u16) -> MarkedStore { MarkedStore { shelf: ShelfV2 { stock } } }

test "a record in a case gets each later upgrade once" {
  first = save_stocks(at_first)
  second = expect_stocks(first, 12, 144, at_second)
  expect_stocks(second, 12, 144, at_second)
  expect_stocks(first, 17, 149, at_third)
  expect_stocks(second, 17, 149, at_third)
}

test "a record is upgraded inside one that isn't marked as saved" {
  expect_stocks(save_stocks(stock => Store { shelf: ShelfV1 { stock } }), 12, 144, store)
}

test "an upgrade or a mark on the outer record leaves the inner one alone" {
  saved = each(save_stocks(store), save_stocks(marked_store))
  expect_stocks(saved, 1, 12, stock => StoreV2 { shelf: ShelfV2 { stock }, floor: 1 })
  expect_stocks(saved, 1, 12, marked_store)
  expect_stocks(saved, 1, 12, store)
}

test "a record gets just its later upgrades, wherever it is" (
  first: Nest<ShelfV1>,
  second: Nest<ShelfV2>,
) {
  expect_restored_inside(first, shelf => some(ShelfV2 { stock: u32(shelf.stock) * 12 }))
  expect_restored_inside(first, shelf => some(ShelfV3 { stock: Int(shelf.stock) * 12 + 5 }))
  expect_restored_inside(second, shelf => some(shelf))
  expect_restored_inside(second, shelf => some(ShelfV3 { stock: Int(shelf.stock) + 5 }))
}

test "a record is never read as an earlier version" (nest: Nest<ShelfV2>) {
  expect_restored_inside<ShelfV2, ShelfV1>(nest, _ => none)
}

data Unmarked is Bytes { value: Nest<ShelfV2> }

test "a mark on the whole state changes nothing inside it" (value: Nest<ShelfV2>) {
  expect_restored(Unmarked { value }, some(Marked { value }))
  expect_restored(Marked { value }, some(Unmarked { value }))
}

// `save_stocks` made these in the format's first version. Users have such saves, so don't make them
// again.
const old_places: [u8] = embed "version_1_places.save"
const old_stores: [u8] = embed "version_1_stores.save"
const old_marked_stores: [u8] = embed "version_1_marked_stores.save"

test "an old save restores with the types that made it, and can be upgraded once it's saved again" {
  expect_stocks(expect_stocks(old_places, 1, 12, at_first), 12, 144, at_second)
  expect_stocks(expect_stocks(old_stores, 1, 12, store), 1, 12, marked_store)
  expect_stocks(expect_stocks(old_marked_stores, 1, 12, marked_store), 1, 12, store)
}

test "an old save that lacks its records' versions is read as it always was, with no guess" {
  expect_stocks(old_places, 1, 12, at_second)
  expect_stocks(old_stores, 12, 144, marked_store)
}
