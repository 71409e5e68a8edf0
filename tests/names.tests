// A case or a record's field only restores as one with the same name.
//
// Stet's binary format writes a name as a 16-bit number, and `sell_shop` has the same one as
// `drop_corn`.

import bytes { Bytes }
import sweeping { Learner }
import ./nests { Nest, expect_restored_inside }

expect bytes.number_of_name("sell_shop") == bytes.number_of_name("drop_corn")

type ShopMove is Bytes = wait | sell_shop
type CornMove is Bytes = wait | drop_corn
type RiceMove is Bytes = wait | drop_rice
type RenamedMove = wait | drop_corn
RenamedMove is Bytes { drop_corn as "sell_shop" }

test "a removed case is refused, unless the learner never met it or another keeps its name" {
  var learner = Learner<Int, ShopMove>.new()
  learner.observe(0, :wait, 1.0, :ended)
  expect Learner<Int, CornMove>.restore(learner.save()).reported() == [(0, [:wait])]

  _ = learner.recommend(0, [:wait, :sell_shop])
  expect Learner<Int, CornMove>.restore(learner.save()) fails :unreadable_actions

  learner.observe(0, :sell_shop, 9.0, :ended)
  saved = learner.save()
  expect Learner<Int, CornMove>.restore(saved) fails :unreadable_actions
  expect Learner<Int, RiceMove>.restore(saved) fails :unreadable_actions
  expect Learner<Int, RenamedMove>.restore(saved).estimate(0, :drop_corn) == 9.0
}

test "a removed case is refused even if it was only reached" {
  var learner = Learner<ShopMove, Int>.new()
  learner.observe(:wait, 0, 1.0, :continued(:sell_shop))
  expect Learner<CornMove, Int>.restore(learner.save()) fails :unreadable_states
}

test "a case goes by its name, wherever it is" (nest: Nest<ShopMove>) {
  expect_restored_inside(nest, move => CornMove.from_name(move.name))
  expect_restored_inside(nest, move => RiceMove.from_name(move.name))
  expect_restored_inside(nest, move => some(RenamedMove.all[Int(move)]))
}

// These are written as their positions, so a new case can have a removed one's number too.
type NumberedMove = wait | sell_shop

NumberedMove is Bytes {
  fn written_as(self) -> Int { Int(self) }
}

type RenumberedMove = drop_rice | sell_shop | wait

RenumberedMove is Bytes {
  fn written_as(self) -> Int { Int(self) }
}

type ShiftedMove = sell_shop | drop_rice

ShiftedMove is Bytes {
  fn written_as(self) -> Int { Int(self) }
}

type RenamedNumberedMove = wait | sell

RenamedNumberedMove is Bytes {
  fn written_as(self) -> Int { Int(self) }
}

test "a case with a code goes by its name, or else to a new case that keeps its code" (
  nest: Nest<NumberedMove>,
) {
  expect_restored_inside(nest, move => RenumberedMove.from_name(move.name))
  expect_restored_inside(nest, move => ShiftedMove.from_name(move.name))
  expect_restored_inside(nest, move => some(RenamedNumberedMove.all[Int(move)]))
}

data ShopPlan is Bytes { day: u8, sell_shop: Bool }
data CornPlan is Bytes { day: u8, drop_corn: Bool = false }
data RenamedPlan { drop_corn: Bool, day: u8 }
RenamedPlan is Bytes { drop_corn as "sell_shop" }
data PlanWithoutShop { day: u8 }
PlanWithoutShop is Bytes { removed = ["sell_shop"] }
data PlanWithoutCorn { day: u8 }
PlanWithoutCorn is Bytes { removed = ["drop_corn"] }
data CornPlanV2 { day: u8 }

CornPlanV2 is Bytes {
  version = 2
  fn upgrade(take old: CornPlan) -> CornPlanV2 {
    CornPlanV2 { day: if old.drop_corn { old.day } else { 0 } }
  }
}

test "a record's field goes by its name, wherever it is" (nest: Nest<ShopPlan>) {
  expect_restored_inside<ShopPlan, CornPlan>(nest, _ => none)
  expect_restored_inside<ShopPlan, CornPlanV2>(nest, _ => none)
  expect_restored_inside<ShopPlan, PlanWithoutCorn>(nest, _ => none)
  expect_restored_inside(nest, plan => some(PlanWithoutShop { day: plan.day }))
  expect_restored_inside(nest, plan => some(RenamedPlan {
    day: plan.day,
    drop_corn: plan.sell_shop,
  }))
}

type OpenMove is Bytes = wait | other(bytes.Unknown)
data OpenPlan is Bytes { day: u8, rest: bytes.Unknown = bytes.Unknown.empty() }

test "a type with an Unknown passes on the names that it doesn't have" {
  var learner = Learner<ShopPlan, ShopMove>.new()
  learner.observe(ShopPlan { day: 3, sell_shop: true }, :sell_shop, 9.0, :ended)
  passed_on = Learner<OpenPlan, OpenMove>.restore(learner.save()).save()
  expect Learner<ShopPlan, ShopMove>.restore(passed_on).save() == learner.save()
}
