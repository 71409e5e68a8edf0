// A case or a record's field only restores as one with the same name.
//
// Stet's binary format writes a name as a 16-bit number, and `sell_shop` has the same one as
// `drop_corn`.

import bytes { Bytes }
import sweeping { Learner }

expect bytes.number_of_name("sell_shop") == bytes.number_of_name("drop_corn")

type ShopMove is Bytes = wait | sell_shop
type CornMove is Bytes = wait | drop_corn
type RiceMove is Bytes = wait | drop_rice
type RenamedMove = wait | drop_corn
RenamedMove is Bytes { drop_corn as "sell_shop" }

test "a removed case is refused, unless the learner never met it or another keeps its name" {
  var learner = Learner<Int, ShopMove>.new()
  learner.observe(0, :wait, 1.0, :ended)
  expect Learner<Int, CornMove>.restore(learner.save()).reported() == [(0, [:wait])]

  _ = learner.recommend(0, [:wait, :sell_shop])
  expect Learner<Int, CornMove>.restore(learner.save()) fails :unreadable_actions

  learner.observe(0, :sell_shop, 9.0, :ended)
  saved = learner.save()
  expect Learner<Int, CornMove>.restore(saved) fails :unreadable_actions
  expect Learner<Int, RiceMove>.restore(saved) fails :unreadable_actions
  expect Learner<Int, RenamedMove>.restore(saved).estimate(0, :drop_corn) == 9.0
}
