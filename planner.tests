// No answer would show a repeated pair in a list, but each report would be slower than the last.
test "learning from a log keeps each listed pair and each predecessor once" {
  var model = Model<Text, Int>.new(), planner = Planner.new(Options {})
  hall = model.find_or_add_state("hall")
  pairs = [0, 1, 2].map(action => model.find_or_add_pair(hall, action))
  planner.grow_to_fit(model, proof_only(Model<Text, Int>.new()))
  for _ in 0..100 {
    for pair in pairs {
      model.record(pair, 1.0, hall)
      planner.notice(model, pair, 1.0, hall)
    }
  }

  expect planner.states[Int(hall)].lists.latest == pairs
  expect model.predecessors(hall) == pairs
  expect planner.backlog() == 3
}

test "a saved planner that doesn't fit its model is refused" {
  var model = Model<Text, Int>.new(), planner = Planner.new(Options {})
  (porch, hall) = (model.find_or_add_state("porch"), model.find_or_add_state("hall"))
  (tried, untried) = (model.find_or_add_pair(porch, 0), model.find_or_add_pair(hall, 0))
  planner.grow_to_fit(model, proof_only(Model<Text, Int>.new()))
  model.record(tried, 1.0, hall)
  planner.notice(model, tried, 1.0, hall)

  var saved = planner.save()
  expect Planner.restore(saved, model)?.backlog() == 1
  match each(0..=11) {
    0 => saved.pairs.truncate(1)
    1 => saved.offers.truncate(1)
    2 => saved.offers[0] = Offers.new()
    3 => saved.offers[0].join(untried)
    4 => for pair in [PairId(2), tried] { saved.offers[0].remember([pair]) }
    5 => saved.pairs[0].value = 1e271
    6 => saved.pairs[0].pending_change = F64.nan()
    7 => saved.pairs[1].value = 1.0
    8 => saved.pairs[1].pending_change = 1e-9
    9 => saved.queued.clear()
    10 => saved.queued.push(untried)
    else => saved.queued.push(PairId((1 << 56) - 1))
  }

  expect Planner.restore(saved, model) is none
}
