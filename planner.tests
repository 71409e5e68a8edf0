// No answer would show a repeated choice, but each report would be slower than the last.
test "learning from a log keeps each choice and each predecessor once" {
  var model = Model<Text, Int>.new(), planner = Planner.new(Options {})
  hall = model.find_or_add_state("hall")
  pairs = [0, 1, 2].map(action => model.find_or_add_pair(hall, action))
  planner.grow_to_fit(model, proof_only(Model<Text, Int>.new()))
  for _ in 0..100 {
    for pair in pairs {
      model.record(pair, 1.0, hall)
      planner.notice(model, pair, 1.0, hall)
    }
  }

  expect planner.states[Int(hall)].offers.latest == pairs
  expect model.predecessors(hall) == pairs
  expect planner.backlog() == 3
}
