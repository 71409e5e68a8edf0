// Both of the porch's actions have led to the hall, the later one first.
fn small_model() -> Model<Text, Text> {
  var model = Model<Text, Text>.new()
  (porch, hall) = (model.find_or_add_state("porch"), model.find_or_add_state("hall"))
  pairs = model.find_or_add_pairs(porch, ["walk", "run"])
  model.record(pairs[1], 1.0, hall)
  model.record(pairs[0], 2.0, hall)
  model.record(pairs[0], 3.0, none)
  _ = model.find_or_add_pair(hall, "run")
  model
}

test "a restored model has the same ids, tallies and order of predecessors" {
  model = small_model()
  (keys, saved) = model.save()
  restored = Model.restore(keys, saved)
  expect restored.states.entry_list() == model.states.entry_list()
  expect restored.pairs.entry_list() == model.pairs.entry_list()
  expect restored.steps == 3
}

test "a state's current action is the one recorded last there, even after restoring" {
  var model = small_model()
  expect model.current_action("porch") == "walk"

  action = each("walk", "run", "crawl")
  porch = model.find_or_add_state("porch")
  pair = model.find_or_add_pair(porch, action)
  model.record(pair, 0.0, none)
  (keys, saved) = model.save()
  for version in [model, Model.restore(keys, saved)] {
    expect version.current_action("porch") == action
    expect version.current_action("hall") is none and version.current_action("attic") is none
  }
}

test "a saved model that contradicts itself is refused" {
  (keys, sound) = small_model().save()
  var saved = sound
  match each(0..=11) {
    0 => saved.predecessors.push([])
    1 => saved.predecessors[0].push(PairId(0))
    2 => saved.predecessors[1].push(PairId(0))
    3 => saved.predecessors[1][0] = PairId(0)
    4 => saved.predecessors[1][0] = PairId(9)
    5 => saved.predecessors[1].truncate(1)
    6 => saved.pairs[0].state = StateId(2)
    7 => saved.pairs[0].action = 1
    8 => saved.pairs[0].action = 2
    9 => saved.pairs[0].tally.add(3, 0.0, StateId(2))
    10 => saved.pairs[0].tally.last_step = 1
    else => saved.steps = 2
  }

  expect Model.restore(keys, saved) fails :damaged
}
