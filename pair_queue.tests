import random

test "a pair is queued once, at its latest priority" {
  var queue = PairQueue.new()
  queue.set(PairId(7), 9.0)
  queue.set(PairId(2), 5.0)
  queue.set(PairId(7), 1.0)

  expect queue.pop() == PairId(2)
  expect queue.pop() == PairId(7)
  expect queue.pop() is none
}

test "it behaves like a Map that's searched for its highest priority" (seed: u32) {
  var rng = random.new(seed), queue = PairQueue.new(), plain = Map<PairId, F64>()

  // Setting is the likelier step, so that the heap gets several levels deep. Priorities often tie.
  for _ in 0..300 {
    pair = PairId(rng.below(60))
    expect queue.has(pair) == plain.has(pair)
    if rng.chance(0.25) {
      expect_highest_pops(edit queue, edit plain)
    } else {
      plain[pair] = F64(rng.between(1, 40))
      queue.set(pair, plain[pair])
    }

    expect queue.size() == plain.size
  }

  for _ in 0..=plain.size { expect_highest_pops(edit queue, edit plain) }
}

fn expect_highest_pops(edit queue: PairQueue, edit plain: Map<PairId, F64>) {
  highest = plain.values().max()
  popped = queue.pop()
  expect popped.map(pair => plain[pair]) == highest
  if popped is some(pair) { plain.swap_remove(pair) }
}
