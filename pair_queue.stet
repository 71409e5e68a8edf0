// A priority queue of pairs, in which a pair's priority can change. The prelude's Heap can't move
// an entry, so it would fill up with stale ones whenever the budget is tight.

import ./model { PairId }

// The rank is the priority's ordered_bits. Those are in order even if there's a NaN among them.
type Entry { pair: PairId, rank: u64 }

pub type PairQueue {
  // A binary heap, with the highest priority first.
  heap: List<Entry>,
  // Each pair's position in the heap, by its id. This grows as pairs are queued.
  positions: List<Size?>,
}

internal fn PairQueue.new() -> PairQueue {
  claim result.is_valid() and result.size() == 0

  PairQueue { heap: [], positions: [] }
}

internal fn PairQueue.size(self) -> Int { @heap.size }

internal fn PairQueue.has(self, pair: PairId) -> Bool { @positions.get(Int(pair)) is some(some(_)) }

// Returns the queued pairs. No entry outranks its parent, so setting them in this order builds the
// same heap again, which breaks ties in the same way.
internal fn PairQueue.pairs(self) -> List<PairId> {
  proved require @is_valid()
  claim every pair: PairId { result.has(pair) == (@rank_of(pair) is not none) }

  @heap.map(entry => entry.pair)
}

// Queues a pair, or changes its priority if it's already queued.
internal fn PairQueue.set(edit self, pair: PairId, priority: F64) {
  proved require @is_valid()
  claim @is_valid()
  claim @rank_of(pair) == priority.ordered_bits() and @keeps_others(old self, pair)
  claim @size() == (old self).size() + Int(not (old self).has(pair))

  @positions.grow_to(Int(pair) + 1, none)
  entry = Entry { pair, rank: priority.ordered_bits() }
  if @positions[Int(pair)] is some(at) {
    @sift(at, entry)
  } else {
    @heap.push(entry)
    @sift(@heap.size - 1, entry)
  }
}

// Removes and returns a pair that has the highest priority.
internal fn PairQueue.pop(edit self) -> PairId? {
  proved require @is_valid()
  claim @is_valid()
  claim (result is none) == ((old self).size() == 0)
  claim if result is some(popped) {
    (old self).is_highest(popped)
      and not @has(popped)
      and @keeps_others(old self, popped)
      and @size() == (old self).size() - 1
  } else {
    identical(self, old self)
  }

  if @heap.is_empty() { return none }
  prove every at in 0..@heap.size { @heap[at].rank <= @heap[0].rank }
  highest = @heap.swap_remove(0)
  @positions[Int(highest.pair)] = none
  if not @heap.is_empty() { @sift(0, @heap[0]) }
  highest.pair
}

// Replaces the entry at start, and moves the new one up or down to where it belongs.
fn PairQueue.sift(edit self, start: Size, entry: Entry) {
  proved require @has_gap(start, entry.pair)
  claim @is_valid() and @heap.size == old @heap.size
  claim @rank_of(entry.pair) == entry.rank and @keeps_others(old self, entry.pair)

  var at = start
  while at > 0 {
    // The gap moves, and every other entry stays in order around it.
    invariant @has_gap(at, entry.pair) and @keeps_others(old self, entry.pair)

    parent = (at - 1) / 2
    if @heap[parent].rank >= entry.rank { break }
    @place(at, @heap[parent])
    at = parent
  }

  while @higher_child(at) is some(child) and @heap[child].rank > entry.rank {
    invariant @has_gap(at, entry.pair) and @keeps_others(old self, entry.pair)

    // The entry has no need to go any higher.
    invariant at == 0 or @heap[(at - 1) / 2].rank >= entry.rank
    decreases @heap.size - at

    @place(at, @heap[child])
    at = child
  }

  @place(at, entry)
}

fn PairQueue.higher_child(self, at: Size) -> Size? {
  (left, right) = (2 * at + 1, 2 * at + 2)
  if left >= @heap.size { return none }
  if right < @heap.size and @heap[right].rank > @heap[left].rank { right } else { left }
}

fn PairQueue.place(edit self, at: Size, entry: Entry) {
  proved require at < @heap.size and Int(entry.pair) < @positions.size

  @heap[at] = entry
  @positions[Int(entry.pair)] = at
}

// The claims above are written in terms of these definitions.

// Returns the ordered_bits of a pair's priority, or none if it isn't queued.
internal spec fn PairQueue.rank_of(self, pair: PairId) -> u64? {
  if @positions.get(Int(pair)) is some(some(at)) and at < @heap.size {
    @heap[at].rank
  } else {
    none
  }
}

// The pair is queued, and none has a higher priority.
internal spec fn PairQueue.is_highest(self, pair: PairId) -> Bool {
  @rank_of(pair) is some(highest) and every other: PairId {
    if @rank_of(other) is some(rank) { rank <= highest }
  }
}

// No other pair has been added, lost or given a new priority.
internal spec fn PairQueue.keeps_others(self, before: PairQueue, pair: PairId) -> Bool {
  every other: PairId { other == pair or @rank_of(other) == before.rank_of(other) }
}

internal spec fn PairQueue.has_all_of(self, before: PairQueue) -> Bool {
  every pair: PairId {
    if before.rank_of(pair) is not none { @rank_of(pair) is not none }
  }
}

// The heap and the positions agree, and no entry outranks its parent.
internal spec fn PairQueue.is_valid(self) -> Bool {
  (every at, entry in @heap {
    @positions.get(Int(entry.pair)) is some(some(found)) and found == at
  })
    and (every id, position in @positions {
      if position is some(at) { at < @heap.size and Int(@heap[at].pair) == id }
    })
    and every at in 1..@heap.size { @heap[at].rank <= @heap[(at - 1) / 2].rank }
}

// It's valid, apart from one place in the heap and the one pair that has yet to be placed.
spec fn PairQueue.has_gap(self, gap: Int, pair: PairId) -> Bool {
  0 <= gap < @heap.size
    and Int(pair) < @positions.size
    and (every at, entry in @heap {
      at == gap
        or (entry.pair != pair
          and @positions.get(Int(entry.pair)) is some(some(found))
          and found == at)
    })
    and (every id, position in @positions {
      if id != Int(pair) and position is some(at) {
        at != gap and at < @heap.size and Int(@heap[at].pair) == id
      }
    })
    and every at in 1..@heap.size {
      parent = (at - 1) / 2
      if parent == gap {
        gap == 0 or @heap[at].rank <= @heap[(gap - 1) / 2].rank
      } else {
        at == gap or @heap[at].rank <= @heap[parent].rank
      }
    }
}
