// A priority queue of pairs, in which a pair's priority can change. The prelude's Heap can't move
// an entry, so it would fill up with stale ones whenever the budget is tight.

import ./model { PairId }

type Entry { pair: PairId, priority: F64 }

pub type PairQueue {
  // A binary heap, with the highest priority first.
  heap: List<Entry>,
  // Each pair's position in the heap, by its id. This grows as pairs are queued.
  positions: List<Int?>,
}

pub fn PairQueue.new() -> PairQueue { PairQueue { heap: [], positions: [] } }

pub fn PairQueue.size(self) -> Int { @heap.size }

pub fn PairQueue.has(self, pair: PairId) -> Bool { @positions.get(Int(pair)) is some(some(_)) }

// Queues a pair, or changes its priority if it's already queued.
pub fn PairQueue.set(edit self, pair: PairId, priority: F64) {
  @positions.grow_to(Int(pair) + 1, none)
  entry = Entry { pair, priority }
  if @positions[Int(pair)] is some(at) {
    @sift(at, entry)
  } else {
    @heap.push(entry)
    @sift(@heap.size - 1, entry)
  }
}

// Removes and returns a pair that has the highest priority.
pub fn PairQueue.pop(edit self) -> PairId? {
  if @heap.is_empty() { return none }
  highest = @heap.swap_remove(0)
  @positions[Int(highest.pair)] = none
  if not @heap.is_empty() { @sift(0, @heap[0]) }
  highest.pair
}

// Replaces the entry at start, and moves the new one up or down to where it belongs.
fn PairQueue.sift(edit self, start: Int, entry: Entry) {
  var at = start
  while at > 0 {
    parent = (at - 1) / 2
    if @heap[parent].priority >= entry.priority { break }
    @place(at, @heap[parent])
    at = parent
  }

  while @higher_child(at) is some(child) and @heap[child].priority > entry.priority {
    @place(at, @heap[child])
    at = child
  }

  @place(at, entry)
}

fn PairQueue.higher_child(self, at: Int) -> Int? {
  (left, right) = (2 * at + 1, 2 * at + 2)
  if left >= @heap.size { return none }
  if right < @heap.size and @heap[right].priority > @heap[left].priority { right } else { left }
}

fn PairQueue.place(edit self, at: Int, entry: Entry) {
  @heap[at] = entry
  @positions[Int(entry.pair)] = at
}
