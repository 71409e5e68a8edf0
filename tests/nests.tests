// Tries a change of type inside every kind of value that can hold another, at any depth.

import bytes { Anywhere, Bytes }
import sweeping { Learner }

pub type Nest<T: Key + Copy + Owned> =
  | one(T)
  | maybe(T?)
  | list(List<T>)
  | array([T; 2])
  | pair((Text, T))
  | boxed(Box<T>)
  | record(Record<T>)
  | rows(List<Record<T>>)
  | marked(Marked<T>)
  | indexed(Indexed<T>)
  | deeper(List<Nest<T>>)

pub Nest<T: Bytes<For>> is Bytes

pub data Record<T: Key + Copy + Owned> { value: T, rarely: T??, rest: List<Nest<T>> }

pub data Marked<T: Key + Copy + Owned> { value: T }
pub Marked<T: Bytes<For>> is Bytes { is_saved = true }

// A state can only hold a Set or a Map through a stand-in.
pub data Indexed<T: Key + Copy + Owned> { member: T, index: T, value: T }

pub Indexed<T> is StandIn {
  fn stand_in(self) -> (Set<T>, Map<T, (Int, T)>) {
    (Set.of([@member]), Map.of_pairs([(@index, (0, @value))]))
  }

  fn from_stand_in(take parts: (Set<T>, Map<T, (Int, T)>)) -> Indexed<T>? {
    entry = try parts.1.entry_list().first()
    Indexed { member: try parts.0.keys().first(), index: entry.key, value: entry.value.1 }
  }
}

// Returns none if any of the values inside has no counterpart.
fn change<Old: Key + Copy + Owned, New: Key + Copy + Owned>(
  nest: Nest<Old>,
  meant: fn(Old) -> New?,
) -> Nest<New>? {
  changed: Nest<New> = match nest {
    :one(value) => :one(try meant(value))
    :maybe(none) => :maybe(none)
    :maybe(some(value)) => :maybe(try meant(value))
    :list(values) => :list(try change_all(values, meant))
    :array(values) => :array([try meant(values[0]), try meant(values[1])])
    :pair((text, value)) => :pair((text, try meant(value)))
    :boxed(value) => :boxed(Box.of(try meant(value)))
    :record(record) => :record(try change_record(record, meant))
    :rows(records) => :rows(try change_all(records, record => change_record(record, meant)))
    :marked(marked) => :marked(Marked { value: try meant(marked.value) })
    :indexed(Indexed { member, index, value }) => :indexed(Indexed {
      member: try meant(member),
      index: try meant(index),
      value: try meant(value),
    })
    :deeper(nests) => :deeper(try change_all(nests, inner => change(inner, meant)))
  }

  changed
}

fn change_record<Old: Key + Copy + Owned, New: Key + Copy + Owned>(
  record: Record<Old>,
  meant: fn(Old) -> New?,
) -> Record<New>? {
  rarely: New?? = match record.rarely {
    none => none
    some(none) => some(none)
    some(some(value)) => some(some(try meant(value)))
  }

  rest = try change_all(record.rest, inner => change(inner, meant))
  Record { value: try meant(record.value), rarely, rest }
}

fn change_all<Old, New: Owned>(values: [Old], meant: fn(Old) -> New?) -> List<New>? {
  var changed = List<New>()
  for value in values { changed.push(try meant(value)) }
  changed
}

// A value that only came up in `recommend` counts as much as one that was reported.
fn with_state<T: Key + Copy + Owned>(state: T, is_reported: Bool) -> Learner<T, Int> {
  var learner = Learner<T, Int>.new()
  _ = learner.recommend(state, [0])
  if is_reported { learner.observe(state, 0, 9.0, :ended) }
  learner
}

fn with_action<T: Key + Copy + Owned>(action: T, is_reported: Bool) -> Learner<Int, T> {
  var learner = Learner<Int, T>.new()
  _ = learner.recommend(0, [action])
  if is_reported { learner.observe(0, action, 9.0, :ended) }
  learner
}

// A learner that met `value` restores as one that met `meant`, or is refused if that's none.
pub fn expect_restored<Old: Key + Copy + Owned + Bytes<Anywhere>, New: Key + Copy + Owned + Bytes<Anywhere>>(
  value: Old,
  meant: New?,
) {
  for is_reported in [true, false] {
    as_state = with_state(value, is_reported).save()
    as_action = with_action(value, is_reported).save()
    if meant is some(changed) {
      expect_same(Learner<New, Int>.restore(as_state), with_state(changed, is_reported))
      expect_same(Learner<Int, New>.restore(as_action), with_action(changed, is_reported))
    } else {
      expect Learner<New, Int>.restore(as_state) fails :unreadable_states
      expect Learner<Int, New>.restore(as_action) fails :unreadable_actions
    }
  }
}

fn expect_same<State: Key + Copy + Owned + Bytes<Anywhere>, Action: Key + Copy + Owned + Bytes<Anywhere>>(
  restored: Learner<State, Action>,
  meant: Learner<State, Action>,
) {
  expect restored.reported() == meant.reported()
  expect restored.save() == meant.save()
}

// The same, where `meant` says what each value inside the nest should become.
pub fn expect_restored_inside<Old: Key + Copy + Owned + Bytes<Anywhere>, New: Key + Copy + Owned + Bytes<Anywhere>>(
  nest: Nest<Old>,
  meant: fn(Old) -> New?,
) {
  expect_restored(nest, change(nest, meant))
}
