// How a Learner is saved and restored.

part of sweeping

// A save's contents. A change to this, or to a type in it, needs a new version in envelope.stet.
data SavedLearner is Bytes {
  // The user's own values are encoded apart from the rest, so that a save that doesn't suit their
  // types can be told from a damaged one.
  states: List<u8>,
  actions: List<u8>,
  // Version 1 has no outlines.
  state_outline: List<u8> = [],
  action_outline: List<u8> = [],
  model: SavedModel,
  planner: SavedPlanner,
  cut_short: List<StateId>,
}

// Returns bytes from which `restore` can make this learner again. Your types each need a line such
// as `Place is Bytes`. It only fails if one contains itself, and a value nests too deeply to be
// read back.
pub fn Learner.save<State: Bytes<Anywhere>, Action: Bytes<Anywhere>>(self) -> List<u8>
    fails TooDeep {
  claim if succeeds { envelope.has_checksum(result) }
  claim if succeeds {
    any contents: SavedLearner, keys: Keys<State, Action> {
      contents.is_written_as(result, envelope.latest_version)
        and @is_saved_as(keys, contents)
        and user_values.encode(keys.states) returns states
        and states == contents.states
        and user_values.encode(keys.actions) returns actions
        and actions == contents.actions
        and contents.state_outline == user_values.encoded_outline<State>
        and contents.action_outline == user_values.encoded_outline<Action>
    }
  }

  (keys, model) = @model.save()
  contents = SavedLearner {
    states: user_values.encode(keys.states),
    actions: user_values.encode(keys.actions),
    state_outline: user_values.encoded_outline<State>,
    action_outline: user_values.encoded_outline<Action>,
    model,
    planner: @planner.save(),
    cut_short: @cut_short.keys(),
  }

  envelope.wrap(bytes.encode(contents))
}

// Returns a learner that answers every call exactly as the saved one would have.
pub fn Learner.restore<State: Bytes<Anywhere>, Action: Bytes<Anywhere>>(
  saved: [u8],
) -> Learner<State, Action> fails RestoreError {
  claim if succeeds { envelope.has_checksum(saved) }
  claim every written: SavedLearner, format: u8, keys: Keys<State, Action> {
    if succeeds
        and written.is_written_as(saved, format)
        and user_values.decode<State>(written.states, written.state_outline, format) == keys.states
        and user_values.decode<Action>(written.actions, written.action_outline, format)
          == keys.actions {
      result.is_saved_as(keys, written)
    }
  }

  (version, encoded) = envelope.unwrap(saved)
  contents = bytes.try_decode<SavedLearner>(encoded) else fail :damaged
  states = user_values.decode<State>(contents.states, contents.state_outline, version)
    else fail :unreadable_states
  actions = user_values.decode<Action>(contents.actions, contents.action_outline, version)
    else fail :unreadable_actions
  model = Model.restore(Keys { states, actions }, contents.model)
  planner = Planner.restore(contents.planner, model) else fail :damaged
  if contents.cut_short.any(state => Int(state) >= model.state_count()) { fail :damaged }
  Learner { model, planner, cut_short: Set.of(contents.cut_short) }
}

// They have the same options, counts, waits, estimates, lists, time limits and waiting work.
internal spec fn Learner.remembers_the_same(self, other: Learner<State, Action>) -> Bool {
  claim if result { @model.has_current_actions_of(other.model) }

  proof @model.entries_decide_current_actions(other.model)

  @model.has_entries_of(other.model)
    and @planner.remembers_the_same(other.planner)
    and @cut_short == other.cut_short
}

spec fn SavedLearner.is_written_as(self, saved: [u8], version: u8) -> Bool {
  any encoded: List<u8> {
    bytes.spells(encoded, self) and envelope.wraps(saved, version, encoded)
  }
}

spec fn Learner.is_saved_as(self, keys: Keys<State, Action>, saved: SavedLearner) -> Bool {
  @model.is_saved_as(keys, saved.model)
    and saved.planner.holds(@planner)
    and every state: StateId { saved.cut_short.has(state) == @cut_short.has(state) }
}
