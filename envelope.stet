// What goes around a save's contents, so that any other bytes can be refused. In order, a save has
// a signature, its format's version, its contents, and a checksum of all those.
//
// Later versions have to keep this envelope, or they'd be taken for damaged saves.

import crc

const signature: [u8] = "sweeping"

// Version 1 wrote less about the user's values. It's still read.
internal const latest_version: u8 = 2
const checksum_size = 4

// Why some bytes couldn't be restored.
pub type RestoreError =
  // They're empty, or don't begin as a save does.
  | not_a_save
  // They've been cut off, added to or changed.
  | damaged
  // They're in a version of the format that this release doesn't know.
  | unknown_version(Int)
  // The save's states, or its actions, can't be read as your type.
  | unreadable_states
  | unreadable_actions
  // Two states, or two actions, that differed now read as the same one.
  | merged_states
  | merged_actions

RestoreError is Shown {
  fn text(self) -> Text {
    match self {
      :not_a_save => "these bytes aren't a saved learner"
      :damaged => "the save has been cut off, added to or damaged"
      :unknown_version(found) =>
        "the save's format is version {found}, and only 1 to {latest_version} are known"
      :unreadable_states => "the saved states can't be read as this program's type of states"
      :unreadable_actions => "the saved actions can't be read as this program's type of actions"
      :merged_states => "two of the saved states now read as the same one"
      :merged_actions => "two of the saved actions now read as the same one"
    }
  }
}

internal fn wrap(contents: [u8]) -> List<u8> {
  claim wraps(result, latest_version, contents)

  var saved = concat([signature, [latest_version], contents])
  saved.put_le32(crc.crc32(0, saved))
  saved
}

// Returns a save's version and its contents.
internal fn unwrap(saved: [u8]) -> (u8, [u8]) fails RestoreError {
  claim if succeeds { wraps(saved, result.0, result.1) }
  claim every version: u8, contents: List<u8> {
    if wraps(saved, version, contents) { succeeds and result.0 == version and result.1 == contents }
  }

  if not saved.starts_with(signature) { fail :not_a_save }
  end = saved.size - checksum_size
  if end <= signature.size or saved.le32(end) != crc.crc32(0, saved[..end]) { fail :damaged }
  found = saved[signature.size]
  if not (1 <= found <= latest_version) { fail :unknown_version(found) }
  (found, saved[signature.size + 1..end])
}

internal spec fn wraps(saved: [u8], version: u8, contents: [u8]) -> Bool {
  has_checksum(saved)
    and 1 <= version <= latest_version
    and saved[..saved.size - checksum_size] == signature + [version] + contents
}

internal spec fn has_checksum(saved: [u8]) -> Bool {
  end = saved.size - checksum_size
  end >= 0 and saved[end..] == crc.crc32_of(0, saved[..end]).le_bytes()
}

// No save is one changed byte away from another.
pub proof fn a_changed_byte_is_caught(saved: [u8], at: Int, byte: u8) {
  require has_checksum(saved) and 0 <= at < saved.size and byte != saved[at]
  claim not has_checksum(saved.with_item_at(at, byte))

  end = saved.size - checksum_size
  if at < end { crc.crc32_shows_change(0, saved[..end], at, byte) }
}
