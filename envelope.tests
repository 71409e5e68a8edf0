test "what's wrapped comes back" (contents: List<u8>) {
  saved = wrap(contents)
  expect unwrap(saved).0 == 2 and unwrap(saved).1 == contents
}

test "other bytes are told apart from a damaged save" {
  expect unwrap(each("", "hello", "some text that's as long as a save")) fails :not_a_save
  saved = wrap("abc")
  for size in signature.size..saved.size { expect unwrap(saved[..size]) fails :damaged }
}

test "an unknown version is told apart from a damaged one" {
  found = each(0, 3, 255)
  var saved = wrap("abc")
  saved[signature.size] = u8(found)
  expect unwrap(saved) fails :damaged

  saved.truncate(saved.size - checksum_size)
  saved.put_le32(crc.crc32(0, saved))
  message = {
    _ = unwrap(saved)
    ""
  } catch error {
    "{error}"
  }

  expect message == "the save's format is version {found}, and only 1 to 2 are known"
}

test "each of the other errors is shown in words of its own" {
  expect "{RestoreError.not_a_save}" == "these bytes aren't a saved learner"
  expect "{RestoreError.damaged}" == "the save has been cut off, added to or damaged"
  expect "{RestoreError.unreadable_states}"
    == "the saved states can't be read as this program's type of states"
  expect "{RestoreError.unreadable_actions}"
    == "the saved actions can't be read as this program's type of actions"
  expect "{RestoreError.merged_states}" == "two of the saved states now read as the same one"
  expect "{RestoreError.merged_actions}" == "two of the saved actions now read as the same one"
}
