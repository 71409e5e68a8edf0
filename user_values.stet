// How the user's own states and actions are written to a save, and read back. An `Item` is one of
// them, and an `ItemList` is a `List<Item>`, which is what's written and outlined.
//
// `bytes.encode` and `try_decode` only handle records' versions if the outermost type is marked as
// saved, so this turns those on by hand. A marked wrapper would do too, but the user's
// `stet accept` would record it, and then stop them from widening their states.

import bytes { Anywhere, Bytes }
import format
import ./conversion
import ./outline { Outline }

const outline_of<Item: Bytes<Anywhere>>: Outline = Outline.of(bytes.layout<List<Item>, Anywhere>)
internal const encoded_outline<Item: Bytes<Anywhere>>: List<u8> = bytes.encode(outline_of<Item>)

internal fn encode<ItemList: Bytes<Anywhere>>(values: ItemList) -> List<u8> fails TooDeep {
  // This stops the build if a type lacks its line.
  _ = format.to_write<ItemList, bytes.Format<Anywhere>>

  var encoded = List<u8>()
  var out = bytes.Out.onto(edit encoded)
  out.use_versions()
  values.put_whole(edit out)
  out.done()
  out.back(edit encoded)
  encoded
}

// Returns none if the values can't be read as this type. `version` is that of the save's format.
internal fn decode<Item: Owned + Bytes<Anywhere>>(
  encoded: [u8],
  saved_outline: [u8],
  version: u8,
) -> List<Item>? {
  // Version 1 has no outline, and doesn't say whether it has the records' versions.
  if version == 1 { return bytes.try_decode<List<Item>>(encoded) }
  if saved_outline == encoded_outline<Item> { return decode_with_versions<List<Item>>(encoded) }
  saved = try bytes.try_decode<Outline>(saved_outline)
  decode_with_versions<List<Item>>(try conversion.convert(encoded, saved, outline_of<Item>))
}

fn decode_with_versions<ItemList: Owned + Bytes<Anywhere>>(encoded: [u8]) -> ItemList? {
  var input = try bytes.In.of(encoded, 0)
  _ = input.use_versions(true)
  values = try ItemList.get_whole(edit input)
  if input.ended(encoded) { some(values) } else { none }
}
