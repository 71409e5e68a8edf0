// How the user's own states and actions are written to a save, and read back.

import bytes { Anywhere, Bytes }
import ./conversion
import ./outline { Outline }

// Records' versions are only written and read if the outermost type is marked as saved. This is
// always the outermost, so the marks on the user's types make no difference.
type Versioned<T: Owned> = distinct List<T>

Versioned<T: Bytes<For>> is Bytes {
  is_saved = true
  carries = T.unlined
}

const outline_of<T: Bytes<Anywhere>>: Outline = Outline.of(bytes.layout<List<T>, Anywhere>)
internal const encoded_outline<T: Bytes<Anywhere>>: List<u8> = bytes.encode(outline_of<T>)

// Unlike `bytes.encode`, this accepts a type that contains itself.
internal fn encode<T: Owned + Bytes<Anywhere>>(take values: List<T>) -> List<u8> fails TooDeep {
  var encoded = List<u8>()
  bytes.encode_deep_to(Versioned<T>(values), edit encoded)
  encoded
}

// Returns none if the values can't be read as this type. `version` is that of the save's format.
internal fn decode<T: Owned + Bytes<Anywhere>>(
  encoded: [u8],
  saved_outline: [u8],
  version: u8,
) -> List<T>? {
  if version == 1 { return bytes.try_decode<List<T>>(encoded) }
  if saved_outline == encoded_outline<T> { return decode_versioned<T>(encoded) }
  saved = try bytes.try_decode<Outline>(saved_outline)
  decode_versioned<T>(try conversion.convert(encoded, saved, outline_of<T>))
}

fn decode_versioned<T: Owned + Bytes<Anywhere>>(encoded: [u8]) -> List<T>? {
  (try bytes.try_decode<Versioned<T>>(encoded)).value
}
