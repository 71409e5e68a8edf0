// Converts integers whose new type can't read them as they were written.
//
// The reader widens up to 64 bits by itself. But a U128 only reads a high and a low word, as does
// an i128 for a number that no Int can hold, and neither they nor records come in packed lists.

part of conversion

// Writes an integer, or a packed list of them, for its new type. Returns false, and writes nothing,
// if the value doesn't need that.
fn Converter.widen(self, edit output: List<u8>, kind: Kind, saved: Form, now: Form) -> Bool {
  match (kind, saved, now) {
    (:unsigned(number), :integer, :wide_integer) => put_integer(edit output, number, now)
    (:packed(packed), :items([saved_item]), :items([now_item]))
        if @saved.get(saved_item) is some(:integer)
          and @now.get(now_item) is some(:wide_integer | :record(_)) => {
      // For a record, this is the form that its first upgrade takes.
      (_, item_form) = @forms(saved_item, now_item)
      numbers = packed.unpack()
      wire.put_list_head(edit output, numbers.size)
      for number in numbers { put_integer(edit output, number, item_form) }
    }
    else => return false
  }

  true
}

fn put_integer(edit output: List<u8>, number: i128, form: Form) {
  match u64.of(number) {
    some(low) if form is :wide_integer => bytes.encode_to((0, low), edit output)
    some(low) => bytes.encode_to(low, edit output)
    none => bytes.encode_to(number, edit output)
  }
}
