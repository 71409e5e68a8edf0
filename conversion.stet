// Rewrites the bytes of a value of the type that was saved, so that the user's type now reads them
// as the value that was meant.
//
// This only sees to what Stet's reader can't tell from the bytes. It copies all else as it is, and
// the reader then fills in defaults, runs upgrades and refuses what doesn't fit.

import bytes
import cursor { Cursor }
import ./outline { CaseValue, Codes, Form, FormId, Outline, Record }
import ./wire

// This is as deep as is proved to fit on the stack. A real value has at most 256 levels of a type
// that contains itself, so it leaves room for six lists or tuples in each.
const max_nesting = 1999

data Unreadable {}

type Converter { saved: [Form], now: [Form] }

// Returns none if the value has no counterpart, or was forged.
internal fn convert(encoded: [u8], saved: Outline, now: Outline) -> List<u8>? {
  converter = Converter { saved: saved.forms, now: now.forms }
  var input = cursor.new(encoded), output = List<u8>()
  converter.value(edit input, edit output, saved.root, now.root) catch _ { return none }
  if input.is_at_end() { output } else { none }
}

fn Converter.value(
  self,
  edit input: Cursor,
  edit output: List<u8>,
  saved_id: FormId,
  now_id: FormId,
) {
  max_depth max_nesting

  (saved, now) = @forms(saved_id, now_id)
  if saved is :coded(saved_codes) and now is :coded(now_codes) {
    return convert_code(edit input, edit output, saved_codes, now_codes)
  }

  head = wire.read_head(edit input)
  match (head.kind, saved, now) {
    (:unsigned, :integer, :wide_integer) => {
      // This is its high and low words. A negative number is read as it is, if it fits.
      wire.put_list_head(edit output, 2)
      bytes.encode_to(0, edit output)
      output.extend(head.encoded)
    }
    (:packed(packed), :items([saved_item]), :items([now_item]))
        if @needs_unpacking(saved_item, now_item) => {
      unpacked = packed.unpack()
      var list = cursor.new(unpacked)
      @value(edit list, edit output, saved_id, now_id)
    }
    (:list, :items(saved_items), :items(now_items)) => {
      output.extend(head.encoded)
      for at in 0..head.value_count {
        @value(edit input, edit output, item(saved_items, at), item(now_items, at))
      }
    }
    (:rows(count, names), :items(saved_items), :items(now_items)) => {
      output.extend(head.encoded)
      for at in 0..count {
        @record(edit input, edit output, names, item(saved_items, at), item(now_items, at))
      }
    }
    (:record(names), _, _) => {
      output.extend(head.encoded)
      @record(edit input, edit output, names, saved_id, now_id)
    }
    (:case(number), :variant(saved_variant), :variant(now_variant))
        if saved_variant.cases.get(number) is some(saved_case)
          and now_variant.cases.get(number) is some(now_case) => {
      if saved_case.name != now_case.name or saved_case.values.size != head.value_count {
        fail Unreadable {}
      }

      wire.put_case_head(edit output, number, now_case.values.size)
      @case(edit input, edit output, saved_case.values, now_case.values, now_variant.removed)
    }
    else => {
      output.extend(head.encoded)
      wire.copy_values(edit input, edit output, head.value_count)
    }
  }
}

// Returns the saved form, and the one that it's first read as, before any upgrades.
fn Converter.forms(self, saved_id: FormId, now_id: FormId) -> (read Form, read Form) {
  saved = @saved.get(saved_id) else fail Unreadable {}
  version = if saved is :record(record) { record.version } else { 1 }
  var id = now_id
  for _ in @now {
    some(:record(Record { version: later, before: some(before), .. })) = @now.get(id) else break
    if later <= version { break }
    id = before
  }

  (saved, @now.get(id) else fail Unreadable {})
}

// Returns whether integers have been widened or upgraded to a type whose lists aren't packed.
fn Converter.needs_unpacking(self, saved_id: FormId, now_id: FormId) -> Bool {
  @saved.get(saved_id) is some(:integer) and @now.get(now_id) is some(:wide_integer | :record(_))
}

fn item(items: [FormId], at: Size) -> FormId {
  if items.is_empty() { fail Unreadable {} }
  items[at % items.size]
}

fn Converter.record(
  self,
  edit input: Cursor,
  edit output: List<u8>,
  names: [u8],
  saved_id: FormId,
  now_id: FormId,
) {
  (:record(saved), :record(now)) =
    @forms(saved_id, now_id) else return wire.copy_values(edit input, edit output, names.size / 2)
  for at in 0..names.size / 2 {
    number = names.le16(2 * at) else never
    if saved.fields.get(number) is some(saved_field) and now.fields.get(number) is some(now_field) {
      if saved_field.name != now_field.name { fail Unreadable {} }
      @value(edit input, edit output, saved_field.form, now_field.form)
    } else {
      // Only a type with an Unknown writes or reads a field that it doesn't have.
      wire.copy_values(edit input, edit output, 1)
    }
  }
}

fn Converter.case(
  self,
  edit input: Cursor,
  edit output: List<u8>,
  saved: [CaseValue],
  now: [CaseValue],
  removed: [Text],
) {
  sources = find_sources(saved, now, removed)
  var converted = List<List<u8>>()
  for value in saved {
    var encoded = List<u8>()
    if now.first_where(other => sources.get(other.position) == value.position) is some(target) {
      @value(edit input, edit encoded, value.form, target.form)
    } else {
      _ = wire.read_values(edit input, 1)
    }

    converted.push(encoded)
  }

  for value in now {
    if sources.get(value.position) is some(source) {
      output.extend(converted.get(source) else fail Unreadable {})
    } else {
      output.push(wire.none_byte)
    }
  }
}

// Returns the saved position for each position that a case now has, apart from its new optional
// fields. Fails if any other has no saved value, or if a saved value has no place and wasn't
// removed.
fn find_sources(saved: [CaseValue], now: [CaseValue], removed: [Text]) -> Map<Int, Int> {
  var sources = Map<Int, Int>(), unplaced = List<CaseValue>()
  for value in saved {
    if value.name is not none
        and now.first_where(other => other.name == value.name) is some(target) {
      sources[target.position] = value.position
    } else if not removed.any(name => value.name == name) {
      unplaced.push(value)
    }
  }

  var vacant = now.filter(value => not sources.has(value.position))
  for _ in unplaced.size..vacant.size {
    added = vacant.find_last_where(value => value.name is not none and value.is_optional)
    _ = vacant.remove(added else fail Unreadable {})
  }

  // The unnamed values keep their order. One can also gain or lose a name, if it doesn't move.
  for at, value in unplaced {
    target = vacant.get(at) else fail Unreadable {}
    is_same = match (value.name, target.name) {
      (none, none) => true
      (some(_), some(_)) => false
      else => value.position == target.position
    }

    if not is_same { fail Unreadable {} }
    sources[target.position] = value.position
  }

  sources
}

// A case that's gone was renamed if a new one has its code, and was otherwise removed.
fn convert_code(edit input: Cursor, edit output: List<u8>, saved: Codes, now: Codes) {
  code = wire.read_values(edit input, 1)
  name = saved.names.get(code) else return output.extend(code)

  // A lookup would hash the name for each value, and a forged name can be of any length.
  for now_name, now_code in now.codes {
    if now_name == name { return output.extend(now_code) }
  }

  if now.names.get(code) is some(now_name) and saved.codes.has(now_name) { fail Unreadable {} }
  output.extend(code)
}
