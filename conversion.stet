// Rewrites the bytes of a value of the type that was saved, so that the user's type now reads them
// as the value that was meant.
//
// This only sees to what Stet's reader can't tell from the bytes. It copies all else as it is, and
// the reader then fills in defaults, runs upgrades and refuses what doesn't fit.

part conversion_cases, conversion_widening

import bytes
import ./outline { Case, CaseValue, Codes, Form, FormId, Outline, Record }
import ./wire { Kind, NameNumber, Offset, Values }

data Unreadable {}

type Converter { values: Values, saved: [Form], now: [Form] }

// A value that has yet to be written. These wait in a list, since with recursion a deep forgery
// could run out of stack.
type Step = convert(Offset, saved: FormId, now: FormId) | keep(Offset) | add_none

// Returns none if the value has no counterpart, or was forged.
internal fn convert(encoded: [u8], saved: Outline, now: Outline) -> List<u8>? {
  values = Values.of(encoded) catch _ { return none }
  converter = Converter { values, saved: saved.forms, now: now.forms }
  converter.run(:convert(0, saved.root, now.root), encoded.size) catch _ { return none }
}

fn Converter.run(self, first: Step, saved_size: Size) -> List<u8> {
  var steps: List<Step> = [first], output = List<u8>()

  // No saved value is converted twice, so this never runs out. It shows that the loop ends.
  var conversions_left: Size = saved_size
  while steps.last() is some(step) {
    decreases (conversions_left, steps.size)

    _ = steps.pop()
    match step {
      :convert(start, saved_id, now_id) => {
        conversions_left = Size.of(conversions_left - 1) else fail Unreadable {}
        steps.append(@convert_value(edit output, start, saved_id, now_id).reversed())
      }
      :keep(start) => output.extend(@values.bytes_at(start))
      :add_none => output.push(wire.none_byte)
    }
  }

  output
}

// Chooses a value's conversion, by how it's written and its two forms. This writes all of the value
// but the ones inside it, and returns the steps for those.
fn Converter.convert_value(
  self,
  edit output: List<u8>,
  start: Offset,
  saved_id: FormId,
  now_id: FormId,
) -> List<Step> {
  value = @values.at(start)
  (saved, now) = @forms(saved_id, now_id)
  if @widen(edit output, value.kind, saved, now) { return [] }
  match (value.kind, saved, now) {
    (_, :coded(saved_codes), :coded(now_codes)) => {
      output.extend(convert_code(@values.bytes_at(start), saved_codes, now_codes))
      []
    }
    (:list, :items(saved_items), :items(now_items)) => {
      output.extend(value.head)
      item_steps(value.parts, saved_items, now_items)
    }
    (:rows(names), :items(saved_items), :items(now_items)) if not names.is_empty() => {
      output.extend(value.head)
      @row_steps(value.parts, names, saved_items, now_items)
    }
    (:record(names), _, _) => {
      output.extend(value.head)
      @record_steps(value.parts, names, saved_id, now_id)
    }
    (:case(number), :variant(saved_variant), :variant(now_variant))
        if saved_variant.cases.get(number) is some(saved_case)
          and now_variant.cases.get(number) is some(now_case) => {
      steps = case_steps(value.parts, saved_case, now_case, now_variant.removed)
      wire.put_case_head(edit output, number, steps.size)
      steps
    }
    else => [:keep(start)]
  }
}

// Returns the saved form, and the one that it's first read as, before any upgrades.
fn Converter.forms(self, saved_id: FormId, now_id: FormId) -> (read Form, read Form) {
  saved = @saved.get(saved_id) else fail Unreadable {}
  version = if saved is :record(record) { record.version } else { 1 }
  var id = now_id
  for _ in @now {
    some(:record(Record { version: later, before: some(before), .. })) = @now.get(id) else break
    if later <= version { break }
    id = before
  }

  (saved, @now.get(id) else fail Unreadable {})
}

fn item_steps(parts: [Offset], saved: [FormId], now: [FormId]) -> List<Step> {
  var steps = List<Step>()
  for at, part in parts {
    steps.push(:convert(part, in_turn(saved, at), in_turn(now, at)))
  }

  steps
}

fn Converter.row_steps(
  self,
  parts: [Offset],
  names: [NameNumber],
  saved: [FormId],
  now: [FormId],
) -> List<Step> {
  require not names.is_empty()

  var steps = List<Step>()
  for at, part in parts {
    row = at / names.size
    steps.push(@field_step(part, in_turn(names, at), in_turn(saved, row), in_turn(now, row)))
  }

  steps
}

fn Converter.record_steps(
  self,
  parts: [Offset],
  names: [NameNumber],
  saved_id: FormId,
  now_id: FormId,
) -> List<Step> {
  var steps = List<Step>()
  for at, part in parts {
    steps.push(@field_step(part, in_turn(names, at), saved_id, now_id))
  }

  steps
}

fn Converter.field_step(
  self,
  part: Offset,
  name: NameNumber,
  saved_id: FormId,
  now_id: FormId,
) -> Step {
  // The reader refuses a field that it doesn't know, unless it's the version or an Unknown takes
  // it.
  (:record(saved), :record(now)) = @forms(saved_id, now_id) else return :keep(part)
  saved_field = saved.fields.get(name) else return :keep(part)
  now_field = now.fields.get(name) else return :keep(part)
  if saved_field.name != now_field.name { fail Unreadable {} }
  :convert(part, saved_field.form, now_field.form)
}

// This wraps round because what repeats is only listed once. A List has one form for all of its
// items, a Map has two for its keys and values in turn, and rows share one list of names.
fn in_turn<T: Plain>(items: [T], at: Size) -> T {
  if items.is_empty() { fail Unreadable {} }
  items[at % items.size]
}
