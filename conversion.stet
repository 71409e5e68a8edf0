// Rewrites the bytes of a value of the type that was saved, so that the user's type now reads them
// as the value that was meant.
//
// This only sees to what Stet's reader can't tell from the bytes. It copies all else as it is, and
// the reader then fills in defaults, runs upgrades and refuses what doesn't fit.

part conversion_cases, conversion_widening

import bytes
import ./outline { CaseValue, Codes, Form, FormId, Outline, Record }
import ./wire { Kind, NameNumber, Offset, Values }

data Unreadable {}

type Converter { values: Values, saved: [Form], now: [Form] }

// A value that has yet to be written. These wait in a list, since with recursion a deep forgery
// could run out of stack.
type Step = convert(Offset, saved: FormId, now: FormId) | keep(Offset) | add_none

// Returns none if the value has no counterpart, or was forged.
internal fn convert(encoded: [u8], saved: Outline, now: Outline) -> List<u8>? {
  values = Values.of(encoded) catch _ { return none }
  converter = Converter { values, saved: saved.forms, now: now.forms }
  converter.run(:convert(0, saved.root, now.root), encoded.size) catch _ { return none }
}

fn Converter.run(self, first: Step, saved_size: Size) -> List<u8> {
  var steps: List<Step> = [first], output = List<u8>()

  // No saved value is converted twice, so this never runs out. It shows that the loop ends.
  var conversions_left: Size = saved_size
  while steps.last() is some(step) {
    decreases (conversions_left, steps.size)

    _ = steps.pop()
    match step {
      :convert(start, saved_id, now_id) => {
        conversions_left = Size.of(conversions_left - 1) else fail Unreadable {}
        steps.append(@write_head(edit output, start, saved_id, now_id).reversed())
      }
      :keep(start) => output.extend(@values.bytes_at(start))
      :add_none => output.push(wire.none_byte)
    }
  }

  output
}

// Returns the steps that write the rest of the value.
fn Converter.write_head(
  self,
  edit output: List<u8>,
  start: Offset,
  saved_id: FormId,
  now_id: FormId,
) -> List<Step> {
  value = @values.at(start)
  (saved, now) = @forms(saved_id, now_id)
  if @widen(edit output, value.kind, saved, now) { return [] }
  var steps = List<Step>()
  match (value.kind, saved, now) {
    (_, :coded(saved_codes), :coded(now_codes)) =>
      output.extend(convert_code(@values.bytes_at(start), saved_codes, now_codes))
    (:list, :items(saved_items), :items(now_items)) => {
      output.extend(value.head)
      for at, part in value.parts {
        steps.push(:convert(part, in_turn(saved_items, at), in_turn(now_items, at)))
      }
    }
    (:rows(names), :items(saved_items), :items(now_items)) if not names.is_empty() => {
      output.extend(value.head)
      for at, part in value.parts {
        row = at / names.size
        steps.push(
          @field_step(part, in_turn(names, at), in_turn(saved_items, row), in_turn(now_items, row))
        )
      }
    }
    (:record(names), _, _) => {
      output.extend(value.head)
      for at, part in value.parts {
        steps.push(@field_step(part, in_turn(names, at), saved_id, now_id))
      }
    }
    (:case(number), :variant(saved_variant), :variant(now_variant))
        if saved_variant.cases.get(number) is some(saved_case)
          and now_variant.cases.get(number) is some(now_case) => {
      if saved_case.name != now_case.name { fail Unreadable {} }
      steps = case_steps(value.parts, saved_case.values, now_case.values, now_variant.removed)
      wire.put_case_head(edit output, number, steps.size)
    }
    else => steps.push(:keep(start))
  }

  steps
}

// Returns the saved form, and the one that it's first read as, before any upgrades.
fn Converter.forms(self, saved_id: FormId, now_id: FormId) -> (read Form, read Form) {
  saved = @saved.get(saved_id) else fail Unreadable {}
  version = if saved is :record(record) { record.version } else { 1 }
  var id = now_id
  for _ in @now {
    some(:record(Record { version: later, before: some(before), .. })) = @now.get(id) else break
    if later <= version { break }
    id = before
  }

  (saved, @now.get(id) else fail Unreadable {})
}

fn in_turn<T: Plain>(items: [T], at: Size) -> T {
  if items.is_empty() { fail Unreadable {} }
  items[at % items.size]
}

fn Converter.field_step(
  self,
  part: Offset,
  name: NameNumber,
  saved_id: FormId,
  now_id: FormId,
) -> Step {
  // The reader refuses a field that it doesn't know, unless it's the version or an Unknown takes
  // it.
  (:record(saved), :record(now)) = @forms(saved_id, now_id) else return :keep(part)
  saved_field = saved.fields.get(name) else return :keep(part)
  now_field = now.fields.get(name) else return :keep(part)
  if saved_field.name != now_field.name { fail Unreadable {} }
  :convert(part, saved_field.form, now_field.form)
}
