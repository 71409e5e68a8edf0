// What a save notes about one of the user's types, since its values' bytes leave those things out.

import bytes { Bytes }
import format { Declared, Layout, Written }
import ./wire { NameNumber }

// A position in an Outline's forms. A type may contain itself, so they aren't a tree.
pub type FormId = Int

// It has no type's own name, since those may change freely. This is part of a save, so a change to
// it needs a new version in envelope.stet.
pub data Outline is Bytes { root: FormId, forms: List<Form> }

// An optional, a box, a distinct type or a type with a stand-in has the form of what's written for
// it.
pub type Form is Bytes =
  // The items have these forms in turn, so a List has one, a Map two, and a tuple one for each
  // part.
  | items(List<FormId>)
  | record(Record)
  | variant(Variant)
  | coded(Codes)
  // Of up to 64 bits.
  | integer
  // An i128 or a U128.
  | wide_integer
  | other

// `fields` includes the removed ones. `before` is what its `upgrade` takes.
pub data Record { fields: Map<NameNumber, Field>, version: Int, before: FormId? }

// A name is the one that's saved, which `as` may have given.
pub data Field { name: Text, form: FormId }

// `removed` has the names of cases, and of their fields.
pub data Variant { cases: Map<NameNumber, Case>, removed: List<Text> }

pub data Case { name: Text, values: List<CaseValue> }
pub data CaseValue { name: Text?, form: FormId, is_optional: Bool }

// The cases of a variant that has `written_as`, by the bytes of their codes and by their names.
pub data Codes { names: Map<List<u8>, Text>, codes: Map<Text, List<u8>> }

// This runs as a program is built, and a failure stops the build. It doesn't panic or recurse
// without a limit, since `stet add` would warn users of those as if they could happen in a call.
internal fn Outline.of(layout: Layout) -> Outline {
  var builder = Builder { declared: layout.types }
  root = builder.add(layout.root)
  declared = layout.types.map(type => builder.declared_form(type))
  Outline { root, forms: declared + builder.unnamed }
}

// How deeply lists, tuples and the like can be written inside each other in one field's type.
const max_nesting = 256

data MissingType {}

// The declared types keep their positions in the layout, and the forms of the others follow.
type Builder { declared: [Declared], unnamed: List<Form> = [] }

fn Builder.add(edit self, written: Written) -> FormId {
  inner = unwrap(written)
  if inner is :named(at) { return at }
  form = @form(inner)
  @unnamed.push(form)
  @declared.size + @unnamed.size - 1
}

// Takes off what leaves no trace in the bytes.
fn unwrap(written: Written) -> Written {
  max_depth max_nesting

  match written {
    :optional(:optional(inner)) => :tuple([inner])
    :optional(inner) | :boxed(inner) | :frozen(inner) => unwrap(inner)
    else => written
  }
}

fn Builder.form(edit self, written: Written) -> Form {
  max_depth max_nesting

  match unwrap(written) {
    :named(at) => @declared_form(@declared.get(at) else fail MissingType {})
    :int | :uint | :within(_, _) => :integer
    :bytes | :byte_array(_) => :items([@add(:int)])
    :list(item, _) | :array(item, _, _) | :set(item) => :items([@add(item)])
    :map(key, value, _, _) => :items([@add(key), @add(value)])
    :tuple(parts) => :items(parts.map(part => @add(part)))
    else => :other
  }
}

fn Builder.declared_form(edit self, type: Declared) -> Form {
  if type.full_name is "i128" | "std/u128.U128" { return :wide_integer }
  match type.laid {
    :record(record) => :record(@record(record))
    :variant(variant) => :variant(@variant(variant))
    :cells(_, _, variant) => :coded(Codes.of(variant))
    :wrapper(inner, _, _) | :stand_in(inner, _) => @form(inner)
    :store(_) | :text(_) | :by_hand => :other
  }
}

fn Builder.record(edit self, record: format.Record) -> Record {
  fields = record.members
      .filter(member => member.role is :value)
      .map(member => Field { name: member.name, form: @add(member.value) })
    + record.removed.map(name => Field { name, form: @add(:anything) })
  Record {
    fields: Map.of(fields, field => (bytes.number_of_name(field.name), field)),
    version: record.version,
    before: record.before.map(before => @add(before)),
  }
}

fn Builder.variant(edit self, variant: format.Variant) -> Variant {
  var cases = Map<NameNumber, Case>()
  for case in variant.cases {
    if case.role is not :value { continue }
    var values = List<CaseValue>()
    for at, value in case.values {
      name: Text? = if case.labels.get(at) is some(label) and label != "" { label } else { none }
      values.push(CaseValue { name, form: @add(value), is_optional: value is :optional(_) })
    }

    cases[bytes.number_of_name(case.name)] = Case { name: case.name, values }
  }

  Variant { cases, removed: variant.removed }
}

fn Codes.of(variant: format.Variant) -> Codes {
  var names = Map<List<u8>, Text>(), codes = Map<Text, List<u8>>()
  for case in variant.cases {
    code = match case.cell {
      some(:int(number)) => bytes.encode(number)
      some(:uint(number)) => bytes.encode(number)
      some(:text(text)) => bytes.encode(text)
      else => continue
    }

    names[code] = case.name
    codes[case.name] = code
  }

  Codes { names, codes }
}
