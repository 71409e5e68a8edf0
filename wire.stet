// Walks through values in Stet's binary format without knowing their types (`stet doc
// BYTES.binary`). `bytes.Tree` won't do, since it forgets how lists were packed, and so can't be
// written back.

import bytes
import cursor { Cursor }

pub data Malformed {}

// The number that's written for the name of a field or a case. Two names can have the same one.
pub type NameNumber = u16

pub type Kind =
  // An integer from 0 up.
  | unsigned
  | packed(Packed)
  | list
  // Each name takes two bytes.
  | record(names: [u8])
  // A list of records, which has their names just once.
  | rows(count: Size, names: [u8])
  | case(NameNumber)
  | other

// A list of integers that each take `width` bytes. Text is written as one too.
pub type Packed { width: Width, is_signed: Bool, numbers: [u8] }

type Width = Int where 1 <= it <= 8

// All of a value, apart from the values inside it, which follow.
pub data Head { kind: Kind, value_count: Size, encoded: [u8] }

// The top three bits of a value's first byte.
const negative_tag: u8 = 32
const bytes_tag: u8 = 64
const list_tag: u8 = 96
const record_tag: u8 = 128
const rows_tag: u8 = 160
const case_tag: u8 = 192

// A larger number follows the first byte, which then says how many bytes it takes.
const max_short_number = 23

internal const none_byte: u8 = 224

internal fn read_head(edit input: Cursor) -> Head {
  start = input.rest
  (kind, value_count) = read_kind(edit input)
  Head { kind, value_count, encoded: start[..start.size - input.remaining()] }
}

// Reads a head, and also returns how many values follow it.
fn read_kind(edit input: Cursor) -> (Kind, Size) {
  claim input.remaining() <= (old input).remaining()
  claim if succeeds { input.remaining() < (old input).remaining() }

  first = input.u8()
  if first >= none_byte { return (read_special(first, edit input), 0) }
  number = read_number(first, edit input)
  if first < negative_tag { return (:unsigned, 0) }
  if first < bytes_tag { return (:other, 0) }
  count = Size.of(number) else fail Malformed {}
  match first & 224 {
    wire.list_tag => (:list, count)
    wire.record_tag => (:record(input.bytes(2 * count)), count)
    wire.rows_tag => {
      field_count = read_count(edit input)

      // Rows with no fields would take no bytes, so a forgery could have any number of them.
      if field_count == 0 { fail Malformed {} }
      value_count = Size.of(i128(count) * field_count) else fail Malformed {}
      (:rows(count, input.bytes(2 * field_count)), value_count)
    }
    wire.case_tag => (:case(input.le16()), count)
    else => (:packed(Packed { width: 1, is_signed: false, numbers: input.bytes(count) }), 0)
  }
}

// Reads the rest of a none, a float or a packed list.
fn read_special(first: u8, edit input: Cursor) -> Kind {
  claim input.remaining() <= (old input).remaining()

  if first == none_byte { return :other }
  width = number_width(first) else fail Malformed {}
  count = if first is 225 | 226 { 1 } else { read_count(edit input) }
  numbers = input.bytes(count * width)
  if first is 233..=239 {
    :packed(Packed { width, is_signed: first >= 236, numbers })
  } else {
    :other
  }
}

// How many bytes each number takes, in a float or a packed list that begins with this byte.
table number_width(first: u8) -> Width? {
  236                      => 1
  233 or 237               => 2
  225 or 234 or 238 or 240 => 4
  226 or 235 or 239 or 241 => 8
  else                     => none
}

fn read_count(edit input: Cursor) -> Size {
  claim input.remaining() <= (old input).remaining()

  first = input.u8()
  if first >= negative_tag { fail Malformed {} }
  Size.of(read_number(first, edit input)) else fail Malformed {}
}

fn read_number(first: u8, edit input: Cursor) -> u64 {
  claim input.remaining() <= (old input).remaining()

  short = first & 31
  if short <= max_short_number {
    short
  } else {
    little_endian(input.bytes(short - max_short_number))
  }
}

fn little_endian(digits: [u8]) -> u64 {
  var number: u64 = 0
  for digit in reverse digits { number = (number <<% 8) | digit }
  number
}

// Returns the bytes of that many whole values.
internal fn read_values(edit input: Cursor, count: Size) -> [u8] {
  start = input.rest
  var left: Size = count
  while left > 0 {
    invariant input.remaining() <= start.size
    decreases input.remaining()

    left = Size.of(left - 1 + read_kind(edit input).1) else fail Malformed {}
  }

  start[..start.size - input.remaining()]
}

internal fn copy_values(edit input: Cursor, edit output: List<u8>, count: Size) {
  output.extend(read_values(edit input, count))
}

// Returns the same integers as an ordinary list.
internal fn Packed.unpack(self) -> List<u8> {
  var output = List<u8>()
  put_list_head(edit output, @numbers.size / @width)
  for digits in @numbers.chunks(@width) {
    if @is_signed and digits.last() is some(128..=255) {
      // A negative n is written as -1 - n, which has each of its bits flipped.
      put_number(edit output, negative_tag, little_endian(digits.map(digit => ~digit)))
    } else {
      bytes.encode_to(little_endian(digits), edit output)
    }
  }

  output
}

internal fn put_list_head(edit output: List<u8>, count: Size) {
  put_number(edit output, list_tag, u64(count))
}

internal fn put_case_head(edit output: List<u8>, name: NameNumber, value_count: Size) {
  put_number(edit output, case_tag, u64(value_count))
  output.put_le16(name)
}

fn put_number(edit output: List<u8>, tag: u8, number: u64) {
  // An integer from 0 up is written as a number whose tag is 0.
  start = output.size
  bytes.encode_to(number, edit output)
  if edit output.get(start) is some(first) { first |= tag }
}
