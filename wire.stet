// Walks through values in Stet's binary format without knowing their types (`stet doc
// BYTES.binary`). `bytes.Tree` won't do, since it forgets how lists were packed, and so can't be
// written back.

import bytes
import cursor { Cursor }

pub data Malformed {}

// The number that's written for the name of a field or a case. Two names can have the same one.
pub type NameNumber = u16

const name_size = 2

pub type Kind =
  // An integer from 0 up.
  | unsigned(u64)
  | packed(Packed)
  | list
  | record(names: List<NameNumber>)
  // A list of records, which has their names just once. Its parts are each record's values in turn.
  | rows(names: List<NameNumber>)
  | case(NameNumber)
  | other

// A list of integers that each take `width` bytes. Text is written as one too.
pub type Packed { width: Width, is_signed: Bool, numbers: [u8] }

type Width = Int where 1 <= it <= 8

// Where a value starts in the bytes.
pub type Offset = Int

// Its head is all of it apart from the values inside it, which follow.
pub data Value { kind: Kind, head: [u8], parts: List<Offset> }

// One encoded value, in which any value inside it can be looked up by its offset.
pub type Values { encoded: [u8], ends: List<Offset> }

// A value's first byte has a tag in its top three bits, and a number in the other five.
const tag_mask: u8 = 0b1110_0000
const number_mask: u8 = 0b0001_1111

const unsigned_tag: u8 = 0
const negative_tag: u8 = 32
const bytes_tag: u8 = 64
const list_tag: u8 = 96
const record_tag: u8 = 128
internal const rows_tag: u8 = 160
const case_tag: u8 = 192
const special_tag: u8 = 224

// A larger number follows the first byte, which then says how many bytes it takes.
const max_short_number = 23

internal const none_byte: u8 = 224

type Special =
  | absent
  | float(Width)
  | unsigned_list(Width)
  | signed_list(Width)
  | float_list(Width)
  | reserved

// A special byte has no number. This is what each begins, and how many bytes its numbers take.
table special(first: u8) -> Special {
  wire.none_byte => :absent
  225            => :float(4)
  226            => :float(8)
  233            => :unsigned_list(2)
  234            => :unsigned_list(4)
  235            => :unsigned_list(8)
  236            => :signed_list(1)
  237            => :signed_list(2)
  238            => :signed_list(4)
  239            => :signed_list(8)
  240            => :float_list(4)
  241            => :float_list(8)
  else           => :reserved
}

// Fails unless the bytes are exactly one value.
internal fn Values.of(encoded: [u8]) -> Values {
  var input = cursor.new(encoded), heads = List<(Offset, Offset, Size)>()
  while not input.is_at_end() {
    decreases input.remaining()

    start = input.position()
    (_, part_count) = read_head(edit input)
    heads.push((start, input.position(), part_count))
  }

  // Going backward, a value's parts have their ends before it needs them.
  var ends = List.filled(encoded.size, 0)
  for (start, head_end, part_count) in reverse heads {
    var end = head_end
    for _ in 0..part_count { end = ends.get(end) else fail Malformed {} }
    edit found = ends.get(start) else fail Malformed {}
    found = end
  }

  if ends.first() != encoded.size { fail Malformed {} }
  Values { encoded, ends }
}

internal fn Values.at(self, start: Offset) -> Value {
  whole = @bytes_at(start)
  var input = cursor.new(whole), parts = List<Offset>()
  (kind, part_count) = read_head(edit input)
  var next = start + input.position()
  for _ in 0..part_count {
    parts.push(next)
    next = @end_of(next)
  }

  Value { kind, head: whole[..whole.size - input.remaining()], parts }
}

internal fn Values.bytes_at(self, start: Offset) -> [u8] {
  claim if succeeds { 0 <= start <= @encoded.size }

  @encoded.slice(start, @end_of(start)) else fail Malformed {}
}

fn Values.end_of(self, start: Offset) -> Offset { @ends.get(start) else fail Malformed {} }

// Also returns how many parts follow.
fn read_head(edit input: Cursor) -> (Kind, Size) {
  claim input.remaining() <= (old input).remaining()
  claim if succeeds { input.remaining() < (old input).remaining() }

  first = input.u8()
  tag = first & tag_mask
  if tag == special_tag { return (read_special(first, edit input), 0) }
  number = read_number(first, edit input)
  if tag == unsigned_tag { return (:unsigned(number), 0) }
  if tag == negative_tag { return (:other, 0) }
  count = Size.of(number) else fail Malformed {}
  match tag {
    wire.list_tag => (:list, count)
    wire.record_tag => (:record(read_names(edit input, count)), count)
    wire.rows_tag => {
      field_count = read_count(edit input)
      part_count = Size.of(i128(count) * field_count) else fail Malformed {}
      (:rows(read_names(edit input, field_count)), part_count)
    }
    wire.case_tag => (:case(input.le16()), count)
    wire.bytes_tag =>
      (:packed(Packed { width: 1, is_signed: false, numbers: input.bytes(count) }), 0)
    else => never
  }
}

// Reads the rest of a none, a float or a packed list.
fn read_special(first: u8, edit input: Cursor) -> Kind {
  claim input.remaining() <= (old input).remaining()

  match special(first) {
    :absent => {}
    :float(width) => _ = input.bytes(width)
    :float_list(width) => _ = read_numbers(edit input, width)
    :unsigned_list(width) =>
      return :packed(Packed { width, is_signed: false, numbers: read_numbers(edit input, width) })
    :signed_list(width) =>
      return :packed(Packed { width, is_signed: true, numbers: read_numbers(edit input, width) })
    :reserved => fail Malformed {}
  }

  :other
}

fn read_numbers(edit input: Cursor, width: Width) -> [u8] {
  claim input.remaining() <= (old input).remaining()

  count = read_count(edit input)
  input.bytes(count * width)
}

fn read_names(edit input: Cursor, count: Size) -> List<NameNumber> {
  claim input.remaining() <= (old input).remaining()

  input.bytes(name_size * count).chunks(name_size).filter_map(name => name.le16(0))
}

fn read_count(edit input: Cursor) -> Size {
  claim input.remaining() <= (old input).remaining()

  first = input.u8()
  if first & tag_mask != unsigned_tag { fail Malformed {} }
  Size.of(read_number(first, edit input)) else fail Malformed {}
}

fn read_number(first: u8, edit input: Cursor) -> u64 {
  claim input.remaining() <= (old input).remaining()

  short = first & number_mask
  if short <= max_short_number {
    short
  } else {
    little_endian(input.bytes(short - max_short_number))
  }
}

fn little_endian(digits: [u8]) -> u64 {
  var number: u64 = 0
  for digit in reverse digits { number = (number <<% 8) | digit }
  number
}

const sign_bit: u8 = 0b1000_0000

internal fn Packed.unpack(self) -> List<i128> {
  @numbers.chunks(@width).map(digits => {
    if @is_signed and digits.last() is some(highest) and highest & sign_bit != 0 {
      -1 - i128(little_endian(digits.map(digit => ~digit)))
    } else {
      i128(little_endian(digits))
    }
  })
}

internal fn put_list_head(edit output: List<u8>, count: Size) {
  put_number(edit output, list_tag, u64(count))
}

internal fn put_case_head(edit output: List<u8>, name: NameNumber, part_count: Size) {
  put_number(edit output, case_tag, u64(part_count))
  output.put_le16(name)
}

internal fn put_number(edit output: List<u8>, tag: u8, number: u64) {
  // An integer from 0 up is written as a number whose tag is 0.
  start = output.size
  bytes.encode_to(number, edit output)
  if edit output.get(start) is some(first) { first |= tag }
}
