import bytes { Bytes }

data Point { x: Int, y: u64? }

type Sample is Bytes =
  | nothing
  | single(Bool, Int, u64, i128, F32, F64, Text)
  | unsigned(List<u8>, List<u16>, List<u32>, List<u64>)
  | signed(List<i8>, List<i16>, List<i32>, List<Int>)
  | floats(List<F32>, List<F64>)
  | records(Point, List<Point>)
  | several(List<Sample>)

// Puts a value back together from its head and its parts.
fn rebuilt(values: Values, start: Offset) -> List<u8> {
  value = values.at(start)
  concat([value.head, value.parts.flat_map(part => rebuilt(values, part))])
}

test "a value is its head and its parts, and is refused if it's cut off or added to" (
  sample: Sample,
) {
  var encoded = List<u8>()
  bytes.encode_deep_to(sample, edit encoded)
  expect rebuilt(Values.of(encoded), 0) == encoded

  longer = encoded + [0]
  for size in 0..=longer.size {
    is_accepted = {
      _ = Values.of(longer[..size])
      true
    } catch _ {
      false
    }

    expect is_accepted == (size == encoded.size)
  }
}
