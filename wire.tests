import bytes { Bytes }

data Point { x: Int, y: u64? }

type Sample is Bytes =
  | nothing
  | single(Bool, Int, u64, i128, F32, F64, Text)
  | unsigned(List<u8>, List<u16>, List<u32>, List<u64>)
  | signed(List<i8>, List<i16>, List<i32>, List<Int>)
  | floats(List<F32>, List<F64>)
  | records(Point, List<Point>)
  | several(List<Sample>)

test "reading a value stops just after it, and fails if it's cut off" (
  sample: Sample,
  after: List<u8>,
) {
  var encoded = List<u8>()
  bytes.encode_deep_to(sample, edit encoded)
  whole = encoded + after
  var input = cursor.new(whole)
  expect read_values(edit input, 1) == encoded
  expect input.rest == after

  for size in 0..encoded.size {
    var cut = cursor.new(encoded[..size])
    expect read_values(edit cut, 1) fails cursor.Error(_)
  }
}

test "rows with no fields are refused" {
  var input = cursor.new([rows_tag | 27, 255, 255, 255, 255, 0])
  expect read_head(edit input) fails Malformed {}
}
