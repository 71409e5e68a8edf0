import bytes { Anywhere, Bytes }

type Route is Bytes = home | after(Route)

const routes = Outline.of(bytes.layout<Route, Anywhere>)

test "a forgery can't run out of stack, however deeply it nests" {
  var forged = List<u8>()
  for _ in 0..200_000 {
    wire.put_case_head(edit forged, bytes.number_of_name("after"), 1)
  }

  wire.put_case_head(edit forged, bytes.number_of_name("home"), 0)
  expect convert(forged, routes, routes) == forged
}

test "a forgery with billions of rows that have no fields takes no time" {
  var forged = List<u8>()
  wire.put_number(edit forged, wire.rows_tag, u32.max_value())
  field_count = 0
  bytes.encode_to(field_count, edit forged)
  lists = Outline { root: 0, forms: [:items([0])] }
  expect convert(forged, lists, lists) == forged
}
