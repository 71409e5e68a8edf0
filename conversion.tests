import bytes { Anywhere, Bytes }

type Route is Bytes = home | after(Route)

const routes = Outline.of(bytes.layout<Route, Anywhere>)

test "a forgery that nests too deeply is refused, and doesn't run out of stack" {
  depth = each(max_nesting - 1, max_nesting, 1_000_000)
  var forged = List<u8>()
  for _ in 0..depth {
    wire.put_case_head(edit forged, bytes.number_of_name("after"), 1)
  }

  wire.put_case_head(edit forged, bytes.number_of_name("home"), 0)
  expect convert(forged, routes, routes) == if depth < max_nesting { some(forged) } else { none }
}
