// A widened integer keeps its value.

import bytes { Anywhere, Bytes }
import sweeping { Learner }

fn expect_widened<State: Key + Copy + Owned + Bytes<Anywhere>>(
  saved: [State; 2],
  meant: [i128; 2],
) {
  var narrow = Learner<State, Int>.new()
  narrow.observe(saved[0], 0, -5.0, :ended)
  narrow.observe(saved[1], 0, 9.0, :ended)
  wide = Learner<i128, Int>.restore(narrow.save())
  expect wide.reported() == [(meant[0], [0]), (meant[1], [0])]
  expect wide.estimate(meant[0], 0) == -5.0 and wide.estimate(meant[1], 0) == 9.0
}

test "64-bit states can be widened to 128 bits" {
  expect_widened<u64>([3, 7], [3, 7])
  expect_widened<Int>([-3, 7], [-3, 7])
  expect_widened<u64>([0, u64.max_value()], [0, (i128(1) << 64) - 1])
  expect_widened<Int>([Int.min_value(), Int.max_value()], [Int.min_value(), Int.max_value()])
}
