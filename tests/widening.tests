// A widened integer keeps its value.

import bytes { Bytes }
import u128 { U128 }
import ./nests { Nest, expect_restored, expect_restored_inside }
import ./two_states { expect_two_states, save_two_states }

test "64-bit states can be widened to 128 bits" {
  expect_two_states<i128>(save_two_states<u64>(3, 7), 3, 7)
  expect_two_states<i128>(save_two_states<Int>(-3, 7), -3, 7)
  expect_two_states<i128>(save_two_states<u64>(0, u64.max_value()), 0, (i128(1) << 64) - 1)
  (lowest, highest) = (Int.min_value(), Int.max_value())
  expect_two_states<i128>(save_two_states<Int>(lowest, highest), lowest, highest)
}

test "a byte keeps its value in a wider type, wherever it is" (nest: Nest<u8>) {
  expect_restored_inside(nest, number => some(Int(number)))
  expect_restored_inside(nest, number => some(u64(number)))
  expect_restored_inside(nest, number => some(i128(number)))
}

test "a 64-bit integer keeps its value in 128 bits, wherever it is" (
  signed: Nest<Int>,
  unsigned: Nest<u64>,
) {
  expect_restored_inside(signed, number => some(i128(number)))
  expect_restored_inside(signed, number => some(U128 { low: try u64.of(number) }))
  expect_restored_inside(unsigned, number => some(i128(number)))
  expect_restored_inside(unsigned, number => some(U128 { low: number }))
}

type Board is Bytes = distinct u64
type WideBoard is Bytes = distinct i128

test "a number on either side of each power of two keeps its value" {
  number = (u64(1) << each(0..64)) - each(0, 1)
  expect_restored(Board(number), some(WideBoard(i128(number))))
  if Int.of(-1 - i128(number)) is some(negative) { expect_restored(negative, some(i128(negative))) }
}

type Price = Decimal(2)

test "what isn't an integer doesn't become a wide one" {
  expect_restored<Text, List<i128>>("7", none)
  expect_restored<Price, i128>(1.50, none)
}

data Stock { items: Int }

Stock is Bytes {
  version = 2
  fn upgrade(take dozens: u8) -> Stock { Stock { items: Int(dozens) * 12 } }
}

test "an integer can be upgraded to a record, wherever it is" (nest: Nest<u8>) {
  expect_restored_inside(nest, dozens => some(Stock { items: Int(dozens) * 12 }))
}
