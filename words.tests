test "words wrap and read as the machine's own integers do" (number: i128) {
  expect wrap(number, 8) == u8.wrap(number)
  expect read_word(wrap(number, 8), 8, :signed) == i8.wrap(number)
  expect read_word(wrap(number, 64), 64, :unsigned) == u64.wrap(number)
  expect read_word(wrap(number, 64), 64, :signed) == Int.wrap(number)
}

test "a signed bit is 0 or -1" {
  expect least_number(1, :signed) == -1 and greatest_number(1, :signed) == 0
  expect read_word(1, 1, :signed) == -1
}
