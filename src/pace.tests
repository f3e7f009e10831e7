const sizes = Sizes { piece: 1000, buffer: 100, line: 10, result: 400 }

test "the next piece aims at half of the largest result, and at most doubles" {
  expect sizes.next_piece(100, 400) == 50
  expect sizes.next_piece(100, 200) == 100
  expect sizes.next_piece(100, each(0, 100)) == 200
}

test "the next piece is at least a line, and at most the largest piece" {
  expect sizes.next_piece(100, 1_000_000) == 10
  expect sizes.next_piece(900, 0) == 1000
}
