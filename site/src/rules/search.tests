fn pile(worth: Int, size: Size, liked: Size) -> Pile { Pile { worth, size, liked } }

expect pick([], 0) == some([])
expect pick([], 1) is none

test "the last pile gets the number that it likes" {
  expect pick([pile(1, 20, 0), pile(2, 9, 3)], 10) == some([4, 3])
}

test "if that won't do, it gets the nearest that will, above or below" {
  expect pick([pile(5, 9, 0), pile(2, 9, 4)], 20) == some([2, 5])
  expect pick([pile(5, 9, 0), pile(2, 9, 2)], 20) == some([4, 0])
}
