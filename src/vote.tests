test "half is not enough, and nor is the largest share" {
  expect consensus([1, 2]) is none
  expect consensus([1, 1, 2, 3]) is none
  expect consensus([1, 1, 2, 3, 4]) is none
  expect consensus([2, 1, 3, 1, 1]) == 1
}

test "a copy that couldn't be checked casts no vote" {
  expect judge([none, 1, none, 2, 1, none]) == Verdict { consensus: 1, dissenters: [3] }
  expect consensus([none, none, 7]) == 7
  expect consensus([none, none]) is none
  expect consensus([]) is none
}

test "nobody dissents where there's no consensus" {
  expect judge([1, 2, 2, 1]) == Verdict { consensus: none, dissenters: [] }
}
