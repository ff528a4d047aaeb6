test "a number is its count of thousands, and then those" {
  expect encode(:number(0)) == [500]
  expect encode(:number(999)) == [501, 999]
  expect encode(:number(1000)) == [502, 1, 0]
  expect encode(:number(999_999_999_999_999_999)) == [506, 999, 999, 999, 999, 999, 999]
}

test "a negative number is flipped" {
  expect encode(:number(-1)) == [498, 998]
  expect encode(:number(-1250)) == [497, 998, 749]
  expect encode(:number(-999_999_999_999_999_999)) == [493, 0, 0, 0, 0, 0, 0]
}

test "a text ends with a group that's lower than any byte's" {
  expect encode(:text("")) == [1]
  expect encode(:text("li")) == [208, 205, 1]
  expect encode(:text("li\u{0}")) == [208, 205, 100, 1]
}
