test "choices cover a list only if they leave no gap and have no end" {
  expect cover_all([:range(2, none), :position(1)])
  expect cover_all([:range(1, 9), :position(2), :range(10, none)])
  expect cover_all([:range(1, Int.max_value()), :range(Int.max_value(), none)])
  expect not cover_all([])
  expect not cover_all([:range(2, none)])
  expect not cover_all([:position(1), :range(3, none)])
  expect not cover_all([:words("1"), :range(2, none)])
  expect not cover_all([:range(1, Int.max_value())])
}
