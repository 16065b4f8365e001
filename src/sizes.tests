test "a tail stops halfway, or with a unit to spare" {
  sizes = Sizes(Style { tail_gap: 13 })
  expect sizes.stop_short() == 6.5
  expect Sizes { ..sizes, stop: :furthest }.stop_short() == 12.0
}

test "no tail stops further short than its tail_gap allows, once its tip is rounded" (
  sizes: Sizes,
) {
  expect 2.0 <= sizes.stop_short() <= F64(sizes.tail_gap - 1)
}
