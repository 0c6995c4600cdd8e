fn expect_counts(values: [Size], limit: Size) {
  ranks = Ranks(values.sorted(), max(values.max() else 0, limit))
  expect ranks.count_at_most(limit) == values.count(value => value <= limit)
  expect ranks.buckets.size <= 2 * (values.size + 1)
}

test "it counts small numbers, with repeats" (values: List<u8>) {
  for limit in 0..=256 { expect_counts(values.map(value => Size(value)), limit) }
}

test "it counts numbers of any size" (values: List<Size>, limit: Size) {
  expect_counts(values, limit)
  for value in values {
    expect_counts(values, value)
    expect_counts(values, max(value - 1, 0))
  }
}
