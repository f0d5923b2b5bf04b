test "funding stops at the first step that doesn't fit, though a later one would" {
  expect funded_count([500, 300, 10], 600) == 1
  expect shortfall([500, 300, 10], 600, 1) == 200
  expect shortfall([500, 300, 10], 600, 2) == 210
}

test "a step that fits exactly is funded" {
  expect funded_count([500, 300], 800) == 2
  expect funded_count([500, 300], 799) == 1
  expect shortfall([500, 300], 800, each(0, 1)) == 0
}

test "no money, or no steps, funds nothing" {
  expect funded_count([1], 0) == 0
  expect funded_count([], 100) == 0
}
