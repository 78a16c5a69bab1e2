import ./rates { ClaimSize }

test "a portfolio that never pays keeps no more rows than one that does" {
  policy = ClaimSize { amount: 1_000_000, weight: 1.0 }
  nothing = ClaimSize { amount: 0, weight: 1.0 }
  (average, sizes) = each((0.001, [policy]), (0.0, [policy]), (5.0, [nothing]))
  expect compute(Rates.new(average, sizes), 0, 1_000_000).rows.size <= 2
}
