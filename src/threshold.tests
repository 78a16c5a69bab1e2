import ./float { Float }

fn span(low: u64, high: u64) -> Bounds {
  Bounds { low: Float.of(low, -8), high: Float.of(high, -8) }
}

test "a threshold is one number only if both bounds agree on it" {
  tails = [span(50, 60), span(30, 40), span(28, 35), span(10, 20)]
  expect choose(tails, span(60, 60), 7, 10) == :exactly(70)
  expect choose(tails, span(45, 45), 7, 10) == :exactly(80)
  expect choose(tails, span(50, 50), 7, 10) == :between(70, 80)
  expect choose(tails, span(33, 33), 7, 10) == :between(80, 100)
  expect choose(tails, span(25, 29), 7, 10) == :between(90, 100)
}
