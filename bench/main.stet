// Times the search for a threshold, on tables of several shapes.
import panjer { ClaimSize, Portfolio }

// Returns `count` amounts that are `spacing` apart, with weights that fall off slowly.
fn falling_table(count: Size, spacing: Int) -> List<ClaimSize> {
  List.filled_by(count, i => ClaimSize {
    amount: 1 + i * spacing,
    weight: 1.0 / F64(i + 1).powi(2),
  })
}

fn time(name: Str, average_claims: F64, sizes: [ClaimSize]) {
  // This contagion is so small that both searches take about as many steps.
  for contagion in [0.0, 1e-9] {
    start = Clock.monotonic()
    found = Portfolio(average_claims, sizes).with_contagion(contagion).threshold(0.005)
    Console.print("{name}, contagion {contagion}: {found} in {Clock.monotonic() - start}")
  }
}

fn main() {
  time("10,000,000 claims, 3 sizes", 1e7, falling_table(3, 1))
  time("1,000,000 claims, 100 sizes", 1e6, falling_table(100, 1))
  time("100,000 claims, 1,000 sizes", 1e5, falling_table(1000, 1))
  time("10,000 claims, 10,000 sizes", 1e4, falling_table(10_000, 1))
  time("10,000 claims, 50 scattered sizes", 1e4, falling_table(50, 100))
}
