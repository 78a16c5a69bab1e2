// The true distribution of a small portfolio, from its definition and without Panjer's recursion:
// P(total) is the sum, over each count of claims, of that count's chance times the chance that so
// many claims add up to the total.
//
// It's several times slower with a contagion, and Stet gives a slow test fewer inputs. So a rule
// that's checked against it may have a test of its own for Poisson counts, which shares its check
// with the test for any contagion. One test for both would try far fewer Poisson counts.
import big { Nat }
import ./src/bounds { Bounds }
import ./src/exact { Fraction }
import ./src/rates { ClaimSize }

type Tenths = Int where 0 <= it <= 60
type Weight = Int where 0 <= it <= 20

// The average and the weights are in tenths, which most doubles can't hold exactly. Each weight is
// for the amount that is its index.
pub data Small { average: Tenths, weights: [Weight; 6] } where weights.any(weight => weight > 0)

pub fn Small.average_claims(self) -> F64 { F64(@average) / 10.0 }

pub fn Small.sizes(self) -> List<ClaimSize> {
  List.filled_by(@weights.size, amount => ClaimSize {
    amount,
    weight: F64(@weights[amount]) / 10.0,
  })
}

// Most doubles can't hold these exactly either. The contagion is `top / bottom`.
pub table Contagion | top: Int | bottom: Int {
  zero              | 0        | 1
  slight            | 1        | 50
  moderate          | 3        | 10
  geometric         | 1        | 1
  strong            | 13       | 5
  largest           | 100      | 1
}

pub fn Contagion.double(self) -> F64 { F64(@top) / F64(@bottom) }

// Two fractions on either side of a true value, far closer together than any Bounds can be.
pub data Bracket { low: Fraction, high: Fraction }

pub fn Bracket.is_within(self, bounds: Bounds) -> Bool {
  @low.is_within(bounds) and @high.is_within(bounds)
}

pub data Chances { probability: Bracket, at_most: Bracket }

pub fn Chances.above(self) -> Bracket {
  one = exact.whole(1)
  Bracket { low: one.excess_over(@at_most.high), high: one.excess_over(@at_most.low) }
}

// Returns the chances of each total from 0 to `last`.
pub fn Small.chances(self, last: Int, contagion: Contagion = :zero) -> List<Chances> {
  (low, high) = @chance_of_no_claims(contagion)
  (numerators, bottom) = @sums_over_counts(last, contagion)
  var so_far = Nat.zero()
  numerators.map(top => {
    so_far = so_far.add(top)
    (one, sum) = (Fraction { top, bottom }, Fraction { top: so_far, bottom })
    Chances {
      probability: Bracket { low: one.times(low), high: one.times(high) },
      at_most: Bracket { low: sum.times(low), high: sum.times(high) },
    }
  })
}

// Returns the chance of a total from `lowest` to `highest`, including both.
pub fn Small.chance_between(self, lowest: Int, highest: Int, contagion: Contagion) -> Bracket {
  (low, high) = @chance_of_no_claims(contagion)
  (numerators, bottom) = @sums_over_counts(highest, contagion)
  var top = Nat.zero()
  for total in lowest..=highest { top = top.add(numerators[total]) }

  sum = Fraction { top, bottom }
  Bracket { low: sum.times(low), high: sum.times(high) }
}

// Claims for nothing are left out, so that only counts up to a total matter to it. The count of the
// rest has the same contagion, and an average of this much over `unit`.
fn Small.paid(self) -> Int { @average * (@weights.sum() - @weights[0]) }

fn Small.unit(self) -> Int { 10 * @weights.sum() }

// With a contagion c, that's (1 + c * m)^(-1/c).
fn Small.chance_of_no_claims(self, contagion: Contagion) -> (Fraction, Fraction) {
  average = exact.ratio(@paid(), @unit())
  if contagion is :zero { return exact.exp_of_negative(average) }
  base = exact.whole(1).plus(exact.ratio(contagion.top, contagion.bottom).times(average))
  exact.root(exact.whole(1).over(base).power(contagion.bottom), contagion.top)
}

// Returns each total's probability divided by that of no claims, over a common denominator. The
// chance of n claims is that of n - 1, times m * (1 + c * (n - 1)) / (n * (1 + c * m)).
fn Small.sums_over_counts(self, last: Int, contagion: Contagion) -> (List<Nat>, Nat) {
  var ways = List.filled_by(last + 1, total => Nat.from_u64(u64(Int(total == 0))))
  var sums = copy ways, bottom = Nat.from_u64(1)
  for count in 1..=last {
    more = @average * (contagion.bottom + contagion.top * (count - 1))
    ways = List.filled_by(last + 1, total => {
      var sum = Nat.zero()
      for amount in 1..min(total + 1, @weights.size) {
        sum = sum.add(ways[total - amount].mul(Nat.from_u64(u64(more * @weights[amount]))))
      }

      sum
    })

    factor = Nat.from_u64(u64(count * (contagion.bottom * @unit() + contagion.top * @paid())))
    bottom = bottom.mul(factor)
    for total in 0..=last { sums[total] = sums[total].mul(factor).add(ways[total]) }
  }

  (sums, bottom)
}
