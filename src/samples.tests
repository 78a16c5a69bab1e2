// The inputs that tests generate. Their ranges are all here so that each name means just one.
import /model { Contagion, Small }
import ./rates { ClaimSize, Rates }

// The model is quick enough up to a total of 24.
pub type TotalTo24 = Int where 0 <= it <= 24
pub type TotalTo200 = Int where 0 <= it <= 200
pub type TotalTo400 = Int where 0 <= it <= 400

// A chance or a weight of 10^-this. A double can't go past 323, and is subnormal from 308.
pub type ZerosTo24 = Int where 0 <= it <= 24
pub type ZerosTo40 = Int where 0 <= it <= 40
pub type ZerosTo323 = Int where 0 <= it <= 323

// The same for a row that's added to a Small table. At -1 it outweighs each of the others.
pub type RarityTo30 = Int where -1 <= it <= 30
pub type RarityTo323 = Int where -1 <= it <= 323

// An amount of about 10^this.
pub type AmountPower = Int where 0 <= it <= 18
pub type LargeAmountPower = Int where 1 <= it <= 18
pub type HugeAmountPower = Int where 6 <= it <= 18

// An average count of about 10^this.
pub type AveragePower = Int where -3 <= it <= 17
pub type HugeAveragePower = Int where 12 <= it <= 16

// A u64 that's halved this often is an average of at most 16, whose chances `exact` can work out.
pub type Halvings = Int where 60 <= it <= 140

pub type FewClaims = Int where 1 <= it <= 100
pub type AmountInHundreds = Int where 100 <= it <= 300
pub type Percent = Int where 1 <= it <= 100
pub type PercentBelow100 = Int where 1 <= it <= 99
pub type MantissaBits = Int where 1 <= it <= 64

pub fn rates_like(small: Small, contagion: Contagion = :zero) -> Rates {
  Rates.new(small.average_claims(), small.sizes()).with_contagion(contagion.double())
}

pub fn rare_claim(amount: Int, rarity: Int) -> ClaimSize {
  ClaimSize { amount, weight: F64.from_decimal(1, -rarity) }
}
