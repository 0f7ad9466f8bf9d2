// One house's tiers of buyer's premium, and what they charge on a winning bid.
import ./money { Amount, Money }

pub type Hundredths = Decimal(4)
pub type Percent = Hundredths where 0 <= it <= 100

// 100%, in the units of a Percent.
const whole = 1_000_000

// The percentage applies to the part of a bid between `above` and the start of the next tier.
pub data Tier { above: Amount, percent: Percent }

pub data Schedule { tiers: List<Tier> }
  where tiers.size > 0
    and tiers[0].above == 0
    and every i in 1..tiers.size { tiers[i - 1].above < tiers[i].above }

// The part of a bid that falls in one tier.
pub data Band { amount: Amount, percent: Percent }

// Returns a band for each tier, which is empty if the bid doesn't reach that tier.
pub fn Schedule.bands(self, hammer: Amount) -> List<Band> {
  claim @splits(hammer, result)

  var bands = List<Band>(), covered: Amount = 0
  for i, tier in @tiers {
    invariant covered == if i < @tiers.size { min(hammer, @tiers[i].above) } else { hammer }

    top = if @tiers.get(i + 1) is some(next) { min(hammer, next.above) } else { hammer }
    bands.push(Band { amount: top - covered, percent: tier.percent })
    covered = top
  }

  bands
}

pub spec fn Schedule.splits(self, hammer: Amount, bands: [Band]) -> Bool {
  bands.size == @tiers.size
    and (every i, band in bands {
      band.percent == @tiers[i].percent and band.amount.units == units_in_tier(@tiers, i, hammer)
    })
    // No part of the bid is charged in two tiers, and none is missed.
    and bands.sum(band => band.amount.units) == hammer.units
}

spec fn units_in_tier(tiers: [Tier], i: Int, hammer: Amount) -> Int {
  tier = tiers.get(i) else return 0
  beyond = if tiers.get(i + 1) is some(next) { max(hammer.units - next.above.units, 0) } else { 0 }
  max(hammer.units - tier.above.units, 0) - beyond
}

pub spec fn charged_units(bands: [Band]) -> Int {
  (bands.sum(band => band.amount.units * band.percent.units) + 500_000) / 1_000_000
}

// Adds up the bands exactly, and rounds once to the nearest cent, with a half going up.
pub fn Schedule.premium(self, hammer: Amount) -> Amount {
  claim result.units == charged_units(@bands(hammer))

  var exact: i128 = 0
  for band in @bands(hammer) { exact += i128(band.amount.units) * band.percent.units }
  Money.units(Int((exact + whole / 2) / whole))
}
