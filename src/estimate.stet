// Draws a value range from the prices that count.
import ./money { Amount }

pub data Estimate {
  low: Amount,
  median: Amount,
  high: Amount,
  set_aside: Size,  // how many prices were passed over at each end
}

// Returns the middle half of the prices, rounded outward so that both ends are among them. Up to
// four prices are too few to pass over any, so their range spans them all.
pub fn of(prices: [Amount]) -> Estimate? {
  claim (result is none) == prices.is_empty()
  claim if result is some(range) { prices.has(range.low) and prices.has(range.high) }
  claim if result is some(range) { range.low <= range.median <= range.high }

  // One price is passed over at each end from 5 prices on, two from 9, and so on.
  claim if result is some(range) {
    4 * range.set_aside < prices.size <= 4 * range.set_aside + 4
      and range.low == prices.sorted()[range.set_aside]
      and range.high == prices.sorted()[prices.size - 1 - range.set_aside]
  }

  // The median is the middle price, or halfway between the middle two, with half a cent going up.
  claim if result is some(range) { range.median.units == median_units(prices.sorted()) }

  // Whatever the method, fewer than a quarter of the prices are left out on either side.
  claim if result is some(range) {
    4 * prices.count(price => price < range.low) < prices.size
      and 4 * prices.count(price => price > range.high) < prices.size
  }

  // Nor can freak results stretch it: at least a quarter are at or beyond each end.
  claim if result is some(range) {
    4 * prices.count(price => price <= range.low) >= prices.size
      and 4 * prices.count(price => price >= range.high) >= prices.size
  }

  if prices.is_empty() { return none }
  sorted = prices.sorted()
  last = sorted.size - 1
  set_aside = last / 4
  lower_middle = sorted[last / 2]
  upper_middle = sorted[sorted.size / 2]
  Estimate {
    low: sorted[set_aside],
    median: lower_middle + (upper_middle - lower_middle).div(2, :half_up),
    high: sorted[last - set_aside],
    set_aside,
  }
}

spec fn median_units(sorted: [Amount]) -> Int {
  half = sorted.size / 2
  if sorted.size == 0 { return 0 }
  if sorted.size % 2 == 1 { return sorted[half].units }
  (sorted[half - 1].units + sorted[half].units + 1) / 2
}

pub fn Estimate.is_from_few_prices(self) -> Bool { @set_aside == 0 }

// True if the top of the range is more than twice the bottom.
pub fn Estimate.is_scattered(self) -> Bool { @high - @low > @low }
