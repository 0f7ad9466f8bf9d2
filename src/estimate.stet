// Draws a value range from the prices that count.
import ./money { Amount }

pub data Estimate {
  low: Amount,
  median: Amount,
  high: Amount,
  set_aside: Size,  // how many prices were passed over at each end
}

// Returns the middle half of the prices, rounded outward so that both ends are prices that someone
// paid. Up to four prices are too few to pass over any, so their range spans them all.
pub fn of(prices: [Amount]) -> Estimate? {
  claim (result is none) == prices.is_empty()
  claim if result is some(range) { prices.has(range.low) and prices.has(range.high) }
  claim if result is some(range) { range.low <= range.median <= range.high }

  if prices.is_empty() { return none }
  sorted = prices.sorted()
  last = sorted.size - 1
  set_aside = last / 4
  lower_middle = sorted[last / 2]
  upper_middle = sorted[sorted.size / 2]
  Estimate {
    low: sorted[set_aside],
    median: lower_middle + (upper_middle - lower_middle).div(2, :half_up),
    high: sorted[last - set_aside],
    set_aside,
  }
}

pub fn Estimate.is_from_few_prices(self) -> Bool { @set_aside == 0 }

// True if the top of the range is more than twice the bottom.
pub fn Estimate.is_scattered(self) -> Bool { @high - @low > @low }
