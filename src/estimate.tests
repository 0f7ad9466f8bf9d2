expect of([]) is none

test "up to four prices are all in the range" {
  expect of([70]) == Estimate { low: 70, median: 70, high: 70, set_aside: 0 }
  expect of([40, 10, 900, 20.01]) == Estimate { low: 10, median: 30.01, high: 900, set_aside: 0 }
}

test "among five prices, one freak result at each end doesn't stretch the range" {
  expect of([9000, 110, 1, 100, 120]) == Estimate { low: 100, median: 110, high: 120, set_aside: 1 }
}

test "two are passed over at each end from nine prices on" {
  expect of([1, 2, 3, 4, 5, 6, 7, 8]) == Estimate { low: 2, median: 4.5, high: 7, set_aside: 1 }
  expect of([1, 2, 3, 4, 5, 6, 7, 8, 9]) == Estimate { low: 3, median: 5, high: 7, set_aside: 2 }
}

test "more than half of the prices are in the range, whatever their order" (prices: List<Amount>) {
  range = of(prices) else return
  expect 2 * prices.count(price => range.low <= price <= range.high) > prices.size
  expect of(prices.reversed()) == range
}

test "a range is scattered when its top is more than twice its bottom" {
  expect of([100, 200])?.is_scattered() == false
  expect of([100, 200.01])?.is_scattered() == true
}
