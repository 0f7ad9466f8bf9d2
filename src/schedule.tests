const tiered = Schedule {
  tiers: [
    Tier { above: 0, percent: 25 },
    Tier { above: 1000, percent: 20 },
    Tier { above: 5000, percent: 12.5 },
  ],
}

test "each tier's percentage applies only to the part of the bid in that tier" {
  expect tiered.premium(400) == 100
  expect tiered.premium(1000) == 250
  expect tiered.premium(1001) == 250.20
  expect tiered.premium(9000) == 250 + 800 + 500
}

test "the premium is rounded once, and not in each tier" {
  schedule = Schedule { tiers: [Tier { above: 0, percent: 40 }, Tier { above: 0.01, percent: 10 }] }
  expect schedule.premium(0.01) == 0
  expect schedule.premium(0.02) == 0.01
}

test "a higher bid never has a lower premium" (a: Amount, b: Amount) {
  expect tiered.premium(min(a, b)) <= tiered.premium(max(a, b))
}

test "the largest bid doesn't overflow" {
  largest = Money.units(Int.max_value())
  expect Schedule { tiers: [Tier { above: 0, percent: 100 }] }.premium(largest) == largest
}
