const three_bands: Bands = [
  Band { from: 0, percent: 35 },
  Band { from: 2.99, percent: 70 },
  Band { from: 10, percent: 40 },
]

test "a band begins at its own price, and ends a cent below the next" {
  expect percent_at(three_bands, each(0, 2.98)) == 35
  expect percent_at(three_bands, each(2.99, 9.99)) == 70
  expect percent_at(three_bands, each(10, 999.99)) == 40
}

test "a royalty is rounded down to a whole cent" {
  expect royalty(0.99, 35) == 0.34    // 34.65 cents
  expect royalty(2.99, 70) == 2.09    // 209.3 cents
  expect royalty(3.99, 52.5) == 2.09  // 209.475 cents
  expect royalty(0, 70) == 0 and royalty(4.99, 0) == 0 and royalty(999.99, 100) == 999.99
}

test "bands can't leave a price out, or cover one twice" {
  (free, dear) = (Band { from: 0, percent: 35 }, Band { from: 2.99, percent: 70 })
  expect covers_every_price([free]) and covers_every_price([free, dear])
  expect not covers_every_price([]) and not covers_every_price([dear])
  expect not covers_every_price([free, dear, dear])
  expect not covers_every_price([free, dear, Band { from: 1, percent: 50 }])
}
