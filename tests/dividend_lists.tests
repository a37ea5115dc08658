// Which of a contract's dividends count, and which lists are rejected.

import pricer { Contract, Option, Quote, Reason }
import ./books
import ./helpers { FewSteps, at, bare_call, european, paying, twice_yearly_call, value }
import ./plain

test "a European call's dividends come out of its spot" {
  expect value(at(european(twice_yearly_call), 0.2), 500).is_near(10.856233, 5e-7)
}

test "so do those of any European option" (seed: u32, steps: FewSteps) {
  for option in books.paying(seed, books.listed(seed, 4) + books.wild(seed, 4, steps), steps) {
    twin = at(european(option.contract), option.volatility)
    expect value(twin, steps).is_near(plain.value(twin, steps), plain.tolerance(twin.contract))
  }
}

test "a dividend at expiry counts" {
  expect value(at(european(paying(bare_call, [(4.0, 1.0)])), 0.2), 500).is_near(13.725451, 5e-7)
}

test "a time within a millionth of a step of now or expiry is on that step" {
  (position, counts) =
    each((0.9e-6, false), (1.1e-6, true), (10.0000009, true), (10.0000011, false))
  call = european(paying(bare_call, [(4.0, position / 10.0)]))
  expect (value(at(call, 0.2), 10) < value(at(european(bare_call), 0.2), 10)) == counts
}

test "a batch's bad lists don't touch its good ones" {
  calls = [
    paying(bare_call, [(-1.0, 2.0)]),
    paying(bare_call, [(1.0, F64.nan())]),
    twice_yearly_call,
    paying(bare_call, [(60.0, 0.25), (60.0, 0.75)]),
    paying(bare_call, [(60.0, 0.25), (60.0, 1.5)]),
  ]

  found = pricer.values(calls.map(call => at(call, 0.2)))
  expect found[0] == :rejected(:bad_dividend) and found[1] == :rejected(:bad_dividend)
  expect found[2] == :ok(value(at(twice_yearly_call, 0.2), 500))
  expect found[3] == :rejected(:dividends_too_large)
  expect found[4] is :ok(last) and last.is_near(11.109704, 5e-7)
}

// Expects each of the four calls to reject the contract, whatever its volatility or price.
fn expect_rejected(contract: Contract, reason: Reason) {
  options = [0.2, -1.0].map(volatility => Option { contract, volatility })
  quotes = [15.0, -1.0].map(price => Quote { contract, price })
  expect pricer.values(options, 5).all(it => it == :rejected(reason))
  expect pricer.sensitivities(options, 5).all(it => it == :rejected(reason))
  expect pricer.implied_volatilities(quotes, 5).all(it => it == :rejected(reason))
  expect pricer.exercise_boundaries(options, 5).all(it => it is :rejected(why) and why == reason)
}

test "a bad dividend is rejected, even if it wouldn't count or others are too large" {
  (nan, infinity) = (F64.nan(), F64.infinity())
  bad = each((-1.0, 0.5), (-1.0, 2.0), (nan, -1.0), (infinity, 0.5), (1.0, nan), (0.0, -infinity))
  expect_rejected(paying(bare_call, [(each(1.0, 200.0), 0.5), bad]), :bad_dividend)
}

test "dividends that are worth the spot or more are rejected" {
  expect_rejected(paying(bare_call, [(60.0, 0.25), (60.0, 0.75)]), :dividends_too_large)
  expect_rejected(paying(bare_call, [(1e308, 0.5), (1e308, 0.5)]), :dividends_too_large)
  expect_rejected(paying(Contract { ..bare_call, rate: 0.0 }, [(100.0, 0.5)]), :dividends_too_large)
}

test "it's what they're worth now that has to be under the spot" {
  expect pricer.values([at(paying(bare_call, [(102.0, 0.5)]), 0.2)], 5)[0] is :ok(_)
  expect_rejected(
    paying(Contract { ..bare_call, rate: -0.05 }, [(98.0, 0.5)]),
    :dividends_too_large,
  )
}

test "a fault in another field comes first" {
  contract = paying(bare_call, [(each(-1.0, 200.0), 0.5)])
  expect_rejected(Contract { ..contract, strike: 0.0 }, :bad_strike)
  expect_rejected(Contract { ..contract, dividend_yield: F64.nan() }, :bad_dividend_yield)
}
