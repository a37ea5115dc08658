import pricer { Contract, Option, Reason }
import ./books
import ./helpers {
  Count, FewSteps, ManySteps, accepted, at, bare_call, european_twin, hull_paying_put, hull_put,
  paying, twice_yearly_call, twice_yearly_put, value,
}
import ./plain

test "Hull's put has the values that the book prints" {
  (steps, printed) = each((5, 4.488), (30, 4.263), (50, 4.272), (100, 4.278), (500, 4.283))
  expect value(at(hull_put, 0.4), steps).is_near(printed, 0.0005)
}

test "options with cash dividends have their known values" {
  expect value(at(hull_paying_put, 0.4), 5).is_near(4.440360, 5e-7)
  (contract, volatility, known) = each(
    (hull_paying_put, 0.4, 4.219400),
    (twice_yearly_call, 0.2, 12.530300),
    (paying(bare_call, [(4.0, 1.0)]), 0.2, 16.467348),
    (twice_yearly_put, 0.25, 18.431907),
  )

  expect value(at(contract, volatility), 500).is_near(known, 5e-7)
}

test "European options approach the Black-Scholes values" {
  call = Contract {
    right: :call,
    style: :european,
    spot: 42.0,
    strike: 40.0,
    years: 0.5,
    rate: 0.1,
  }

  expect value(at(call, 0.2), 500).is_near(4.7594, 0.001)
  expect value(at(Contract { ..call, right: :put }, 0.2), 500).is_near(0.8086, 0.001)
}

fn expect_plain_values(options: [Option], steps: pricer.Steps) {
  values = pricer.values(options, steps)
  expect values.size == options.size
  for i, option in options {
    expect accepted(values[i]).is_near(plain.value(option, steps), plain.tolerance(option.contract))
  }
}

test "values match the plain tree's, in order" (seed: u32, count: Count, steps: FewSteps) {
  expect_plain_values(books.listed(seed, count) + books.wild(seed, count, steps), steps)
}

test "values that skip nodes match the plain tree's" (seed: u32, steps: ManySteps) {
  expect_plain_values(books.listed(seed, 2) + books.wild(seed, 4, steps), steps)
}

test "values with cash dividends match the plain tree's" (
  seed: u32,
  count: Count,
  steps: FewSteps,
) {
  options = books.listed(seed, count) + books.wild(seed, count, steps)
  expect_plain_values(books.irregular(seed, options, steps), steps)
}

test "values with cash dividends that skip nodes match the plain tree's" (
  seed: u32,
  steps: ManySteps,
) {
  options = books.listed(seed, 1) + books.far_reaching(seed, 2, steps)
  expect_plain_values(books.irregular(seed, options, steps), steps)
}

test "a call whose dividends are more than its strike has the plain tree's value" {
  call = Contract { ..twice_yearly_call, strike: each(1.0, 6.0), rate: each(0.3, 0.0, -0.3) }
  expect_plain_values([0.2, 5.0, 40.0].map(volatility => at(call, volatility)), 100)
}

test "values match the plain tree's where the share drifts almost straight up or down" {
  contract = Contract {
    ..hull_put,
    right: each(:call, :put),
    style: each(:american, :european),
    years: 1.0,
    dividend_yield: each(0.0, 0.2),
  }

  // With 100 steps, the lowest volatility is 0.01.
  expect_plain_values([0.01000001, 0.01001, 0.0101, 0.011].map(low => at(contract, low)), 100)
}

test "a value doesn't depend on the rest of its batch" (seed: u32, junk: List<Option>) {
  var options = books.wild(seed, 12, 90) + books.irregular(seed, books.wild(seed, 6, 90), 90)
  for i, option in junk.first_items(12) { options.insert(2 * i, option) }
  expect pricer.values(options, 90) == options.map(option => pricer.values([option], 90)[0])
}

test "an American option is worth at least its exercise and its European twin" (
  seed: u32,
  steps: FewSteps,
) {
  wild = books.wild(seed, 4, steps)
  for option in wild + books.irregular(seed, wild, steps) {
    american = value(at(Contract { ..option.contract, style: :american }, option.volatility), steps)
    twin = value(european_twin(option), steps)
    expect american >= plain.payoff(option.contract, option.contract.spot)
    expect american >= twin - plain.twin_rounding(option.contract, steps)
  }
}

test "a put that should be exercised now is worth what that pays" {
  expect value(at(Contract { ..hull_put, spot: 10.0 }, 0.4), 50) == 40.0
}

test "an option that can't end in the money is worth nothing" {
  expect value(at(Contract { ..hull_put, spot: 5000.0 }, 0.4), 50) == 0.0
}

test "a put that can't end in the money is worth nothing, however much its strike grows" {
  put = Contract { ..hull_put, spot: 5000.0, years: 100.0, rate: -1.0, dividend_yield: -1.0 }
  expect value(at(put, 0.01), 10) == 0.0
}

test "a call has a value even if its tree's top prices overflow" {
  call = Contract { ..hull_put, right: :call, years: 100.0 }
  expect value(at(call, 10.0), 100).is_near(50.0, 1e-8)
}

test "a call whose dividends exceed its strike has a value even if its top prices overflow" {
  // The moving part all but vanishes, or else is worth exercising for.
  call = paying(Contract { ..bare_call, strike: 1.0, years: 100.0, rate: 0.0 }, [(30.0, 50.0)])
  expect value(at(call, 100.0), 100).is_near(99.0, 1e-8)
}

// Expects `values` to reject the option, and to answer its neighbors as usual.
fn expect_no_value(option: Option, reason: Reason) {
  good = at(hull_put, 0.4)
  alone = pricer.values([good], 5)[0]
  expect pricer.values([good, option, good], 5) == [alone, :rejected(reason), alone]
}

test "a number that has to be positive is rejected by name" {
  bad = each(0.0, -1.0, F64.nan(), F64.infinity())
  expect_no_value(at(Contract { ..hull_put, spot: bad }, 0.4), :bad_spot)
  expect_no_value(at(Contract { ..hull_put, strike: bad }, 0.4), :bad_strike)
  expect_no_value(at(Contract { ..hull_put, years: bad }, 0.4), :bad_years)
  expect_no_value(at(hull_put, bad), :bad_volatility)
}

test "a rate or a yield that isn't finite is rejected by name" {
  bad = each(F64.nan(), F64.infinity(), -F64.infinity())
  expect_no_value(at(Contract { ..hull_put, rate: bad }, 0.4), :bad_rate)
  expect_no_value(at(Contract { ..hull_put, dividend_yield: bad }, 0.4), :bad_dividend_yield)
}

test "a volatility that the drift outruns needs more steps" {
  expect_no_value(at(hull_put, 0.02), :too_few_steps)
  expect_plain_values([at(hull_put, 0.02)], 11)
}

test "numbers that overflow are rejected" {
  expect_no_value(at(Contract { ..hull_put, spot: 1e300, strike: 1e-300 }, 0.4), :too_extreme)
  expect_no_value(at(hull_put, 1e300), :too_extreme)
  growing = Contract { ..hull_put, rate: -2000.0, dividend_yield: -2000.0 }
  expect_no_value(at(growing, 0.4), :too_extreme)
  shrinking = Contract { ..hull_paying_put, rate: 2000.0, dividend_yield: 2000.0 }
  expect_no_value(at(shrinking, 0.4), :too_extreme)
}

test "a value that overflows is rejected, even where the share can only fall" {
  expect_no_value(at(Contract { ..hull_put, years: 5.0, rate: -200.0 }, 200.0), :too_extreme)
}

test "numbers so small that floats drop their digits are rejected" {
  expect_no_value(at(Contract { ..hull_put, years: 1e-318 }, 1e159), :too_extreme)
  expect_no_value(at(Contract { ..hull_put, spot: 7e-320, strike: 2e-319 }, 0.4), :too_extreme)
}
