import pricer { Contract, Outcome, Quote, Volatilities }
import ./books
import ./helpers {
  FewSteps, accepted, at, bare_call, european, hull_put, one_year_put, paying, twice_yearly_call,
  value,
}
import ./plain

fn implied(
  contract: Contract,
  price: F64,
  allowed: Volatilities = Volatilities {},
) -> Outcome<F64> {
  pricer.implied_volatilities([Quote { contract, price }], 50, allowed)[0]
}

test "Hull's put has the volatility that it was valued at" {
  expect accepted(implied(hull_put, 4.272)).is_near(0.4, 0.0001)
}

test "the volatility comes back, however far it is from the first guess" {
  volatility = each(0.02, 0.1, 0.3, 1.0, 4.9)
  contract = Contract { ..hull_put, right: each(:call, :put), dividend_yield: 0.08 }
  expect accepted(implied(contract, value(at(contract, volatility), 50))).is_near(volatility, 1e-8)
}

// Judges an outcome by the plain tree alone.
fn expect_justified(quote: Quote, steps: Int, allowed: Volatilities, outcome: Outcome<F64>) {
  Quote { contract, price } = quote
  tolerance = max(plain.tolerance(contract), 1e-10 * price)
  edge = plain.lowest_volatility(contract, steps)
  lowest_value = plain.value(at(contract, max(allowed.lowest, edge)), steps)
  highest_value = plain.value(at(contract, allowed.highest), steps)
  match outcome {
    :ok(volatility) => {
      expect allowed.lowest <= volatility <= allowed.highest

      // One tolerance is the search's, and one is between the two trees.
      expect plain.value(at(contract, volatility), steps).is_near(price, 2.0 * tolerance)
    }
    :rejected(:below_lowest_value(bound)) =>
      expect price < lowest_value and bound.is_near(lowest_value, tolerance)
    :rejected(:above_highest_value(bound)) =>
      expect price > highest_value and bound.is_near(highest_value, tolerance)
    :rejected(:below_exercise_value) =>
      expect contract.style is :american and price < plain.payoff(contract, contract.spot)
    :rejected(:no_time_value) =>
      expect price.is_near(plain.riskless_value(contract, steps), 2.0 * tolerance)
    :rejected(:too_few_steps) => expect edge > allowed.highest
    :rejected(reason) => panic("rejected: {reason}")
  }
}

test "each quote is explained, or rejected for a true reason" (
  seed: u32,
  steps: FewSteps,
  is_narrow: Bool,
) {
  allowed = if is_narrow { Volatilities { lowest: 0.15, highest: 0.5 } } else { Volatilities {} }
  var quotes = List<Quote>()
  book = books.listed(seed, 3) + books.wild(seed, 4, steps)
  for option in book + books.irregular(seed, book[1..5], steps) {
    fair = plain.value(option, steps)
    for price in [fair, 0.9 * fair, 3.0 * fair] {
      quotes.push(Quote { contract: option.contract, price })
    }
  }

  outcomes = pricer.implied_volatilities(quotes, steps, allowed)
  expect outcomes.size == quotes.size
  for i, quote in quotes { expect_justified(quote, steps, allowed, outcomes[i]) }
}

test "a volatility doesn't depend on the rest of its batch" (seed: u32, junk: List<Quote>) {
  book = books.listed(seed, 10)
  fair = (book + books.irregular(seed, book[..4], 8)).map(option => Quote {
    contract: option.contract,
    price: plain.value(option, 8),
  })

  quotes = junk.first_items(6) + fair
  alone = quotes.map(quote => pricer.implied_volatilities([quote], 8)[0])
  expect pricer.implied_volatilities(quotes, 8) == alone
}

test "both ends of a range of volatilities are allowed, and nothing beyond them" {
  allowed = Volatilities { lowest: 0.2, highest: 0.6 }
  (low, high) = (value(at(hull_put, 0.2), 50), value(at(hull_put, 0.6), 50))
  expect implied(hull_put, low, allowed) == :ok(0.2)
  expect implied(hull_put, high, allowed) == :ok(0.6)
  expect implied(hull_put, low - 1e-6, allowed) == :rejected(:below_lowest_value(low))
  expect implied(hull_put, high + 1e-6, allowed) == :rejected(:above_highest_value(high))
  expect implied(hull_put, low, Volatilities { lowest: 0.2, highest: 0.2 }) == :ok(0.2)
}

test "one batch has quotes that are inside the range, below it and above it" {
  contract = european(Contract { ..one_year_put, rate: -0.01 })
  quotes = [8.0, 3.0, 30.0].map(price => Quote { contract, price })
  found = pricer.implied_volatilities(quotes, allowed: Volatilities { lowest: 0.1, highest: 0.5 })
  expect found[0] is :ok(volatility) and volatility.is_near(0.187095, 5e-7)
  expect found[1] is :rejected(:below_lowest_value(bound)) and bound.is_near(4.528300, 5e-7)
  expect found[2] is :rejected(:above_highest_value(bound)) and bound.is_near(20.336944, 5e-7)
}

test "a range of volatilities can be as wide as floats go" {
  allowed = Volatilities { lowest: F64.smallest_normal(), highest: F64.max_value() }
  expect accepted(implied(hull_put, 4.272, allowed)).is_near(0.4, 0.0001)
  expect implied(hull_put, 51.0, allowed) == :rejected(:too_extreme)
}

test "a price that's within the tolerance of the most that an option can pay is explained" {
  call = Contract { ..hull_put, right: :call }
  expect implied(call, 50.0 + 1e-12, Volatilities { highest: 1e300 }) is :ok(_)
}

test "a quote at or below what exercising pays has no volatility" {
  deep = Contract { ..hull_put, spot: 30.0 }
  expect implied(deep, 19.99) == :rejected(:below_exercise_value)
  expect implied(deep, 20.0) == :rejected(:no_time_value)
  expect implied(deep, 20.000001) is :ok(_)
  expect implied(Contract { ..deep, style: :european }, 19.99) is :ok(_)
  expect implied(Contract { ..hull_put, spot: 70.0 }, 0.0) == :rejected(:no_time_value)
}

test "a put that's barely in the money has no time value if the share hardly moves" {
  contract = Contract { ..hull_put, strike: 50.5, dividend_yield: 0.08 }
  expect plain.value(at(contract, 0.02), 50) == 0.5
  expect implied(contract, value(at(contract, 0.02), 50)) == :rejected(:no_time_value)
}

test "with no volatility, the best time to exercise can be partway to expiry" {
  contract = Contract { ..hull_put, years: 30.0, rate: 0.05, dividend_yield: 0.1 }
  riskless = plain.riskless_value(contract, 50)
  expect riskless.is_near(12.5, 0.001)
  expect implied(contract, riskless) == :rejected(:no_time_value)
  expect implied(contract, riskless - 0.01) is :rejected(:below_lowest_value(_))
  expect implied(contract, riskless + 0.01) is :ok(_)
}

test "a bad price or contract is rejected by name" {
  expect implied(hull_put, each(-0.01, F64.nan(), F64.infinity())) == :rejected(:bad_price)
  expect implied(Contract { ..hull_put, years: 0.0 }, 4.0) == :rejected(:bad_years)
}

test "a quote is rejected if no allowed volatility has a tree" {
  expect implied(hull_put, 4.0, Volatilities { highest: 0.005 }) == :rejected(:too_few_steps)
}

test "a quote's volatility and reasons allow for its cash dividends" {
  quotes = [13.5, 11.0, 9.5].map(price => Quote { contract: twice_yearly_call, price })
  [fair, low, lower] = pricer.implied_volatilities(quotes) else panic("there are three")
  expect fair is :ok(volatility) and volatility.is_near(0.238507, 5e-7)
  expect low is :rejected(:below_lowest_value(bound)) and bound.is_near(11.1091, 5e-5)
  expect lower == :rejected(:below_exercise_value)
}

test "the value with no volatility allows for cash dividends" (seed: u32, steps: FewSteps) {
  book = books.listed(seed, 10) + books.far_reaching(seed, 10, steps)
  quotes = books.irregular(seed, book, steps).map(option => {
    Quote { contract: option.contract, price: plain.riskless_value(option.contract, steps) }
  })

  expect pricer.implied_volatilities(quotes, steps).all(it => it == :rejected(:no_time_value))
}

test "a call that's worth more than its moving part is explained, however wide the range" {
  call = Contract { ..bare_call, strike: 1e-4, years: 20.0, rate: 0.1, dividend_yield: -0.01 }
  contract = paying(call, [(40.0, 12.0)])
  quote = Quote { contract, price: value(at(contract, 1.0), 2) }
  found = pricer.implied_volatilities([quote], 2, Volatilities { highest: 1e6 })[0]
  expect accepted(found).is_near(1.0, 1e-6)
}
