// Which of a contract's dividends count, and which lists are rejected.

import pricer { Contract, Dividend, Option, Quote, Reason }
import random
import ./books
import ./helpers {
  FewSteps, at, bare_call, european, european_twin, paying, twice_yearly_call, value,
}
import ./plain

test "a European call's dividends come out of its spot" {
  expect value(at(european(twice_yearly_call), 0.2), 500).is_near(10.856233, 5e-7)
}

test "any European option's dividends come out of its spot" (seed: u32, steps: FewSteps) {
  for option in books.irregular(seed, books.listed(seed, 4) + books.wild(seed, 4, steps), steps) {
    twin = european_twin(option)
    expect value(twin, steps).is_near(plain.value(twin, steps), plain.tolerance(twin.contract))
  }
}

test "a dividend at expiry counts" {
  expect value(at(european(paying(bare_call, [(4.0, 1.0)])), 0.2), 500).is_near(13.725451, 5e-7)
}

test "a dividend within a millionth of a step of now or expiry is on that step" {
  (position, counts) =
    each((0.9e-6, false), (1.1e-6, true), (10.0000009, true), (10.0000011, false))
  call = european(paying(bare_call, [(4.0, position / 10.0)]))
  expect (value(at(call, 0.2), 10) < value(at(european(bare_call), 0.2), 10)) == counts
}

// Returns all that the five calls say about each option. A float prints every one of its bits.
fn results(options: [Option], steps: pricer.Steps) -> List<Text> {
  quotes = options.map(it => Quote { contract: it.contract, price: 0.135 * it.contract.spot })
  values = pricer.values(options, steps)
  measured = pricer.sensitivities(options, steps)
  boundaries = pricer.exercise_boundaries(options, steps)
  implied = pricer.implied_volatilities(quotes, steps)
  decays = [1e-9, 0.5].map(span => pricer.decays(options, span, steps))
  List.filled_by(options.size, i => {
    windows = if boundaries[i] is :ok(boundary) { "{boundary.windows()}" } else { "rejected" }
    "{values[i]} {measured[i]} {windows} {implied[i]} {decays[0][i]} {decays[1][i]}"
  })
}

test "dividends that have gone, go after expiry or are zero change nothing" {
  spare = paying(bare_call, [(4.0, 0.0), (4.0, -0.25), (4.0, 1.001), (0.0, 0.5)])
  dividends = (twice_yearly_call.dividends + spare.dividends).reversed()
  calls = [bare_call, spare, twice_yearly_call, Contract { ..bare_call, dividends }]
  found = results(calls.map(call => at(call, 0.2)), 500)
  expect found[0] == found[1] and found[2] == found[3]
  expect value(at(spare, 0.2), 500).is_near(16.698710, 5e-7)
}

test "reordering dividends, or adding ones that don't count, changes nothing" (
  seed: u32,
  steps: FewSteps,
) {
  book = books.listed(seed, 3) + books.wild(seed, 2, steps)
  options = book.first_items(2) + books.irregular(seed, book, steps)
  var rng = random.new(seed)
  size = each(0.1, 10.0)
  padded = options.map(option => {
    var contract = option.contract
    step = contract.years / F64(steps)

    // The second would count in a tree with two more steps, such as vega's.
    for years in [-step, 0.999e-6 * step, contract.years + 1.1e-6 * step, 1e308] {
      contract.dividends.push(Dividend { years, amount: size * contract.spot })
    }

    for position in [0.5, 1.5, rng.float() * F64(steps)] {
      contract.dividends.push(Dividend { years: position * step, amount: 0.0 })
    }

    rng.shuffle(edit contract.dividends)
    at(contract, option.volatility)
  })

  expect results(padded, steps) == results(options, steps)
}

test "dividends at the same time add up, in any order" {
  lists: List<List<(F64, F64)>> = [
    [(0.1 + 0.2 + 0.3, 0.4)],
    [(0.1, 0.4), (0.2, 0.4), (0.3, 0.4)],
    [(0.3, 0.4), (0.2, 0.4), (0.1, 0.4)],
  ]

  found = results(
    lists.map(list => at(paying(Contract { ..bare_call, spot: 1.0, strike: 0.9 }, list), 0.2)),
    20,
  )
  expect found[0] == found[1] and found[0] == found[2]
}

test "each of many dividends in one step counts once" {
  many = List.filled_by(1000, i => (0.01, F64(i * 7 % 1000 + 1) / 1000.0))
  option = at(paying(Contract { ..bare_call, right: each(:call, :put) }, many), 0.2)
  expect value(option, 7).is_near(plain.value(option, 7), plain.tolerance(option.contract))
}

test "a batch's bad lists of dividends don't touch its good ones" {
  calls = [
    paying(bare_call, [(-1.0, 2.0)]),
    paying(bare_call, [(1.0, F64.nan())]),
    twice_yearly_call,
    paying(bare_call, [(60.0, 0.25), (60.0, 0.75)]),
    paying(bare_call, [(60.0, 0.25), (60.0, 1.5)]),
  ]

  found = pricer.values(calls.map(call => at(call, 0.2)))
  expect found[0] == :rejected(:bad_dividend) and found[1] == :rejected(:bad_dividend)
  expect found[2] == :ok(value(at(twice_yearly_call, 0.2), 500))
  expect found[3] == :rejected(:dividends_too_large)
  expect found[4] is :ok(last) and last.is_near(11.109704, 5e-7)
}

// Expects each of the five calls to reject the contract, whatever its volatility or price.
fn expect_all_reject(contract: Contract, reason: Reason) {
  options = [0.2, -1.0].map(volatility => Option { contract, volatility })
  quotes = [15.0, -1.0].map(price => Quote { contract, price })
  expect pricer.values(options, 5).all(it => it == :rejected(reason))
  expect pricer.sensitivities(options, 5).all(it => it == :rejected(reason))
  expect pricer.decays(options, 0.6, 5).all(it => it == :rejected(reason))
  expect pricer.implied_volatilities(quotes, 5).all(it => it == :rejected(reason))
  expect pricer.exercise_boundaries(options, 5).all(it => it is :rejected(why) and why == reason)
}

test "a bad dividend is rejected, even if it wouldn't count or others are too large" {
  (nan, infinity) = (F64.nan(), F64.infinity())
  bad = each((-1.0, 0.5), (-1.0, 2.0), (nan, -1.0), (infinity, 0.5), (1.0, nan), (0.0, -infinity))
  expect_all_reject(paying(bare_call, [(each(1.0, 200.0), 0.5), bad]), :bad_dividend)
}

test "dividends that are worth the spot or more are rejected" {
  expect_all_reject(paying(bare_call, [(60.0, 0.25), (60.0, 0.75)]), :dividends_too_large)
  expect_all_reject(paying(bare_call, [(1e308, 0.5), (1e308, 0.5)]), :dividends_too_large)
  expect_all_reject(
    paying(Contract { ..bare_call, rate: 0.0 }, [(100.0, 0.5)]),
    :dividends_too_large,
  )
}

test "dividends are too large by what they're worth now, and not by their amounts" {
  expect pricer.values([at(paying(bare_call, [(102.0, 0.5)]), 0.2)], 5)[0] is :ok(_)
  expect_all_reject(
    paying(Contract { ..bare_call, rate: -0.05 }, [(98.0, 0.5)]),
    :dividends_too_large,
  )
}

test "a fault in another field is reported before one in the dividends" {
  contract = paying(bare_call, [(each(-1.0, 200.0), 0.5)])
  expect_all_reject(Contract { ..contract, strike: 0.0 }, :bad_strike)
  expect_all_reject(Contract { ..contract, dividend_yield: F64.nan() }, :bad_dividend_yield)
}
