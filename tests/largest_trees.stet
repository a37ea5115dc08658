// Checks the largest trees, which skip the most nodes and so have the largest errors.

import parallel
import pricer { Contract, Dividend, Option }
import ./books
import ./checks { check, check_errors, check_windows }
import ./helpers { accepted, european_twin }
import ./plain

fn main() {
  for steps in [30_001, 65_536, 100_000] {
    check_europeans(
      books.listed(1, 100)
        + books.wild(2, 300, steps)
        + books.far_reaching(3, 600, steps)
        + books.hardest(),
      steps,
    )
  }

  // The plain tree takes seconds for each of these.
  check_whole_trees(books.hardest(), 100_000)
  check_whole_trees(books.far_reaching(4, 16, 40_001).map(as_exercised_put), 40_001)
  check_windows((books.listed(5, 4) + books.wild(6, 4, 40_001)).map(as_exercised_put), 40_001)
  check_parity()
  check_dividends()
  check_eve_of_dividend()
}

// README.md gives these as its example of a coarse tree's limit, and of the steps that cure it.
fn check_eve_of_dividend() {
  dividends = List.filled_by(8, i => Dividend { years: 1.0 / 365.0 + 0.25 * F64(i), amount: 1.5 })
  calls = [77.5, 78.0].map(strike => Option {
    contract: Contract {
      right: :call,
      style: :american,
      spot: 100.0,
      strike,
      years: 2.0,
      rate: 0.05,
      dividends,
    },
    volatility: 0.2,
  })

  for (steps, expected) in [
    (500, [(0.0, 0.0), (18.49, 41.59)]),
    (100_000, [(6.15, 13.44), (13.63, 29.87)]),
  ] {
    for i, outcome in pricer.sensitivities(calls, steps) {
      (found, (vega, rho)) = (accepted(outcome), expected[i])
      check(found.vega.is_near(vega, 0.005) and found.rho.is_near(rho, 0.005), "{found}")
    }
  }
}

fn check_dividends() {
  book = books.listed(7, 8) + books.far_reaching(8, 8, 100_000)
  check_europeans(books.irregular(9, book, 100_000), 100_000)

  options = books.quarterly(10, books.listed(11, 4))
    + books.irregular(12, books.wild(13, 4, 20_001).map(as_exercised_put), 20_001)
  check_whole_trees(options, 20_001)
  check_windows(options, 20_001)
}

fn check_europeans(book: [Option], steps: pricer.Steps) {
  options = book.map(european_twin)
  values = pricer.values(options, steps)
  errors = parallel.filled_by(options.size, i => {
    error = accepted(values[i]) - plain.european_value(options[i], steps)
    error.abs() / plain.tolerance(options[i].contract)
  })

  check_errors("European options, {steps} steps", options, errors)
}

fn check_whole_trees(options: [Option], steps: pricer.Steps) {
  values = pricer.values(options, steps)
  outcomes = pricer.sensitivities(options, steps)
  errors = parallel.filled_by(options.size, i => {
    option = options[i]
    if outcomes[i] is :ok(found) {
      check(values[i] == :ok(found.value), "the two values of {option}")
      return plain.errors_in(found, option, steps).worst()
    }

    check(plain.loses_gamma(option, steps), "the rejection of {option}")
    (accepted(values[i]) - plain.value(option, steps)).abs() / plain.tolerance(option.contract)
  })

  check_errors("American options, {steps} steps", options, errors)
}

// A call's values would overflow in the plain tree. The drift stays as it was.
fn as_exercised_put(option: Option) -> Option {
  contract = option.contract
  rate = contract.rate.abs() + 0.001
  dividend_yield = contract.dividend_yield + rate - contract.rate
  Option {
    ..option,
    contract: Contract { ..contract, right: :put, style: :american, rate, dividend_yield },
  }
}

// In any tree, a European call less its put is worth the share less the strike.
fn check_parity() {
  for option in books.listed(4, 4) {
    call = Contract { ..option.contract, right: :call, style: :european }
    put = Contract { ..call, right: :put }
    values = pricer.values(
      [Option { ..option, contract: call }, Option { ..option, contract: put }],
      100_000,
    )
    forward = call.spot * (-call.dividend_yield * call.years).exp()
      - call.strike * (-call.rate * call.years).exp()
    error = (accepted(values[0]) - accepted(values[1]) - forward).abs() / plain.tolerance(put)
    Console.print("100,000 steps: parity is off by {error.to_fixed(4)} of the tolerance")
    check(error <= 1.0, "parity")
  }
}
