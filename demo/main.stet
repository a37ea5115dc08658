// Values a few puts on one share, shows when to exercise one of them, and reads some quotes.
// Then it shows when to exercise a call on a share that pays cash dividends, and what a weekend
// costs some puts.

import pricer { Contract, Dividend, Option, Quote }

const put = Contract {
  right: :put,
  style: :american,
  spot: 100.0,
  strike: 100.0,
  years: 1.0,
  rate: 0.05,
  dividend_yield: 0.01,
}

const volatility = 0.25

fn main() {
  show_sensitivities()
  show_boundary()
  show_volatilities()
  show_dividends()
  show_decays()
}

fn show_sensitivities() {
  strikes = [80.0, 100.0, 120.0, 150.0, -5.0]
  options = strikes.map(strike => Option { contract: Contract { ..put, strike }, volatility })

  Console.print("One-year American puts on a share at 100, with a volatility of 25%")
  Console.print("   strike    value    delta    gamma    theta     vega      rho")
  for i, outcome in pricer.sensitivities(options) {
    Console.print(
      columns([strikes[i]]) + match outcome {
        :ok(it) => columns([it.value, it.delta, it.gamma, it.theta, it.vega, it.rho])
        :rejected(reason) => "  rejected: {reason}"
      }
    )
  }
}

fn show_boundary() {
  Console.print("\nWhen to exercise the put whose strike is 100")
  match pricer.exercise_boundaries([Option { contract: put, volatility }])[0] {
    :ok(boundary) => for step in [0, 50, 150, 250, 350, 450, 499] {
      Console.print(match boundary.at(step) {
        some(window) =>
          "  after {window.years.to_fixed(3)} years, at {window.high.to_fixed(2)} or below"
        none => "  at step {step}, hold on"
      })
    }
    :rejected(reason) => Console.print("  rejected: {reason}")
  }
}

fn show_volatilities() {
  prices = [21.0, 25.0, 20.0, 19.0, 119.5]
  quotes = prices.map(price => Quote { contract: Contract { ..put, strike: 120.0 }, price })

  Console.print("\nQuotes for the put whose strike is 120")
  for i, outcome in pricer.implied_volatilities(quotes) {
    Console.print(
      columns([prices[i]]) + match outcome {
        :ok(implied) => "  implies {(100.0 * implied).to_fixed(2)}%"
        :rejected(reason) => "  rejected: {reason}"
      }
    )
  }
}

fn show_dividends() {
  dividends = [0.25, 0.75].map(years => Dividend { years, amount: 4.0 })
  call = Contract { ..put, right: :call, strike: 90.0, dividend_yield: 0.0, dividends }

  Console.print("\nWhen to exercise a call at 90, if the share pays 4 after 0.25 and 0.75 years")
  match pricer.exercise_boundaries([Option { contract: call, volatility }])[0] {
    :ok(boundary) => for window in boundary.windows() {
      Console.print(
        "  after {window.years.to_fixed(3)} years, at {window.low.to_fixed(2)} or above"
      )
    }
    :rejected(reason) => Console.print("  rejected: {reason}")
  }
}

fn show_decays() {
  days_left = [2.0, 4.0, 10.0, 30.0]
  options =
    days_left.map(days => Option { contract: Contract { ..put, years: days / 365.0 }, volatility })

  Console.print("\nThree days' decay for puts whose strike is 100")
  Console.print("days left    decay")
  for i, outcome in pricer.decays(options, 3.0 / 365.0) {
    Console.print(
      columns([days_left[i]]) + match outcome {
        :ok(decay) => columns([decay])
        :rejected(reason) => "  rejected: {reason}"
      }
    )
  }
}

fn columns(numbers: [F64]) -> Text { numbers.map(x => x.to_fixed(3).pad_start(9)).join("") }
