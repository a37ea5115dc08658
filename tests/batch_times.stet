// Checks that a batch takes about as long as its items do apart, or less, on an optimized build.

import pricer { Contract, Dividend, Outcome, Quote }
import ./checks { accepted, check }

const put = Contract {
  right: :put,
  style: :american,
  spot: 100.0,
  strike: 100.0,
  years: 1.0,
  rate: 0.05,
}

fn main() {
  dividends = [0.125, 0.375, 0.625, 0.875].map(years => Dividend { years, amount: 1.0 })
  paying = [
    Quote { contract: Contract { ..put, dividends }, price: 7.0 },
    Quote { contract: Contract { ..put, dividends, strike: 130.0 }, price: 30.0 },
    Quote { contract: Contract { ..put, dividends, right: :call, strike: 70.0 }, price: 30.1 },
  ]

  bare = [
    Quote { contract: put, price: 7.0 },
    Quote { contract: Contract { ..put, style: :european, strike: 130.0 }, price: 20.0 },
    Quote { contract: Contract { ..put, right: :call, strike: 70.0 }, price: 30.1 },
  ]

  found = pricer.implied_volatilities(paying, 10_000)
  check(accepted(found[0]).is_near(0.189990, 5e-7), "the fair quote")
  check(is_below(found[1], 30.183803) and is_below(found[2], 30.435788), "the stale quotes")
  for steps in [10_000, 100_000] {
    check_quotes("stale quotes with dividends", paying, steps)
    check_quotes("stale quotes without", bare, steps)
  }
}

fn is_below(outcome: Outcome<F64>, lowest: F64) -> Bool {
  outcome is :rejected(:below_lowest_value(value)) and value.is_near(lowest, 5e-7)
}

fn check_quotes(name: Str, quotes: [Quote], steps: pricer.Steps) {
  check_batch("{name}, {steps} steps", quotes, batch => pricer.implied_volatilities(batch, steps))
}

// The batch has to give the same outcomes, in no more than twice the time. Other work on the
// machine can slow any one run, so each way's best of up to five is taken.
fn check_batch<T, U: Owned + Copy + Equal>(name: Str, items: [T], call: fn([T]) -> List<U>) {
  var apart = F64.infinity(), together = F64.infinity()
  for _ in 0..5 {
    start = Clock.monotonic()
    alone = List.filled_by(items.size, i => call(items[i..i + 1])[0])
    middle = Clock.monotonic()
    check(call(items) == alone, "{name}: the outcomes")
    together = min(together, (Clock.monotonic() - middle).float_seconds())
    apart = min(apart, (middle - start).float_seconds())
    if together <= 2.0 * apart { break }
  }

  times = "{name}: {together.to_fixed(4)} s together, and {apart.to_fixed(4)} s apart"
  check(together <= 2.0 * apart, times)
  Console.print(times)
}
