// Checks that a batch takes about as long as its items do apart, or less, on an optimized build.

import pricer { Contract, Dividend, Outcome, Quote }
import random
import ./books
import ./checks { check }
import ./helpers { accepted, one_year_put }

fn main() {
  check_stale_quotes()
  check_any_quotes(12_000)
  check_any_options(12_000)
}

fn check_stale_quotes() {
  put = one_year_put
  dividends = [0.125, 0.375, 0.625, 0.875].map(years => Dividend { years, amount: 1.0 })
  paying = [
    Quote { contract: Contract { ..put, dividends }, price: 7.0 },
    Quote { contract: Contract { ..put, dividends, strike: 130.0 }, price: 30.0 },
    Quote { contract: Contract { ..put, dividends, right: :call, strike: 70.0 }, price: 30.1 },
  ]

  bare = [
    Quote { contract: put, price: 7.0 },
    Quote { contract: Contract { ..put, style: :european, strike: 130.0 }, price: 20.0 },
    Quote { contract: Contract { ..put, right: :call, strike: 70.0 }, price: 30.1 },
  ]

  found = pricer.implied_volatilities(paying, 10_000)
  check(accepted(found[0]).is_near(0.189990, 5e-7), "the fair quote")
  check(is_below(found[1], 30.183803) and is_below(found[2], 30.435788), "the stale quotes")
  for steps in [10_000, 100_000] {
    check_quotes("stale quotes with dividends", paying, steps)
    check_quotes("stale quotes without", bare, steps)
  }
}

fn is_below(outcome: Outcome<F64>, lowest: F64) -> Bool {
  outcome is :rejected(:below_lowest_value(value)) and value.is_near(lowest, 5e-7)
}

// Each listed option has a fair quote, one that's too low and one that's too high.
fn check_any_quotes(steps: pricer.Steps) {
  book = books.listed(1, 50) + books.quarterly(2, books.listed(3, 50))
  var quotes = List<Quote>()
  for i, outcome in pricer.values(book) {
    contract = book[i].contract
    for price in [accepted(outcome), contract.exercise_value() + 0.001, 9.0 * contract.spot] {
      quotes.push(Quote { contract, price })
    }
  }

  for i, batch in batches_from(quotes, 60) { check_quotes("quotes {i}", batch, steps) }
}

// The other calls meet the same trees, if they're given a volatility that's close to the lowest.
fn check_any_options(steps: pricer.Steps) {
  bare = books.listed(4, 50) + books.drifting(5, 50, steps)
  for i, batch in batches_from(bare + books.quarterly(6, bare), 20) {
    check_batch("values {i}", batch, options => pricer.values(options, steps))
    check_batch("sensitivities {i}", batch, options => pricer.sensitivities(options, steps))
    check_batch("decays {i}", batch, options => pricer.decays(options, 0.01, steps))
  }
}

// Draws batches of two to four, where one item's waste can't hide among the others' work.
fn batches_from<T: Owned + Copy>(items: [T], count: Size) -> List<List<T>> {
  var rng = random.new(7)
  List.filled_by(count, _ => List.filled_by(2 + rng.below(3), _ => items[rng.below(items.size)]))
}

fn check_quotes(name: Str, quotes: [Quote], steps: pricer.Steps) {
  check_batch("{name}, {steps} steps", quotes, batch => pricer.implied_volatilities(batch, steps))
}

// The batch has to give the same outcomes, in no more than twice the time. Other work on the
// machine can slow any one run, so each way's best of up to ten is taken.
fn check_batch<T, U: Owned + Copy + Equal>(name: Str, items: [T], call: fn([T]) -> List<U>) {
  var apart = F64.infinity(), together = F64.infinity()
  for _ in 0..10 {
    start = Clock.monotonic()
    alone = List.filled_by(items.size, i => call(items[i..i + 1])[0])
    middle = Clock.monotonic()
    check(call(items) == alone, "{name}: the outcomes")
    together = min(together, (Clock.monotonic() - middle).float_seconds())
    apart = min(apart, (middle - start).float_seconds())
    if together <= 2.0 * apart { break }
  }

  check(together <= 2.0 * apart, "{name}: {together} s together, and {apart} s apart")
}
