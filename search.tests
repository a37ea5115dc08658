// The proof that a search ends allows it a round for every float. These tests see that it's quick.

import ./tests/books
import ./tests/plain

const no_estimate = Estimate { volatility: F64.nan(), vega: F64.nan() }

// Returns the search's outcome, unless it's still going after `most_rounds`.
fn run(
  quote: Quote,
  allowed: Volatilities,
  most_rounds: Size,
  value_at: fn(F64) -> F64,
) -> Outcome<F64>? {
  var progress = start(quote, allowed, 10, no_estimate)
  for _ in 0..most_rounds {
    :searching(open) = progress else break
    progress = open.after(value_at(open.guess))
  }

  :done(outcome) = progress else return none
  outcome
}

test "a fair price is explained in 40 rounds, even with no estimate" (seed: u32) {
  book = books.listed(seed, 2) + books.wild(seed, 2, 10)
  for option in book + books.irregular(seed, book, 10) {
    contract = option.contract
    quote = Quote { contract, price: plain.value(option, 10) }
    outcome = run(quote, Volatilities {}, 40, volatility => {
      plain.value(contracts.Option { contract, volatility }, 10)
    })

    expect outcome is some(:ok(_)) | some(:rejected(:no_time_value))
  }
}

test "a search gives up on a value that jumps over the price, wherever that is" (place: u16) {
  jump = (F64(place % 1380) - 690.0).exp()
  contract = Contract {
    right: :put,
    style: :european,
    spot: 1.0,
    strike: 1.0,
    years: 1.0,
    rate: 0.0,
  }

  widest = Volatilities { lowest: 1e-300, highest: 1e300 }

  // It takes 505 strides to reach either end, and 55 halvings to close in from there.
  outcome = run(Quote { contract, price: 0.5 }, widest, 560, volatility => if volatility < jump {
    0.4
  } else {
    0.6
  })

  expect outcome is some(:rejected(:too_extreme))
}
