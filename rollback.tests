// `values` raises a root that's below what exercising pays, which would hide a tree that fell
// short. These tests look at the roots before that.

import ./contracts { Contract, Option }
import ./rows { lanes, per_lane }
import ./tests/books
import ./tests/plain

type SomeSteps = Int where 2 <= it <= 130

fn expect_right_roots(book: [Option], steps: Size) {
  group = per_lane(lane => book[lane])
  var grid = Grid.new()
  roots = tops(edit grid, Trees.of(group, steps), steps).root
  for lane, option in group {
    contract = option.contract
    unit = if contract.right is :put { contract.strike } else { contract.spot }
    value = unit * roots[lane]
    expect value.is_near(plain.value(option, steps), plain.tolerance(contract))

    // With no interest or dividends, exercising only ties and isn't tried, so each step can round.
    // Its two weights can add up to a little over one epsilon short of 1.
    if contract.style is :american {
      rounding = 2.0 * F64(steps) * F64.epsilon() * unit
      expect value >= plain.payoff(contract, contract.spot) - rounding
    }
  }
}

test "a root is at most a rounding error short of what exercising pays" (
  seed: u32,
  steps: SomeSteps,
) {
  expect_right_roots(books.listed(seed, 3) + books.wild(seed, lanes - 3, steps), steps)
}

test "so is one on either side of the exercise boundary" {
  right: contracts.Right = each(:call, :put)
  (earned, given_up) = each((0.1, 0.0), (0.05, 0.08), (1e-13, 0.0), (0.0, -0.05), (-0.02, -0.08))
  book = [0.99, 0.9, 0.8, 0.7, 0.6, 0.4, 0.2, 1e-6].map(share => {
    (spot, strike, rate, dividend_yield) = match right {
      :put => (70.0 * share, 70.0, earned, given_up)
      :call => (70.0, 70.0 * share, given_up, earned)
    }

    contract = Contract { right, style: :american, spot, strike, years: 1.0, rate, dividend_yield }
    Option { contract, volatility: 0.2 }
  })

  expect_right_roots(book, each(2, 21, 100))
}

test "so is one whose weights both round down" {
  contract = Contract {
    right: :call,
    style: :american,
    spot: 3168.7529932259404,
    strike: 691.8490955814588,
    years: 0.008293560610026084,
    rate: 0.0,
  }

  expect_right_roots([Option { contract, volatility: 0.002578103131039685 }; lanes], 2)
}
