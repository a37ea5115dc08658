// `values` raises a root that's below what exercising pays, which would hide a tree that fell
// short. These tests look at the roots before that.

import ./contracts { Contract, Option }
import ./rows { lanes, per_lane }
import ./tests/books
import ./tests/helpers { SomeSteps, shortfall, unit }
import ./tests/plain

fn expect_right_roots(book: [Option], steps: Size) {
  group = per_lane(lane => book[lane])
  var grid = Grid.new()
  found = Trees.of(group, steps)
  for lane, root in roots(edit grid, found, steps) {
    option = group[lane]
    contract = option.contract
    amount = unit(contract) * root
    expect amount.is_near(plain.value(option, steps), plain.tolerance(contract))
    if contract.style is :european { continue }

    // Turning a root into money costs an epsilon. Where exercising can at best tie, it isn't tried,
    // so each step also loses what its weights are short of 1, and what its own sum rounds away.
    (up, down) = (found.up_weight[lane], found.down_weight[lane])
    missing = max(1.0 - max(up, down) - min(up, down), 0.0) / F64.epsilon()
    each_step = if found.edge[lane] >= 0.0 { 0.0 } else { min(missing + 0.5, 1.5) }
    expect shortfall(contract, amount) <= 1.0 + F64(steps) * each_step
  }
}

test "a root is at most a rounding error short of what exercising pays" (
  seed: u32,
  steps: SomeSteps,
) {
  expect_right_roots(books.listed(seed, 3) + books.wild(seed, lanes - 3, steps), steps)
}

test "a root on either side of the exercise boundary is at most a rounding error short" {
  right: contracts.Right = each(:call, :put)
  (earned, given_up) = each((0.1, 0.0), (0.05, 0.08), (1e-13, 0.0), (0.0, -0.05), (-0.02, -0.08))
  book = [0.99, 0.9, 0.8, 0.7, 0.6, 0.4, 0.2, 1e-6].map(share => {
    (spot, strike, rate, dividend_yield) = match right {
      :put => (70.0 * share, 70.0, earned, given_up)
      :call => (70.0, 70.0 * share, given_up, earned)
    }

    contract = Contract { right, style: :american, spot, strike, years: 1.0, rate, dividend_yield }
    Option { contract, volatility: 0.2 }
  })

  expect_right_roots(book, each(2, 21, 100))
}

test "a root whose weights both round down is at most a rounding error short" {
  contract = Contract {
    right: :call,
    style: :american,
    spot: 3168.7529932259404,
    strike: 691.8490955814588,
    years: 0.008293560610026084,
    rate: 0.0,
  }

  expect_right_roots([Option { contract, volatility: 0.002578103131039685 }; lanes], 2)
}

test "a tree can lose almost 1.5 epsilons at every step, so a root's bound can't be smaller" {
  contract = Contract {
    right: :put,
    style: :american,
    spot: 0.014549288303109505,
    strike: 403.92088568674825,
    years: 0.15484974664461543,
    rate: -2.0593332869324692e-25,
  }

  group = [Option { contract, volatility: 0.015590557200532134 }; lanes]
  expect_right_roots(group, 130)

  var grid = Grid.new()
  root = roots(edit grid, Trees.of(group, 130), 130)[0]
  expect shortfall(contract, unit(contract) * root) > 1.49 * 130.0
}
