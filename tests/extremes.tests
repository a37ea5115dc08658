// Near the limits of floats, an answer is right or else it's rejected. The plain tree can't go
// there, so these tests use laws that give the answer.

import pricer { Contract, Dividend, Option, Outcome }
import ./books
import ./helpers { FewSteps, accepted, at, huge, hull_put, scaled, value }
import ./plain

fn expect_right_or_extreme<T>(outcome: Outcome<T>, is_right: fn(T) -> Bool) {
  match outcome {
    :ok(found) => expect is_right(found)
    :rejected(reason) => expect reason is :too_extreme
  }
}

test "the unit of money makes no difference" (seed: u32, steps: FewSteps) {
  factor = each(huge, 1.0 / huge, 1e-12 / huge)
  book = books.listed(seed, 3)
  for listed in book + books.quarterly(seed, book[..2]) {
    // The option is scaled back, in case that rounded its spot and strike.
    option = scaled(listed, factor)
    Contract { spot, strike, .. } = option.contract
    dividends = option.contract.dividends.map(it => Dividend { ..it, amount: it.amount / factor })
    ordinary = at(
      Contract { ..option.contract, spot: spot / factor, strike: strike / factor, dividends },
      option.volatility,
    )

    exact = accepted(pricer.sensitivities([ordinary], steps)[0])
    expect_right_or_extreme(pricer.values([option], steps)[0], found => {
      (found / factor).is_near(exact.value, plain.tolerance(ordinary.contract))
    })

    expect_right_or_extreme(pricer.sensitivities([option], steps)[0], found => {
      found.delta.is_near(exact.delta, 1e-9) and (found.gamma * factor).is_near(exact.gamma, 1e-9)
    })
  }
}

test "the unit of time makes no difference" (seed: u32, steps: FewSteps) {
  root = each(2.0.powi(511), 2.0.powi(-500), 2.0.powi(-525))
  for listed in books.listed(seed, 3) {
    // A rate would overflow in the smallest unit.
    years = listed.contract.years * root * root
    rate = if root > 1.0 { 0.0625 } else { 0.0 }
    contract = Contract { ..listed.contract, years: years / root / root, rate, dividend_yield: 0.0 }
    ordinary = at(contract, listed.volatility)
    option = at(Contract { ..contract, years, rate: rate / root / root }, listed.volatility / root)

    expect_right_or_extreme(pricer.values([option], steps)[0], found => {
      found.is_near(value(ordinary, steps), plain.tolerance(contract))
    })

    exact = accepted(pricer.exercise_boundaries([ordinary], steps)[0]).windows()
    expect_right_or_extreme(pricer.exercise_boundaries([option], steps)[0], boundary => {
      found = boundary.windows()
      found.size == exact.size
        and every i, window in found { (window.years / root / root).is_near(exact[i].years, 1e-12) }
    })
  }
}

type Growth = Int where 100 <= it <= 5000

test "a put whose strike grows to dwarf the share is worth that strike" (growth: Growth) {
  rate = -F64(growth)
  put = Contract { ..hull_put, style: each(:american, :european), years: 1.0, rate }

  // With 16 steps, the first of these is the lowest volatility that has a tree.
  option = at(put, -0.25 * rate * each(1.0, 1.0001, 2.0))
  expect_right_or_extreme(pricer.values([option], 16)[0], found => {
    (found / put.strike).ln().is_near(-rate, 1e-10)
  })
}

// The tolerance grows with the strike, so it would let almost any value through here.
test "no option is overvalued, however much its strike or share grows" (
  seed: u32,
  steps: FewSteps,
) {
  (growth, away) = (each(0.0, 50.0, 500.0), each(1e-3, 1.0, 1e3))
  for Option { contract, volatility } in books.listed(seed, 2) {
    Contract { spot, strike, years, rate, dividend_yield, .. } = contract
    grown = Contract {
      ..contract,
      strike: away * strike,
      rate: rate - growth / years,
      dividend_yield: dividend_yield - growth / years,
    }

    option = at(grown, volatility)
    expect value(option, steps) <= 1.001 * plain.value(option, steps) + 1e-10 * spot
  }
}
