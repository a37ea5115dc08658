import math
import pricer { Contract, Option, Sensitivities }
import ./books
import ./helpers {
  FewSteps, ManySteps, accepted, at, bare_call, european, hull_put, one_year_put, paying,
  twice_yearly_call, twice_yearly_put,
}
import ./plain { Node, slope }

fn measured(option: Option, steps: pricer.Steps) -> Sensitivities {
  accepted(pricer.sensitivities([option], steps)[0])
}

test "Hull's put has the sensitivities that the book prints" {
  found = measured(at(hull_put, 0.4), 50)
  expect found.delta.is_near(-0.415, 0.0005)
  expect found.gamma.is_near(0.034, 0.0005)
  expect (found.theta / 365.0).is_near(-0.0117, 0.00005)
  expect (found.vega / 100.0).is_near(0.123, 0.001)
  expect (found.rho / 100.0).is_near(-0.072, 0.001)
}

test "a put with two steps has its known sensitivities" {
  found = measured(at(one_year_put, 0.2), 2)
  expect found.value.is_near(5.737654, 5e-7) and found.delta.is_near(-0.464703, 5e-7)
  expect found.gamma.is_near(0.034888, 5e-7) and found.theta.is_near(-5.737654, 5e-7)
}

fn black_scholes(option: Option) -> Sensitivities {
  Contract { right, spot, strike, years, rate, dividend_yield, .. } = option.contract
  sign = if right is :call { 1.0 } else { -1.0 }
  deviation = option.volatility * years.sqrt()
  shares = spot * (-dividend_yield * years).exp()
  cash = strike * (-rate * years).exp()
  d1 = (shares / cash).ln() / deviation + deviation / 2.0
  share_leg = sign * shares * normal_below(sign * d1)
  cash_leg = sign * cash * normal_below(sign * (d1 - deviation))
  bend = shares * (-d1 * d1 / 2.0).exp() / math.tau.sqrt()

  Sensitivities {
    value: share_leg - cash_leg,
    delta: share_leg / spot,
    gamma: bend / (spot * spot * deviation),
    theta: dividend_yield * share_leg - rate * cash_leg - bend * deviation / (2.0 * years),
    vega: bend * years.sqrt(),
    rho: years * cash_leg,
  }
}

fn normal_below(x: F64) -> F64 { (-x / 2.0.sqrt()).erfc() / 2.0 }

test "European sensitivities are within 1% of Black and Scholes's, wherever the strike is" {
  contract = Contract {
    right: each(:call, :put),
    style: :european,
    spot: 100.0,
    strike: each(80.0, 91.0, 100.0, 113.0, 125.0),
    years: 0.75,
    rate: 0.06,
    dividend_yield: each(0.02, 0.07),
  }

  (found, exact) = (measured(at(contract, 0.3), 400), black_scholes(at(contract, 0.3)))
  expect (found.value / exact.value).is_near(1.0, 0.01)
  expect (found.delta / exact.delta).is_near(1.0, 0.01)
  expect (found.gamma / exact.gamma).is_near(1.0, 0.01)
  expect (found.theta / exact.theta).is_near(1.0, 0.01)
  expect (found.vega / exact.vega).is_near(1.0, 0.01)
  expect (found.rho / exact.rho).is_near(1.0, 0.01)
}

test "delta, gamma and theta are those of the plain tree's nodes" (seed: u32, size: FewSteps) {
  steps = size + 1  // The plain tree doesn't show its last step.
  options = books.listed(seed, 10)
  for i, outcome in pricer.sensitivities(options, steps) {
    var nodes = List<List<Node>>.filled(steps, [])
    root = plain.walk(options[i], steps, (step, node) => nodes[step].push(node))
    [low, middle, high] = nodes[2] else panic("the second step has three nodes")
    bend = (slope(middle, high) - slope(low, middle)) / ((high.price - low.price) / 2.0)
    two_steps = 2.0 * options[i].contract.years / F64(steps)

    found = accepted(outcome)
    expect found.delta.is_near(slope(nodes[1][0], nodes[1][1]), 1e-9)
    expect found.gamma.is_near(bend, 1e-9)
    expect found.theta.is_near((middle.value - root) / two_steps, 1e-7)
  }
}

fn expect_plain_slopes(options: [Option], steps: pricer.Steps) {
  for i, outcome in pricer.sensitivities(options, steps) {
    match outcome {
      :ok(found) => expect plain.errors_in(found, options[i], steps).worst() <= 1.0
      :rejected(reason) => expect reason is :too_extreme and plain.loses_gamma(options[i], steps)
    }
  }
}

test "extreme options that skip nodes have the plain tree's sensitivities" (
  seed: u32,
  steps: ManySteps,
) {
  expect_plain_slopes(books.wild(seed, 4, steps) + books.far_reaching(seed, 2, steps), steps)
}

test "the smallest trees have the plain tree's sensitivities" (seed: u32) {
  for steps in 2..=5 { expect_plain_slopes(books.wild(seed, 8, steps), steps) }
}

test "sensitivities that are mostly rounding match the plain tree's" (seed: u32, steps: ManySteps) {
  expect_plain_slopes(books.rounded(seed, 3, steps) + books.balanced(seed, 3, steps), steps)
}

test "gamma's rounding adds up over the steps where the share drifts almost straight up" {
  contract = Contract {
    right: :call,
    style: :american,
    spot: 82.67653154278337,
    strike: 0.05065042678880178,
    years: 1.4089207062518282e-8,
    rate: 0.09679681715136268,
    dividend_yield: -181087.15120022302,
  }

  // Its gamma is off by almost twice what would be allowed with no drift.
  expect_plain_slopes([at(contract, 0.9628538600168501)], 500)
}

test "skipped nodes don't show in gamma where a move is tiny beside the strike" {
  contract = Contract {
    right: :put,
    style: :european,
    spot: 0.35,
    strike: 3.0,
    years: 0.005,
    rate: 0.35,
    dividend_yield: 0.14,
  }

  // The put is sure to end in the money, so any gamma is an error. One rounding is worth 0.0004.
  expect measured(at(contract, 0.001), 2000).gamma.is_near(0.0, 0.002)
}

test "skipped nodes don't show in gamma where a negative rate makes the strike dwarf the spot" {
  contract = Contract { ..hull_put, spot: 0.043, strike: 0.039, years: 37.6, rate: -0.266 }
  expect measured(at(contract, 0.075), 2000).gamma.is_near(0.0, 1e-5)
}

test "skipped nodes don't show in gamma where a negative yield grows a share toward a far strike" {
  contract = Contract {
    right: :call,
    style: :european,
    spot: 1.0,
    strike: 1e8,
    years: 40.0,
    rate: 0.0,
    dividend_yield: -0.5,
  }

  expect_plain_slopes([at(contract, 2.0)], 500)
}

test "skipped nodes don't show in theta where a wild share's option is about to expire" {
  put = Contract { ..hull_put, style: :european, spot: 100.0, strike: 89.0, years: 1e-6 }
  expect_plain_slopes([at(put, 20.0)], 100)
}

test "vega and rho are the changes in the plain tree's value" (seed: u32, steps: ManySteps) {
  for option in books.listed(seed, 2) {
    found = measured(option, steps)
    expect plain.agrees_on_vega_and_rho(found, option, steps)
  }
}

test "a call keeps its rho when the rate is just above zero" {
  call = Contract { ..hull_put, right: :call, spot: 100.0, years: 0.01, rate: 1e-6 }

  // It's sure to be exercised at expiry, so rho is the strike × the years.
  expect measured(at(call, 0.4), 50).rho.is_near(0.5, 1e-4)
}

test "a call that can't end out of the money has its discounted strike × years for rho" {
  call = Contract {
    right: :call,
    style: :european,
    spot: 30_000.0,
    strike: 1400.0,
    years: 0.00007,
    rate: -0.021,
    dividend_yield: -0.017,
  }

  found = measured(at(call, 0.0004), 500)
  expect found.value.is_near(28600.033642, 5e-7) and found.rho.is_near(0.098, 5e-7)

  listed = european(Contract { ..bare_call, years: 1.0 / 8760.0 })
  expect measured(at(listed, 0.2), 500).rho.is_near(0.010274, 5e-7)
}

test "any option that can't end out of the money has its exact rho" (seed: u32, size: FewSteps) {
  steps = each(size, 3 * size)
  bare = books.wild(seed, 4, steps) + books.expiring(seed, 2) + books.rounded(seed, 4, steps)
  options = books.sure(seed, bare + books.irregular(seed, bare[2..8], steps), steps)
  for i, outcome in pricer.sensitivities(options, steps) {
    expect plain.has_sure_rho(outcome, options[i], steps)
  }
}

test "a call that's all but sure to be exercised at expiry has its exact rho, in either style" {
  (years, volatility) = each((0.00007, 0.0004), (4.0, 1.5))
  deviation = volatility * years.sqrt()
  strike = 100.0 * (-deviation * (each(6.5, 10.0, 14.0) + 0.5 * deviation)).exp()
  style: pricer.Style = each(:european, :american)
  call = at(Contract { ..bare_call, style, strike, years, rate: 0.02 }, volatility)
  expect (measured(call, 500).rho / plain.sure_rho(call.contract, 500)).is_near(1.0, 1e-4)
}

// With no dividends, a call is never exercised early above a rate of zero, nor a put below it. On
// the other side, one that can't end out of the money is exercised now.
test "rho is the slope at the contract's own rate, however near that is to zero" (
  seed: u32,
  steps: FewSteps,
) {
  rate = each(1.0, -1.0) * each(1e-3, 1e-5, 1e-6, 1e-8)
  for option in books.listed(seed, 2) {
    Contract { right, spot, years, .. } = option.contract
    sign = if right is :call { 1.0 } else { -1.0 }
    beyond_reach = option.volatility * (years * F64(steps + 2)).sqrt()
    strike = spot * (-sign * beyond_reach).exp()
    contract = Contract { right, style: :american, spot, strike, years, rate }
    exact = if sign * rate > 0.0 { sign * strike * years * (-rate * years).exp() } else { 0.0 }
    found = measured(at(contract, option.volatility), steps)
    expect found.rho.is_near(exact, 1e-4 * strike * years)
  }
}

test "sensitivities come with the value, whatever else is in the batch" (
  seed: u32,
  junk: List<Option>,
  steps: FewSteps,
) {
  book = books.listed(seed, 6) + books.wild(seed, 6, steps)
  options = junk.first_items(6) + book + books.irregular(seed, book[3..9], steps)
  values = pricer.values(options, steps)
  found = pricer.sensitivities(options, steps)
  expect found == options.map(option => pricer.sensitivities([option], steps)[0])
  for i, outcome in found {
    match outcome {
      :ok(all) => expect values[i] == :ok(all.value)
      :rejected(reason) => expect values[i] == :rejected(reason) or reason is :too_extreme
    }
  }
}

test "a put that should be exercised now only follows the share" {
  found = measured(at(Contract { ..hull_put, spot: 20.0 }, 0.4), 50)
  expect found.value == 30.0 and found.delta.is_near(-1.0, 1e-9)
  expect [found.gamma, found.theta, found.vega, found.rho].all(x => x.is_near(0.0, 1e-7))
}

test "with no interest, a put that's deep in the money loses nothing with time" {
  put = Contract { ..hull_put, spot: 25.0, years: 1e-5, rate: 0.0 }

  // The tolerance is 0.00007.
  expect measured(at(put, each(0.2, 0.25, 0.3, 0.4)), 2000).theta.is_near(0.0, 0.00007)
}

test "an option has sensitivities at the lowest volatility that a tree allows" {
  (rate, dividend_yield) = each((0.25, 0.0), (0.0, 0.25))
  contract = Contract { ..hull_put, right: each(:call, :put), years: 1.0, rate, dividend_yield }
  expect pricer.sensitivities([at(contract, 0.0625)], 16)[0] is :ok(_)
  expect pricer.sensitivities([at(contract, 0.0624)], 16)[0] == :rejected(:too_few_steps)
}

test "sensitivities are rejected if the prices beside the spot overflow" {
  option = at(Contract { ..hull_put, spot: 1.7e308, strike: 1.7e308 }, 0.4)
  expect pricer.sensitivities([option], 5)[0] == :rejected(:too_extreme)
}

test "sensitivities are rejected where they'd only show rounding errors" {
  option = each(
    at(Contract { ..hull_put, spot: 1e-12 }, 0.4),
    at(Contract { ..hull_put, years: 1e-20 }, 0.4),
  )
  expect pricer.values([option], 50)[0] is :ok(_)
  expect pricer.sensitivities([option], 50)[0] == :rejected(:too_extreme)
}

test "sensitivities with cash dividends match the plain tree's" (seed: u32, steps: FewSteps) {
  listed = books.irregular(seed, books.listed(seed, 4), steps)
  expect_plain_slopes(listed + books.irregular(seed, books.wild(seed, 6, steps), steps), steps)
  for option in listed.first_items(2) {
    expect plain.agrees_on_vega_and_rho(measured(option, steps), option, steps)
  }
}

test "a European call with cash dividends has its known sensitivities" {
  found = measured(at(european(twice_yearly_call), 0.2), 500)
  expect (found.delta / 0.681).is_near(1.0, 0.005)
  expect (found.gamma / 0.01938).is_near(1.0, 0.005)
  expect (found.theta / -6.157).is_near(1.0, 0.005)
  expect (found.vega / 32.92).is_near(1.0, 0.005)
  expect (found.rho / 54.58).is_near(1.0, 0.005)
}

test "a put whose dividend goes at the second step has its known sensitivities" {
  put = paying(Contract { ..one_year_put, strike: 105.0 }, [(2.0, 0.003)])
  found = measured(at(put, 0.2), 500)
  expect found.value.is_near(9.853137, 5e-7) and found.delta.is_near(-0.583081, 5e-7)
  expect found.gamma.is_near(0.027258, 5e-7) and found.theta.is_near(-1.826562, 5e-7)
}

test "a put that's sure to be exercised has its known rho, with a yield and a dividend" {
  put = european(Contract { ..one_year_put, strike: 400.0, years: 0.5, dividend_yield: 0.02 })
  found = measured(at(paying(put, [(3.0, 0.25)]), 0.2), 500)
  expect found.value.is_near(294.052235, 5e-7) and found.rho.is_near(-195.795, 5e-4)
}

test "a call that should be exercised before tomorrow's dividend only follows the share" {
  call = Contract { ..bare_call, spot: 150.0, strike: 100.0, years: 2.0 }
  found = measured(at(paying(call, [(15.0, 1.0 / 365.0)]), 0.2), 500)
  expect found.value.is_near(50.0, 1e-9) and found.delta.is_near(1.0, 0.01)
  expect -6.0 <= found.theta <= 0.01
  expect [found.gamma, found.vega, found.rho].all(x => x.is_near(0.0, 1e-6))
}

test "a drop in the first two steps gives much the same sensitivities as one a step later" {
  contract = Contract {
    ..bare_call,
    right: each(:call, :put),
    style: each(:american, :european),
    strike: each(60.0, 100.0, 150.0),
  }

  [first, second, third] = [0.5, 1.5, 2.5].map(position => {
    measured(at(paying(contract, [(5.0, position / 100.0)]), 0.3), 100)
  }) else panic("there are three")

  // The drop itself would be a theta of 250.
  for found in [first, second] {
    expect found.delta.is_near(third.delta, 0.01) and found.gamma.is_near(third.gamma, 0.001)
    expect found.theta.is_near(third.theta, 0.3)
  }
}

// The slopes are central differences at 40,000 steps. A call's vega is rougher, like its rho, since
// it depends on where its few critical prices fall between nodes.
test "an American option's vega is its value's slope, wherever in a step its dividends fall" {
  (shift, steps) = (each(0.0, 0.001, 0.003), each(200, 201))
  (contract, exact, margin) = each(
    (bare_call, 23.1, 0.04),
    (Contract { ..bare_call, right: :put, strike: 110.0 }, 29.9, 0.01),
  )

  option = at(paying(contract, [(4.0, 0.25 + shift), (4.0, 0.75 - shift)]), 0.2)
  expect (measured(option, steps).vega / exact).is_near(1.0, margin)
}

test "a put that should be exercised now ignores a dividend that's drawing nearer" {
  put = paying(Contract { ..hull_put, spot: 20.0 }, [(0.01, each(0.001, 0.01, 0.3))])
  found = measured(at(put, 0.4), 50)
  expect found.value.is_near(30.0, 1e-12) and found.delta.is_near(-1.0, 1e-9)
  expect [found.gamma, found.theta, found.vega, found.rho].all(x => x.is_near(0.0, 1e-7))
}

test "rho is found where the dividends are nearly all of the spot" {
  put = european(Contract { ..twice_yearly_put, dividend_yield: 0.0 })
  found = measured(at(paying(put, [(99.99999 * 0.025.exp(), 0.5)]), 0.2), 50)

  // The put is worth its strike and the dividend, both discounted, less the spot.
  expect found.rho.is_near(-110.0 * (-0.05).exp() - 50.0, 0.01)
}

test "sensitivities are read before now even at a rate that's enormous beside a step" {
  call = paying(Contract { ..bare_call, rate: 100.0, dividend_yield: 100.0 }, [(4.0, 0.01)])
  expect_plain_slopes([at(call, 0.2)], 2)
}

test "sensitivities allow for a negative rate that had a call in the money two steps ago" {
  call = Contract { ..bare_call, strike: 125.0, years: 15.0, rate: -0.1, dividend_yield: -0.1 }
  expect_plain_slopes([at(paying(call, [(10.0, 6.0)]), 0.001)], 2)
}
