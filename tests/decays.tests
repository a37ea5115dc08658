import pricer { Contract, Option, TimeSpan }
import ./books
import ./helpers {
  Count, FewSteps, accepted, at, bare_call, european, european_twin, one_year_put, paying,
  twice_yearly_call, value,
}
import ./plain

const day = 1.0 / 365.0

const expiring_put = Contract { ..one_year_put, years: 4.0 / 365.0 }

// At a volatility of 20%, with 500 steps.
fn decay(contract: Contract, span: TimeSpan) -> F64 {
  accepted(pricer.decays([at(contract, 0.2)], span)[0])
}

test "a put at the money decays faster as it nears expiry" {
  expect decay(expiring_put, day).is_near(-0.105890, 5e-7)
  expect decay(expiring_put, 3.0 * day).is_near(-0.399425, 5e-7)
  expect decay(expiring_put, 0.0) == 0.0
}

test "an option that expires within the span, or at its end, ends up worth what it pays" {
  span = each(4.0 / 365.0, 10.0 * day, F64.max_value())
  expect decay(expiring_put, span).is_near(-0.810699, 5e-7)
  expect decay(expiring_put, span) == -value(at(expiring_put, 0.2), 500)
  expect decay(Contract { ..expiring_put, strike: 101.0 }, span).is_near(-0.401657, 5e-7)
}

test "a put that should be exercised doesn't decay, and its European twin gains" {
  put = Contract { ..expiring_put, spot: 50.0, years: 1.0 }
  expect decay(put, day) == 0.0
  expect decay(european(put), day).is_near(0.012981, 5e-7)
}

test "a decay allows for dividends drawing nearer" {
  expect decay(twice_yearly_call, 3.0 * day).is_near(-0.055133, 5e-7)
  expect decay(twice_yearly_call, 7.0 * day).is_near(-0.131473, 5e-7)
  expect decay(european(twice_yearly_call), 7.0 * day).is_near(-0.118347, 5e-7)
}

test "a decay is rejected if the option can't be valued at the end of the span" {
  call = at(paying(bare_call, [(102.0, 0.5)]), 0.2)
  expect value(call, 500).is_near(12.213330, 5e-7)
  expect pricer.decays([call], 0.25) == [:rejected(:dividends_too_large)]

  // What's left is too short for a float to hold one step of it.
  brief = at(Contract { ..expiring_put, years: 1e-300 }, 2e149)
  expect pricer.values([brief])[0] is :ok(_)
  expect pricer.decays([brief], 0.9999999e-300) == [:rejected(:too_extreme)]
}

test "a batch's bad options don't touch its good ones' decays" {
  options = [
    at(Contract { ..expiring_put, strike: -5.0 }, 0.2),
    at(expiring_put, 0.2),
    at(expiring_put, 0.0),
    at(paying(expiring_put, [(-1.0, 2.0)]), 0.2),
  ]

  span = each(3.0 * day, 0.0, 10.0 * day)
  expect pricer.decays(options, span) == [
    :rejected(:bad_strike),
    :ok(decay(expiring_put, span)),
    :rejected(:bad_volatility),
    :rejected(:bad_dividend),
  ]

  expect pricer.decays([], span).is_empty()
}

test "a decay is rejected if the option can't be valued now, even if it could be later" {
  slow = at(Contract { ..expiring_put, years: 1.0 }, 0.02)
  expect pricer.decays([slow], each(0.9, 2.0), 5) == [:rejected(:too_few_steps)]
}

test "a span can't be negative, and has to be finite" {
  expect TimeSpan.of(each(-1e-300, F64.nan(), F64.infinity())) is none
}

fn expect_plain_decays(options: [Option], span: TimeSpan, steps: pricer.Steps) {
  decays = pricer.decays(options, span, steps)
  expect decays.size == options.size
  for i, option in options {
    expect plain.decay_error(decays[i], option, span, steps) <= 1.0
  }
}

test "decays match the plain tree's, in order" (seed: u32, count: Count, steps: FewSteps) {
  options = books.listed(seed, count) + books.wild(seed, count, steps)
  expect_plain_decays(options, each(day, 0.5), steps)
}

test "decays that end a rounding error short of expiry match the plain tree's" (
  seed: u32,
  steps: FewSteps,
) {
  for option in books.listed(seed, 2) + [at(expiring_put, 0.2)] {
    expect_plain_decays([option], option.contract.years * (1.0 - F64.epsilon()), steps)
  }
}

test "decays with cash dividends match the plain tree's" (seed: u32, steps: FewSteps) {
  for option in books.irregular(seed, books.listed(seed, 2) + books.wild(seed, 2, steps), steps) {
    years = option.contract.years
    first = option.contract.dividends[0].years.abs()
    for span in [1e-9 * years, 0.3 * years, years, first] {
      expect_plain_decays([option], span, steps)
    }
  }
}

test "decays match the plain tree's where calls meet many drops" (seed: u32, steps: FewSteps) {
  expect_plain_decays(books.quarterly(seed, books.listed(seed, 12)), each(0.3, 2.0), steps)
}

test "a span of zero gives zero, or the value's rejection" (seed: u32, junk: List<Option>) {
  wild = books.wild(seed, 6, 20)
  options = wild + books.irregular(seed, wild, 20) + junk.first_items(12)
  values = pricer.values(options, 20)
  for i, outcome in pricer.decays(options, 0.0, 20) {
    expect outcome == if values[i] is :ok(_) { :ok(0.0) } else { values[i] }
  }
}

test "a decay doesn't depend on the rest of its batch" (seed: u32, junk: List<Option>) {
  var options = books.wild(seed, 8, 30) + books.irregular(seed, books.listed(seed, 6), 30)
  for i, option in junk.first_items(12) { options.insert(2 * i, option) }
  alone = options.map(option => pricer.decays([option], 0.3, 30)[0])
  expect pricer.decays(options, 0.3, 30) == alone
}

test "a dividend that goes within the span comes out of the spot" {
  call = european(paying(bare_call, [(4.0, day), (4.0, 0.75)]))
  later = paying(Contract { ..call, spot: 96.0, years: 1.0 - 3.0 * day }, [(4.0, 0.75 - 3.0 * day)])
  expect decay(call, 3.0 * day) == value(at(later, 0.2), 500) - value(at(call, 0.2), 500)
  expect decay(call, 1.0) == 2.0 - value(at(call, 0.2), 500)
}

test "a dividend's drop doesn't show as decay" {
  contract = Contract {
    ..paying(bare_call, [(4.0, 2.0 * day)]),
    right: each(:call, :put),
    style: each(:american, :european),
    strike: each(60.0, 97.0, 140.0),
    years: each(2.0 * day, 3.0 * day, 1.0),
  }

  // One span ends just before the drop. Crossing it is only worth a step's interest or so.
  before = decay(contract, 2.0 * day - 1e-8)
  for span in [2.0 * day, 2.0 * day + 1e-8] { expect decay(contract, span).is_near(before, 0.02) }
}

test "a call that should be exercised before a dividend doesn't lose it" {
  call = Contract { ..bare_call, spot: 150.0, strike: 100.0, years: each(2.0 * day, 2.0) }
  expect -0.02 < decay(paying(call, [(15.0, day)]), 3.0 * day) <= 0.0
}

test "a call that's better held has its European twin's decay" {
  call = paying(Contract { ..bare_call, spot: 110.0, strike: 100.0 }, [(2.0, 0.25)])
  expect decay(each(call, european(call)), 1.0).is_near(-8.119309, 5e-7)

  deeper = paying(Contract { ..call, spot: 130.0 }, [(3.0, 0.1)])
  expect decay(deeper, 0.75).is_near(-4.355049, 5e-7)
}

test "any call that's never worth exercising early has its twin's decay" (
  seed: u32,
  steps: FewSteps,
) {
  calls = books.held_calls(seed, 8)
  twins = calls.map(european_twin)
  span = each(0.1, 0.7, 2.0)
  exact = pricer.decays(twins, span, steps)
  for i, outcome in pricer.decays(calls, span, steps) {
    expect accepted(outcome).is_near(accepted(exact[i]), 2.0 * plain.tolerance(calls[i].contract))
  }
}

test "a call is only exercised before a drop if that pays more than holding it" {
  (spot, exact) = each((100.0, -1.278365), (103.0, -0.113492))
  call = paying(Contract { ..bare_call, spot, strike: 99.0, years: 3.0 * day }, [(0.5, day)])
  expect accepted(pricer.decays([at(call, 0.4)], 3.0 * day)[0]).is_near(exact, 5e-7)
}

test "a call can be held through one drop, and exercised before the next" {
  expect decay(twice_yearly_call, 0.5).is_near(-3.955351, 5e-7)
  expect decay(twice_yearly_call, each(0.8, 1.0)).is_near(-6.530300, 5e-7)
  expect decay(Contract { ..twice_yearly_call, spot: 110.0 }, 1.0).is_near(-1.381742, 5e-7)
}

test "a call that's exercised keeps what that paid, even before a drop at expiry" {
  call = Contract { ..bare_call, spot: 150.0, strike: 100.0, years: 2.0 }
  expect decay(paying(call, [(15.0, day)]), 3.0 * day).is_near(0.0, 1e-9)

  expiring = paying(Contract { ..call, spot: 105.0, years: 1.0 }, [(3.0, 1.0)])
  expect decay(expiring, each(1.0, 2.0)).is_near(-8.647181, 5e-7)
}

test "a call is exercised just before a drop, even if a whole step before would be too soon" {
  call = paying(Contract { ..bare_call, spot: 105.0, strike: 100.0 }, [(0.005, 1.0)])
  expect accepted(pricer.exercise_boundaries([at(call, 0.2)])[0]).windows().is_empty()
  expect decay(call, 1.0).is_near(decay(european(call), 1.0) + 0.005, 1e-9)
}

test "a call is held through a drop if exercising only ties" {
  // The dividend is just the interest on the strike, and the call can't end out of the money.
  call = Contract { ..bare_call, strike: each(1.0, 2.0, 3.0, 4.0), years: 0.5 }
  amount = -call.strike * (-call.rate * 0.25).expm1()
  option = at(paying(call, [(amount, 0.25)]), 0.2)
  held = call.spot - amount - call.strike - value(option, 20)
  expect accepted(pricer.decays([option], 0.5, 20)[0]).is_near(held, 1e-9)
}

test "a call with a yield is held through a drop, unless it's deep in the money" {
  (spot, now, exact) = each((105.0, 10.463339, -2.666932), (125.0, 26.065211, 25.0 - 26.065211))
  call =
    paying(Contract { ..one_year_put, right: :call, spot, dividend_yield: 0.03 }, [(2.0, 0.25)])
  expect value(at(call, 0.2), 500).is_near(now, 5e-7)
  expect decay(call, 0.5).is_near(exact, 5e-7)
}

test "a call's decay is rejected if it can't be valued just after a drop" {
  call = paying(Contract { ..bare_call, years: 1e-300 }, [(1.0, 0.9999999e-300)])
  expect value(at(call, 2e149), 500).is_near(13.516225, 5e-7)
  expect pricer.decays([at(call, 2e149)], 1.0) == [:rejected(:too_extreme)]

  twin = at(european(call), 2e149)
  expect value(twin, 500).is_near(12.865071, 5e-7)
  expect accepted(pricer.decays([twin], 1.0)[0]).is_near(-3.865071, 5e-7)
}

test "a put is held through a drop" {
  put = paying(Contract { ..expiring_put, years: 3.0 * day }, [(1.0, day)])
  expect decay(put, 3.0 * day).is_near(-0.303676, 5e-7)
}

test "a dividend that's a hair from the end of the span, or from expiry, counts once" {
  // Each tree's leeway is a millionth of its own step, so the later one's is 5e-8 here.
  years = each(0.5, 1.0) + each(-1e-7, 0.0, 4e-8, 6e-8, 9e-8)
  call = european(paying(Contract { ..bare_call, strike: 1.0, rate: 0.0 }, [(4.0, years)]))
  expect accepted(pricer.decays([at(call, 0.2)], 0.5, 10)[0]).is_near(0.0, 2e-8)

  earning = at(Contract { ..call, rate: 0.5 }, 0.2)
  expect_plain_decays([earning], 0.5, 10)
  expect pricer.decays([earning], 0.0, 10) == [:ok(0.0)]
}

test "dividends that go within the span have to leave something of the spot" {
  call = at(paying(bare_call, [(each(100.0, 102.0), 0.5)]), 0.2)
  expect pricer.decays([call], each(0.6, 2.0)) == [:rejected(:dividends_too_large)]
}
