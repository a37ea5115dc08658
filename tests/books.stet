// Makes up books of options for the tests and the benchmark.

import pricer { Contract, Dividend, Option, Quote }
import random
import ./plain { lowest_volatility }

// Options such as an exchange lists. They all have a tree, with any number of steps.
pub fn listed(seed: Int, count: Size) -> List<Option> {
  var rng = random.new(seed)
  List.filled_by(count, _ => {
    spot = between(edit rng, 20.0, 500.0)
    contract = Contract {
      right: if rng.below(2) == 0 { :call } else { :put },
      style: if rng.below(4) == 0 { :european } else { :american },
      spot,
      strike: spot * between(edit rng, 0.7, 1.3),
      years: between(edit rng, 0.02, 2.0),
      rate: between(edit rng, 0.0, 0.08),
      dividend_yield: between(edit rng, 0.0, 0.05),
    }

    Option { contract, volatility: between(edit rng, 0.1, 0.8) }
  })
}

const expiry_days = [7.0, 14.0, 30.0, 61.0, 91.0, 182.0, 273.0, 365.0, 547.0, 730.0]

// Each share's calls and puts at 10 expiries and 25 strikes, shuffled.
pub fn chains(seed: Int, shares: Size) -> List<Option> {
  var rng = random.new(seed), book = List<Option>()
  book.reserve(500 * shares)
  for share in 0..shares {
    spot = between(edit rng, 5.0, 600.0)
    dividend_yield = if share % 3 == 0 { 0.0 } else { between(edit rng, 0.0, 0.06) }
    at_the_money = between(edit rng, 0.1, 0.7)
    for days in expiry_days {
      years = days / 365.0
      rate = between(edit rng, 0.0, 0.08)
      for i in 0..50 {
        strike = spot * (0.6 + 0.9 * F64(i / 2) / 24.0)
        right: pricer.Right = if i % 2 == 0 { :call } else { :put }
        style: pricer.Style = if rng.below(5) == 0 { :european } else { :american }
        away = (strike / spot).ln()
        smile = 1.0 + (0.6 * away * away - 0.2 * away) / years.sqrt().sqrt()
        book.push(Option {
          contract: Contract { right, style, spot, strike, years, rate, dividend_yield },
          volatility: (at_the_money * smile).clamp(0.1, 0.9),
        })
      }
    }
  }

  rng.shuffle(edit book)
  book
}

// The options' values, rounded to the cent. Three in a hundred are replaced with a price that's
// too low or too high for any volatility.
pub fn quoted(seed: Int, book: [Option]) -> List<Quote> {
  var rng = random.new(seed)
  values = pricer.values(book)
  List.filled_by(book.size, i => {
    contract = book[i].contract
    :ok(value) = values[i] else panic("a listed option has a value")
    price = match rng.below(100) {
      0 | 1 => 0.8 * contract.exercise_value()
      2 => 1.1 * max(contract.spot, contract.strike)
      else => value
    }

    Quote { contract, price: price.round_to(2) }
  })
}

// Options with far strikes, negative rates, lives from an hour to 30 years, and volatilities down
// to almost the lowest that a tree of this many steps can have.
pub fn wild(seed: Int, count: Size, steps: Int) -> List<Option> {
  var rng = random.new(seed)
  List.filled_by(count, _ => {
    spot = between(edit rng, -5.0, 12.0).exp()
    contract = Contract {
      right: if rng.below(2) == 0 { :call } else { :put },
      style: if rng.below(3) == 0 { :european } else { :american },
      spot,
      strike: spot * (3.0 * between(edit rng, -1.0, 1.0).powi(3)).exp(),
      years: between(edit rng, -9.0, 3.4).exp(),
      rate: if rng.below(5) == 0 { 0.0 } else { between(edit rng, -0.1, 0.3) },
      dividend_yield: if rng.below(5) == 0 { 0.0 } else { between(edit rng, -0.1, 0.3) },
    }

    volatility = lowest_volatility(contract, steps) + between(edit rng, -7.0, 1.0).exp()
    Option { contract, volatility }
  })
}

// Wild options with longer lives, and strikes within seven deviations of the spot. Their values
// depend the most on nodes that are far from the middle of the tree.
pub fn far_reaching(seed: Int, count: Size, steps: Int) -> List<Option> {
  var rng = random.new(seed)
  wild(seed, count, steps).map(option => {
    contract = Contract { ..option.contract, years: between(edit rng, -3.5, 3.5).exp() }
    volatility = lowest_volatility(contract, steps) + between(edit rng, -4.5, 0.5).exp()
    deviations = between(edit rng, -7.0, 7.0) * rng.float()
    strike = contract.spot * (deviations * volatility * contract.years.sqrt()).exp()
    Option { contract: Contract { ..contract, strike }, volatility }
  })
}

// Wild options whose put's strike or call's share grows by expiry, by a factor of up to e^20.
// Their strikes are within seven deviations of the share's forward price.
pub fn growing(seed: Int, count: Size, steps: Int) -> List<Option> {
  var rng = random.new(seed)
  wild(seed, count, steps).map(option => {
    years = between(edit rng, 10.0, 50.0)
    negative = -between(edit rng, 0.0, 20.0) / years
    contract = match option.contract.right {
      :put => Contract { ..option.contract, years, rate: negative }
      :call => Contract { ..option.contract, years, dividend_yield: negative }
    }

    drift = contract.rate - contract.dividend_yield
    volatility = lowest_volatility(contract, steps) + between(edit rng, -3.0, 0.5).exp()
    away = drift * years + between(edit rng, -7.0, 7.0) * rng.float() * volatility * years.sqrt()
    Option { contract: Contract { ..contract, strike: contract.spot * away.exp() }, volatility }
  })
}

// Listed options with from a second to a day left, and volatilities from 30% to 40,000%. Their
// strikes are within seven deviations of the spot.
pub fn expiring(seed: Int, count: Size) -> List<Option> {
  var rng = random.new(seed)
  listed(seed, count).map(option => {
    contract = option.contract
    years = between(edit rng, -17.3, -5.9).exp()
    volatility = min(between(edit rng, -1.2, 6.0).exp(), 1.0 / years.sqrt())
    strike = contract.spot * (between(edit rng, -7.0, 7.0) * volatility * years.sqrt()).exp()
    Option { contract: Contract { ..contract, years, strike }, volatility }
  })
}

// Expiring American options, deep in the money, for which exercising only ties with holding on.
pub fn tied(seed: Int, count: Size) -> List<Option> {
  expiring(seed, count).map(option => {
    Contract { right, spot, years, .. } = option.contract
    strike = spot * if right is :call { 0.5 } else { 2.0 }
    contract = Contract { right, style: :american, spot, strike, years, rate: 0.0 }
    Option { ..option, contract }
  })
}

// Options whose share drifts almost straight up or down, far past the nodes that a grid starts
// with.
pub fn drifting(seed: Int, count: Size, steps: Int) -> List<Option> {
  var rng = random.new(seed)
  listed(seed, count).map(option => {
    contract = option.contract
    drift = contract.rate - contract.dividend_yield
    strike = contract.spot * (between(edit rng, -1.5, 1.5) * drift * contract.years).exp()
    volatility = lowest_volatility(contract, steps) * (1.0 + between(edit rng, -6.0, 1.0).exp())
    Option { contract: Contract { ..contract, strike }, volatility }
  })
}

// Wild options whose moves are so small that rounding is most of the error in their sensitivities.
// Their drifts go from nothing to almost the most that a tree can have.
pub fn rounded(seed: Int, count: Size, steps: Int) -> List<Option> {
  var rng = random.new(seed)
  wild(seed, count, steps).map(option => {
    contract = option.contract
    years = between(edit rng, -25.0, 3.0).exp()
    step_years = years / F64(steps)
    move = between(edit rng, -16.0, -7.0).exp()
    bias = (1.0 - (-12.0 * rng.float().powi(3)).exp()) * if rng.below(2) == 0 { 1.0 } else { -1.0 }
    dividend_yield = contract.rate - bias * move / step_years
    away = if rng.below(3) == 0 { 3.0 * move * F64(steps).sqrt() } else { 8.0 * rng.float() }
    strike = contract.spot * (away * between(edit rng, -1.0, 1.0)).exp()
    Option {
      contract: Contract { ..contract, strike, years, dividend_yield },
      volatility: move / step_years.sqrt(),
    }
  })
}

// Rounded American options whose interest and yield cancel near the spot, so that rounding decides
// where they're exercised.
pub fn balanced(seed: Int, count: Size, steps: Int) -> List<Option> {
  var rng = random.new(seed)
  rounded(seed, count, steps).map(option => {
    contract = option.contract
    step_years = contract.years / F64(steps)
    move = option.volatility * step_years.sqrt()
    interest = min(between(edit rng, -40.0, -15.0).exp(), 0.1 * move)
    rate = interest / step_years * if rng.below(3) == 0 { -1.0 } else { 1.0 }
    ratio = between(edit rng, -2.0, 2.0).exp()
    strike = contract.spot * ratio * (between(edit rng, -10.0, 10.0) * move).exp()
    even = Contract { ..contract, style: :american, strike, rate, dividend_yield: rate * ratio }
    Option { ..option, contract: even }
  })
}

// American puts where a search found that skipping nodes costs the most, at 100,000 steps. Their
// drift is many times their deviation. The last two also have a boundary for the share to cross.
pub fn hardest() -> List<Option> {
  [
    (0.8147, 667.09, -0.1897, 0.0945, 0.3544),
    (1.0, 46.96, -0.3255, 0.2852, 0.1455),
    (1.0636, 39.17, -0.24, 0.0, 0.0509),
    (0.9988, 0.6294, 0.0, 0.1576, 0.004),
    (1.0, 47.0, 1e-6, 0.3, 0.1455),
    (0.9988, 4.0, 0.2, 0.5, 0.01),
  ].map(((spot, years, rate, dividend_yield, volatility)) => Option {
    contract: Contract {
      right: :put,
      style: :american,
      spot,
      strike: 1.0,
      years,
      rate,
      dividend_yield,
    },
    volatility,
  })
}

// Gives each option a dividend every quarter for three years, which yields up to 5% in place of its
// steady yield.
pub fn quarterly(seed: Int, book: [Option]) -> List<Option> {
  var rng = random.new(seed)
  book.map(option => {
    first = between(edit rng, 0.0, 0.25)
    amount = option.contract.spot * between(edit rng, 0.001, 0.0125)
    dividends = List.filled_by(12, i => Dividend { years: first + 0.25 * F64(i), amount })
    Option { ..option, contract: Contract { ..option.contract, dividend_yield: 0.0, dividends } }
  })
}

// Gives each option up to six dividends, in no order. Some are on a step, in the first few steps,
// at the same time or outside its life. They're worth from next to nothing to most of the spot,
// which may be more than the strike.
pub fn irregular(seed: Int, book: [Option], steps: Int) -> List<Option> {
  var rng = random.new(seed + 1)
  book.map(option => {
    contract = option.contract
    count = 1 + rng.below(6)
    share = 0.95 * if rng.below(4) == 0 { rng.float() } else { between(edit rng, -12.0, 0.0).exp() }
    var dividends = List<Dividend>(), position = 0.5 * F64(steps)
    for _ in 0..count {
      position = match rng.below(8) {
        0 => position
        1 => between(edit rng, 0.0, 3.0)
        2 => F64(rng.below(steps + 1))
        else => between(edit rng, -0.1, 1.1) * F64(steps)
      }

      years = contract.years * position / F64(steps)
      worth = contract.spot * share * between(edit rng, 0.5, 1.0) / F64(count)
      dividends.push(Dividend { years, amount: worth * (contract.rate * years).exp() })
    }

    Option { ..option, contract: Contract { ..contract, dividends } }
  })
}

// Makes each option European, and so far in the money that none of its tree's last nodes is out of
// it. It's from one move to a factor of e^20 past the furthest.
pub fn sure(seed: Int, book: [Option], steps: Int) -> List<Option> {
  var rng = random.new(seed + 2)
  book.map(option => {
    contract = option.contract
    move = option.volatility * (contract.years / F64(steps)).sqrt()
    away = move * F64(steps + 1) + 20.0 * rng.float().powi(4)

    // Dividends may leave a moving part that's only a twentieth of the spot.
    lowest = contract.spot * if contract.dividends.is_empty() { 1.0 } else { 0.05 }
    strike = if contract.right is :call {
      lowest * (-away).exp()
    } else {
      contract.spot * away.exp()
    }

    Option { ..option, contract: Contract { ..contract, style: :european, strike } }
  })
}

// Listed American calls that are never worth exercising early. They have no yield, and each
// dividend is less than the interest on the strike until the next one, or until expiry.
pub fn held_calls(seed: Int, count: Size) -> List<Option> {
  var rng = random.new(seed + 1)
  listed(seed, count).map(option => {
    Contract { spot, strike, years, rate, .. } = option.contract
    var dividends = List<Dividend>(), next = years
    for _ in 0..=rng.below(4) {
      time = next * rng.float()
      interest = -strike * (-rate * (next - time)).expm1()
      dividends.push(Dividend { years: time, amount: interest * rng.float() })
      next = time
    }

    contract = Contract { right: :call, style: :american, spot, strike, years, rate, dividends }
    Option { ..option, contract }
  })
}

fn between(edit rng: random.Rng, low: F64, high: F64) -> F64 { low + (high - low) * rng.float() }
