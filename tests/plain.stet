// The textbook tree, one contract and one node at a time. The package is tested and timed against
// it, so none of its numbers come from the package's code.

import pricer { Boundary, Contract, Dividend, Option, Outcome, Sensitivities, Window }

pub fn value(option: Option, steps: Int) -> F64 {
  walk(option, steps, (_, _) => {})
}

pub data Node { price: F64, held: F64, exercised: F64, value: F64 }

// Works back from expiry, shows `visit` each earlier node with its step, and returns the value.
pub fn walk(option: Option, steps: Int, visit: fn(Int, Node)) -> F64 {
  contract = option.contract
  dt = contract.years / F64(steps)
  up = (option.volatility * dt.sqrt()).exp()
  down = 1.0 / up
  chance = (((contract.rate - contract.dividend_yield) * dt).exp() - down) / (up - down)
  discount = (-contract.rate * dt).exp()
  moving = contract.spot - due(contract, steps, 0)
  prices = List.filled_by(2 * steps + 1, i => moving * up.pow(F64(i - steps)))

  var values = List.filled_by(steps + 1, ups => payoff(contract, prices[2 * ups]))
  for step in reverse 0..steps {
    cash = due(contract, steps, step)
    for ups in 0..=step {
      price = prices[steps - step + 2 * ups] + cash
      held = discount * (chance * values[ups + 1] + (1.0 - chance) * values[ups])
      exercised = payoff(contract, price)
      values[ups] = if contract.style is :american and exercised > held { exercised } else { held }
      visit(step, Node { price, held, exercised, value: values[ups] })
    }

    // Values this small would fade into subnormal floats, which make a large tree very slow.
    if step % 64 == 63 {
      for edit each in values[..step + 1] {
        if each < 1e-200 * contract.strike { each = 0.0 }
      }
    }
  }

  values[0]
}

// What the dividends that count and haven't gone are worth at a step.
pub fn due(contract: Contract, steps: Int, step: Int) -> F64 {
  dt = contract.years / F64(steps)
  var worth = 0.0
  for it in contract.dividends {
    counts = not has_gone(it, dt, 0) and has_gone(it, dt, steps)
    if counts and not has_gone(it, dt, step) {
      worth += it.amount * (-contract.rate * (it.years - F64(step) * dt)).exp()
    }
  }

  worth
}

fn has_gone(dividend: Dividend, dt: F64, step: Int) -> Bool {
  dividend.years <= (F64(step) + 1e-6) * dt
}

// What the option ends up worth after a span, less its value now. It's none if the dividends leave
// nothing of the share by then.
pub fn decay(option: Option, span: F64, steps: Int) -> F64? {
  contract = option.contract
  (later, drops) = after(contract, span, steps)
  if later.spot <= due(later, steps, 0) { return none }

  if contract.style is :american and contract.right is :call {
    var price = contract.spot
    for years in drops.sorted() {
      (dropped, _) = after(contract, years, steps)
      paid = payoff(contract, price)
      held = value_or_payoff(Option { ..option, contract: dropped }, steps)
      if paid - held > 1e-13 * price { return paid - value(option, steps) }
      price = dropped.spot
    }
  }

  value_or_payoff(Option { ..option, contract: later }, steps) - value(option, steps)
}

// An option's value, or what it pays if it has expired.
fn value_or_payoff(option: Option, steps: Int) -> F64 {
  contract = option.contract
  if contract.years <= 0.0 { payoff(contract, contract.spot) } else { value(option, steps) }
}

// Returns the contract at the end of a span, and the times at which its share fell.
fn after(contract: Contract, span: F64, steps: Int) -> (Contract, List<F64>) {
  (dt, left) = (contract.years / F64(steps), contract.years - span)
  var later = Contract { ..contract, years: left, dividends: [] }, drops = List<F64>()
  for it in contract.dividends {
    if it.amount == 0.0 or has_gone(it, dt, 0) or not has_gone(it, dt, steps) { continue }
    nearer = Dividend { ..it, years: it.years - span }
    if left <= 0.0 or has_gone(nearer, left / F64(steps), 0) {
      later.spot -= it.amount
      drops.push(min(it.years, span))
    } else if has_gone(nearer, left / F64(steps), steps) {
      later.dividends.push(nearer)
    } else {
      // It's on the last step now, so it stays there.
      amount = it.amount * (contract.rate * (left - nearer.years)).exp()
      later.dividends.push(Dividend { years: left, amount })
    }
  }

  (later, drops)
}

// Returns how far a decay is from this tree's, as a share of what README.md allows.
pub fn decay_error(found: Outcome<F64>, option: Option, span: F64, steps: Int) -> F64 {
  match (found, decay(option, span, steps)) {
    (:ok(amount), some(exact)) => (amount - exact).abs() / (2.0 * tolerance(option.contract))
    (:rejected(:dividends_too_large), none) => 0.0
    else => F64.infinity()
  }
}

// Returns how far under its European twin an American option may round. That's zero, unless it's a
// call whose dividends exceed its strike, where the package works the two out in different ways.
pub fn twin_rounding(contract: Contract, steps: Int) -> F64 {
  exceeds = any step in 0..steps { due(contract, steps, step) > contract.strike }
  if contract.right is :call and exceeds { 1e-3 * tolerance(contract) } else { 0.0 }
}

// The same tree's value for a European option, as a sum over its last nodes. It's quick enough to
// judge thousands of the largest trees.
pub fn european_value(option: Option, steps: Int) -> F64 {
  Contract { right, strike, years, rate, dividend_yield, .. } = option.contract
  spot = option.contract.spot - due(option.contract, steps, 0)
  dt = years / F64(steps)
  move = option.volatility * dt.sqrt()
  chance = (((rate - dividend_yield) * dt).expm1() - (-move).expm1()) / (2.0 * move.sinh())
  odds = chance / (1.0 - chance)

  // These are the logarithms of each node's chance, as a share of the likeliest one's.
  likeliest = (chance * F64(steps)).to_int_clamped(0, steps)
  var logs = List.filled(steps + 1, 0.0)
  for ups in likeliest..steps {
    logs[ups + 1] = logs[ups] + (odds * F64(steps - ups) / F64(ups + 1)).ln()
  }

  for ups in reverse 0..likeliest {
    logs[ups] = logs[ups + 1] - (odds * F64(steps - ups) / F64(ups + 1)).ln()
  }

  var paid = 0.0, total = 0.0
  for ups, log in logs {
    weight = log.exp()
    gain = spot * (log + F64(2 * ups - steps) * move).exp() - strike * weight
    paid += max(0.0, if right is :call { gain } else { -gain })
    total += weight
  }

  (-rate * years).exp() * paid / total
}

// Returns true if the boundary's windows hold just the nodes where exercising wins, apart from
// those where rounding could decide either way.
pub fn agrees_with(boundary: Boundary, option: Option, steps: Int) -> Bool {
  contract = option.contract
  windows = List.filled_by(steps, step => boundary.at(step))
  cash = List.filled_by(steps, step => due(contract, steps, step))
  var mistakes = 0
  _ = walk(option, steps, (step, node) => {
    is_inside = windows[step] is some(Window { low, high, .. })
      and low - slack(low, cash[step]) <= node.price <= high + slack(high, cash[step])
    scale = if contract.right is :call { node.price } else { contract.strike }
    gain = (node.exercised - node.held) / scale
    if contract.style is :european or gain < 1e-14 {
      if is_inside { mistakes += 1 }
    } else if gain > 1e-12 and not is_inside {
      mistakes += 1
    }
  })

  mistakes == 0
}

// Nodes only differ in their moving parts, which may be tiny beside the dividends.
fn slack(price: F64, cash: F64) -> F64 { 1e-11 * (price - cash) + 1e-14 * cash }

// Each is a share of what README.md allows.
pub data Errors { value: F64, delta: F64, gamma: F64, theta: F64 }

pub fn Errors.worst(self) -> F64 { max(max(@value, @delta), max(@gamma, @theta)) }

// Returns how far some sensitivities are from this tree's.
pub fn errors_in(found: Sensitivities, option: Option, steps: Int) -> Errors {
  contract = option.contract
  dt = contract.years / F64(steps)
  is_imminent = contract.dividends.any(it => {
    it.amount > 0.0 and has_gone(it, dt, 2) and not has_gone(it, dt, 0)
  })

  exact = if contract.style is :american and is_imminent {
    Slopes { ..slopes(two_steps_earlier(option, steps), steps + 2), value: value(option, steps) }
  } else {
    slopes(option, steps)
  }

  one_move = (contract.spot - due(contract, steps, 0)) * option.volatility * dt.sqrt()
  amount = 1e10 * tolerance(contract)
  rounding = 1e-14 * amount * lingering(option, steps)
  Errors {
    value: (found.value - exact.value).abs() / tolerance(contract),
    delta: error(found.delta, exact.delta, 1.0, rounding / one_move),
    gamma: error(found.gamma, exact.gamma, 1.0 / contract.spot, rounding / one_move.powi(2)),
    theta: error(found.theta, exact.theta, amount, rounding / dt),
  }
}

type Slopes { value: F64, delta: F64, gamma: F64, theta: F64 }

// Reads the tree's first nodes.
fn slopes(option: Option, steps: Int) -> Slopes {
  contract = option.contract
  dt = contract.years / F64(steps)
  move = option.volatility * dt.sqrt()
  cash = due(contract, steps, 0)

  // The second step starts out as expiry, which it is in the smallest tree.
  var second = [-2.0, 0.0, 2.0].map(level => {
    price = (contract.spot - cash) * (level * move).exp()
    paid = payoff(contract, price)
    Node { price, held: paid, exercised: paid, value: paid }
  })

  var first = List<Node>()
  if steps > 2 { second.clear() }
  root = walk(option, steps, (step, node) => {
    if step == 1 { first.push(node) }
    if step == 2 { second.push(node) }
  })

  [low, middle, high] = second else panic("the second step has three nodes")
  delta = slope(first[0], first[1])

  // The middle node's price has the interest on the dividends, and theta is for an unchanged one.
  unchanged = middle.value - delta * cash * (2.0 * contract.rate * dt).expm1()
  Slopes {
    value: root,
    delta,
    gamma: (slope(middle, high) - slope(low, middle)) / ((high.price - low.price) / 2.0),
    theta: (unchanged - root) / (2.0 * dt),
  }
}

// The option as it was two steps ago, with the same dividends to come and the same moving part.
fn two_steps_earlier(option: Option, steps: Int) -> Option {
  contract = option.contract
  dt = contract.years / F64(steps)
  earlier = Contract {
    ..contract,
    spot: contract.spot + due(contract, steps, 0) * (-2.0 * contract.rate * dt).expm1(),
    years: contract.years + 2.0 * dt,
    dividends: contract.dividends
      .filter(it => not has_gone(it, dt, 0))
      .map(it => Dividend { ..it, years: it.years + 2.0 * dt }),
  }

  Option { ..option, contract: earlier }
}

// Below this volatility, the share's drift outruns its moves, and a tree has no valid chances.
pub fn lowest_volatility(contract: Contract, steps: Int) -> F64 {
  (contract.rate - contract.dividend_yield).abs() * (contract.years / F64(steps)).sqrt()
}

// Returns about how many steps a node's rounding error lasts, before it's averaged with its
// neighbors'. That's 1, unless the share drifts almost straight up or down.
fn lingering(option: Option, steps: Int) -> F64 {
  lowest = lowest_volatility(option.contract, steps)
  1.0 / max(1.0 - (lowest / option.volatility).powi(2), 1.0 / F64(steps))
}

// Returns true if rounding a node's value would change gamma by about a hundredth of 1 / spot.
pub fn loses_gamma(option: Option, steps: Int) -> Bool {
  contract = option.contract
  variance = option.volatility.powi(2) * contract.years / F64(steps)
  (contract.spot - due(contract, steps, 0)) * variance < 1.001e-4 * tolerance(contract)
}

pub fn slope(a: Node, b: Node) -> F64 { (b.value - a.value) / (b.price - a.price) }

fn error(found: F64, exact: F64, scale: F64, rounding: F64) -> F64 {
  (found - exact).abs() / (1e-6 * max(exact.abs(), scale) + rounding)
}

// Returns true if vega and rho are those of two more trees. One has two more moves of the same
// size, and the other has a rate that's a little closer to the yield, if there's room for that.
pub fn agrees_on_vega_and_rho(found: Sensitivities, option: Option, steps: Int) -> Bool {
  Option { contract, volatility } = option
  base = value(option, steps)
  livelier = volatility * (F64(steps + 2) / F64(steps)).sqrt()
  cash = due(contract, steps, 0)
  by_volatility = -base
    + if cash > 0.0 {
      value_with_extra_moves(option, steps)
    } else {
      value(Option { contract, volatility: livelier }, steps + 2)
    }

  room = min(100.0 * (contract.spot - cash) / cash, 1.0)
  size = 1e-5 * min(volatility / contract.years.sqrt(), room / contract.years)
  drift = contract.rate - contract.dividend_yield
  nudge = if drift > size or -size <= drift < 0.0 { -size } else { size }
  nudged = Contract { ..contract, rate: contract.rate + nudge }
  by_rate = value(Option { contract: nudged, volatility }, steps) - base

  (found.vega * (livelier - volatility)).is_near(by_volatility, 0.1 * tolerance(contract))
    and (found.rho * nudge).is_near(by_rate, 0.1 * tolerance(contract))
}

// The rho of an option that's sure to be exercised at expiry. It's worth the difference between
// the share and the strike, where the strike and the dividends are discounted.
pub fn sure_rho(contract: Contract, steps: Int) -> F64 {
  Contract { strike, years, rate, dividend_yield, .. } = contract
  dt = years / F64(steps)
  var rho = strike * years * (-rate * years).exp()
  for it in contract.dividends {
    if not has_gone(it, dt, 0) and has_gone(it, dt, steps) {
      rho += it.amount * it.years * (-rate * it.years - dividend_yield * years).exp()
    }
  }

  if contract.right is :call { rho } else { -rho }
}

// Returns true if such an option's rho is within a ten-thousandth of that, or its gamma is lost.
pub fn has_sure_rho(outcome: Outcome<Sensitivities>, option: Option, steps: Int) -> Bool {
  match outcome {
    :ok(found) => (found.rho / sure_rho(option.contract, steps)).is_near(1.0, 1e-4)
    :rejected(reason) => reason is :too_extreme and loses_gamma(option, steps)
  }
}

// The value if each step has one chance in `steps` of two more moves, which take no time.
fn value_with_extra_moves(option: Option, steps: Int) -> F64 {
  contract = option.contract
  dt = contract.years / F64(steps)
  up = (option.volatility * dt.sqrt()).exp()
  chance = (((contract.rate - contract.dividend_yield) * dt).exp() - 1.0 / up) / (up - 1.0 / up)
  (discount, fair) = ((-contract.rate * dt).exp(), 1.0 / (1.0 + up))

  // Forty extra moves in one direction are too unlikely to show.
  edge = steps + 40
  moving = contract.spot - due(contract, steps, 0)
  prices = List.filled_by(2 * edge + 1, i => moving * up.pow(F64(i - edge)))
  var values = prices.map(price => payoff(contract, price))
  for step in reverse 0..steps {
    moved = stepped(stepped(values, fair), fair)
    mixed = List.filled_by(values.size, i => values[i] + (moved[i] - values[i]) / F64(steps))
    cash = due(contract, steps, step)
    for i, later in stepped(mixed, chance) {
      exercised = if contract.style is :american { payoff(contract, prices[i] + cash) } else { 0.0 }
      values[i] = max(discount * later, exercised)
    }
  }

  values[edge]
}

// Each level's mean value after one move.
fn stepped(values: [F64], chance: F64) -> List<F64> {
  List.filled_by(values.size, i => {
    chance * values[min(i + 1, values.size - 1)] + (1.0 - chance) * values[max(i - 1, 0)]
  })
}

// The value with no volatility: the best of exercising at each step that's allowed.
pub fn riskless_value(contract: Contract, steps: Int) -> F64 {
  var best = 0.0
  for step in 0..=steps {
    if contract.style is :european and step < steps { continue }
    years = contract.years * F64(step) / F64(steps)
    moving = contract.spot - due(contract, steps, 0)
    price = moving * ((contract.rate - contract.dividend_yield) * years).exp()
      + due(contract, steps, step)
    best = max(best, payoff(contract, price) * (-contract.rate * years).exp())
  }

  best
}

pub fn payoff(contract: Contract, price: F64) -> F64 {
  gain = if contract.right is :call { price - contract.strike } else { contract.strike - price }
  if gain > 0.0 { gain } else { 0.0 }
}

// How far README.md lets a value be from this tree's.
pub fn tolerance(contract: Contract) -> F64 {
  (amount, rate) = match contract.right {
    :put => (contract.strike, contract.rate)
    :call => (contract.spot, contract.dividend_yield)
  }

  1e-10 * amount * max(1.0, (-rate * contract.years).exp())
}
