// Turns an option into the few numbers that describe its Cox-Ross-Rubinstein tree.
//
// Every tree here is that of a put with a strike of 1. A call is the right to give up cash for a
// share, so counted in shares it's a put on the cash, with the rate and the yield swapped. That
// holds exactly at each node. So calls and puts can share a vector, and a call's values don't
// overflow where the share's price does.
//
// A node's *level* is its number of up moves less its number of down moves.

import ./contracts { Contract, Option, Outcome, is_positive }
import ./rows { larger, smaller }

pub data Tree {
  is_american: Bool,
  start: F64,      // The price at level 0.
  move: F64,       // The logarithm of the ratio between one level's price and the next one down.
  up_weight: F64,  // The chance of an up move, discounted by one step.
  down_weight: F64,
  bias: F64,       // The level's mean change in one step.
  strike: F64,     // The level at which the price is 1.
  band: F64,       // A path that's more than this many deviations from the mean can be ignored.
  can_tilt: Bool,  // Its values stay in range when each is divided by down_weight^level.
  edge: F64,       // Exercising early never wins above this level.

  // At each step, exercising wins at all the levels up to some point, and at no others.
  is_one_sided: Bool,
  rank: Int,  // Trees with close ranks need much the same nodes.
}

pub fn Tree.of(option: Option, steps: Size) -> Outcome<Tree> {
  if option.contract.flaw() is some(reason) { return :rejected(reason) }
  if not is_positive(option.volatility) { return :rejected(:bad_volatility) }

  put = as_put(option.contract)
  step_years = put.years / F64(steps)
  move = move_of(option, steps)
  drift = (put.rate - put.dividend_yield) * step_years
  if drift.abs() > move { return :rejected(:too_few_steps) }

  // These are (e^drift - e^-move) / (e^move - e^-move) and its complement, arranged so that they
  // keep their precision when the move is small, and are never negative.
  spread = (-2.0 * move).expm1()
  up_chance = (drift - move).exp() * (-drift - move).expm1() / spread
  down_chance = (drift - move).expm1() / spread
  discount = (-put.rate * step_years).exp()
  bias = up_chance - down_chance
  band = band_for(put, option.volatility, steps)
  start = put.spot / put.strike
  strike = -start.ln() / move
  interest = -(-put.rate * step_years).expm1()
  dividend = -(-put.dividend_yield * step_years).expm1()
  is_american = put.style is :american
  edge = if is_american { edge_for(interest, dividend, strike, move) } else { -F64.infinity() }
  root = F64(steps).sqrt()
  tree = Tree {
    is_american,
    start,
    move,
    up_weight: discount * up_chance,
    down_weight: discount * down_chance,
    bias,
    strike,
    band,
    can_tilt: can_tilt(discount, down_chance, band + bias.abs() * root, steps),
    edge,
    is_one_sided: is_one_sided(interest, move),
    rank: 256 * (4.0 * edge / root).to_int_clamped(-32, 31)
      + (16.0 * strike / root).to_int_clamped(-128, 127),
  }

  fits = is_positive(tree.start)
    and is_positive(move.exp())
    and is_positive(tree.up_weight + tree.down_weight)
  if fits { :ok(tree) } else { :rejected(:too_extreme) }
}

pub fn move_of(option: Option, steps: Size) -> F64 {
  option.volatility * (option.contract.years / F64(steps)).sqrt()
}

// Returns a volatility that's just high enough for the contract to have a tree, despite rounding.
pub fn lowest_volatility(contract: Contract, steps: Size) -> F64 {
  (contract.rate - contract.dividend_yield).abs() * (contract.years / F64(steps)).sqrt()
    * (1.0 + 1e-14)
}

// Returns the contract's value if the share were sure to follow its drift. No volatility gives
// less.
pub fn riskless_value(contract: Contract, steps: Size) -> F64 {
  put = as_put(contract)
  at_expiry = max(0.0, riskless_gain(put, put.years))
  if put.style is :european { return at_expiry }

  // The gain has at most one turning point, so the best step is beside it, or at either end.
  best = max(at_expiry, put.strike - put.spot)
  turn =
    (put.rate * put.strike / (put.dividend_yield * put.spot)).ln() / (put.rate - put.dividend_yield)
  if not (0.0 < turn < put.years) { return best }

  step_years = put.years / F64(steps)
  before = (turn / step_years).floor() * step_years
  max(
    best,
    max(riskless_gain(put, before), riskless_gain(put, min(before + step_years, put.years))),
  )
}

// What it's worth now to be sure of exercising a put after some years.
fn riskless_gain(put: Contract, years: F64) -> F64 {
  put.strike * (-put.rate * years).exp() - put.spot * (-put.dividend_yield * years).exp()
}

// Exercising one step sooner earns the interest on the strike, and gives up the dividend on the
// price. It can only win in the money, and where that's a gain.
inline fn edge_for(interest: F64, dividend: F64, strike: F64, move: F64) -> F64 {
  if is_one_sided(interest, move) {
    strike + (interest / larger(dividend, interest)).ln() / move
  } else if (interest > 0.0) | (dividend < interest) {
    F64.infinity()
  } else {
    -F64.infinity()
  }
}

// With interest to earn, the gain is above zero all the way down from the edge. It has to be well
// above rounding error too, from one level below the edge.
inline fn is_one_sided(interest: F64, move: F64) -> Bool { interest * smaller(move, 1.0) > 1e-12 }

// Returns how many deviations from the mean a path has to stray before it can be ignored.
//
// The chance of straying z of them at some step is about ln(steps) × e^(-z² / 2). The error is that
// times how stale the nodes out there are, which depends on how much the payoff changes across a
// deviation and over time. The constants are measured, and keep it near a tenth of the tolerance.
fn band_for(put: Contract, volatility: F64, steps: Size) -> F64 {
  growth = 16.0 * (put.rate - put.dividend_yield).abs() + 4.0 * put.rate.abs()
  staleness = (volatility * put.years.sqrt() + growth * put.years).clamp(0.03, 16.0)
  (41.0 + 2.0 * (staleness * F64(steps).ln()).ln()).sqrt()
}

// Floats reach from e^-708 to e^709. Keeping the scale within e^±600 leaves room for the smallest
// values that a node holds. Ordinary options pass up to about 10,000 steps.
fn can_tilt(discount: F64, down_chance: F64, band: F64, steps: Size) -> Bool {
  levels = min(F64(steps), band * F64(steps).sqrt()) + 40.0  // A grid has a few spare levels.
  levels * (discount * down_chance).ln().abs() + F64(steps) * discount.ln().abs() <= 600.0
}

// The amount of money that 1 stands for at the root of a contract's tree.
pub fn unit(contract: Contract) -> F64 { as_put(contract).strike }

// The share's price at a node, and the option's value there, in money.
pub data Node { price: F64, value: F64 }

// Turns the number that a contract's tree has at some level into money.
pub fn node(contract: Contract, move: F64, level: Int, number: F64) -> Node {
  price = share_price(contract, move, level)
  Node { price, value: number * if contract.right is :call { price } else { contract.strike } }
}

// A call's tree follows the price of cash in shares, so its levels rise as the share falls.
pub fn share_price(contract: Contract, move: F64, level: Int) -> F64 {
  rise = F64(level) * if contract.right is :call { -move } else { move }
  contract.spot * rise.exp()
}

// Returns the put that has the same value as the contract.
fn as_put(contract: Contract) -> Contract {
  match contract.right {
    :put => contract
    :call => Contract {
      ..contract,
      right: :put,
      spot: contract.strike,
      strike: contract.spot,
      rate: contract.dividend_yield,
      dividend_yield: contract.rate,
    }
  }
}
