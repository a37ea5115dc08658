// Finds rho, which is the slope of an option's value over a small nudge of the rate.

import ./contracts { Contract, Option, Steps }
import ./rows { Lane, lanes, per_lane, smaller }
import ./schedules { Schedule }
import ./trees { Group, Trees }

// A group's options at their nudged rates, and their trees.
pub data Nudged { group: Group, trees: Trees }

// `found` has the group's own trees.
pub inline fn Nudged.of(group: Group, found: Trees, steps: Steps) -> Nudged {
  nudged = per_lane(lane => with_nudged_rate(group[lane], found.schedules[lane]))
  var trees = Trees.of(nudged, steps)

  // The nudge is so small that skipping different nodes would show in rho. It wouldn't with
  // dividends, where what's skipped is less than rounding.
  for lane in 0..lanes {
    if found.schedules[lane].is_empty() {
      (trees.bias[lane], trees.band[lane]) = (found.bias[lane], found.band[lane])
    }
  }

  Nudged { group: nudged, trees }
}

// Moves the rate by a little, compared with what the value responds to. It goes toward the yield,
// since more drift might outrun the volatility. But it never passes the yield, since with no
// dividends an American option's value bends sharply there.
fn with_nudged_rate(option: Option, schedule: Schedule) -> Option {
  contract = option.contract

  // Dividends that are nearly all of the spot leave a moving part that responds sharply too.
  room = min(100.0 * (contract.spot / schedule.worth() - 1.0), 1.0)
  nudge = 1e-5 * min(option.volatility / contract.years.sqrt(), room / contract.years)
  drift = contract.rate - contract.dividend_yield
  outward = if drift < 0.0 { -nudge } else { nudge }
  rate = contract.rate + if drift.abs() > nudge { -outward } else { outward }
  Option { ..option, contract: Contract { ..contract, rate } }
}

// How one option's rate was nudged.
pub type Nudge {
  size: F64,
  is_sure: Bool,  // The option is sure to be exercised at expiry, and not before.
}

pub inline fn Nudged.nudge_in(
  self,
  lane: Lane,
  contract: Contract,
  found: Trees,
  steps: Steps,
) -> Nudge {
  // An American option with dividends is never taken as sure. A drop can make it worth exercising
  // at levels where interest alone wouldn't, and `is_never_exercised` can't see that.
  is_held = if found.schedules[lane].is_empty() {
    found.is_never_exercised(@trees, lane, steps)
  } else {
    contract.style is :european
  }

  Nudge {
    size: @group[lane].contract.rate - contract.rate,
    is_sure: is_held and ends_in_money(found, lane, steps),
  }
}

// Returns true if no path ends out of the money, or only those six deviations out. Counted in
// shares, the mean path rises by up to `move` more levels in each step.
fn ends_in_money(found: Trees, lane: Lane, steps: Size) -> Bool {
  total = F64(steps)
  found.strike[lane]
    >= smaller((found.bias[lane] + found.move[lane]) * total + 6.0 * total.sqrt(), total)
}

// Takes the change that the nudge made in the tree's value.
pub inline fn Nudge.rho(self, contract: Contract, steps: Steps, change: F64) -> F64 {
  if @is_sure { @sure_rho(contract, steps) } else { change / @size }
}

// An option that's sure to be exercised at expiry is worth the difference between the share and the
// strike, so the rate only discounts the strike and the dividends. That can be so small a part of
// its value that the difference of two trees would be mostly rounding.
fn Nudge.sure_rho(self, contract: Contract, steps: Steps) -> F64 {
  Contract { right, strike, years, dividend_yield, .. } = contract

  // The slope over the nudge is the one at its middle.
  rate = contract.rate + 0.5 * @size

  // A discount alone might not fit in a float, so it's added to a logarithm.
  by_strike = years * (strike.ln() - rate * years).exp()
  by_dividends = (schedules.rate_risk(contract, steps, rate).ln() - dividend_yield * years).exp()
  if right is :call { by_strike + by_dividends } else { -by_strike - by_dividends }
}
