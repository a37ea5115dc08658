// Says what exercising pays at each step, where shares pay cash dividends.
//
// The units are those of trees.stet. With x for a node's price there, and d for the dividends still
// due as a share of the strike, a put pays (1 - d) - x, and a call pays 1 - (1 - d) × x.
//
// Dividends that exceed a call's strike are *sure* cash, however low the moving part goes. Counted
// in moving parts that has no limit, so it's kept out of the nodes, and only added at the top.

import ./rows { Lane, Row, lanes, larger, row_of, times }
import ./schedules { Drop }
import ./trees { Group, Trees, winning_margin }

// Whatever changes slowly is worked out for this many steps at once.
pub const stretch = 16

// At a price of x, exercising pays `cash - shares × x`, and holding on costs `toll × x`.
pub data Payoff {
  cash: Row,
  shares: Row,
  toll: Row,  // The sure cash that's lost by waiting for the next step.
  sure: Row,  // A node's whole value is its own plus `sure × x`.

  // Exercising wins if holding on, before its toll, is under `cash_to_beat - shares_to_beat × x`.
  cash_to_beat: Row,
  shares_to_beat: Row,
  is_tried: Bool,  // Exercising may win in some lane.
  has_toll: Bool,
}

// Gives each step's payoff in turn, from the last. Its amounts are in strikes, and discounted to
// now.
pub type Payoffs {
  is_call: Row,  // These three are 1 or 0.
  may_win: Row,
  may_win_before_drop: Row,
  interest: Row,  // The rate × one step's time.

  // A step's growth since now is one of `powers` times `base`, which saves an exponential.
  powers: [Row; stretch],
  base: Row,

  drops: List<(Lane, Drop)>,  // Those that haven't been passed, with the latest last.
  due: Row = [0.0; lanes],
  sure: Row = [0.0; lanes],

  // No step's `shares` is less than this, and no step's `cash` is more than 1.
  pub readonly least_shares: Row,
}

pub simd fn Payoffs.of(group: Group, trees: Trees, steps: Size) -> Payoffs {
  var drops = List<(Lane, Drop)>()
  var is_call = [0.0; lanes], may_win = [0.0; lanes], may_win_before_drop = [0.0; lanes]
  var interest = [0.0; lanes], least_shares = [1.0; lanes]
  for lane in 0..lanes {
    (contract, schedule) = (group[lane].contract, trees.schedules[lane])
    if schedule.is_empty() { continue }
    for drop in schedule.drops {
      drops.push((lane, Drop { ..drop, worth: drop.worth / contract.strike }))
    }

    interest[lane] = schedule.interest

    // Between dividends, exercising sooner only gains what's earned, less what's given up.
    (earned, given_up) = match contract.right {
      :put => (contract.rate, contract.dividend_yield)
      :call => (contract.dividend_yield, contract.rate)
    }

    is_american = contract.style is :american
    if is_american and (earned > 0.0 or given_up < 0.0) { may_win[lane] = 1.0 }
    if contract.right is :call {
      is_call[lane] = 1.0
      if is_american { may_win_before_drop[lane] = 1.0 }
      least_shares[lane] = 1.0 - schedule.most_due(steps) / contract.strike
    }
  }

  drops.sort_by(((_, drop)) => drop.step)
  var powers = [[0.0; lanes]; stretch]
  for step in 0..stretch { powers[step] = grown(interest, step) }
  base = grown(interest, steps / stretch * stretch)
  Payoffs { is_call, may_win, may_win_before_drop, interest, powers, base, drops, least_shares }
}

inline fn grown(interest: Row, steps: Int) -> Row {
  row_of(lane => (interest[lane] * F64(steps)).exp())
}

// Returns the payoff at a step, which has to be one earlier than the last that was asked for. It
// may be before now.
pub inline fn Payoffs.next(edit self, step: Int) -> Payoff {
  var is_tried = copy @may_win
  while @drops.last() is some((lane, drop)) and drop.step > step {
    decreases @drops.size

    @due[lane] = drop.worth
    is_tried[lane] = larger(@may_win[lane], @may_win_before_drop[lane])
    _ = @drops.pop()
  }

  rest = step % stretch
  if rest == stretch - 1 { @base = grown(@interest, step - rest) }
  growth = if step >= 0 { times(@base, @powers[rest]) } else { grown(@interest, step) }
  due = row_of(lane => @due[lane] * growth[lane])
  excess = row_of(lane => (due[lane] - 1.0) * @is_call[lane] * is_tried[lane])
  later = row_of(lane => @sure[lane] * growth[lane])
  sure = row_of(lane => larger(excess[lane], later[lane]))
  toll = row_of(lane => sure[lane] - later[lane])
  has_toll = toll.any(it => it > 0.0)
  if has_toll {
    @sure = row_of(lane => if toll[lane] > 0.0 { sure[lane] / growth[lane] } else { @sure[lane] })
  }

  is_call = row_of(lane => @is_call[lane] * is_tried[lane])
  cash = row_of(lane => if is_call[lane] > 0.0 { 1.0 } else { (1.0 - due[lane]) * is_tried[lane] })
  shares = row_of(lane => if is_call[lane] > 0.0 { sure[lane] - excess[lane] } else { 1.0 })
  Payoff {
    cash,
    shares,

    // A call's margin is of the whole price, which is 1 + d × x.
    cash_to_beat: row_of(lane => cash[lane] - winning_margin),
    shares_to_beat: row_of(lane => {
      shares[lane] - toll[lane] + winning_margin * due[lane] * is_call[lane]
    }),
    toll,
    sure,
    is_tried: is_tried.any(it => it > 0.0),
    has_toll,
  }
}
