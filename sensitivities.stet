// How an option's value responds to the share's price, time, volatility and the rate.

part of pricer

// Each is per whole unit, so divide vega and rho by 100 for a percentage point, and theta by 365
// for a day.
pub data Sensitivities {
  value: F64,
  delta: F64,  // The change in value with the spot.
  gamma: F64,  // The change in delta with the spot.
  theta: F64,  // The change in value as time passes, in years.
  vega: F64,   // The change in value with the volatility.
  rho: F64,    // The change in value with the rate.
}

// Returns each option's value and sensitivities. It takes three trees for an option that may be
// exercised early or has dividends, and usually one for any other.
pub fn sensitivities(
  options: [Option],
  steps: Steps = default_steps,
) -> List<Outcome<Sensitivities>> {
  claim terminates

  // Each outcome was worked out for the option in the same position.
  claim result.size == options.size
  claim every i in 0..options.size {
    batches.is_answer_for(result[i], options[i], steps, sensitivities_of)
  }

  claim every i in 0..options.size { is_screened(options[i], steps, rejection_in(result[i])) }
  claim every i in 0..options.size {
    if result[i] is :ok(found) { is_sound_value(options[i].contract, found.value) }
  }

  batches.solve_in_order(options, likeness.ranks, likeness.courses, steps, sensitivities_of)
}

fn sensitivities_of(
  edit grid: Grid,
  group: Group,
  steps: Steps,
) -> [Outcome<Sensitivities>; lanes] {
  claim every lane in 0..lanes { is_screened(group[lane], steps, rejection_in(result[lane])) }
  claim every lane in 0..lanes {
    if result[lane] is :ok(all) { is_sound_value(group[lane].contract, all.value) }
  }

  found = Trees.of(group, steps)
  measured = found.by_kind(
    () => bare_sensitivities(edit grid, group, found, steps),
    () => paying_sensitivities(group, found, steps),
  )

  per_lane(lane => {
    if found.rejections[lane] is some(reason) { :rejected(reason) } else { measured[lane] }
  })
}

// Says that an outcome is sound if its contract is.
spec fn is_measured(outcome: Outcome<Sensitivities>, contract: Contract) -> Bool {
  match outcome {
    :ok(all) => contract.flaw() is not none or is_sound_value(contract, all.value)
    :rejected(reason) => reason is :too_extreme
  }
}

// Measures the options that have no dividends.
fn bare_sensitivities(
  edit grid: Grid,
  group: Group,
  found: Trees,
  steps: Steps,
) -> [Outcome<Sensitivities>; lanes] {
  claim every lane in 0..lanes { is_measured(result[lane], group[lane].contract) }

  tops = rollback.tops(edit grid, found, steps)

  // The tree with more volatility also has two more steps, so that its nodes are at the same
  // prices. If they slid past the strike, vega would be off by several percent. It has no list of
  // dividends, since one that's ignored might count with those steps.
  livelier = per_lane(lane => Option {
    contract: trees.on_moving_part(group[lane].contract, found.schedules[lane]),
    volatility: livelier_volatility(group[lane], steps),
  })

  livelier_trees = Trees.of(livelier, steps + 2)
  livelier_roots = roots_near(edit grid, found, tops, steps, livelier_trees, 2)

  // The rate's nudge is so small that skipping different nodes would show in rho.
  nudged = per_lane(lane => with_nudged_rate(group[lane], found.schedules[lane]))
  nudged_trees = Trees { ..Trees.of(nudged, steps), bias: found.bias, band: found.band }
  nudged_roots = roots_near(edit grid, found, tops, steps, nudged_trees, 0)

  per_lane(lane => {
    contract = group[lane].contract
    measure(group[lane], found.schedules[lane], steps, Reading {
      root: tops.tip.start[lane],
      tip: tips.in_lane(tops.tip, lane),
      livelier: value_in(livelier_trees, lane, contract, livelier_roots),
      nudged: value_in(nudged_trees, lane, contract, nudged_roots),
      nudged_rate: nudged[lane].contract.rate,
      is_sure: found.ends_in_money(lane, steps)
        and found.is_never_exercised(nudged_trees, lane, steps),
    })
  })
}

// Measures the options that have dividends. Vega's tree keeps their steps as well as their prices,
// since a last chance to exercise that moved in time would show as vega.
fn paying_sensitivities(
  group: Group,
  found: Trees,
  steps: Steps,
) -> [Outcome<Sensitivities>; lanes] {
  claim every lane in 0..lanes { is_measured(result[lane], group[lane].contract) }

  Tips { now, earlier } = ladders.near_root(group, found, steps)
  livelier_roots = ladders.roots(group, found, steps, :livelier)
  nudged = per_lane(lane => with_nudged_rate(group[lane], found.schedules[lane]))
  nudged_trees = Trees.of(nudged, steps)
  nudged_roots = ladders.roots(nudged, nudged_trees, steps)

  per_lane(lane => {
    (contract, schedule) = (group[lane].contract, found.schedules[lane])

    // Nodes after a drop have lost the chance to exercise before it, so they can't be read.
    is_imminent = contract.style is :american and schedule.drops_by(2)
    measure(group[lane], schedule, steps, Reading {
      root: now.start[lane],
      tip: tips.in_lane(if is_imminent { earlier } else { now }, lane),
      lead: if is_imminent { 2 } else { 0 },
      livelier: value_in(found, lane, contract, livelier_roots),
      nudged: value_in(nudged_trees, lane, contract, nudged_roots),
      nudged_rate: nudged[lane].contract.rate,
      is_sure: found.ends_in_money(lane, steps) and contract.style is :european,
    })
  })
}

// Returns the volatility that has two more steps' variance.
fn livelier_volatility(option: Option, steps: Steps) -> F64 {
  option.volatility * (F64(steps + 2) / F64(steps)).sqrt()
}

// Returns the roots of `other`, whose prices are those of `known`, and which has `extra` more
// steps.
fn roots_near(
  edit grid: Grid,
  known: Trees,
  tops: Tops,
  steps: Steps,
  other: Trees,
  extra: Size,
) -> Row {
  require extra == 0 or extra == 2

  can_reweight = per_lane(lane => reweighting.applies(known, other, lane, steps))
  if not can_reweight.has(true) { return rollback.roots(edit grid, other, steps + extra) }

  reweighted = reweighting.roots(known, tops, steps, other, extra)
  if not can_reweight.has(false) { return reweighted }

  worked = rollback.roots(edit grid, other, steps + extra)
  per_lane(lane => if can_reweight[lane] { reweighted[lane] } else { worked[lane] })
}

// Moves the rate by a little, compared with what the value responds to. It goes toward the yield,
// since more drift might outrun the volatility. But it never passes the yield, since with no
// dividends an American option's value bends sharply there.
fn with_nudged_rate(option: Option, schedule: Schedule) -> Option {
  contract = option.contract

  // Dividends that are nearly all of the spot leave a moving part that responds sharply too.
  room = min(100.0 * (contract.spot / schedule.worth() - 1.0), 1.0)
  nudge = 1e-5 * min(option.volatility / contract.years.sqrt(), room / contract.years)
  drift = contract.rate - contract.dividend_yield
  outward = if drift < 0.0 { -nudge } else { nudge }
  rate = contract.rate + if drift.abs() > nudge { -outward } else { outward }
  Option { ..option, contract: Contract { ..contract, rate } }
}

// What one option's trees gave.
type Reading {
  root: F64,
  tip: Tip<F64>,
  lead: Size = 0,          // The number of steps before now that the tip starts.
  livelier: Outcome<F64>,  // The value with a little more volatility.
  nudged: Outcome<F64>,    // The value at `nudged_rate`.
  nudged_rate: F64,
  is_sure: Bool,  // It's sure to be exercised at expiry, and not before.
}

fn measure(
  option: Option,
  schedule: Schedule,
  steps: Steps,
  reading: Reading,
) -> Outcome<Sensitivities> {
  claim is_measured(result, option.contract)

  // The nudges keep a tree's probabilities valid, so only an overflow can reject one.
  (:ok(for_vega), :ok(for_rho)) =
    (reading.livelier, reading.nudged) else return :rejected(:too_extreme)

  moving = trees.on_moving_part(option.contract, schedule)
  :ok(value) =
    value_of(option.contract, trees.unit(moving) * reading.root) else return :rejected(:too_extreme)

  // Gamma divides the values' rounding errors by the square of a move. Below this, they'd be all
  // that it showed.
  move = trees.move_of(option, steps)
  if moving.spot * move * move < 1e-14 * max(trees.unit(moving), value) {
    return :rejected(:too_extreme)
  }

  // Theta needs the tree's own node, since `value` may have been raised by many rounding errors.
  Tip { start, down, up, low, middle, high } =
    reading.tip.map((level, number) => trees.node(moving, move, level, number))

  // Dividing by an infinite price would give a slope of zero.
  if not (low.price.is_finite() and high.price.is_finite()) { return :rejected(:too_extreme) }

  delta = slope(down, up)
  gamma = (slope(middle, high) - slope(low, middle)) / ((high.price - low.price) / 2.0)

  // At an unchanged spot, the moving part gives up what the dividends gain by drawing nearer.
  nearer = if schedule.is_empty() { 0.0 } else { delta * schedule.gain_over_two(-reading.lead) }
  theta = (middle.value - start.value - nearer) / (2.0 * moving.years / F64(steps))
  vega = (for_vega - value) / (livelier_volatility(option, steps) - option.volatility)
  nudge = reading.nudged_rate - moving.rate
  rho = if reading.is_sure {
    // The slope over the nudge is the one at its middle.
    sure_rho(Contract { ..option.contract, rate: moving.rate + 0.5 * nudge }, steps)
  } else {
    (for_rho - value) / nudge
  }

  if not [delta, gamma, theta, vega, rho].all(x => x.is_finite()) { return :rejected(:too_extreme) }
  :ok(Sensitivities { value, delta, gamma, theta, vega, rho })
}

// An option that's sure to be exercised at expiry is worth the difference between the share and the
// strike, so the rate only discounts the strike and the dividends. That can be so small a part of
// its value that the difference of two trees would be mostly rounding.
fn sure_rho(contract: Contract, steps: Steps) -> F64 {
  Contract { right, strike, years, rate, dividend_yield, .. } = contract

  // A discount alone might not fit in a float, so it's added to a logarithm.
  by_strike = years * (strike.ln() - rate * years).exp()
  by_dividends = (Schedule.of(contract, steps).rate_risk.ln() - dividend_yield * years).exp()
  if right is :call { by_strike + by_dividends } else { -by_strike - by_dividends }
}

fn slope(a: Node, b: Node) -> F64 { (b.value - a.value) / (b.price - a.price) }
