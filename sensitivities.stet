// How an option's value responds to the share's price, time, volatility and the rate.

part of pricer

// Each is per whole unit, so divide vega and rho by 100 for a percentage point, and theta by 365
// for a day.
pub data Sensitivities {
  value: F64,
  delta: F64,  // The change in value with the spot.
  gamma: F64,  // The change in delta with the spot.
  theta: F64,  // The change in value as time passes, in years.
  vega: F64,   // The change in value with the volatility.
  rho: F64,    // The change in value with the rate.
}

// Returns each option's value and sensitivities. It takes three trees for an option that may be
// exercised early or has dividends, and usually one for any other.
pub fn sensitivities(
  options: [Option],
  steps: Steps = default_steps,
) -> List<Outcome<Sensitivities>> {
  claim terminates

  // Each outcome was worked out for the option in the same position.
  claim result.size == options.size
  claim every i in 0..options.size {
    batches.is_answer_for(result[i], options[i], steps, sensitivities_of)
  }

  claim every i in 0..options.size { is_screened(options[i], steps, rejection_in(result[i])) }
  claim every i in 0..options.size {
    if result[i] is :ok(found) { is_sound_value(options[i].contract, found.value) }
  }

  batches.solve_in_order(options, :value, steps, sensitivities_of)
}

fn sensitivities_of(
  edit grid: Grid,
  group: Group,
  steps: Steps,
) -> [Outcome<Sensitivities>; lanes] {
  claim every lane in 0..lanes { is_screened(group[lane], steps, rejection_in(result[lane])) }
  claim every lane in 0..lanes {
    if result[lane] is :ok(all) { is_sound_value(group[lane].contract, all.value) }
  }

  found = Trees.of(group, steps)
  nudged = Nudged.of(group, found, steps)
  readings = found.by_kind(
    () => bare_readings(edit grid, group, found, nudged, steps),
    () => paying_readings(group, found, nudged, steps),
  )

  per_lane(lane => {
    if found.rejections[lane] is some(reason) { return :rejected(reason) }
    nudge = nudged.nudge_in(lane, group[lane].contract, found, steps)
    all = measure(group[lane], found.schedules[lane], steps, readings[lane], nudge)
    if all is some(measured) { :ok(measured) } else { :rejected(:too_extreme) }
  })
}

// What one option's trees gave. The numbers are in its tree's units.
type Reading {
  root: F64,
  tip: Tip<F64>,
  lead: Size = 0,          // The number of steps before now that the tip starts.
  livelier: Outcome<F64>,  // The value with a little more volatility.
  nudged: Outcome<F64>,    // The value at the nudged rate.
}

// Works through the trees of the options that have no dividends.
fn bare_readings(
  edit grid: Grid,
  group: Group,
  found: Trees,
  nudged: Nudged,
  steps: Steps,
) -> [Reading; lanes] {
  tops = rollback.tops(edit grid, found, steps)

  // The tree with more volatility also has two more steps, so that its nodes are at the same
  // prices. If they slid past the strike, vega would be off by several percent. It has no list of
  // dividends, since one that's ignored might count with those steps.
  livelier = per_lane(lane => Option {
    contract: trees.on_moving_part(group[lane].contract, found.schedules[lane]),
    volatility: livelier_volatility(group[lane], steps),
  })

  livelier_trees = Trees.of(livelier, steps + 2)
  livelier_roots = roots_near(edit grid, found, tops, steps, livelier_trees, 2)
  nudged_roots = roots_near(edit grid, found, tops, steps, nudged.trees, 0)

  per_lane(lane => Reading {
    root: tops.tip.start[lane],
    tip: tips.in_lane(tops.tip, lane),
    livelier: value_in(livelier_trees, lane, group[lane].contract, livelier_roots),
    nudged: value_in(nudged.trees, lane, group[lane].contract, nudged_roots),
  })
}

// Works through the trees of the options that have dividends. Vega's tree keeps their steps as well
// as their prices, since a last chance to exercise that moved in time would show as vega.
fn paying_readings(group: Group, found: Trees, nudged: Nudged, steps: Steps) -> [Reading; lanes] {
  Tips { now, earlier } = ladders.near_root(group, found, steps)
  livelier_roots = ladders.roots(group, found, steps, :livelier)
  nudged_roots = ladders.roots(nudged.group, nudged.trees, steps)

  per_lane(lane => {
    contract = group[lane].contract

    // Nodes after a drop have lost the chance to exercise before it, so they can't be read.
    is_imminent = contract.style is :american and found.schedules[lane].drops_by(2)
    Reading {
      root: now.start[lane],
      tip: tips.in_lane(if is_imminent { earlier } else { now }, lane),
      lead: if is_imminent { 2 } else { 0 },
      livelier: value_in(found, lane, contract, livelier_roots),
      nudged: value_in(nudged.trees, lane, contract, nudged_roots),
    }
  })
}

// Returns the volatility that has two more steps' variance.
fn livelier_volatility(option: Option, steps: Steps) -> F64 {
  option.volatility * (F64(steps + 2) / F64(steps)).sqrt()
}

// Returns the roots of `other`, whose prices are those of `known`, and which has `extra` more
// steps.
fn roots_near(
  edit grid: Grid,
  known: Trees,
  tops: Tops,
  steps: Steps,
  other: Trees,
  extra: Size,
) -> Row {
  require extra == 0 or extra == 2

  can_reweight = per_lane(lane => reweighting.applies(known, other, lane, steps))
  if not can_reweight.has(true) { return rollback.roots(edit grid, other, steps + extra) }

  reweighted = reweighting.roots(known, tops, steps, other, extra)
  if not can_reweight.has(false) { return reweighted }

  worked = rollback.roots(edit grid, other, steps + extra)
  per_lane(lane => if can_reweight[lane] { reweighted[lane] } else { worked[lane] })
}

// Returns none if floats can't hold an answer, or a number on the way to it.
fn measure(
  option: Option,
  schedule: Schedule,
  steps: Steps,
  reading: Reading,
  nudge: Nudge,
) -> Sensitivities? {
  claim if option.contract.flaw() is none and result is some(all) {
    is_sound_value(option.contract, all.value)
  }

  // The other trees' probabilities stay valid, so only an overflow can reject one of these.
  (:ok(livelier), :ok(nudged)) = (reading.livelier, reading.nudged) else return none

  moving = Option { ..option, contract: trees.on_moving_part(option.contract, schedule) }
  :ok(value) =
    value_of(option.contract, trees.unit(moving.contract) * reading.root) else return none
  if tips.loses_gamma(moving, steps, value) { return none }

  Slopes { delta, gamma, theta } =
    try tips.slopes(reading.tip, reading.lead, moving, schedule, steps)
  vega = (livelier - value) / (livelier_volatility(option, steps) - option.volatility)
  rho = nudge.rho(option.contract, steps, nudged - value)
  if not [delta, gamma, theta, vega, rho].all(x => x.is_finite()) { return none }
  Sensitivities { value, delta, gamma, theta, vega, rho }
}
