// How an option's value responds to the share's price, time, volatility and the rate.

part of pricer

// Each is per whole unit, so divide vega and rho by 100 for a percentage point, and theta by 365
// for a day.
pub data Sensitivities {
  value: F64,
  delta: F64,  // The change in value with the spot.
  gamma: F64,  // The change in delta with the spot.
  theta: F64,  // The change in value as time passes, in years.
  vega: F64,   // The change in value with the volatility.
  rho: F64,    // The change in value with the rate.
}

// Returns each option's value and sensitivities. It takes three trees for an option that may be
// exercised early, and usually one for any other.
pub fn sensitivities(
  options: [Option],
  steps: Steps = default_steps,
) -> List<Outcome<Sensitivities>> {
  claim terminates

  // Each outcome was worked out for the option in the same position.
  claim result.size == options.size
  claim every i in 0..options.size {
    batches.is_answer_for(result[i], options[i], steps, sensitivities_of)
  }

  claim every i in 0..options.size { is_screened(options[i], steps, rejection_in(result[i])) }
  claim every i in 0..options.size {
    if result[i] is :ok(found) { is_sound_value(options[i].contract, found.value) }
  }

  batches.solve_in_order(options, likeness.ranks, steps, sensitivities_of)
}

fn sensitivities_of(
  edit grid: Grid,
  group: Group,
  steps: Steps,
) -> [Outcome<Sensitivities>; lanes] {
  claim every lane in 0..lanes { is_screened(group[lane], steps, rejection_in(result[lane])) }
  claim every lane in 0..lanes {
    if result[lane] is :ok(all) { is_sound_value(group[lane].contract, all.value) }
  }

  found = Trees.of(group, steps)
  tops = rollback.tops(edit grid, found, steps)

  // The tree with more volatility also has two more steps, so that its nodes are at the same
  // prices. If they slid past the strike, vega would be off by several percent.
  stretch = (F64(steps + 2) / F64(steps)).sqrt()
  livelier =
    per_lane(lane => Option { ..group[lane], volatility: group[lane].volatility * stretch })
  livelier_trees = Trees.of(livelier, steps + 2)
  livelier_roots = roots_near(edit grid, found, tops, steps, livelier_trees, 2)

  // The rate's nudge is so small that skipping different nodes would show in rho.
  nudged = per_lane(lane => with_nudged_rate(group[lane]))
  nudged_trees = Trees { ..Trees.of(nudged, steps), bias: found.bias, band: found.band }
  nudged_roots = roots_near(edit grid, found, tops, steps, nudged_trees, 0)

  per_lane(lane => {
    if found.rejections[lane] is some(reason) { return :rejected(reason) }

    // The nudges keep a tree's probabilities valid, so only an overflow can reject one.
    option = group[lane]
    livelier_value = value_in(livelier_trees, lane, option.contract, livelier_roots)
    nudged_value = value_in(nudged_trees, lane, option.contract, nudged_roots)
    match (livelier_value, nudged_value) {
      (:ok(for_vega), :ok(for_rho)) => measure(
        option,
        steps,
        tops,
        lane,
        Nudge { by: livelier[lane].volatility - option.volatility, value: for_vega },
        Nudge { by: nudged[lane].contract.rate - option.contract.rate, value: for_rho },
      )
      else => :rejected(:too_extreme)
    }
  })
}

// Returns the roots of `other`, whose prices are those of `known`, and which has `extra` more
// steps.
fn roots_near(
  edit grid: Grid,
  known: Trees,
  tops: Tops,
  steps: Steps,
  other: Trees,
  extra: Size,
) -> Row {
  require extra == 0 or extra == 2

  can_reweight = per_lane(lane => reweighting.applies(known, other, lane, steps))
  if not can_reweight.has(true) { return rollback.tops(edit grid, other, steps + extra).root }

  reweighted = reweighting.roots(known, tops, steps, other, extra)
  if not can_reweight.has(false) { return reweighted }

  worked = rollback.tops(edit grid, other, steps + extra).root
  per_lane(lane => if can_reweight[lane] { reweighted[lane] } else { worked[lane] })
}

// Moves the rate by a little, compared with what the value responds to. It goes toward the yield,
// since more drift might outrun the volatility. But it never passes the yield, since with no
// dividends an American option's value bends sharply there.
fn with_nudged_rate(option: Option) -> Option {
  contract = option.contract
  nudge = 1e-5 * min(option.volatility / contract.years.sqrt(), 1.0 / contract.years)
  drift = contract.rate - contract.dividend_yield
  outward = if drift < 0.0 { -nudge } else { nudge }
  rate = contract.rate + if drift.abs() > nudge { -outward } else { outward }
  Option { ..option, contract: Contract { ..contract, rate } }
}

// An option's value after one of its inputs has been changed a little.
type Nudge { by: F64, value: F64 }

fn measure(
  option: Option,
  steps: Steps,
  tops: Tops,
  lane: Lane,
  volatility: Nudge,
  rate: Nudge,
) -> Outcome<Sensitivities> {
  claim result is :ok(_) | :rejected(:too_extreme)
  claim if option.contract.flaw() is none and result is :ok(all) {
    is_sound_value(option.contract, all.value)
  }

  contract = option.contract
  :ok(value) =
    value_of(contract, trees.unit(contract) * tops.root[lane]) else return :rejected(:too_extreme)

  // Gamma divides the values' rounding errors by the square of a move. Below this, they'd be all
  // that it showed.
  move = trees.move_of(option, steps)
  if contract.spot * move * move < 1e-14 * max(trees.unit(contract), value) {
    return :rejected(:too_extreme)
  }

  // Theta needs the tree's own root, since `value` may have been raised by many rounding errors.
  root = trees.node(contract, move, 0, tops.root[lane])
  down = trees.node(contract, move, -1, tops.first[0][lane])
  up = trees.node(contract, move, 1, tops.first[1][lane])
  low = trees.node(contract, move, -2, tops.second[0][lane])
  middle = trees.node(contract, move, 0, tops.second[1][lane])
  high = trees.node(contract, move, 2, tops.second[2][lane])

  // Dividing by an infinite price would give a slope of zero.
  if not (low.price.is_finite() and high.price.is_finite()) { return :rejected(:too_extreme) }

  delta = slope(down, up)
  gamma = (slope(middle, high) - slope(low, middle)) / ((high.price - low.price) / 2.0)
  theta = (middle.value - root.value) / (2.0 * contract.years / F64(steps))
  vega = (volatility.value - value) / volatility.by
  rho = (rate.value - value) / rate.by
  if not [delta, gamma, theta, vega, rho].all(x => x.is_finite()) { return :rejected(:too_extreme) }
  :ok(Sensitivities { value, delta, gamma, theta, vega, rho })
}

fn slope(a: Node, b: Node) -> F64 { (b.value - a.value) / (b.price - a.price) }
