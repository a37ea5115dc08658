// How an option's value responds to the share's price, time, volatility and the rate.

part of pricer

// Each is per whole unit, so divide vega and rho by 100 for a percentage point, and theta by 365
// for a day.
pub data Sensitivities {
  value: F64,
  delta: F64,  // The change in value with the spot.
  gamma: F64,  // The change in delta with the spot.
  theta: F64,  // The change in value as time passes, in years.
  vega: F64,   // The change in value with the volatility.
  rho: F64,    // The change in value with the rate.
}

// Returns each option's value and sensitivities. It takes three trees for each option.
pub fn sensitivities(
  options: [Option],
  steps: Steps = default_steps,
) -> List<Outcome<Sensitivities>> {
  claim result.size == options.size
  tested claim every i in 0..options.size {
    if result[i] is :ok(found) { is_sound_value(options[i], found.value) }
  }

  batches.solve_in_order(ranks_of(options), positions => {
    var grid = Grid.new()
    batches.side_by_side(options, positions, group => sensitivities_of(edit grid, group, steps))
  })
}

fn sensitivities_of(
  edit grid: Grid,
  group: Group,
  steps: Steps,
) -> [Outcome<Sensitivities>; lanes] {
  // The tree with more volatility also has two more steps, so that its nodes are at the same
  // prices. If they slid past the strike, vega would be off by several percent.
  stretch = (F64(steps + 2) / F64(steps)).sqrt()
  livelier =
    per_lane(lane => Option { ..group[lane], volatility: group[lane].volatility * stretch })
  livelier_values = values_of(edit grid, livelier, steps + 2)

  // The rate's nudge is so small that skipping different nodes would show in rho.
  found = Trees.of(group, steps)
  nudged = per_lane(lane => with_nudged_rate(group[lane]))
  nudged_trees = Trees { ..Trees.of(nudged, steps), bias: found.bias, band: found.band }
  nudged_roots = rollback.tops(edit grid, nudged_trees, steps).root

  tops = rollback.tops(edit grid, found, steps)
  per_lane(lane => {
    if found.rejections[lane] is some(reason) { return :rejected(reason) }

    // The nudges keep a tree's probabilities valid, so only an overflow can reject one.
    option = group[lane]
    if nudged_trees.rejections[lane] is not none { return :rejected(:too_extreme) }
    :ok(nudged_value) =
      value_of(option.contract, nudged_roots[lane]) else return :rejected(:too_extreme)
    :ok(livelier_value) = livelier_values[lane] else return :rejected(:too_extreme)
    measure(
      option,
      steps,
      Top {
        root: tops.root[lane],
        first: [tops.first[0][lane], tops.first[1][lane]],
        second: [tops.second[0][lane], tops.second[1][lane], tops.second[2][lane]],
      },
      Nudge { by: livelier[lane].volatility - option.volatility, value: livelier_value },
      Nudge { by: nudged[lane].contract.rate - option.contract.rate, value: nudged_value },
    )
  })
}

// One lane of the trees' tops.
type Top { root: F64, first: [F64; 2], second: [F64; 3] }

// Moves the rate by a little, compared with what the value responds to. It goes toward the yield,
// since more drift might outrun the volatility.
fn with_nudged_rate(option: Option) -> Option {
  contract = option.contract
  nudge = 1e-5 * min(option.volatility / contract.years.sqrt(), 1.0 / contract.years)
  rate = contract.rate + if contract.rate > contract.dividend_yield { -nudge } else { nudge }
  Option { ..option, contract: Contract { ..contract, rate } }
}

// An option's value after one of its inputs has been changed a little.
type Nudge { by: F64, value: F64 }

fn measure(
  option: Option,
  steps: Steps,
  top: Top,
  volatility: Nudge,
  rate: Nudge,
) -> Outcome<Sensitivities> {
  contract = option.contract
  :ok(value) = value_of(contract, top.root) else return :rejected(:too_extreme)

  // Gamma divides the values' rounding errors by the square of a move. Below this, they'd be all
  // that it showed.
  move = trees.move_of(option, steps)
  if contract.spot * move * move < 1e-14 * max(trees.unit(contract), value) {
    return :rejected(:too_extreme)
  }

  down = trees.node(contract, move, -1, top.first[0])
  up = trees.node(contract, move, 1, top.first[1])
  low = trees.node(contract, move, -2, top.second[0])
  middle = trees.node(contract, move, 0, top.second[1])
  high = trees.node(contract, move, 2, top.second[2])

  delta = slope(down, up)
  gamma = (slope(middle, high) - slope(low, middle)) / ((high.price - low.price) / 2.0)
  theta = (middle.value - value) / (2.0 * contract.years / F64(steps))
  vega = (volatility.value - value) / volatility.by
  rho = (rate.value - value) / rate.by
  if not [delta, gamma, theta, vega, rho].all(x => x.is_finite()) { return :rejected(:too_extreme) }
  :ok(Sensitivities { value, delta, gamma, theta, vega, rho })
}

fn slope(a: Node, b: Node) -> F64 { (b.value - a.value) / (b.price - a.price) }
