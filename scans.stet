// Finds where exercising wins, by visiting every node of a group's trees.
//
// There's a row for each level, with level 0 in the middle. One step's nodes are on the even levels
// and the next step's are on the odd ones, so each step is computed in place.

import ./contracts { Steps }
import ./openings { Opening, Winners }
import ./rows { Row, lanes, larger, per_lane, row_of, times, times_plus }
import ./trees { Trees, winning_margin }

// Returns each tree's opening at each step before expiry.
pub simd fn of(trees: Trees, steps: Steps) -> [List<Opening?>; lanes] {
  claim every lane in 0..lanes { result[lane].size == steps }

  var values = payoffs(trees, steps)
  exercise = values.map(row => row_of(lane => if trees.region[lane] is :empty {
    trees.least_payoff[lane]
  } else {
    row[lane]
  }))

  var found = per_lane(_ => List<Opening?>.filled(steps, none))
  for step in reverse 0..steps {
    (from, to) = (steps - step - 1, steps + step + 2)
    winners = step_back(trees, edit values[from..to], exercise[from..to])
    for lane in 0..lanes {
      if winners.opening(lane) is some(opening) { found[lane][step] = opening }
    }
  }

  found
}

inline fn payoffs(trees: Trees, steps: Steps) -> List<Row> {
  claim result.size == 2 * steps + 1

  rise = trees.rise
  fall = row_of(lane => 1.0 / trees.rise[lane])
  var values = List<Row>.filled(2 * steps + 1, [0.0; lanes])
  var high = trees.start, low = high
  for level in 0..=steps {
    values[steps + level] = row_of(lane => larger(1.0 - high[lane], trees.least_payoff[lane]))
    values[steps - level] = row_of(lane => larger(1.0 - low[lane], trees.least_payoff[lane]))
    (high, low) = (times(high, rise), times(low, fall))
  }

  values
}

// Takes the levels of one step, and computes those between them. Returns where exercising wins.
inline fn step_back(trees: Trees, edit values: [Row], exercise: [Row]) -> Winners {
  require exercise.size == values.size, values.size <= i32.max_value()

  // Without `abs`, the compiler would load the weights for each node.
  up_weight = row_of(lane => trees.up_weight[lane].abs())
  down_weight = row_of(lane => trees.down_weight[lane].abs())
  var winners = Winners.new()
  for at in 1..values.size - 1 by 2 {
    level = i32(at - values.size / 2)
    held = times_plus(up_weight, values[at + 1], times(down_weight, values[at - 1]))
    values[at] = row_of(lane => larger(held[lane], exercise[at][lane]))
    winners.add(level, lane => exercise[at][lane] - held[lane] > winning_margin)
  }

  winners
}
