// Finds where exercising wins, by visiting every node of a group's trees.
//
// There's a row for each level, with level 0 in the middle. One step's nodes are on the even levels
// and the next step's are on the odd ones, so each step is computed in place.

import ./contracts { Steps }
import ./rows { Marks, Row, lanes, larger, per_lane, row_of, times, times_plus }
import ./trees { Trees, winning_margin }

// The lowest and highest levels of one step at which exercising wins. It wins between them too,
// since what it pays is linear in the price, and the value of holding on is convex.
pub data Span { lowest: i32, highest: i32 }

// Returns each tree's span at each step before expiry.
pub fn of(trees: Trees, steps: Steps) -> [List<Span?>; lanes] {
  claim every lane in 0..lanes { result[lane].size == steps }

  var values = payoffs(trees, steps)
  exercise = values.map(row => row_of(lane => if trees.region[lane] is :empty {
    trees.least_payoff[lane]
  } else {
    row[lane]
  }))

  var spans = per_lane(_ => List<Span?>.filled(steps, none))
  for step in reverse 0..steps {
    (from, to) = (steps - step - 1, steps + step + 2)
    (lowest, highest) = step_back(trees, edit values[from..to], exercise[from..to])
    for lane in 0..lanes {
      if lowest[lane] <= highest[lane] {
        spans[lane][step] = Span { lowest: lowest[lane], highest: highest[lane] }
      }
    }
  }

  spans
}

simd fn payoffs(trees: Trees, steps: Steps) -> List<Row> {
  claim result.size == 2 * steps + 1

  rise = trees.rise
  fall = row_of(lane => 1.0 / trees.rise[lane])
  var values = List<Row>.filled(2 * steps + 1, [0.0; lanes])
  var high = trees.start, low = high
  for level in 0..=steps {
    values[steps + level] = row_of(lane => larger(1.0 - high[lane], trees.least_payoff[lane]))
    values[steps - level] = row_of(lane => larger(1.0 - low[lane], trees.least_payoff[lane]))
    (high, low) = (times(high, rise), times(low, fall))
  }

  values
}

// Takes the levels of one step, and computes those between them. Returns the lowest and highest at
// which exercising wins. If there are none, the lowest is above the highest.
simd fn step_back(trees: Trees, edit values: [Row], exercise: [Row]) -> (Marks, Marks) {
  require exercise.size == values.size, values.size <= i32.max_value()

  // Without `abs`, the compiler would load the weights for each node.
  up_weight = row_of(lane => trees.up_weight[lane].abs())
  down_weight = row_of(lane => trees.down_weight[lane].abs())
  var lowest = [i32.max_value(); lanes], highest = [i32.min_value(); lanes]
  for at in 1..values.size - 1 by 2 {
    level = i32(at - values.size / 2)
    held = times_plus(up_weight, values[at + 1], times(down_weight, values[at - 1]))
    values[at] = row_of(lane => larger(held[lane], exercise[at][lane]))
    for lane in 0..lanes {
      wins = exercise[at][lane] - held[lane] > winning_margin
      lowest[lane] = min(lowest[lane], if wins { level } else { i32.max_value() })
      highest[lane] = if wins { level } else { highest[lane] }
    }
  }

  (lowest, highest)
}
