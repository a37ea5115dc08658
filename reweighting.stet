// Values a tree from the top of another that has the same prices and nearly the same weights. That
// works where neither is exercised early, and saves working back through the second.
//
// Let A be a step back with the first tree's weights, and D take the node below from the node
// above. A step with the other weights is then s × (A + gD), for a scale s and a small g. By the
// binomial theorem, n of those are s^n times the sum of C(n, k) × g^k × D^k × A^(n - k), and A^(n -
// k) gives nodes that the first tree has near its top. The terms shrink so fast that a few are
// enough.

import ./grids { Tops }
import ./rows { Lane, Row, lanes, row_of, times, times_plus }
import ./trees { Trees }

// Returns true if `roots` is as good as working back through `other`.
pub fn applies(trees: Trees, other: Trees, lane: Lane, steps: Size) -> Bool {
  total = F64(steps)
  is_never_exercised = trees.is_never_exercised(other, lane, steps)

  // Differences are only small after enough steps that could each go either way.
  is_smooth = steps >= 64 and trees.bias[lane].abs() < 0.25
  is_never_exercised and is_smooth and (total * shift(trees, other, lane)).abs() < 0.075
}

inline fn scale(trees: Trees, other: Trees, lane: Lane) -> F64 {
  (other.up_weight[lane] + other.down_weight[lane])
    / (trees.up_weight[lane] + trees.down_weight[lane])
}

inline fn shift(trees: Trees, other: Trees, lane: Lane) -> F64 {
  other.up_weight[lane] / scale(trees, other, lane) - trees.up_weight[lane]
}

// Returns the values at the roots of `other`, which has `extra` more steps than `trees`.
pub simd fn roots(trees: Trees, tops: Tops, steps: Size, other: Trees, extra: Size) -> Row {
  require extra == 0 or extra == 2

  // As k falls, `nodes` goes back a step at a time, and Horner's rule adds each step to `sum`.
  terms = 4 + extra
  var nodes = [[0.0; lanes]; 7]
  for i in 0..=terms { nodes[i] = tops.fourth[i + 1 - extra / 2] }
  var sum = copy nodes
  total = F64(steps + extra)
  shifts = row_of(lane => shift(trees, other, lane))
  for k in reverse 0..terms {
    factor = row_of(lane => shifts[lane] * (total - F64(k)) / F64(k + 1))
    for i in 0..=k {
      nodes[i] = times_plus(trees.up_weight, nodes[i + 1], times(trees.down_weight, nodes[i]))
      sum[i] = times_plus(factor, row_of(lane => sum[i + 1][lane] - sum[i][lane]), nodes[i])
    }
  }

  row_of(lane => sum[0][lane] * (total * scale(trees, other, lane).ln()).exp())
}
