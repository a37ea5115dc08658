// Works backward through a group of trees to their roots, with one tree in each lane.
//
// A node only matters if the share is likely enough to reach it, and then to get into the money.
// The others keep their values from a later step, so the work grows as steps^1.5 and not steps^2.

import ./grids { Grid, Range, Tops, TreeSteps, far, leap, node_under }
import ./rows { Row, larger, marks_of, row_of, smaller }
import ./trees { Trees }

// Returns the values at the roots of the trees that have no dividends.
pub inline fn roots(edit grid: Grid, trees: Trees, steps: TreeSteps) -> Row {
  tops(edit grid, trees, steps).tip.start
}

// Works each tree back to its top. The grid is only scratch space.
pub simd fn tops(edit grid: Grid, trees: Trees, steps: TreeSteps) -> Tops {
  paths = Paths { steps, bias: trees.bias, strike: trees.strike, band: trees.band }

  // The ranges are worked out ahead, since a leap would have to wait for its square roots.
  leaps = max(steps - 4, 0) / leap
  var ranges = List<Range>()
  ranges.reserve(leaps)
  for i in 1..=leaps { ranges.push(paths.range_at(steps - i * leap)) }

  grid.start(trees, steps, false)
  for range in ranges { grid.leap_back(range) }
  grid.finish(steps - leaps * leap)
}

// The paths through each tree that are likely enough to affect its value.
type Paths { steps: TreeSteps, bias: Row, strike: Row, band: Row }

// Returns the nodes that matter at a step.
//
// A path that's x levels from the mean after t steps is x / √t deviations out. If it then has to
// fall y levels to get into the money, in the u steps that are left, that's y / √u more. It matters
// if the squares of the two add up to less than the band's, which draws an ellipse from the root to
// the strike. In the money, only the first part counts.
inline fn Paths.range_at(self, step: Size) -> Range {
  (done, left, total) = (F64(step), F64(@steps - step), F64(@steps))
  (root, share) = (done.sqrt(), done / total)
  mean = row_of(lane => @bias[lane] * done)
  reach = row_of(lane => @band[lane] * root)

  // An upward drift doesn't count against getting into the money, as an option may be exercised
  // before it has had its effect.
  money = row_of(lane => @strike[lane] - mean[lane] - smaller(@bias[lane], 0.0) * left)
  slack = row_of(lane => @band[lane] * @band[lane] * total - money[lane] * money[lane])
  width = row_of(lane => (larger(slack[lane], 0.0) * (share * (1.0 - share))).sqrt())
  low = row_of(lane => {
    if money[lane] >= -reach[lane] { -reach[lane] } else { money[lane] * share - width[lane] }
  })

  high = row_of(lane => {
    if money[lane] >= reach[lane] { reach[lane] } else { money[lane] * share + width[lane] }
  })

  Range {
    lowest: marks_of(lane => node_under(larger(mean[lane] + low[lane], -done - 2.0) + 1.0, @steps)),
    highest: marks_of(lane => {
      is_worthless = (slack[lane] < 0.0) & (money[lane] < 0.0)
      if is_worthless {
        -far
      } else {
        node_under(smaller(mean[lane] + high[lane], done + 2.0) + 1.0, @steps)
      }
    }),
  }
}
