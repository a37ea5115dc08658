// Follows the exercise boundary of one-sided trees back from expiry, and only visits the nodes that
// are close enough to affect it.
//
// The highest level at which exercising wins can only move by one level in a step, so that takes
// one bit. It can't fall further, since a node wins if both that it leads to do. It can't rise
// further, since a level that wins also does at every later step.

import ./contracts { Steps }
import ./grids { Grid, Range, far, leap, node_under }
import ./rows { Lane, Marks, Row, greatest, lanes, larger, marks_of, per_lane, row_of, smaller }
import ./trees { Trees }

// The highest level at which exercising wins, at each step of one tree. It's only exact where the
// share can reach it. Elsewhere, it's just beyond reach on the same side.
pub type Trail {
  at_expiry: i32,
  is_due: Bool,  // Exercising wins at the root.

  // There's a bit for each step, from the last to the first, which is set if its level is above
  // the next step's. Words at the end that would be zero are left out.
  rises: List<u16>,
}

// Returns true if floats, which reach to about e^±708, can hold the price where a trail starts.
// That's up to three levels under the edge, which is at most a factor of e^28 under the strike.
pub fn can_start(trees: Trees, lane: Lane, steps: Steps) -> Bool {
  smaller(trees.strike[lane].abs() + 3.0, F64(steps)) * trees.move[lane] < 680.0
}

// Returns each tree's trail. Exercising never wins in that of a tree which isn't one-sided.
pub fn of(edit grid: Grid, trees: Trees, steps: Steps) -> [Trail; lanes] {
  at_expiry = marks_of(lane => {
    out_of_reach = -steps - 2
    if trees.region[lane] is not :one_sided { return i32(out_of_reach) }
    i32((2 * Int(node_under(trees.edge[lane], steps)) + steps % 2).clamp(out_of_reach, steps))
  })

  leaps = follow(edit grid, trees, steps, at_expiry)
  per_lane(lane => {
    size = (leaps.find_last_where(rises => rises[lane] != 0) else -1) + 1
    var trail = Trail {
      at_expiry: at_expiry[lane],
      is_due: false,
      rises: List.filled_by(size, i => leaps[i][lane]),
    }

    trail.is_due = trail.level(steps) >= 0
    trail
  })
}

pub fn Trail.is_due_now(self) -> Bool { @is_due }

// Returns the level at `back` steps before expiry.
pub fn Trail.level(self, back: Size) -> Int {
  var count = 0
  for word in @rises.first_items(back / leap) { count += word.count_ones() }
  if @rises.get(back / leap) is some(word) {
    count += (Int(word) & ((1 << (back % leap)) - 1)).count_ones()
  }

  Int(@at_expiry) + 2 * count - back
}

// Returns the level at each step where the share can reach a winning level, latest first. Those
// steps come last, since the share's reach grows as fast as a trail can move.
pub fn Trail.levels_in_reach(self, steps: Steps) -> List<i32> {
  claim are_in_reach(result, steps)

  if @at_expiry < -steps { return [] }

  var levels = List<i32>.filled(steps, 0), level = Int(@at_expiry), word = 0
  for back in 0..steps {
    if back % leap == 0 { word = Int(@rises.get(back / leap) else 0) }
    level += 2 * (word & 1) - 1
    word >>= 1
    step = steps - 1 - back
    if level < -step {
      levels.truncate(back)
      break
    }

    levels[back] = i32(min(level, step))
  }

  levels
}

pub spec fn are_in_reach(levels: [i32], steps: Steps) -> Bool {
  levels.size <= steps and every back, level in levels { back - steps < level < steps - back }
}

// Returns the bits for each leap, until no trail is in reach. The last leap may pass the root.
simd fn follow(
  edit grid: Grid,
  trees: Trees,
  steps: Steps,
  at_expiry: Marks,
) -> List<[u16; lanes]> {
  var leaps = List<[u16; lanes]>()
  is_followed = per_lane(lane => is_in_reach(at_expiry[lane], steps))
  if not is_followed.has(true) { return leaps }

  // The grid's level 0 is put at the start of each trail, so that they run side by side.
  shift =
    row_of(lane => if is_followed[lane] { F64(Int(at_expiry[lane]) - steps % 2) } else { 0.0 })
  shifted = Trees {
    ..trees,
    start: row_of(lane => trees.start[lane] * (shift[lane] * trees.move[lane]).exp()),
    strike: row_of(lane => trees.strike[lane] - shift[lane]),
    region: per_lane(lane => if is_followed[lane] { :one_sided } else { :empty }),
    edge: row_of(lane => if is_followed[lane] {
      trees.edge[lane] - shift[lane]
    } else {
      -F64.infinity()
    }),
  }

  grid.start(shifted, steps, true)
  leaps.reserve(steps.ceil_div(leap))

  var winners = marks_of(_ => 0), step: Int = steps
  while step > 0 {
    invariant every lane in 0..lanes { step - steps <= winners[lane] <= steps - step }

    levels = row_of(lane => 2.0 * F64(winners[lane]) + F64(steps % 2))
    is_live = marks_of(lane => {
      level = levels[lane] + shift[lane]
      i32(is_followed[lane] & (-F64(step) <= level) & (level < F64(step)))
    })

    if greatest(is_live) == 0 { break }
    step -= leap
    highest = highest_that_matter(shifted, shift, levels, step, steps)
    range = Range {
      lowest: marks_of(_ => -far),
      highest: marks_of(lane => if is_live[lane] != 0 { highest[lane] } else { -far }),
    }

    rises = grid.leap_back_watching(range, edit winners)
    var bits = [u16(0); lanes]
    for lane in 0..lanes {
      bits[lane] = if is_live[lane] != 0 { u16(rises[lane]) } else { 0 }
    }

    leaps.push(bits)
  }

  leaps
}

inline fn is_in_reach(level: Int, step: Size) -> Bool { (-step <= level) & (level < step) }

// Returns the highest node at a step that could affect a trail, which was at `levels` a leap later.
// It's the top of rollback.stet's ellipse, drawn from the earliest node that the trail could have.
// The band is wider, since a decision needs a thousand times the precision of a value.
inline fn highest_that_matter(
  trees: Trees,
  shift: Row,
  levels: Row,
  step: Int,
  steps: Steps,
) -> Marks {
  left = F64(steps - step)
  marks_of(lane => {
    origin = levels[lane] + 1.0
    done = larger(F64(step) + smaller(origin + shift[lane], 0.0), 0.0)
    share = done / (done + left)
    squared_band = trees.band[lane] * trees.band[lane] + 14.0
    mean = origin + larger(trees.bias[lane], 0.0) * done
    money = larger(trees.strike[lane] - mean - smaller(trees.bias[lane], 0.0) * left, 0.0)
    is_in_money = money * money >= squared_band * done
    slack = (squared_band * (done + left) - money * money) * share * (1.0 - share)
    width = (if is_in_money { squared_band * done } else { slack }).sqrt()
    high = mean + width + if is_in_money { 0.0 } else { money * share }
    node_under(smaller(high, origin + done) + 3.0, steps)
  })
}
