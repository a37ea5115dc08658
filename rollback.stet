// Works backward through a group of trees, with one tree in each lane.
//
// A grid has a row for each level, with level 0 in the middle. One step's nodes are on the even
// levels and the next step's are on the odd ones, so each step is computed in place.

import ./batches { Group, Row, lanes, per_lane }
import ./trees { Plan }

// A worthless node holds this in place of 0. Otherwise the values beside it would fade into
// subnormal floats, on which a processor is many times slower.
const floor = 1e-30

// Exercising has to win by this much. With no interest or dividends it ties with holding on deep in
// the money, and rounding errors would pick winners there at random.
const winning_margin = 1e-13

// The number of steps that one pass over the grid takes. It has to be even.
const leap = 4

// The values at a tree's root and in its first two steps, from the lowest level up.
pub data Top { root: F64, first: [F64; 2], second: [F64; 3] }

// Works each tree back to its top.
//
// Nodes outside the band are skipped, so the work grows as steps^1.5 and not as steps^2. They keep
// their values from a later step, and are too unlikely to be reached for that to matter.
pub fn tops(group: Group, steps: Size) -> [Top; lanes] {
  require steps >= 2

  Plan { band, can_tilt } = group[0].plan
  var grid = Grid.new(group, reach(band, steps) + 2 * leap + 1), step = steps
  if can_tilt { grid.tilt() }
  while step >= leap + 2 {
    decreases step

    step -= leap
    grid.leap_back(reach(band, step))
  }

  for last in reverse 2..step { grid.step_back(last) }
  second = [grid.row(-2), grid.row(0), grid.row(2)]
  grid.step_back(1)
  first = [grid.row(-1), grid.row(1)]
  grid.step_back(0)
  root = grid.row(0)

  per_lane(lane => Top {
    root: root[lane],
    first: [first[0][lane], first[1][lane]],
    second: [second[0][lane], second[1][lane], second[2][lane]],
  })
}

// The lowest and highest levels of one step at which exercising wins. It wins between them too,
// since what it pays is linear in the price, and the value of holding on is convex.
pub data Span { lowest: i32, highest: i32 }

// Returns each tree's span at each step before expiry. It visits every node, as the ones outside
// the band are part of the answer.
pub fn exercise_spans(group: Group, steps: Size) -> [List<Span?>; lanes] {
  var grid = Grid.new(group, steps)
  var spans = per_lane(_ => List<Span?>.filled(steps, none))
  for step in reverse 0..steps {
    (lowest, highest) = grid.step_back_watching(step)
    for lane in 0..lanes {
      if lowest[lane] <= highest[lane] {
        spans[lane][step] = Span {
          lowest: as_level(lowest[lane]),
          highest: as_level(highest[lane]),
        }
      }
    }
  }

  spans
}

fn as_level(x: F64) -> i32 { i32(x.to_int() else panic("a level is finite")) }

// Returns the highest of a step's levels that has to be computed.
fn reach(band: F64, step: Size) -> Size {
  levels = (band * F64(step).sqrt()).ceil().to_int() else panic("a band is finite")
  if levels >= step { step } else { levels + (step - levels) % 2 }
}

type Grid {
  up_weight: Row,
  down_weight: Row,
  tilted_by: Row? = none,
  middle: Size,
  values: List<Row>,
  exercise: List<Row>,  // What exercising early pays, which is the floor for a European option.
}

// Returns a grid at expiry, with the levels from -reach to reach.
simd fn Grid.new(group: Group, reach: Size) -> Grid {
  start = per_lane(lane => group[lane].start)
  rise = per_lane(lane => group[lane].move.exp())
  fall = per_lane(lane => (-group[lane].move).exp())
  may_exercise = per_lane(lane => if group[lane].is_american { 1.0 } else { 0.0 })

  var values = List<Row>.filled(2 * reach + 1, [0.0; lanes])
  var exercise = List<Row>.filled(2 * reach + 1, [0.0; lanes])
  var high = start, low = start
  for level in 0..=reach {
    values[reach + level] = payoff(high)
    values[reach - level] = payoff(low)
    high = times(high, rise)
    low = times(low, fall)
  }

  for at, row in values {
    exercise[at] = larger(times(row, may_exercise), [floor; lanes])
  }

  Grid {
    up_weight: per_lane(lane => group[lane].up_weight),
    down_weight: per_lane(lane => group[lane].down_weight),
    middle: reach,
    values,
    exercise,
  }
}

// Divides each level's rows by down_weight^level. That makes the weight of a down move 1, so that a
// node takes two instructions and not three.
simd fn Grid.tilt(edit self) {
  rise = per_lane(lane => 1.0 / @down_weight[lane])
  var high = [1.0; lanes], low = [1.0; lanes]
  for level in 1..=@middle {
    high = times(high, rise)
    low = times(low, @down_weight)
    @scale(@middle + level, high)
    @scale(@middle - level, low)
  }

  @up_weight = times(@up_weight, @down_weight)
  @tilted_by = @down_weight
  @down_weight = [1.0; lanes]
}

inline fn Grid.scale(edit self, at: Size, factor: Row) {
  @values[at] = times(@values[at], factor)
  @exercise[at] = times(@exercise[at], factor)
}

// Returns a level's values, with the tilt and the floor taken out.
fn Grid.row(self, level: Int) -> Row {
  per_lane(lane => {
    scale = if @tilted_by is some(weight) { weight[lane].powi(level) } else { 1.0 }
    value = @values[@middle + level][lane] * scale
    if value < 1e6 * floor { 0.0 } else { value }
  })
}

// Computes the nodes of `step` from those of the step after it.
simd fn Grid.step_back(edit self, step: Size) {
  for at in @middle - step..=@middle + step by 2 {
    held = times_plus(@up_weight, @values[at + 1], times(@down_weight, @values[at - 1]))
    @values[at] = larger(held, @exercise[at])
  }
}

// Takes a step back in a grid that isn't tilted, and returns the lowest and highest levels at which
// exercising wins. If there are none, the lowest is above the highest.
simd fn Grid.step_back_watching(edit self, step: Size) -> (Row, Row) {
  edit values = @values[@middle - step - 1..@middle + step + 2]
  exercise = @exercise[@middle - step - 1..@middle + step + 2]
  var up_weight = @up_weight, down_weight = @down_weight
  var lowest = [F64.infinity(); lanes], highest = [-F64.infinity(); lanes]
  var level = [-F64(step); lanes]
  for at in 1..values.size - 1 by 2 {
    held = times_plus(up_weight, values[at + 1], times(down_weight, values[at - 1]))
    values[at] = larger(held, exercise[at])
    for lane in 0..lanes {
      wins = exercise[at][lane] - held[lane] > winning_margin
      candidate = if wins { level[lane] } else { F64.infinity() }
      lowest[lane] = if lowest[lane] < candidate { lowest[lane] } else { candidate }
      highest[lane] = if wins { level[lane] } else { highest[lane] }
      level[lane] += 2.0
    }
  }

  (lowest, highest)
}

// Takes `leap` steps back at once, for the levels from -reach to reach.
simd fn Grid.leap_back(edit self, reach: Size) {
  // Each branch gets its own copy of the loop, with no test inside.
  if @tilted_by is not none { @sweep(reach, true) } else { @sweep(reach, false) }
}

// Each row that's read goes through all the steps before one is written. At each step it meets the
// row that came before it, which is waiting in a register.
inline fn Grid.sweep(edit self, reach: Size, is_tilted: Bool) {
  (from, to) = (@middle - reach - 2 * leap, @middle + reach + leap + 1)
  edit values = @values[from..to]
  exercise = @exercise[from..to]
  var up_weight = @up_weight, down_weight = @down_weight
  var below = [[0.0; lanes]; leap]
  for at in leap..values.size by 2 {
    var above = values[at]
    for back in 0..leap {
      from_below = if is_tilted { below[back] } else { times(down_weight, below[back]) }
      held = times_plus(up_weight, above, from_below)
      below[back] = above
      above = larger(held, exercise[at - back - 1])
    }

    // The first few rows only fill `below`.
    if at >= 3 * leap { values[at - leap] = above }
  }
}

inline fn payoff(prices: Row) -> Row {
  var gains = [0.0; lanes]
  for lane in 0..lanes { gains[lane] = 1.0 - prices[lane] }
  larger(gains, [floor; lanes])
}

inline fn times(a: Row, b: Row) -> Row {
  var out = [0.0; lanes]
  for lane in 0..lanes { out[lane] = a[lane] * b[lane] }
  out
}

inline fn times_plus(a: Row, b: Row, c: Row) -> Row {
  var out = [0.0; lanes]
  for lane in 0..lanes { out[lane] = a[lane].mul_add(b[lane], c[lane]) }
  out
}

// This is one instruction. `max` would take several, to order zeros and pass on NaNs.
inline fn larger(a: Row, b: Row) -> Row {
  var out = [0.0; lanes]
  for lane in 0..lanes {
    out[lane] = if a[lane] > b[lane] { a[lane] } else { b[lane] }
  }

  out
}
