// Works backward through a group of trees whose shares pay cash dividends, with one in each lane.
//
// What exercising pays changes at every step, and its boundary can stop and start again. So this
// goes a step at a time, and assumes nothing about where exercising wins. As in grids.stet, each
// lane has its own range of nodes to update, so its numbers never depend on its neighbors.

import ./contracts { Steps }
import ./grids { Range, far }
import ./openings { Opening, Winners }
import ./payoffs { Payoff, Payoffs, stretch }
import ./rows {
  Row, greatest, lanes, larger, least, marks_of, per_lane, row_of, smaller, times, times_plus,
}
import ./tips { Tip }
import ./trees { Group, Trees, without_floor }

// A livelier tree has two more steps' variance, spread evenly over the same steps.
pub type Variance = given | livelier

// Returns the values at the roots of the trees that have dividends.
pub simd fn roots(group: Group, trees: Trees, steps: Steps, variance: Variance = :given) -> Row {
  // Each branch gets its own copy of the loops, with no test inside.
  match variance {
    :given => walk_to_roots(group, trees, steps, :value)
    :livelier => walk_to_roots(group, trees, steps, :livelier)
  }
}

inline fn walk_to_roots(group: Group, trees: Trees, steps: Steps, task: Task) -> Row {
  var root = [0.0; lanes]
  walk(group, trees, steps, 0, task, (step, ladder) => {
    if step == 0 { root = ladder.whole_value(0) }
  })

  root
}

// The tip that starts at the root, and the one that starts two steps before now, in trees that are
// carried back that far with the same dividends.
pub data Tips { now: Tip<Row>, earlier: Tip<Row> }

pub simd fn near_root(group: Group, trees: Trees, steps: Steps) -> Tips {
  blank = Tip.filled([0.0; lanes])
  var now = blank, earlier = blank
  walk(group, trees, steps, -2, :value, (step, ladder) => {
    if step <= 2 {
      ladder.copy_into(edit now, step)
      ladder.copy_into(edit earlier, step + 2)
    }
  })

  Tips { now, earlier }
}

pub data DatedOpening { step: i32, opening: Opening }

// Returns the openings of the trees that have dividends, latest first. Exercising may win wherever
// the share can get to, so this only skips the nodes that are far out of the money.
pub simd fn dated_openings(
  group: Group,
  trees: Trees,
  steps: Steps,
) -> [List<DatedOpening>; lanes] {
  var found = per_lane(_ => List<DatedOpening>())
  walk(group, trees, steps, 0, :watch, (step, ladder) => {
    for lane in 0..lanes {
      if ladder.winners.opening(lane) is some(opening) {
        found[lane].push(DatedOpening { step: i32(step), opening })
      }
    }
  })

  found
}

type Task = value | livelier | watch

// Shows `visit` each step, from expiry back to `earliest`.
inline fn walk(
  group: Group,
  trees: Trees,
  steps: Steps,
  earliest: Int,
  task: Task,
  visit: fn(Int, Ladder),
) {
  proved require -2 <= earliest <= 0

  var payoffs = Payoffs.of(group, trees, steps)
  paths = Paths.of(trees, payoffs.least_shares, steps, task is :watch)
  var ladder = Ladder.at_expiry(trees, payoffs.least_shares, paths.furthest, steps)
  visit(steps, ladder)

  var route = paths.route_before(steps)
  for step in reverse earliest..steps {
    invariant ladder.is_built() and ladder.middle == paths.furthest + 2
    invariant route.is_within(paths.furthest)

    if step % stretch == stretch - 1 { route = paths.route_before(step + 1) }
    nodes = if task is :watch { route.in_reach_at(step) } else { route }
    ladder.step_back(payoffs.next(step), nodes, task)
    visit(step, ladder)
  }
}

// The paths through each tree that are likely enough to affect its value.
//
// By Hoeffding's inequality, the chance of being z deviations above the mean at a step is at most
// e^(-z² / 2), and so is that of being as far below. A node that's skipped is off by at most the
// tree's grown unit. `band` makes the sum of that over all the steps 2e-15, which is less than
// rounding is allowed even in gamma.
type Paths {
  steps: Steps,
  band: F64,
  bias: Row,
  is_watched: Bool,  // Every node that the share can reach matters, however unlikely it is.
  money: Row,        // Exercising never pays above this level.
  furthest: Furthest,
}

// No range goes further than this from node 0.
type Furthest = Int where 1 <= it <= far

inline fn Paths.of(trees: Trees, least_shares: Row, steps: Steps, is_watched: Bool) -> Paths {
  band = (2.0 * (1e15 * F64(steps)).ln()).sqrt()

  // A lane with no dividends, as a rejected option's is, isn't read. It follows one that has some,
  // since nodes that aren't in every lane's range take longer.
  guide = trees.schedules.find_where(it => not it.is_empty()) else 0
  followed = per_lane(lane => if trees.schedules[lane].is_empty() { guide } else { lane })
  biases = row_of(lane => trees.bias[followed[lane]])
  money = row_of(lane => {
    trees.strike[lane] - larger(least_shares[lane], 0.0).ln() / trees.move[lane]
  })

  var drift = if is_watched { 1.0 } else { 0.0 }
  for bias in biases { drift = larger(bias.abs(), drift) }
  Paths {
    steps,
    band,
    bias: biases,
    is_watched,
    money: row_of(lane => money[followed[lane]]),
    furthest: (0.5 * (drift * F64(steps) + reach(band, steps)) + 2.0).to_int_clamped(1, far),
  }
}

// Returns how many levels from its mean a path may be, after some steps.
inline fn reach(band: F64, steps: Int) -> F64 { band * F64(steps).sqrt() + 4.0 }

// Returns the nodes that matter in the stretch before a step. The share has to be likely enough to
// reach them, and to get into the money from there.
inline fn Paths.route_before(self, step: Size) -> Route {
  claim result.is_within(@furthest)

  first = max(step - stretch, 0)
  (earliest, latest, left) = (F64(first), F64(step), F64(@steps - first))
  (from_root, from_money) = (reach(@band, step), reach(@band, @steps - first))
  range = Range {
    lowest: marks_of(lane => {
      mean = smaller(@bias[lane] * earliest, @bias[lane] * latest)
      @node_at((if @is_watched { -latest } else { mean }) - from_root)
    }),
    highest: marks_of(lane => {
      mean = larger(@bias[lane] * earliest, @bias[lane] * latest)
      likely = (if @is_watched { latest } else { mean }) + from_root
      @node_at(smaller(@money[lane] - smaller(@bias[lane], 0.0) * left + from_money, likely))
    }),
  }

  Route.of(range)
}

inline fn Paths.node_at(self, level: F64) -> i32 {
  claim -@furthest <= result <= @furthest

  i32((0.5 * level).floor().to_int_clamped(-@furthest, @furthest))
}

// The nodes that a step goes through, for all the lanes at once. `end` is just past them.
type Route {
  range: Range,
  first: Int,
  shared_first: Int,  // From here to `shared_end`, each node is in every lane's range.
  shared_end: Int,
  end: Int,
}

spec fn Route.is_within(self, furthest: Int) -> Bool {
  -furthest <= @first <= @shared_first <= @shared_end <= @end <= furthest + 1
}

inline fn Route.of(range: Range) -> Route {
  first = least(range.lowest)
  end = max(greatest(range.highest) + 1, first)
  shared_first = greatest(range.lowest).clamp(first, end)
  shared_end = (least(range.highest) + 1).clamp(shared_first, end)
  Route { range, first, shared_first, shared_end, end }
}

// Returns the part of the route that the share can have reached by a step.
inline fn Route.in_reach_at(self, step: Int) -> Route {
  proved require @is_within(far) and step <= far
  claim result.is_within(far) and @first <= result.first and result.end <= @end

  first = (-((step + 1) / 2)).clamp(@first, @end)
  end = (step / 2 + 1).clamp(first, @end)
  shared_first = @shared_first.clamp(first, end)
  Route { ..self, first, shared_first, shared_end: @shared_end.clamp(shared_first, end), end }
}

// Two steps of the trees. Node n is at level 2n in an even step, and at 2n + 1 in an odd one.
type Ladder {
  up_weight: Row,
  down_weight: Row,
  livelier_weights: [Row; 4],
  middle: Size,    // The position of node 0 in each list.
  money_end: Int,  // Exercising never pays at this node or above it, in any lane.
  parity: Size,    // That of the step that's `now`.
  now: Rung,
  other: Rung,
  sure: Row = [0.0; lanes],
  winners: Winners = Winners.new(),  // Where exercising wins now, if that's watched.
}

spec fn Ladder.is_built(self) -> Bool {
  size = 2 * @middle + 1
  3 <= @middle <= far + 2
    and @parity <= 1
    and @now.prices.size == size
    and @now.values.size == size
    and @other.prices.size == size
    and @other.values.size == size
}

// The nodes of all the even steps, or of all the odd ones.
type Rung { prices: List<Row>, values: List<Row> }

inline fn Ladder.at_expiry(
  trees: Trees,
  least_shares: Row,
  furthest: Furthest,
  steps: Steps,
) -> Ladder {
  claim result.is_built() and result.middle == furthest + 2

  middle = furthest + 2
  parity = steps % 2
  (now, other) = (Rung.at_expiry(trees, middle, parity), Rung.at_expiry(trees, middle, 1 - parity))

  // This has to round as a payoff does, or a neighbor could decide whether a tiny gain is taken.
  last_paying = (if parity == 0 { now.prices[..] } else { other.prices[..] }).find_last_where(
    prices => {
      paid = row_of(lane => (-least_shares[lane]).mul_add(prices[lane], 1.0))
      paid.any(it => it > 0.0)
    }
  )

  Ladder {
    up_weight: trees.up_weight,
    down_weight: trees.down_weight,
    livelier_weights: livelier_weights(trees, steps),
    middle,
    money_end: (last_paying else -1) + 1 - middle,
    parity,
    now,
    other,
  }
}

// Returns the weights of the levels -3, -1, 1 and 3 away, in a step that has one chance in `steps`
// of two more moves. Those take no time, so they have no drift and no discount.
inline fn livelier_weights(trees: Trees, steps: Steps) -> [Row; 4] {
  up_chance = row_of(lane => 1.0 / (1.0 + trees.rise[lane]))
  rise = row_of(lane => up_chance[lane] * up_chance[lane] / F64(steps))
  fall = row_of(lane => (1.0 - up_chance[lane]) * (1.0 - up_chance[lane]) / F64(steps))
  stay = row_of(lane => 1.0 - rise[lane] - fall[lane])
  (up, down) = (trees.up_weight, trees.down_weight)
  [
    times(down, fall),
    times_plus(down, stay, times(up, fall)),
    times_plus(up, stay, times(down, rise)),
    times(up, rise),
  ]
}

// Prices go outward from level 0, so that rounding doesn't depend on the size of the lists.
inline fn Rung.at_expiry(trees: Trees, middle: Size, parity: Size) -> Rung {
  proved require middle <= 2 * far
  claim result.prices.size == 2 * middle + 1 and result.values.size == 2 * middle + 1

  var prices = List<Row>.filled(2 * middle + 1, [0.0; lanes])
  fall = row_of(lane => 1.0 / trees.rise[lane])
  var high = if parity == 0 { trees.start } else { times(trees.start, trees.rise) }
  var low = high
  for node in 0..=middle {
    prices[middle + node] = ordinary(high)
    prices[middle - node] = ordinary(low)
    (high, low) = (times(times(high, trees.rise), trees.rise), times(times(low, fall), fall))
  }

  values = prices.map(row => row_of(lane => larger(1.0 - row[lane], trees.least_payoff[lane])))
  Rung { prices, values }
}

// An infinite price would spoil a payoff that has no shares, and a subnormal one would be slow.
inline fn ordinary(prices: Row) -> Row {
  row_of(lane => {
    if prices[lane] < F64.smallest_normal() { 0.0 } else { smaller(prices[lane], F64.max_value()) }
  })
}

// How much a run of nodes has to look at. They all give the same answers where they apply.
type Care = held | tried | full

inline fn Ladder.step_back(edit self, payoff: Payoff, route: Route, task: Task) {
  proved require @is_built() and route.is_within(@middle - 2)
  claim @is_built() and @middle == old @middle

  swap(edit @now, edit @other)
  @parity = 1 - @parity
  @sure = payoff.sure
  if task is :watch { @winners = Winners.new() }

  shared_end = if payoff.has_toll { route.shared_first } else { route.shared_end }
  money_end = if payoff.is_tried { @money_end } else { route.shared_first }
  tried_end = money_end.clamp(route.shared_first, shared_end)
  @update(route.first, route.shared_first, :full, payoff, route.range, task)
  @update(route.shared_first, tried_end, :tried, payoff, route.range, task)
  @update(tried_end, shared_end, :held, payoff, route.range, task)
  @update(shared_end, route.end, :full, payoff, route.range, task)
}

// Works out the nodes from `first` until `end`.
inline fn Ladder.update(
  edit self,
  first: Int,
  end: Int,
  care: Care,
  payoff: Payoff,
  range: Range,
  task: Task,
) {
  proved require @is_built() and 2 - @middle <= first <= end <= @middle - 1
  claim @is_built() and @middle == old @middle

  (from, count) = (@middle + first, end - first)
  edit values = @now.values[from..][..count]
  prices = @now.prices[from..][..count]
  later = @other.values[from + @parity - 2..][..count + 3]
  (up, down, livelier) = (@up_weight, @down_weight, @livelier_weights)
  first_level = 2 * first + @parity
  var winners = @winners
  for i in 0..count {
    var held = if task is :livelier {
      outer = times_plus(livelier[3], later[i + 3], times(livelier[0], later[i]))
      times_plus(livelier[2], later[i + 2], times_plus(livelier[1], later[i + 1], outer))
    } else {
      times_plus(up, later[i + 2], times(down, later[i + 1]))
    }

    if care is :held {
      values[i] = held
      continue
    }

    node = i32(first + i)
    if task is :watch {
      to_beat = less(payoff.cash_to_beat, payoff.shares_to_beat, prices[i])
      winners.add(i32(first_level + 2 * i), lane => {
        (held[lane] < to_beat[lane]) & ((care is :tried) | (node <= range.highest[lane]))
      })
    }

    if care is :full { held = less(held, payoff.toll, prices[i]) }
    paid = less(payoff.cash, payoff.shares, prices[i])
    values[i] = row_of(lane => {
      is_in_range = (range.lowest[lane] <= node) & (node <= range.highest[lane])
      if (care is :tried) | is_in_range { larger(paid[lane], held[lane]) } else { values[i][lane] }
    })
  }

  if task is :watch { @winners = winners }
}

inline fn less(amount: Row, count: Row, prices: Row) -> Row {
  row_of(lane => (-count[lane]).mul_add(prices[lane], amount[lane]))
}

// Fills in the nodes of a tip that are in this step, which is `offset` steps after the tip's start.
inline fn Ladder.copy_into(self, edit tip: Tip<Row>, offset: Int) {
  proved require @is_built()

  match offset {
    0 => tip.start = @whole_value(0)
    1 => (tip.down, tip.up) = (@whole_value(-1), @whole_value(0))
    2 => (tip.low, tip.middle, tip.high) = (@whole_value(-1), @whole_value(0), @whole_value(1))
    else => {}
  }
}

// Returns a node's values with the sure cash put back, and the floor taken out.
inline fn Ladder.whole_value(self, node: Int) -> Row {
  proved require @is_built() and -1 <= node <= 1

  whole = times_plus(@sure, @now.prices[@middle + node], @now.values[@middle + node])
  row_of(lane => without_floor(whole[lane]))
}
