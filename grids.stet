// Holds one step of a group's trees, with one tree in each lane, and leaps back to earlier steps.
//
// A leap is an even number of steps, so it always lands on the levels that expiry has. Those are
// the grid's *nodes*. Node n is at level 2n, or at 2n + 1 if the number of steps is odd.
//
// Each lane has its own range of nodes to update, and the rest keep their values. So a lane's
// numbers never depend on its neighbors, which only decide how much work is wasted.

import ./rows { Marks, Row, greatest, lanes, larger, least, marks_of, row_of, times, times_plus }
import ./tips { Tip }
import ./trees { Trees, winning_margin, without_floor }

pub const leap = 16

// A node's value depends on this many nodes on each side of it, one leap later.
const fan = leap / 2

// The number of nodes that go through a leap together. They're independent within a step, which
// keeps the processor's multipliers busy.
const tile = 4

// This is further than any node of any tree.
pub const far = 1 << 24

// What exercising pays at a level where it can no longer win.
const barred = -1.0

// Vega's tree has two more steps than a caller can ask for.
pub type TreeSteps = Int where 2 <= it <= 100_002

// Some nodes in each lane, with both ends included.
pub data Range { lowest: Marks, highest: Marks }

pub spec fn Range.is_within_far(self) -> Bool {
  every lane in 0..lanes {
    -far <= @lowest[lane] <= far and -far <= @highest[lane] <= far
  }
}

// A tree's values are divided by tilt^level. With the weight of a down move as the tilt, that
// weight becomes 1, and so a node takes one instruction and not two.
pub type Grid {
  tilt: Row = [1.0; lanes],
  is_tilted: Bool = false,  // Every lane's down weight is 1.
  up_weight: Row = [0.0; lanes],
  down_weight: Row = [0.0; lanes],
  least_payoff: Row = [0.0; lanes],

  // Exercising can't win at this node or above it, now or at any earlier step. In a lane that's
  // one-sided, all the nodes below it are exercised.
  edge: Marks = [0; lanes],
  is_one_sided: Marks = [0; lanes],

  parity: Size = 0,          // The level of node 0.
  middle: Size = 0,          // Its position in `values`.
  values: List<Row> = [],    // One for each node.
  exercise: List<Row> = [],  // One for each level, so twice as many.
  margins: List<Row> = [],   // What exercising has to win by at each level, if that's watched.

  // Payoffs are only worked out as sweeps come near, since many are never needed. That goes outward
  // from level 0, so that rounding doesn't depend on the size of the grid.
  pub readonly is_watched: Bool = false,
  upper: Frontier = Frontier {},
  lower: Frontier = Frontier { at: -1 },
}

// Says that the lists agree in size, and that the frontiers can move outward through them.
pub spec fn Grid.is_started(self) -> Bool {
  @parity <= 1
    and 1 <= @middle <= 4 * far
    and 1 <= @values.size - @middle <= 4 * far
    and @exercise.size == 2 * @values.size
    and (@margins.size == @exercise.size or not @is_watched)
    and -8 * far <= @lower.at <= -1
    and -1 <= @upper.at <= 8 * far
}

// The next level in one direction that has no payoff yet.
type Frontier {
  at: Int = 0,  // Its position in `exercise`, counting from node 0.
  price: Row = [0.0; lanes],
  scale: Row = [0.0; lanes],
  price_step: Row = [0.0; lanes],
  scale_step: Row = [0.0; lanes],
}

pub fn Grid.new() -> Grid { Grid {} }

// Returns the highest node that isn't above a level.
pub inline fn node_under(level: F64, steps: TreeSteps) -> i32 {
  claim -far <= result <= far

  i32((0.5 * (level - F64(steps % 2))).floor().to_int_clamped(-far, far))
}

// Sets the grid to the trees' values at expiry. Only a grid that's watched can say where exercising
// wins.
pub simd fn Grid.start(edit self, trees: Trees, steps: TreeSteps, is_watched: Bool) {
  claim @is_started() and @is_watched == is_watched

  @parity = steps % 2

  // This is enough for a tree that doesn't drift far, so few grids have to grow again.
  @middle = 4 * steps.isqrt() + 2 * leap
  size = 2 * @middle + 1
  resize(edit @values, size)
  resize(edit @exercise, 2 * size)
  if is_watched { resize(edit @margins, 2 * size) }
  @is_watched = is_watched

  tilt = row_of(lane => if trees.can_tilt[lane] { trees.down_weight[lane] } else { 1.0 })
  @tilt = tilt
  @is_tilted = trees.can_tilt.all(it => it)
  @up_weight = row_of(lane => trees.up_weight[lane] * tilt[lane])
  @down_weight = row_of(lane => trees.down_weight[lane] / tilt[lane])
  @least_payoff = trees.least_payoff
  @edge = marks_of(lane => node_under(trees.edge[lane], steps) + 1)
  @is_one_sided = marks_of(lane => i32(trees.region[lane] is :one_sided))

  fall = row_of(lane => 1.0 / trees.rise[lane])
  @upper = Frontier {
    at: -@parity,
    price: trees.start,
    scale: [1.0; lanes],
    price_step: trees.rise,
    scale_step: row_of(lane => 1.0 / tilt[lane]),
  }

  @lower = Frontier {
    at: @upper.at - 1,
    price: times(trees.start, fall),
    scale: tilt,
    price_step: fall,
    scale_step: tilt,
  }
}

// Makes sure that the nodes from `lowest` to `highest` have payoffs, and the levels beside them.
inline fn Grid.cover(edit self, lowest: Int, highest: Int) {
  proved require @is_started() and -2 * far < lowest <= highest <= 2 * far
  claim @middle + lowest >= 1 and @middle + highest < @values.size
  claim @is_started() and @is_watched == old @is_watched

  if @middle + lowest < 1 or @middle + highest >= @values.size { @make_room(lowest - 1, highest) }

  (from, to) = (2 * lowest - 1, 2 * highest + 1)
  if from <= @lower.at { @lower = @fill(@lower, from - 1, -1) }
  if to >= @upper.at { @upper = @fill(@upper, to + 1, 1) }
}

// Adds any nodes from `lowest` to `highest` that the grid lacks, and some to spare.
fn Grid.make_room(edit self, lowest: Int, highest: Int) {
  proved require @is_started() and -2 * far <= lowest <= highest <= 2 * far
  claim @is_started()
  claim @middle + lowest >= 0 and @middle + highest < @values.size

  spare = min(@values.size / 2, far)
  (bottom, top) = (-@middle, @values.size - 1 - @middle)
  below = if lowest < bottom { bottom - lowest + spare } else { 0 }
  above = if highest > top { highest - top + spare } else { 0 }
  pad(edit @values, below, above)
  pad(edit @exercise, 2 * below, 2 * above)
  if @is_watched { pad(edit @margins, 2 * below, 2 * above) }
  @middle += below
}

inline fn resize(edit items: List<Row>, size: Size) {
  items.truncate(size)
  items.grow_to(size, [0.0; lanes])
}

fn pad(edit items: List<Row>, before: Size, after: Size) {
  kept = items.size
  items.grow_by(before + after, [0.0; lanes])
  if before == 0 { return }
  for at in reverse 0..kept { items[before + at] = items[at] }
}

// Works out payoffs until the position `end`, and returns the new frontier.
simd fn Grid.fill(edit self, from: Frontier, end: Int, direction: Int) -> Frontier {
  spec positions = (-2 * old @middle, (old @exercise).size - 2 * old @middle)
  proved require @is_started()
  proved require if direction == 1 {
    positions.0 <= from.at <= end <= positions.1
  } else {
    direction == -1 and positions.0 - 1 <= end <= from.at < positions.1
  }

  claim @is_started() and result.at == end

  var at = from.at, price = from.price, scale = from.scale
  (middle, edge, is_watched, least_payoff) = (@middle, @edge, @is_watched, @least_payoff)
  for done in 0..(end - at).abs() {
    invariant at == if direction == 1 { from.at + done } else { from.at - done }

    payoff = row_of(lane => larger(1.0 - price[lane], least_payoff[lane]) * scale[lane])
    if at & 1 == 0 { @values[middle + (at >> 1)] = payoff }
    @exercise[2 * middle + at] = unless_barred(payoff, at >> 1, edge)
    if is_watched {
      @margins[2 * middle + at] = row_of(lane => winning_margin * scale[lane])
    }

    (price, scale) = (times(price, from.price_step), times(scale, from.scale_step))
    at += direction
  }

  Frontier { ..from, at, price, scale }
}

inline fn unless_barred(payoff: Row, node: Int, edge: Marks) -> Row {
  mark = i32(node)
  row_of(lane => if mark < edge[lane] { payoff[lane] } else { barred })
}

// Takes the nodes in the range back by `leap` steps.
pub inline fn Grid.leap_back(edit self, range: Range) {
  proved require @is_started() and range.is_within_far()
  claim @is_started()

  route = @route(range)

  // Each branch gets its own copy of the loops, with no test inside.
  var unused = [[i32(0); lanes]; leap]
  if @is_tilted {
    @sweep(route, true, false, edit unused)
  } else {
    @sweep(route, false, false, edit unused)
  }
}

// Leaps back in a grid that's watched, and whose lanes with a range are one-sided. It updates
// `winners`, the highest nodes at which exercising wins. It returns a bit for each step, from the
// latest, which is set if the highest winning level rose, and clear if it fell.
pub inline fn Grid.leap_back_watching(edit self, range: Range, edit winners: Marks) -> Marks {
  proved require @is_started() and @is_watched and range.is_within_far()
  proved require every lane in 0..lanes { -far <= winners[lane] <= far }
  claim @is_started() and @is_watched
  claim every lane in 0..lanes { -fan <= winners[lane] - (old winners)[lane] <= fan }
  claim every lane in 0..lanes { 0 <= result[lane] < 1 << leap }

  route = @route(range)

  // These go by the node that's written in the end, so one that stays the same is falling.
  var highest = [[i32(route.first - 1); lanes]; leap]
  if @is_tilted {
    @sweep(route, true, true, edit highest)
  } else {
    @sweep(route, false, true, edit highest)
  }

  var rises = marks_of(_ => 0), followed = marks_of(lane => winners[lane] - fan)
  for back in 0..leap {
    for lane in 0..lanes {
      rose = i32(highest[back][lane] > followed[lane])
      followed[lane] += rose
      rises[lane] |= rose << back
    }
  }

  winners = followed
  rises
}

// The nodes that a sweep goes through, for all the lanes at once.
type Route {
  range: Range,  // It's empty in a lane where no node can change.
  first: Int,
  last: Int,
  edge: Int,           // No lane exercises at this node or above it.
  shared_lowest: Int,  // These nodes are in every lane's range.
  shared_highest: Int,
}

spec fn Route.is_within_far(self) -> Bool { -far - leap <= @first <= far and @last <= far }

inline fn Grid.route(self, range: Range) -> Route {
  proved require range.is_within_far()
  claim result.is_within_far()

  // A lane can start at its edge, since the nodes below it are known at every step. Otherwise it
  // needs a run-up, whose results are thrown away.
  var firsts = [i32(0); lanes]
  for lane in 0..lanes {
    known = if @is_one_sided[lane] != 0 { @edge[lane] } else { -far }
    firsts[lane] = max(known, range.lowest[lane] - fan) - fan
  }

  highest = marks_of(lane => {
    can_change = max(firsts[lane], range.lowest[lane]) <= range.highest[lane]
    if can_change { range.highest[lane] } else { -far }
  })

  Route {
    range: Range { lowest: range.lowest, highest },
    first: least(marks_of(lane => if highest[lane] > -far { firsts[lane] } else { far })),
    last: greatest(highest),
    edge: greatest(marks_of(lane => if highest[lane] > -far { @edge[lane] } else { -far })),
    shared_lowest: greatest(range.lowest),
    shared_highest: least(highest),
  }
}

// Reads each node once, from the bottom up, and takes it through all the steps. At each step it
// meets the node that came before it, which is waiting in a register, and moves down a level. So
// what's written to a node comes from the one that was read `fan` above it.
inline fn Grid.sweep(
  edit self,
  route: Route,
  is_tilted: Bool,
  is_watched: Bool,
  edit highest: [Marks; leap],
) {
  proved require @is_started() and route.is_within_far() and (@is_watched or not is_watched)
  claim @is_started() and @is_watched == old @is_watched

  if route.first > route.last { return }

  is_running_up = route.edge < route.first + fan
  end = if is_running_up { max(route.last + tile, route.first + leap) } else { route.last + tile }
  @cover(route.first, end + fan - 1)

  // Weights are never negative. Without `abs`, the compiler would load them for each node.
  up = row_of(lane => @up_weight[lane].abs())
  down = row_of(lane => @down_weight[lane].abs())
  middle = @middle
  edit values = @values[..]
  exercise = @exercise[..]

  var waiting = [[0.0; lanes]; leap], node = route.first
  if not is_running_up {
    exercised = exercise[2 * (middle + node) - 1..][..leap]
    for back in 0..leap { waiting[back] = exercised[leap - 1 - back] }
  } else {
    // Every lane is in its run-up, which only needs half of the work.
    later = values[middle + node + fan..][..leap]
    for i in 0..leap {
      var value = later[i]
      for back in 0..leap {
        if back < i { value = hold(value, edit waiting[back], up, down, is_tilted) }
      }

      waiting[i] = value
    }

    node += leap
  }

  while node <= route.last and node < route.edge {
    edit window = values[middle + node..][..fan + tile]
    payoffs = exercise[2 * (middle + node)..][..leap + 2 * tile]
    margins = if is_watched { @margins[2 * (middle + node)..][..leap + 2 * tile] } else { payoffs }
    var nodes = load(window)
    for back in 0..leap {
      for i in 0..tile {
        held = hold(nodes[i], edit waiting[back], up, down, is_tilted)
        at = leap + 2 * i - back - 1
        nodes[i] = row_of(lane => larger(held[lane], payoffs[at][lane]))
        if is_watched {
          mark = i32(node + i)
          highest[back] = marks_of(lane => {
            wins = held[lane] < payoffs[at][lane] - margins[at][lane]
            if wins { mark } else { highest[back][lane] }
          })
        }
      }
    }

    store(edit window, nodes, node, route)
    node += tile
  }

  while node <= route.last {
    edit window = values[middle + node..][..fan + tile]
    var nodes = load(window)
    for back in 0..leap {
      for i in 0..tile {
        nodes[i] = hold(nodes[i], edit waiting[back], up, down, is_tilted)
      }
    }

    store(edit window, nodes, node, route)
    node += tile
  }

  @lower_edges(route.first, min(route.edge, route.last + fan + 1))
}

// Returns the value of holding on between two nodes, and leaves the upper one to meet the next.
inline fn hold(above: Row, edit below: Row, up: Row, down: Row, is_tilted: Bool) -> Row {
  held = times_plus(up, above, if is_tilted { below } else { times(down, below) })
  below = above
  held
}

inline fn load(window: [Row]) -> [Row; tile] {
  var nodes = [[0.0; lanes]; tile]
  for i in 0..tile { nodes[i] = window[fan + i] }
  nodes
}

inline fn store(edit window: [Row], nodes: [Row; tile], first: Int, route: Route) {
  if route.shared_lowest <= first and first + tile - 1 <= route.shared_highest {
    for i in 0..tile { window[i] = nodes[i] }
    return
  }

  for i in 0..tile {
    mark = i32(first + i)
    window[i] = row_of(lane => {
      is_in_range = (route.range.lowest[lane] <= mark) & (mark <= route.range.highest[lane])
      if is_in_range { nodes[i][lane] } else { window[i][lane] }
    })
  }
}

// An option with longer to live is worth no less. So once holding on wins at a level, it does at
// every earlier step. Barring those levels keeps it from mattering whether a sweep tests them.
inline fn Grid.lower_edges(edit self, from: Int, to: Int) {
  proved require @is_started() and @middle + from >= 0 and @middle + to <= @values.size
  claim @is_started()

  var edge = @edge
  is_one_sided = @is_one_sided
  for node in from..to {
    value = @values[@middle + node]
    edit payoffs = @exercise[2 * (@middle + node)..][..2]
    mark = i32(node)
    for lane in 0..lanes {
      is_held = (value[lane] > payoffs[0][lane]) & (is_one_sided[lane] != 0)
      edge[lane] = if is_held { min(edge[lane], mark) } else { edge[lane] }
    }

    for side in 0..2 { payoffs[side] = unless_barred(payoffs[side], node, edge) }
  }

  @edge = edge
}

// The values at a tree's root and in its first steps.
pub data Tops {
  tip: Tip<Row>,

  // The fourth step, from an extra node below it to one above. It's zeros if there's no such step.
  fourth: [Row; 7],
}

// Takes single steps from `step`, where the last leap landed, back to the root.
pub simd fn Grid.finish(edit self, step: TreeSteps) -> Tops {
  proved require @is_started()

  // Each step's values are written over the start of the last one's, with an extra at each end.
  lowest = -((step + @parity) / 2) - 1
  @cover(lowest, lowest + step + 2)
  bottom = @middle + lowest
  var fourth = [[0.0; lanes]; 7]
  for earlier in reverse 2..step {
    if earlier == 3 {
      for i in 0..7 { fourth[i] = @untilted(bottom + i, 2 * i - 6) }
    }

    @step_back(bottom, step - earlier, earlier)
  }

  low = @untilted(bottom + 1, -2)
  middle = @untilted(bottom + 2, 0)
  high = @untilted(bottom + 3, 2)
  @step_back(bottom, step - 1, 1)
  (down, up) = (@untilted(bottom + 1, -1), @untilted(bottom + 2, 1))
  @step_back(bottom, step, 0)
  Tops { tip: Tip { start: @untilted(bottom + 1, 0), down, up, low, middle, high }, fourth }
}

// Computes the nodes of `step`, whose lowest level is `shift` above that of the position `bottom`.
inline fn Grid.step_back(edit self, bottom: Size, shift: Size, step: Size) {
  proved require @is_started() and shift >= 1 and bottom + shift + step + 2 < @values.size

  for at in bottom..=bottom + step + 2 {
    held = times_plus(@up_weight, @values[at + 1], times(@down_weight, @values[at]))
    payoff = @exercise[2 * at + shift]
    @values[at] = row_of(lane => larger(held[lane], payoff[lane]))
  }
}

// Returns the values at a position, which is at `level`, with the tilt and the floor taken out.
inline fn Grid.untilted(self, at: Size, level: Int) -> Row {
  proved require at < @values.size and -6 <= level <= 6

  var scale = [1.0; lanes]
  for _ in 0..level.abs() { scale = times(scale, @tilt) }
  row_of(lane => {
    value = if level < 0 {
      @values[at][lane] / scale[lane]
    } else {
      @values[at][lane] * scale[lane]
    }

    without_floor(value)
  })
}
