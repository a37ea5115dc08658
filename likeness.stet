// Says which trees go together. *Ranks* sort a batch so that those which need much the same nodes
// share a vector, and *courses* part those that would still be too far apart. Only the speed
// depends on either, so rough numbers will do.

import ./contracts { Contract, Option, Steps }
import ./rows { Row, lanes, larger, per_lane, row_of, smaller }
import ./schedules
import ./trees { Group, Puts, Trees }

// What a call wants from its trees, which decides the nodes that they need.
pub type Goal = value | boundary

pub fn Goal.ranks(self, group: Group, steps: Steps) -> [u32; lanes] {
  match self {
    :value => value_ranks(group, steps)
    :boundary => boundary_ranks(group, steps)
  }
}

pub fn Goal.courses(self, group: Group, steps: Steps) -> [Course; lanes] {
  match self {
    :value => value_courses(group, steps)

    // A boundary's nodes don't follow the mean path, so its trees are never worth parting.
    :boundary => [0; lanes]
  }
}

// The nodes that a value needs depend on the exercise boundary, the strike and the drift.
simd fn value_ranks(group: Group, steps: Steps) -> [u32; lanes] {
  shape = Shape.of(group)
  boundary = row_of(lane => {
    level = shape.edge[lane] - shape.depth[lane]
    if level > -7.0 { level } else { -8.0 }
  })

  with_dividends_last(group, steps, shape, interleaved(boundary, shape.strike, shape.drift))
}

// Trails all start at the same node, so what matters is how fast they sink, how far above them the
// strike is, and how soon they're out of reach.
simd fn boundary_ranks(group: Group, steps: Steps) -> [u32; lanes] {
  shape = Shape.of(group)
  reach = F64(steps).sqrt()
  depth = row_of(lane => if shape.edge[lane].abs() < reach { shape.depth[lane] } else { -8.0 })
  bare = interleaved(
    row_of(lane => if shape.needs_scan[lane] > 0.0 { 8.0 } else { depth[lane] }),
    row_of(lane => smaller(shape.strike[lane] - shape.edge[lane], 8.0)),
    row_of(lane => 8.0 * shape.edge[lane] / reach),
  )

  with_dividends_last(group, steps, shape, bare)
}

// Options with cash dividends go through other code, so they're kept apart. There, what matters
// most is how often they try exercising: never, before each drop, or at every step.
inline fn with_dividends_last(
  group: Group,
  steps: Steps,
  shape: Shape,
  bare: [u32; lanes],
) -> [u32; lanes] {
  if group.all(option => option.contract.dividends.is_empty()) { return bare }

  paying = interleaved(shape.strike, shape.drift, [0.0; lanes])
  per_lane(lane => {
    contract = group[lane].contract
    if not schedules.any_counts(contract, steps) { return bare[lane] }

    is_always_tried = shape.edge[lane] > -F64.infinity() or shape.needs_scan[lane] > 0.0
    kind: u32 = if contract.style is :european { 1 } else if is_always_tried { 3 } else { 2 }
    kind << 30 | paying[lane]
  })
}

// Trees share a *course* if their mean paths end within about `course_width` deviations of each
// other. An ordinary tree's is 0.
pub type Course = Int

const course_width = 8.0

// Smaller trees have too few nodes between them to be worth a second pass.
const fewest_steps_apart = 256

// A vector goes through all the nodes between its trees, so if their courses differ, its work grows
// as steps^2. That happens near the lowest volatility, where a stale quote is valued, as the share
// then drifts almost straight up or down.
fn value_courses(group: Group, steps: Steps) -> [Course; lanes] {
  if steps < fewest_steps_apart or group.all(drifts_little) { return [0; lanes] }

  bias = Trees.of(group, steps).bias
  scale = F64(steps).sqrt() / course_width
  per_lane(lane => (bias[lane] * scale).round().to_int_clamped(-steps, steps))
}

// Returns true if the course is sure to be 0, which saves setting up most groups' trees twice.
inline fn drifts_little(option: Option) -> Bool {
  Contract { years, rate, dividend_yield, .. } = option.contract
  variance = option.volatility * option.volatility
  drift = (rate - dividend_yield).abs() + 0.5 * variance
  drift * drift * years < 0.25 * course_width * course_width * variance
}

// These are in deviations of the price at expiry.
type Shape {
  strike: Row,
  drift: Row,
  edge: Row,        // Where the boundary is at expiry.
  depth: Row,       // About how far below that it is, halfway through the option's life.
  needs_scan: Row,  // It's 1 if exercising may win, but not by earning interest.
}

inline fn Shape.of(group: Group) -> Shape {
  puts = Puts.of(group, [0.0; lanes])
  deviation = row_of(lane => puts.volatility[lane] * puts.years[lane].sqrt())
  interest = row_of(lane => puts.rate[lane] * puts.years[lane] / deviation[lane])
  total_yield = row_of(lane => puts.dividend_yield[lane] * puts.years[lane] / deviation[lane])
  strike = row_of(lane => (puts.strike[lane] / puts.spot[lane]).ln() / deviation[lane])
  ratio = row_of(lane => interest[lane] / larger(total_yield[lane], interest[lane]))
  gap = row_of(lane => -ratio[lane].ln() / deviation[lane])
  Shape {
    strike,
    drift: row_of(lane => interest[lane] - total_yield[lane] - 0.5 * deviation[lane]),
    edge: row_of(lane => {
      can_earn = (puts.is_american[lane] > 0.0) & (interest[lane] > 0.0)
      if can_earn { strike[lane] - gap[lane] } else { -F64.infinity() }
    }),

    // The boundary sinks further where exercising gains less.
    depth: row_of(lane => {
      gain = interest[lane] - total_yield[lane] * ratio[lane] / (1.0 + deviation[lane])
      larger(0.55 * (1.0 + 0.16 / (gain * gain)).ln().sqrt() - gap[lane], 0.45)
    }),
    needs_scan: row_of(lane => {
      is_odd = (interest[lane] <= 0.0) & (total_yield[lane] < interest[lane])
      if is_odd { puts.is_american[lane] } else { 0.0 }
    }),
  }
}

// Interleaves the bits of three numbers, so that neighbors are close in all of them. The first is
// the most costly to differ in, and goes from -8 to 8.
inline fn interleaved(a: Row, b: Row, c: Row) -> [u32; lanes] {
  var ranks = [u32(0); lanes]
  for lane in 0..lanes {
    ranks[lane] = spread(64.0 * a[lane]) << 2 | spread(16.0 * b[lane]) << 1 | spread(16.0 * c[lane])
  }

  ranks
}

// Turns a number from -512 to 512 into ten bits, with two zeros between each and the next.
inline fn spread(x: F64) -> u32 {
  var bits = u64((x + 512.0).to_int_clamped(0, 1023))
  bits = (bits | bits << 16) & 0x0300_00ff
  bits = (bits | bits << 8) & 0x0300_f00f
  bits = (bits | bits << 4) & 0x030c_30c3
  u32((bits | bits << 2) & 0x0924_9249)
}
