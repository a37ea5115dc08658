// The first few nodes of a tree, which delta, gamma and theta are read from.

import ./contracts { Contract, Option, Steps }
import ./rows { Lane, Row }
import ./schedules { Schedule }
import ./trees

// A node at level 0, and the nodes that it leads to.
pub data Tip<T: Plain> {
  start: T,
  down: T,  // These two are a step later, at levels -1 and 1.
  up: T,
  low: T,  // These three are two steps later, at levels -2, 0 and 2.
  middle: T,
  high: T,
}

pub inline fn Tip.filled(node: T) -> Tip<T> {
  Tip { start: node, down: node, up: node, low: node, middle: node, high: node }
}

pub inline fn in_lane(tip: Tip<Row>, lane: Lane) -> Tip<F64> { tip.map((_, row) => row[lane]) }

// `f` takes each node's level, and what it holds.
inline fn Tip.map<T: Plain, U: Plain>(self, f: fn(Int, T) -> U) -> Tip<U> {
  Tip {
    start: f(0, @start),
    down: f(-1, @down),
    up: f(1, @up),
    low: f(-2, @low),
    middle: f(0, @middle),
    high: f(2, @high),
  }
}

// Returns true if gamma would show nothing but the values' rounding errors, which it divides by the
// square of a move. `moving` is the option on just the moving part of its share.
pub inline fn loses_gamma(moving: Option, steps: Steps, value: F64) -> Bool {
  move = trees.move_of(moving, steps)
  moving.contract.spot * move * move < 1e-14 * max(trees.unit(moving.contract), value)
}

pub data Slopes { delta: F64, gamma: F64, theta: F64 }

// Reads a tip that starts `lead` steps before now. Returns none if its prices overflow.
pub inline fn slopes(
  tip: Tip<F64>,
  lead: Size,
  moving: Option,
  schedule: Schedule,
  steps: Steps,
) -> Slopes? {
  move = trees.move_of(moving, steps)
  Tip { start, down, up, low, middle, high } =
    tip.map((level, number) => node(moving.contract, move, level, number))

  // Dividing by an infinite price would give a slope of zero.
  if not (low.price.is_finite() and high.price.is_finite()) { return none }

  delta = slope(down, up)
  gamma = (slope(middle, high) - slope(low, middle)) / ((high.price - low.price) / 2.0)

  // At an unchanged spot, the moving part gives up what the dividends gain by drawing nearer.
  nearer = if schedule.is_empty() { 0.0 } else { delta * schedule.gain_over_two(-lead) }

  // This needs the tree's own node, since an option's value may be raised by many rounding errors.
  theta = (middle.value - start.value - nearer) / (2.0 * moving.contract.years / F64(steps))
  Slopes { delta, gamma, theta }
}

// The share's price at a node, and the option's value there, in money.
type Node { price: F64, value: F64 }

// Turns the number that a contract's tree has at some level into money.
fn node(contract: Contract, move: F64, level: Int, number: F64) -> Node {
  price = contract.spot * (F64(level) * trees.share_move(contract.right, move)).exp()
  Node { price, value: number * if contract.right is :call { price } else { contract.strike } }
}

fn slope(a: Node, b: Node) -> F64 { (b.value - a.value) / (b.price - a.price) }
